// Checks that sections which no key can reach don't slow down the advice for a long list.

import json { Tree }
import misplaced { Advice, Schema }
import tasks
import ./helpers/json_text { object, repeated }

const item_count = 10_000
const kind_count = 2_000

data WrongAdvice { title: Text }

fn advice_within(limit: Duration, schema: Schema, document: Tree) -> Advice {
  tasks.isolated(limits: tasks.Limits { cpu: :total(limit) }, () => {
    misplaced.advise(schema, document)
  })
}

const labels_source = `
  {"$defs": {"base": {"properties": {"labels":
     {"additionalProperties": {"type": "string", "pattern": "^[a-z0-9.-]{1,63}$"}}}}},
   "properties": {"hosts": {"items": {"$ref": "#/$defs/base"}},
     "jobs": {"items": {"properties": KINDS}}}}
  `

fn try_one_typo_in_each_item() {
  kinds = repeated(kind_count, n => {
    own = object("\"opt{n}\":" + `{"type":"integer"}`)
    "\"kind{n}\":" + object(`"$ref":"#/$defs/base","properties":` + own)
  })

  schema = Schema.parse(labels_source.replace("KINDS", object(kinds)))
  labels = object(repeated(10, n => "\"label{n}\":\"eu-west-1.prod.example.com\""))
  hosts = repeated(item_count, _ => object("\"lables\":{labels}"))
  advice = advice_within(5s, schema, json.parse(object("\"hosts\":[{hosts}]")).tree())
  if advice.suggestions.map(each => "{each}")
      != List.filled_by(item_count, n => "rename hosts[{n}].lables to hosts[{n}].labels") {
    fail WrongAdvice { title: "one typo in each item" }
  }
}

// Each keeps KINDS from the hosts' keys, and comes with what the document has for `jobs`, if
// anything. They're in a missing list or entry, too far down, or in an item of another list.
const hiding_places: List<(Text, Text)> = [
  (`{"items":KINDS}`, ""),
  (`{"additionalProperties":KINDS}`, `"jobs":{},`),
  (`{"properties":{"deep":KINDS}}`, ""),
  (`{"items":KINDS}`, `"jobs":[{}],`),
]

// A host, and each kind of job, has a map of strings and a map of records.
const host_source = `
  {"properties": {
    "labels": {"additionalProperties": {"pattern": "^[a-z.]{1,63}$"}},
    "disks": {"additionalProperties": {"properties": {"path": {"pattern": "^[a-z.]{1,63}$"}}}}}}
  `

// Each host has one of these unknown keys. DASHES makes its spelling different from all the others.
const slips: List<Text> = [
  `"lables":{"a":"prod.example.com"}`,
  `"lables":{"a":"prod.example.com!"}`,
  `"labelsDASHES":{"a":"prod.example.com"}`,
  `"boot":{"path":"prod.example.com"}`,
  `"boot":{"path":"prod.example.com!"}`,
]

fn schema_with_kinds(kind: Str, hiding_place: Str) -> Schema {
  kinds = object(`"properties":` + object(repeated(kind_count, n => "\"kind{n}\":{kind}")))
  hosts = object("\"items\":{host_source}")
  jobs = hiding_place.replace("KINDS", kinds)
  Schema.parse(object(`"properties":` + object("\"hosts\":{hosts},\"jobs\":{jobs}")))
}

// The hidden sections may change neither the advice nor, by much, the time that it takes.
fn try_slip(slip: Str, hiding_place: Str, jobs: Str) {
  hosts = repeated(item_count / 2, n => {
    object(slip.replace("DASHES", n.to_radix(2, 1).replace("0", "_").replace("1", "-")))
  })

  document = json.parse(object("{jobs}\"hosts\":[{hosts}]")).tree()

  // Both have the kinds' own names, since each new spelling is compared with every name.
  small = schema_with_kinds("true", hiding_place)
  large = schema_with_kinds(host_source, hiding_place)
  start = Clock.monotonic()
  expected = misplaced.advise(small, document)
  limit = 1s + (Clock.monotonic() - start) * 10
  Console.print("{slip} beside {hiding_place}, within {limit}")
  if advice_within(limit, large, document) != expected { fail WrongAdvice { title: slip } }
}

fn main() {
  for (hiding_place, jobs) in hiding_places {
    for slip in slips { try_slip(slip, hiding_place, jobs) }
  }

  try_one_typo_in_each_item()
}
