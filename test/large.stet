// Runs the package on large, deep and awkward input, where quadratic work would never finish.

import json { Tree }
import misplaced { Schema }
import ./helpers/json_text { object, repeated }

const count = 100_000

const schema_source = `
  {"properties":{
    "debug":{"type":"boolean"},
    "logging":{"properties":{"level":{},"file":{}}},
    "proxy":{"properties":{"host":{},"port":{}},"required":["host","port"]},
    "routes":{"items":{"properties":{"path":{"type":"string"}}}},
    "workers":{"additionalProperties":{"properties":{"command":{}}}},
    "inner":{"$ref":"#"}
  }}
  `

data WrongCount { title: Text, found: Int }

// Gives advice and applies what's clear, and fails unless there are `expected` best suggestions.
fn try_case(title: Str, schema: Schema, source: Str, expected: Int) {
  var document = json.parse_with(source, json.Options { max_depth: 10_000 }).tree()
  start = Clock.monotonic()
  advice = misplaced.advise(schema, document)
  report_size = "{advice}".size
  advised = Clock.monotonic()
  for suggestion in advice.clear_suggestions() { document = suggestion.applied_to(document) }
  Console.print(
    "{title}: {report_size} bytes of advice in {advised - start}, "
      + "applied in {Clock.monotonic() - advised}"
  )

  found = advice.suggestions.count(suggestion => suggestion.rank == 1)
  if found != expected { fail WrongCount { title, found } }
}

fn routes(item: Str) -> Text { `"routes":[` + repeated(count, _ => item) + "]" }

// Every section can hold every other, so the routes between them are beyond counting.
fn tangled_schema(size: Size) -> Text {
  links = repeated(size, n => "\"link{n}\":" + object("\"$ref\":\"#/$defs/{n}\""))
  sections = repeated(size, n => {
    "\"{n}\":" + object(`"properties":` + object("{links},\"{n}-{n}-{n}-{n}\":true"))
  })

  object(`"$ref":"#/$defs/0","$defs":` + object(sections))
}

const patterns_source = `
  {"$defs":{"base":{"properties":{"image":{"type":"string","pattern":"^(a+)+$"}}}},
   "properties":{"services":{"patternProperties":{
     "^[a-z0-9_-]{1,63}$":{"$ref":"#/$defs/base","patternProperties":{"^x-":true}},
     "7$":{"properties":{"port":{"type":"integer"}}}
   }}},
   "patternProperties":{"^(a+)+$":true}}
  `

// Each of its sections adds a key of its own to the 200 of a shared part.
fn extended_schema(size: Size) -> Text {
  base = object(`"properties":` + object(repeated(200, n => "\"base{n}\":true")))
  sections = repeated(size, n => {
    "\"s{n}\":" + object(`"$ref":"#/base","properties":` + object("\"{n}-{n}-{n}-{n}\":true"))
  })

  object("\"base\":{base},\"properties\":" + object(sections))
}

fn try_patterns_and_parts() {
  schema = Schema.parse(patterns_source)
  typos = repeated(count, n => "\"web-{n}\":" + `{"imgae":"aaa","x-note":1}`)
  try_case("a typo in each entry", schema, object(`"services":` + object(typos)), count)

  services = repeated(count / 10, n => "\"web-{n}\":" + `{"image":"aaa"}`)
  try_case("entries that match a pattern", schema, object(services), 1)

  long = "\"" + "a".repeat(10 * count) + "!\""
  try_case("a long key", schema, object("{long}:1"), 0)
  try_case("a long value", schema, `{"services":{"web":{"imgae":` + long + "}}}", 0)
  try_case("a shared part", Schema.parse(extended_schema(4_000)), `{"357-357-357-357":1}`, 1)
}

// Conditions open half of one schema's sections, and a reference to another file all of another's.
fn try_skipped_rules() {
  sections =
    repeated(2_000, n => "\"s{n}\":" + object(`"properties":` + object("\"{n}-{n}-{n}\":true")))
  conditions = repeated(1_000, n => {
    object(`"if":{},"then":` + object(`"properties":` + object("\"s{n}\":" + `{"required":["a"]}`)))
  })

  schema = Schema.parse_lossy(object("\"allOf\":[{conditions}],\"properties\":" + object(sections)))
  typos = object(repeated(2_000, n => "\"s{n}\":" + object("\"{n}_{n}_{n}\":1")))
  try_case("many conditions", schema, typos, 1_000)

  source = `{"$ref":"other.json",` + extended_schema(4_000).trim_prefix("\{")
  try_case("another file", Schema.parse_lossy(source), `{"s3999":{"bsae1":1}}`, 0)
}

const ties_source = `
  {"properties":{"routes":{"items":{"properties":{
    "cat":{},"cot":{},"port":{},
    "db":{"properties":{"cat":{},"port":{},"pool":{"properties":{"cat":{},"port":{}}}}}
  }}}}}
  `

// Fails unless the keys have the `expected` totals of suggestions kept and left out by a count
// of 2.
fn try_count(title: Str, schema: Schema, source: Str, expected: (Int, Int)) {
  document = json.parse(source).tree()
  start = Clock.monotonic()
  advice = misplaced.advise(schema, document, max_suggestions: 2)
  Console.print("{title}: {"{advice}".size} bytes of advice in {Clock.monotonic() - start}")

  kept = advice.unknown_keys.sum(key => key.choices.size)
  if kept != expected.0 { fail WrongCount { title, found: kept } }

  left_out = advice.unknown_keys.sum(key => key.left_out)
  if left_out != expected.1 { fail WrongCount { title, found: left_out } }
}

fn try_counts(schema: Schema) {
  tie = object(`"path":"/",` + routes(`{}`))
  try_count("a count, and a tie among all items", schema, tie, (count, 0))

  rivals = object(routes(`{"level":1,"file":2}`))
  try_count("a count, and rivals for a section", schema, rivals, (4 * count, 0))

  typos = object(routes(`{"cut":1,"prot":2}`))
  ties = Schema.parse(ties_source)
  try_count("a count, and shared lesser choices", ties, typos, (5 * count, 2 * count))
}

fn main() {
  schema = Schema.parse(schema_source)
  try_case("a typo in each item", schema, object(routes(`{"pth":"/"}`)), count)
  try_case("a tie among all items", schema, object(`"path":"/",` + routes(`{}`)), count)
  try_case("rivals for a section", schema, object(routes(`{"level":1,"file":2}`)), count)
  try_case("unrelated keys", schema, object(repeated(count, n => "\"key{n}\":1")), 0)
  try_case("incomplete rivals", schema, object(routes(`{"port":1}`)), count)

  odd_keys = repeated(count, n => "\"e\u{301}\u{202e}{n}\":1")
  try_case("keys that need escapes", schema, object(odd_keys), 0)

  spellings = repeated(count, n => {
    "\"level{n.to_radix(2, 1).replace("0", "_").replace("1", "-")}\":1"
  })

  try_case("rivals in one object", schema, object(spellings), count)

  workers = repeated(count / 10, n => "\"worker {n} of many\":" + `{"command":1}`)
  try_case("entries of a missing map", schema, object(workers), 1)

  nest = `{"inner":`.repeat(9_990)
  try_case("a deep key", schema, nest + `{"debgu":true}` + "}".repeat(9_990), 1)
  try_case("a deep value", schema, `{"iner":` + nest + `{}` + "}".repeat(9_991), 1)
  try_case("a tangled schema", Schema.parse(tangled_schema(100)), `{"57-57-57-57":1}`, 1)
  try_patterns_and_parts()
  try_skipped_rules()
  try_counts(schema)
}
