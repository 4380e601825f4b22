// Checks that sections which no key can reach don't slow down the advice for a long list.

import json { Tree }
import misplaced { Advice, Schema }
import tasks

const item_count = 10_000
const kind_count = 2_000

data WrongAdvice { title: Text }

fn repeated(times: Size, part: fn(Int) -> Text) -> Text { List.filled_by(times, part).join(",") }

fn object(members: Str) -> Text { "\{{members}}" }

fn advised_within(limit: Duration, schema: Schema, document: Tree) -> Advice {
  tasks.isolated(limits: tasks.Limits { cpu: :total(limit) }, () => {
    misplaced.advise(schema, document)
  })
}

const labels_source = `
  {"$defs": {"base": {"properties": {"labels":
     {"additionalProperties": {"type": "string", "pattern": "^[a-z0-9.-]{1,63}$"}}}}},
   "properties": {"hosts": {"items": {"$ref": "#/$defs/base"}},
     "jobs": {"items": {"properties": KINDS}}}}
  `

fn try_one_typo_in_each_item() {
  kinds = repeated(kind_count, n => {
    own = object("\"opt{n}\":" + `{"type":"integer"}`)
    "\"kind{n}\":" + object(`"$ref":"#/$defs/base","properties":` + own)
  })

  schema = Schema.parse(labels_source.replace("KINDS", object(kinds)))
  labels = object(repeated(10, n => "\"label{n}\":\"eu-west-1.prod.example.com\""))
  hosts = repeated(item_count, _ => object("\"lables\":{labels}"))
  advice = advised_within(5s, schema, json.parse(object("\"hosts\":[{hosts}]")).tree())
  if advice.suggestions.map(each => "{each}")
      != List.filled_by(item_count, n => "rename hosts[{n}].lables to hosts[{n}].labels") {
    fail WrongAdvice { title: "one typo in each item" }
  }
}

fn main() { try_one_typo_in_each_item() }
