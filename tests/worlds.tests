// Makes up schemas and documents. They draw on a few similar names, so that ties and clashes are
// common.

import json { Tree }
import random { Rng }

pub const names: List<Text> = ["port", "prot", "Port", "host", "db", "net"]

// A schema, in a form that owes nothing to the package's own.
pub type Plan = number | string | anything | section(List<(Text, Plan)>) | list(Plan) | map(Plan)

pub fn random_section(edit rng: Rng, depth: Int) -> Plan {
  var properties = List<(Text, Plan)>()
  for name in names {
    if rng.below(5) < 2 { properties.push((name, random_plan(edit rng, depth - 1))) }
  }

  :section(properties)
}

fn random_plan(edit rng: Rng, depth: Int) -> Plan {
  match rng.below(if depth > 0 { 10 } else { 4 }) {
    0 | 1 => :number
    2 => :string
    3 => :anything
    4 => :list(random_section(edit rng, depth))
    5 => :map(random_section(edit rng, depth))
    else => random_section(edit rng, depth)
  }
}

pub fn Plan.json_schema(self) -> Text {
  match self {
    :number => `{"type":"number"}`
    :string => `{"type":"string"}`
    :anything => "true"
    :list(item) => `{"type":"array","items":` + item.json_schema() + "}"
    :map(entry) => `{"type":"object","additionalProperties":` + entry.json_schema() + "}"
    :section(properties) => {
      members = properties.map(((name, plan)) => "\"{name}\":{plan.json_schema()}")
      `{"type":"object","properties":{` + members.join(",") + "}}"
    }
  }
}

// Returns the plan for the member `name` of an object, or none if the key is unknown.
pub fn Plan.member(self, name: Str) -> Plan? {
  match self {
    :section(properties) => properties.first_where(property => property.0 == name)?.1
    :map(entry) => entry
    else => none
  }
}

// Mostly follows the plan, but leaves keys out, adds unknown ones and gets some types wrong.
pub fn random_value(edit rng: Rng, plan: Plan) -> Tree {
  if rng.below(12) == 0 { return :null }

  match plan {
    :number => json.from_int(rng.below(1000))
    :string | :anything => json.from_text("text {rng.below(1000)}")
    :list(item) => {
      var items = List<Tree>()
      for _ in 0..rng.below(3) { items.push(random_value(edit rng, item)) }
      :list(items)
    }
    :section(_) | :map(_) => {
      var object = json.from_members([])
      for name in names {
        if rng.below(2) == 0 { continue }
        member = plan.member(name) else random_stray(edit rng)
        _ = object.put(name, random_value(edit rng, member))
      }

      object
    }
  }
}

fn random_stray(edit rng: Rng) -> Plan {
  match rng.below(6) {
    0 => :section([("host", :number)])
    1 => :string
    else => :number
  }
}
