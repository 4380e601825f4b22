// Adds rules that have to be skipped to made-up schemas, and checks which keys are still unknown.

import json { Tree }
import misplaced { Advice, Location, Move, Schema, Step }
import random { Rng }
import /core/samples { tree }
import /tests/helpers/inventor { Inventor }
import /tests/models/spots
import /tests/models/validator { Parts }

const each_item = `{"items":{"required":["x"],"allOf":[RULE]}}`

// Each has a part that's skipped, and then one with plain keywords that declares keys in the same
// objects. RULE stands for any schema.
const spellings: List<(Text, Text)> = [
  (`{"if":{"required":["x"]},"then":RULE}`, `{"required":["x"],"allOf":[RULE]}`),
  (`{"if":{"required":["x"]},"else":RULE}`, `{"required":["x"],"allOf":[RULE]}`),
  (`{"if":RULE,"then":{"required":["x"]}}`, `{"required":["x"],"allOf":[RULE]}`),
  (`{"dependentSchemas":{"x":RULE}}`, `{"required":["x"],"allOf":[RULE]}`),
  (`{"dependencies":{"x":RULE,"y":["x"]}}`, `{"required":["x"],"allOf":[RULE]}`),
  (`{"anyOf":[RULE,{"required":["x"]}],"minLength":0}`, `{"required":["x"],"allOf":[RULE]}`),
  (`{"oneOf":[RULE,{"required":["x"]}],"minLength":0}`, `{"required":["x"],"allOf":[RULE]}`),
  (`{"patternProperties":{"(?=x)":RULE}}`, `{"additionalProperties":{"allOf":[RULE]}}`),
  (`{"unevaluatedProperties":{"allOf":[RULE]}}`, `{"additionalProperties":{"allOf":[RULE]}}`),
  (
    `{"if":{},"additionalProperties":{"allOf":[RULE]}}`,
    `{"additionalProperties":{"allOf":[RULE]}}`,
  ),
  (`{"$ref":"other.json"}`, `{"$ref":"#/$defs/everything"}`),
  (`{"$dynamicRef":"#node"}`, `{"$ref":"#/$defs/everything"}`),
  (`{"$recursiveRef":"#"}`, `{"$ref":"#/$defs/everything"}`),
  (`{"dependentRequired":{"y":["x"]}}`, `{"required":["x"]}`),
  (`{"not":{"not":RULE}}`, "RULE"),
  (`{"propertyNames":{"anyOf":[{"enum":["x","y"]}]}}`, `{"required":["x"]}`),
  (`{"contains":RULE}`, `{"items":RULE}`),
  (`{"unevaluatedItems":RULE}`, `{"items":RULE}`),
  (`{"prefixItems":[RULE,{"required":["x"]}]}`, each_item),
  (`{"prefixItems":[{"required":["x"]}],"items":RULE}`, each_item),
  (`{"items":[RULE,{"required":["x"]}]}`, each_item),
  (`{"items":[{"required":["x"]}],"additionalItems":RULE}`, each_item),
  (`{"not":{"anyOf":[{"required":["x"]}]},"propertyNames":{"not":{"const":"x"}}}`, "true"),
  (`{"multipleOf":2,"uniqueItems":true,"maxProperties":9,"propertyNames":{"maxLength":9}}`, "true"),
]

const everything = `
  {"additionalProperties": {"$ref": "#/$defs/everything"}, "items": {"$ref": "#/$defs/everything"}}
  `

// Adds a skipped part to some of the objects and lists that a schema describes. Returns that, and
// then the schema for the model, which has the plain spelling under the annotation `skipped`.
fn with_skipped_parts(edit maker: Inventor, edit rng: Rng, rules: Tree) -> (Tree, Tree) {
  if rules is :list(items) {
    pairs = items.map(item => with_skipped_parts(edit maker, edit rng, item))
    return (:list(pairs.map(pair => pair.0)), :list(pairs.map(pair => pair.1)))
  }

  var written = copy rules, plain = copy rules
  :object(fields) = rules else return (written, plain)
  for position, name in fields.names {
    pair = with_skipped_parts(edit maker, edit rng, fields.values[position])
    _ = written.put(name, pair.0)
    _ = plain.put(name, pair.1)
  }

  if (rules.get("title") else rules.get("items")) is not none and rng.below(5) == 0 {
    spelling = spellings[rng.below(spellings.size)]
    rule = maker.rules(3).json()
    parts = (written.list_at("allOf") else []) + [tree(spelling.0.replace("RULE", rule))]
    _ = written.put("allOf", :list(parts))
    _ = plain.put("skipped", tree(spelling.1.replace("RULE", rule)))
  }

  (written, plain)
}

// Returns the objects, at or inside `value`, in which a skipped rule declares or requires a key.
// `read_rules` and `skipped` are the schemas of each sort that apply to the value.
fn open_objects(
  root: Tree,
  value: Tree,
  steps: List<Step>,
  read_rules: Parts,
  skipped: Parts,
) -> List<Location> {
  own = spots.rules_for_kind(root, read_rules, if value is :list(_) { "array" } else { "object" })
    else return []

  rules = with_all_branches(root, skipped + own.filter_map(part => part.get("skipped")))
  var found = List<Location>()
  if value is :list(items) {
    (inner, inner_skipped) = (validator.item_rules(own), validator.item_rules(rules))
    for index, item in items {
      found.append(open_objects(root, item, steps + [:index(index)], inner, inner_skipped))
    }
  }

  :object(fields) = value else return found
  if rules.any(declares_keys) { found.push(Location { steps }) }
  for position, name in fields.names {
    inner = validator.member_rules(own, name) else continue
    inner_skipped = rules.flat_map(rule => validator.member_rules([rule], name) else [])
    member = fields.values[position]
    found.append(open_objects(root, member, steps + [:key(name)], inner, inner_skipped))
  }

  found
}

// Any part, branch or constant of a skipped rule might be the one that matters.
fn with_all_branches(root: Tree, schemas: Parts) -> Parts {
  var found = validator.flattened(root, schemas), done = 0
  while done < found.size {
    rules = copy found[done]
    constants = (rules.list_at("enum") else []) + [rules.get("const") else :null]
    branches = (rules.list_at("anyOf") else rules.list_at("oneOf") else [])
      + [rules.get("skipped") else :null]
      + constants.map(schema_of)

    for part in validator.flattened(root, branches) { found.push_unique(part) }
    done += 1
  }

  found
}

// Returns a schema that declares the keys of a constant.
fn schema_of(constant: Tree) -> Tree {
  if constant is :list(items) {
    return json.from_members([("items", json.from_members([("enum", :list(items))]))])
  }

  var properties = json.from_members([])
  for name in validator.names_in(constant) {
    _ = properties.put(name, schema_of(constant.get(name) else panic("it's one of its names")))
  }

  json.from_members([("properties", properties)])
}

fn declares_keys(rules: Tree) -> Bool {
  not validator.declared_names([rules]).is_empty()
    or rules.get("patternProperties") is not none
    or rules.get("additionalProperties") is some(others) and others is not :bool(false)
}

// `strict` is the advice without the skipped rules, and `open` has the objects that they open.
data Trial { document: Tree, strict: Advice, lossy: Advice, open: List<Location> }

fn trials_for(seed: u32) -> List<Trial> {
  var maker = Inventor(seed), rng = random.new(seed), trials = List<Trial>()
  for _ in 0..8 {
    base = maker.schema()
    (written, plain) = with_skipped_parts(edit maker, edit rng, base)
    var root = plain
    _ = root.put_at(["$defs", "everything"], tree(everything))
    strict = Schema.of(base) catch e { panic("a made-up schema is supported: {e}") }
    lossy = Schema.of_lossy(written) catch e { panic("what isn't supported is skipped: {e}") }
    for _ in 0..6 {
      document = maker.value(base, base, 4)
      trials.push(Trial {
        document,
        strict: misplaced.advise(strict, document),
        lossy: misplaced.advise(lossy, document),
        open: open_objects(root, document, [], [root], []),
      })
    }
  }

  trials
}

fn moves_in(advice: Advice) -> List<Move> { advice.suggestions.flat_map(each => each.moves) }

test "just the objects in which a skipped rule declares keys lose their advice" (seed: u32) {
  for Trial { document, strict, lossy, open } in trials_for(seed) {
    unknown = strict.unknown_keys.map(key => key.location).filter(key => not open.has(key.parent()))
    expect lossy.unknown_keys.map(key => key.location) == unknown

    // An object as a value may no longer be a record, so it can lose a place in a map.
    for move in moves_in(strict) {
      if unknown.has(move.source) and move.source.value_in(document) is not some(:object(_)) {
        expect moves_in(lossy).has(move)
      }
    }
  }
}

test "the skipped rules open some inner objects with strays, and leave others closed" {
  var opened = 0, kept = 0
  for trial in List.filled_by(20, seed => u32(seed)).flat_map(trials_for) {
    if not trial.open.has(Location {}) { continue }
    for key in trial.strict.unknown_keys.filter(key => key.location.steps.size > 1) {
      if trial.open.has(key.location.parent()) { opened += 1 } else { kept += 1 }
    }
  }

  expect opened >= 5 and kept >= 5
}
