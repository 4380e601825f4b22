// A plain JSON Schema validator, which checks one keyword at a time, straight from the schema's
// JSON. It calls nothing of the package's. `root` is the whole schema, and `rules` is a part of it.

import json { Tree }

const anything: Tree = :bool(true)

pub fn fits(root: Tree, rules: Tree, value: Tree) -> Bool {
  :object(keywords) = rules else return rules == anything
  for position, keyword in keywords.names {
    argument = keywords.values[position]
    if keyword.starts_with("exclusive") and argument is :bool(is_exclusive) {
      limit = rules.get(keyword.replace("exclusiveM", "m")) else panic("a flag is beside its limit")
      if is_exclusive and is_equal(value, limit) { return false }
    } else if not obeys(root, keyword, argument, value) {
      return false
    }
  }

  :object(fields) = value else return true
  for position, name in fields.names {
    inner = member_rules(rules, name) else return false
    if not fits(root, inner, fields.values[position]) { return false }
  }

  true
}

fn obeys(root: Tree, keyword: Str, argument: Tree, value: Tree) -> Bool {
  choices: [Tree] = if argument is :list(items) { items } else { [] }
  match keyword {
    "type" => has_type(value, argument) or choices.any(name => has_type(value, name))
    "const" => is_equal(value, argument)
    "enum" => choices.any(choice => is_equal(value, choice))
    "minimum" => value is not :number(_) or number(value) >= number(argument)
    "maximum" => value is not :number(_) or number(value) <= number(argument)
    "exclusiveMinimum" => value is not :number(_) or number(value) > number(argument)
    "exclusiveMaximum" => value is not :number(_) or number(value) < number(argument)
    "minLength" => not (value is :text(text) and F64(text.char_count()) < number(argument))
    "maxLength" => not (value is :text(text) and F64(text.char_count()) > number(argument))
    "pattern" => not (value is :text(text) and not matches(text_of(argument), text))
    "minItems" => not (value is :list(items) and F64(items.size) < number(argument))
    "maxItems" => not (value is :list(items) and F64(items.size) > number(argument))
    "items" => not (value is :list(items) and items.any(item => not fits(root, argument, item)))
    "required" =>
      value is not :object(_) or choices.all(name => value.get(text_of(name)) is not none)
    "$ref" => fits(root, target(root, argument), value)
    "allOf" => choices.all(branch => fits(root, branch, value))
    "anyOf" => choices.any(branch => fits(root, branch, value))
    "oneOf" => choices.count(branch => fits(root, branch, value)) == 1
    else => true
  }
}

// What each made-up pattern means.
fn matches(pattern: Str, text: Str) -> Bool {
  match pattern {
    "^a" => text.starts_with("a")
    "é|1$" => text.contains("é") or text.ends_with("1")
    "^.?$" => text.char_count() <= 1
    else => panic("the pattern is a made-up one")
  }
}

// Returns the rules for the member `name` of an object, or none if the key is unknown. Unlike in
// JSON Schema, `properties` alone rules out the keys that are neither listed nor required.
pub fn member_rules(rules: Tree, name: Str) -> read Tree? {
  from rules

  if rules.get("properties")?.get(name) is some(inner) { return inner }
  if rules.get("additionalProperties") is some(others) {
    return if others is :bool(false) { none } else { others }
  }

  if rules.get("properties") is none or declared_names(rules).has(name) { anything } else { none }
}

// Returns the names in `properties` and `required`.
pub fn declared_names(rules: Tree) -> List<Text> {
  var names = if rules.get("properties") is some(properties) { names_in(properties) } else { [] }
  for name in required_names(rules) { names.push_unique(name) }
  names
}

pub fn required_names(rules: Tree) -> List<Text> {
  (rules.list_at("required") else []).map(name => copy text_of(name))
}

pub fn names_in(value: Tree) -> List<Text> {
  if value is :object(fields) { fields.names } else { [] }
}

// Returns what a reference or a union stands for, or none if the rules are neither.
pub fn branches(root: Tree, rules: Tree) -> List<read Tree>? {
  var found = List<read Tree>()
  if rules.get("$ref") is some(reference) {
    found.push(target(root, reference))
  } else {
    listed = rules.list_at("allOf") else rules.list_at("anyOf") else rules.list_at("oneOf")
    for branch in try listed { found.push(branch) }
  }

  found
}

fn target(root: Tree, reference: Tree) -> read Tree {
  from root

  if text_of(reference) == "#" { return root }
  root.get("$defs")?.get(text_of(reference).trim_prefix("#/$defs/"))
    else panic("a made-up reference leads to a definition")
}

fn has_type(value: Tree, name: Tree) -> Bool {
  :text(wanted) = name else return false
  match value {
    :null => wanted == "null"
    :bool(_) => wanted == "boolean"
    :number(_) =>
      wanted == "number" or wanted == "integer" and number(value) == number(value).floor()
    :text(_) => wanted == "string"
    :list(_) => wanted == "array"
    :object(_) => wanted == "object"
  }
}

fn is_equal(a: Tree, b: Tree) -> Bool {
  match (a, b) {
    (:number(_), :number(_)) => number(a) == number(b)
    (:list(these), :list(those)) => these.size == those.size
      and List.filled_by(these.size, i => is_equal(these[i], those[i])).all(same => same)
    (:object(these), :object(those)) => these.names.size == those.names.size
      and these.names.all(
        name => a.get(name) is some(x) and b.get(name) is some(y) and is_equal(x, y)
      )
    else => a == b
  }
}

// The made-up numbers are exact as floats, apart from a size that no value comes near.
fn number(value: Tree) -> F64 { value.as_float() else panic("it's a number") }

fn text_of(value: Tree) -> Str { value.as_text() else panic("it's a string") }
