// A plain JSON Schema validator, which checks one keyword at a time, straight from the schema's
// JSON. It calls nothing of the package's. `root` is the whole schema, and `rules` is a part of it.

import json { Tree }

const anything: Tree = :bool(true)

// The schemas that one value has to fit.
pub type Parts = List<Tree>

pub fn fits(root: Tree, rules: Tree, value: Tree) -> Bool { fits_all(root, [rules], value) }

pub fn fits_all(root: Tree, schemas: Parts, value: Tree) -> Bool {
  fits_parts(root, flattened(root, schemas), value)
}

fn fits_parts(root: Tree, parts: Parts, value: Tree) -> Bool {
  if branched(root, parts) is some(choices) {
    count = choices.count(choice => fits_parts(root, choice, value))
    union = parts.first_where(is_union) else panic("the choices come from a union")
    return if union.get("oneOf") is none { count >= 1 } else { count == 1 }
  }

  parts.all(part => obeys_all(part, value)) and match value {
    :list(items) => items.all(item => fits_all(root, item_rules(parts), item))
    :object(fields) => fields.names.all(name => {
      member_rules(parts, name) is some(inner)
        and value.get(name) is some(member)
        and fits_all(root, inner, member)
    })
    else => true
  }
}

// Checks the keywords that have no other schema in them.
fn obeys_all(rules: Tree, value: Tree) -> Bool {
  :object(keywords) = rules else return rules == anything
  for position, keyword in keywords.names {
    argument = keywords.values[position]
    if keyword.starts_with("exclusive") and argument is :bool(is_exclusive) {
      limit = rules.get(keyword.replace("exclusiveM", "m")) else panic("a flag is beside its limit")
      if is_exclusive and is_equal(value, limit) { return false }
    } else if not obeys(keyword, argument, value) {
      return false
    }
  }

  true
}

fn obeys(keyword: Str, argument: Tree, value: Tree) -> Bool {
  choices: [Tree] = if argument is :list(items) { items } else { [] }
  match keyword {
    "type" => has_type(value, argument) or choices.any(name => has_type(value, name))
    "const" => is_equal(value, argument)
    "enum" => choices.any(choice => is_equal(value, choice))
    "minimum" => value is not :number(_) or number(value) >= number(argument)
    "maximum" => value is not :number(_) or number(value) <= number(argument)
    "exclusiveMinimum" => value is not :number(_) or number(value) > number(argument)
    "exclusiveMaximum" => value is not :number(_) or number(value) < number(argument)
    "minLength" => not (value is :text(text) and F64(text.char_count()) < number(argument))
    "maxLength" => not (value is :text(text) and F64(text.char_count()) > number(argument))
    "pattern" => not (value is :text(text) and not matches(text_of(argument), text))
    "minItems" => not (value is :list(items) and F64(items.size) < number(argument))
    "maxItems" => not (value is :list(items) and F64(items.size) > number(argument))
    "required" =>
      value is not :object(_) or choices.all(name => value.get(text_of(name)) is not none)
    else => true
  }
}

// What each made-up pattern means.
fn matches(pattern: Str, text: Str) -> Bool {
  match pattern {
    "^a" => text.starts_with("a")
    "é|1$" => text.contains("é") or text.ends_with("1")
    "^.?$" => text.char_count() <= 1
    "^[pms]" => ["p", "m", "s"].any(letter => text.starts_with(letter))
    "t$" => text.ends_with("t")
    "[ei]" => text.contains("e") or text.contains("i")
    "^[a-z]*$" => text.bytes.all(byte => byte is 'a'..='z')
    else => panic("the pattern is a made-up one")
  }
}

pub fn item_rules(parts: Parts) -> Parts { parts.filter_map(part => part.get("items")) }

// Returns the rules for the member `name` of an object, or none if the key is unknown. Unlike in
// JSON Schema, `properties` or `patternProperties` alone rules out the keys that no part lists,
// matches or requires.
pub fn member_rules(parts: Parts, name: Str) -> Parts? {
  var found: Parts = []
  for part in parts {
    before = found.size
    if part.get("properties")?.get(name) is some(inner) { found.push(inner) }
    if part.get("patternProperties") is some(:object(fields)) {
      for position, pattern in fields.names {
        if matches(pattern, name) { found.push(fields.values[position]) }
      }
    }

    if found.size == before and part.get("additionalProperties") is some(others) {
      if others is :bool(false) { return none }
      found.push(others)
    }
  }

  is_known = not found.is_empty() or required_names(parts).has(name) or not parts.any(lists_keys)

  if is_known { found } else { none }
}

pub fn lists_keys(rules: Tree) -> Bool {
  (rules.get("properties") else rules.get("patternProperties")) is not none
}

// Whether the object has `properties`, and no key that neither a name nor a pattern declares.
pub fn is_record(parts: Parts) -> Bool {
  parts.any(part => part.get("properties") is not none)
    and member_rules(parts, "Not a known word") is none
}

// Returns the names in `properties` and `required`.
pub fn declared_names(parts: Parts) -> List<Text> {
  listed = parts.flat_map(part => names_in(part.get("properties") else anything))
  Set.of(listed + required_names(parts)).keys()
}

pub fn required_names(parts: Parts) -> List<Text> {
  listed =
    parts.flat_map(part => (part.list_at("required") else []).map(name => copy text_of(name)))
  Set.of(listed).keys()
}

pub fn names_in(value: Tree) -> List<Text> {
  if value is :object(fields) { fields.names } else { [] }
}

// Returns the parts of each schema: those of its reference, those of its `allOf`, and itself.
pub fn flattened(root: Tree, schemas: Parts) -> Parts {
  var parts: Parts = []
  for rules in schemas {
    var inner: Parts = []
    if rules.get("$ref") is some(reference) { inner.push(target(root, reference)) }
    for branch in rules.list_at("allOf") else [] { inner.push(branch) }
    for part in flattened(root, inner) { parts.push_unique(part) }
    parts.push_unique(rules)
  }

  parts
}

// Returns the parts with each branch in place of the first union, or none if there's no union.
pub fn branched(root: Tree, parts: Parts) -> List<Parts>? {
  position = try parts.find_where(is_union)
  union = parts[position]
  var choices = List<Parts>()
  for branch in try (union.list_at("anyOf") else union.list_at("oneOf")) {
    choices.push(parts[..position] + flattened(root, [branch]) + parts[position + 1..])
  }

  choices
}

fn is_union(rules: Tree) -> Bool { (rules.get("anyOf") else rules.get("oneOf")) is not none }

fn target(root: Tree, reference: Tree) -> read Tree {
  from root

  if text_of(reference) == "#" { return root }
  root.get("$defs")?.get(text_of(reference).trim_prefix("#/$defs/"))
    else panic("a made-up reference leads to a definition")
}

fn has_type(value: Tree, name: Tree) -> Bool {
  :text(wanted) = name else return false
  match value {
    :null => wanted == "null"
    :bool(_) => wanted == "boolean"
    :number(_) =>
      wanted == "number" or wanted == "integer" and number(value) == number(value).floor()
    :text(_) => wanted == "string"
    :list(_) => wanted == "array"
    :object(_) => wanted == "object"
  }
}

fn is_equal(a: Tree, b: Tree) -> Bool {
  match (a, b) {
    (:number(_), :number(_)) => number(a) == number(b)
    (:list(these), :list(those)) => these.size == those.size
      and List.filled_by(these.size, i => is_equal(these[i], those[i])).all(same => same)
    (:object(these), :object(those)) => these.names.size == those.names.size
      and these.names.all(
        name => a.get(name) is some(x) and b.get(name) is some(y) and is_equal(x, y)
      )
    else => a == b
  }
}

// The made-up numbers are exact as floats, apart from a size that no value comes near.
fn number(value: Tree) -> F64 { value.as_float() else panic("it's a number") }

fn text_of(value: Tree) -> Str { value.as_text() else panic("it's a string") }
