// Makes up schemas, with every keyword that the package reads, and values that nearly fit them.
// They draw on a few similar names and values, so that ties, clashes and borderline cases are
// common.

import json { Tree }
import random { Rng }
import /core/samples { tree }
import /tests/models/validator { Parts }

// A schema and its values take their names from one of these. They have names that differ in case,
// in separators, in composition and by up to three typos, at the lengths where one more typo is
// allowed.
const vocabularies: List<List<Text>> = [
  ["port", "prot", "Port", "host", "db", "net"],
  ["max_size", "maxSize", "max-sise", "min size", "MIN.SIZE", "db"],
  ["server", "sever", "sevre", "svere", "s_e_r_v_e", "net"],
  ["id", "ip", "ids", "i_d", "0", ""],
  ["größe", "GRÖSSE", "große", "timeout_ms", "tmieot_ms", "tmeot_m"],
  ["caf\u{e9}", "cafe\u{301}", "CAFE\u{301}", "cafe", "fe\u{301}", "fe"],
  ["$schema", "schema", "$Schema", "host", "db"],
  ["host", "db", "net", "user", "level", "file"],  // These leave less doubt, so more is clear.
]

// Several of these are one value, written in different ways.
const numbers: List<Text> = ["-1", "0", "-0.0", "1", "1.0", "1.5", "15e-1", "2", "0.2E1", "1e2"]
const sizes: List<Text> = ["0", "1", "2", "-0.0", "1.0", "0.2E1", "18446744073709551615"]
const strings: List<Text> = [`""`, `"a"`, `"é"`, `"1"`, `"aé"`, `"abc"`]
const string_patterns: List<Text> = ["^a", "é|1$", "^.?$"]
const key_patterns: List<Text> = ["^[pms]", "t$", "[ei]", "^[a-z]*$"]

const others: List<Text> = [
  "null",
  "true",
  "false",
  "[]",
  "[1]",
  "[1.0]",
  `{}`,
  `{"db":1,"net":2}`,
  `{"net":2.0,"db":1}`,
]

const references: List<Text> = ["#", "#/$defs/part", "#/$defs/part"]

// `properties` has the rules of each property or pattern that has been made up so far.
pub type Inventor {
  rng: Rng,
  names: List<Text>,
  properties: List<Tree> = [],
  object_count: Int = 0,
}

pub fn Inventor.new(seed: u32) -> Inventor {
  Inventor { rng: random.new(seed), names: vocabularies[0] }
}

// Returns a schema that the package supports.
pub fn Inventor.schema(edit self, is_small: Bool = false) -> Tree {
  @names = vocabularies[@rng.below(vocabularies.size)]
  @properties.clear()
  var root = if is_small { @one_wrapper() } else { @section(3) }
  if @one_in(6) { _ = root.put("$ref", json.from_text("#/$defs/part")) }
  part = if @one_in(4) { all_of([@section(2), @section(1)]) } else { @section(2) }
  _ = root.put("$defs", json.from_members([("part", part), ("plain", @plain_rules())]))
  root
}

// In a large schema, keys that share a section almost always have a tie or an obstacle too.
fn Inventor.one_wrapper(edit self) -> Tree {
  var root = @object_rules()
  _ = root.put("properties", json.from_members([(@name(), @section(1))]))
  root
}

// Returns a schema and a document in which many neighbors compete for the names in a few sections.
pub fn Inventor.crowd(edit self) -> (Tree, Tree) {
  @names = ["port", "part", "pert", "sort", "pore", "cart", "park", "perk", "sore", "fort"]
  @rng.shuffle(edit @names)
  var document = json.from_members([])
  for number, name in @names.split_off(5) { _ = document.put(name, json.from_int(number)) }
  for name in ["a", "b"] {
    if @one_in(2) {
      _ = document.put(name, tree(@pick(["null", `{}`, `{"a":null}`])))
    }
  }

  (@crowded_section(2), document)
}

// Returns a schema with a map, and a document whose records have slipped out of it.
pub fn Inventor.loose_records(edit self) -> (Tree, Tree) {
  var root = @schema(is_small: true), document = json.from_members([])
  record = @section(1)
  var map = @map_of(record)
  if @one_in(3) { map = all_of([map, @object_part(1)]) }
  _ = root.put_at(["properties", "map"], map)
  for name in copy @names {
    attempts = List.filled_by(4, _ => @value(root, record, 1))
    value = attempts.first_where(each => validator.fits(root, record, each)) else attempts[0]
    if not @one_in(3) { _ = document.put(name, value) }
  }

  if @one_in(3) { _ = document.put("map", @value(root, map, 2)) }
  (root, document)
}

fn Inventor.crowded_section(edit self, depth: Int) -> Tree {
  var properties = json.from_members([])
  for name in copy @names {
    if @one_in(2) { _ = properties.put(name, @typed("integer")) }
  }

  for name in ["a", "b"] {
    if depth > 0 and not @one_in(3) { _ = properties.put(name, @crowded_section(depth - 1)) }
  }

  var rules = @object_rules()
  _ = rules.put("properties", properties)
  rules
}

// Returns a union of any two schemas, which the package may have to refuse.
pub fn Inventor.wild_union(edit self) -> Tree {
  var branches = List<Tree>()
  for _ in 0..2 {
    branches.push(if @one_in(4) { @section(1) } else { @plain_rules() })
  }

  json.from_members([(@pick(["allOf", "anyOf", "oneOf"]), :list(branches))])
}

pub fn Inventor.rules(edit self, depth: Int) -> Tree {
  if depth <= 0 { return @plain_rules() }

  match @rng.below(28) {
    0..=6 => @plain_rules()
    7 => reference("#/$defs/plain")
    8 | 9 => reference(@pick(references))
    10 | 11 => @list_of(@record(depth))
    12 | 13 => @map_of(if @one_in(4) { @rules(depth - 1) } else { @record(depth) })
    14 => @union(depth)
    15 | 16 | 17 => @section_of_parts(depth)
    18 => all_of([@list_of(@record(depth)), @list_of(@record(depth - 1))])
    else => @section(depth)
  }
}

fn Inventor.record(edit self, depth: Int) -> Tree {
  if @one_in(6) { reference(@pick(references)) } else { @section(depth) }
}

fn Inventor.section_of_parts(edit self, depth: Int) -> Tree {
  var rules = if @one_in(2) { @section(depth) } else { json.from_members([]) }
  _ = rules.put("allOf", :list(List.filled_by(1 + @rng.below(3), _ => @object_part(depth))))
  if @one_in(3) { _ = rules.put("$ref", json.from_text(@pick(references))) }
  rules
}

fn Inventor.object_part(edit self, depth: Int) -> Tree {
  match @rng.below(12) {
    0 | 1 => @object_rules()
    2 => @map_of(if @one_in(2) { :bool(@one_in(2)) } else { @rules(depth - 1) })
    3 => @union(depth)
    4 | 5 => reference(@pick(references))
    else => @section(depth)
  }
}

fn Inventor.section(edit self, depth: Int) -> Tree {
  var properties = json.from_members([])
  for name in copy @names {
    if @rng.below(5) >= 2 { continue }
    inner = @rules(depth - 1)
    @properties.push(inner)
    _ = properties.put(name, inner)
  }

  var rules = @object_rules()
  _ = rules.put("properties", properties)
  if @one_in(6) { @add_patterns(edit rules, @rules(depth - 1)) }
  if @one_in(5) {
    extra: Tree = match @rng.below(4) {
      0 => :bool(false)
      1 => :bool(true)
      2 if depth > 1 => @section(depth - 1)
      else => @rules(depth - 1)
    }

    _ = rules.put("additionalProperties", extra)
  }

  rules
}

fn Inventor.map_of(edit self, take entry: Tree) -> Tree {
  var rules = @object_rules()
  if entry is not :bool(_) and @one_in(2) {
    @add_patterns(edit rules, entry)
  } else {
    _ = rules.put("additionalProperties", entry)
  }

  rules
}

// The patterns overlap with each other, and with the names.
fn Inventor.add_patterns(edit self, edit rules: Tree, take entry: Tree) {
  @properties.push(entry)
  var patterns = json.from_members([(@pick(key_patterns), entry)])
  while @one_in(3) {
    _ = patterns.put(@pick(key_patterns), if @one_in(3) { @plain_rules() } else { @section(1) })
  }

  _ = rules.put("patternProperties", patterns)
}

// Each gets its own title, by which the model tells one definition from another.
fn Inventor.object_rules(edit self) -> Tree {
  var rules = @typed("object")
  @object_count += 1
  _ = rules.put("title", json.from_text("object {@object_count}"))
  if @one_in(5) {
    required = Set.of([@name(), @name()][..1 + @rng.below(2)])
    _ = rules.put("required", :list(required.map(name => json.from_text(name))))
  }

  rules
}

fn Inventor.list_of(edit self, take item: Tree) -> Tree {
  var rules = @limited("array", ["minItems", "maxItems"], sizes)
  _ = rules.put("items", item)
  rules
}

// The branches differ in type, so the package has to support it.
fn Inventor.union(edit self, depth: Int) -> Tree {
  keyword = @pick(["allOf", "anyOf", "oneOf"])
  var branches: List<Tree> = [with_type(@section(depth), "object")]
  if keyword != "allOf" {
    branches.push(with_type(@number_rules(), "number"))
    if @one_in(2) {
      branches.push(with_type(@list_of(@record(depth - 1)), "array"))
    }

    if @one_in(2) {
      branches.append([tree(`{"const":"a"}`), tree(`{"enum":["é",null]}`)])
    }
  }

  @rng.shuffle(edit branches)
  json.from_members([(keyword, :list(branches))])
}

// Returns rules that name no keys.
pub fn Inventor.plain_rules(edit self) -> Tree {
  if @one_in(10) {
    union = json.from_members([("anyOf", :list([@number_rules(), @string_rules()]))])
    return all_of([@plain_rules(), if @one_in(2) { union } else { @plain_rules() }])
  }

  var rules = match @rng.below(12) {
    0..=5 => @number_rules()
    6 | 7 => @string_rules()
    8 => @typed("boolean")
    9 => if @one_in(2) { @list_of(@number_rules()) } else { json.from_members([]) }
    else => return :bool(not @one_in(6))
  }

  if @one_in(8) {
    choices = List.filled_by(@rng.below(5), _ => @value(rules, rules, 1))
    _ = rules.put("enum", :list(choices))
  }

  if @one_in(12) { _ = rules.put("const", @value(rules, rules, 1)) }
  rules
}

fn Inventor.string_rules(edit self) -> Tree {
  var rules = @limited("string", ["minLength", "maxLength"], sizes)
  if @one_in(3) {
    _ = rules.put("pattern", json.from_text(@pick(string_patterns)))
  }

  rules
}

fn Inventor.number_rules(edit self) -> Tree {
  keywords: List<Text> = ["minimum", "maximum", "exclusiveMinimum", "exclusiveMaximum"]
  var rules = @limited(@pick(["number", "integer"]), keywords, numbers)

  // Draft 4 makes a limit exclusive with a flag.
  for (limit, flag) in [("minimum", "exclusiveMinimum"), ("maximum", "exclusiveMaximum")] {
    if rules.get(limit) is not none and @one_in(3) { _ = rules.put(flag, :bool(@one_in(2))) }
  }

  rules
}

fn Inventor.limited(edit self, type_name: Str, keywords: [Text], limits: [Text]) -> Tree {
  var rules = @typed(type_name)
  while @one_in(3) { _ = rules.put(@pick(keywords), tree(@pick(limits))) }
  rules
}

// Now and then it allows null too, or leaves the type unsaid.
fn Inventor.typed(edit self, name: Str) -> Tree {
  match @rng.below(8) {
    0 => json.from_members([])
    1 => json.from_members([("type", tree("[\"null\",\"{name}\"]"))])
    else => with_type(json.from_members([]), name)
  }
}

// Mostly follows the rules, but leaves keys out, adds unknown ones and gets some types wrong.
pub fn Inventor.value(edit self, root: Tree, rules: Tree, depth: Int) -> Tree {
  @value_for(root, [rules], depth)
}

fn Inventor.value_for(edit self, root: Tree, schemas: Parts, depth: Int) -> Tree {
  var parts = validator.flattened(root, schemas)
  while validator.branched(root, parts) is some(choices) {
    parts = choices[@rng.below(choices.size)]
  }

  // A part that only leads to others gives no hint.
  hints = parts.filter(part => not validator.names_in(part).all(name => name is "$ref" | "allOf"))
  if @one_in(12) {
    return if @one_in(2) { :null } else { @any_value() }
  }

  if hints.is_empty() { return @any_value() }

  rules = hints[@rng.below(hints.size)]
  if rules.get("const") is some(only) and @one_in(2) { return only }
  if rules.list_at("enum") is some(choices) and @one_in(2) and not choices.is_empty() {
    return choices[@rng.below(choices.size)]
  }

  type_names = rules.get("type")?.json() else ""
  if type_names.contains("number") or type_names.contains("integer") { return @number() }
  if type_names.contains("string") { return @string() }
  if depth <= 0 { return @any_value() }
  if rules.get("items") is not none {
    item = validator.item_rules(parts)
    return :list(List.filled_by(@rng.below(3), _ => @value_for(root, item, depth - 1)))
  }

  if not parts.any(
    part => validator.lists_keys(part) or part.get("additionalProperties") is not none
  ) {
    return @any_value()
  }

  @object(root, parts, depth)
}

fn Inventor.object(edit self, root: Tree, rules: Parts, depth: Int) -> Tree {
  var object = json.from_members([]), order = copy @names
  @rng.shuffle(edit order)
  has_strays = depth > 2 or not @one_in(3)
  for name in order {
    if @one_in(2) { continue }
    if validator.member_rules(rules, name) is some(inner) {
      member = @value_for(root, inner, depth - 1)
      if has_strays and member is :object(fields) and @one_in(3) {
        // The wrapper was forgotten.
        for position, key in fields.names { _ = object.put(key, fields.values[position]) }
      } else {
        _ = object.put(name, member)
      }
    } else if has_strays {
      _ = object.put(name, @stray(root, min(depth - 1, 1)))
    }
  }

  object
}

fn Inventor.stray(edit self, root: Tree, depth: Int) -> Tree {
  match @rng.below(6) {
    0 => json.from_members([(@name(), @number())])
    1 => @string()
    2 if not @properties.is_empty() => {
      rules = copy @properties[@rng.below(@properties.size)]
      @value(root, rules, depth)
    }
    else => @number()
  }
}

fn Inventor.name(edit self) -> Text { @names[@rng.below(@names.size)] }

fn Inventor.number(edit self) -> Tree {
  if @one_in(4) { json.from_int(@rng.below(1000)) } else { tree(@pick(numbers)) }
}

fn Inventor.string(edit self) -> Tree {
  if @one_in(4) { json.from_text("text {@rng.below(1000)}") } else { tree(@pick(strings)) }
}

fn Inventor.any_value(edit self) -> Tree {
  match @rng.below(4) {
    0 => @number()
    1 => @string()
    else => tree(@pick(others))
  }
}

fn Inventor.one_in(edit self, count: Int) -> Bool { @rng.below(count) == 0 }

fn Inventor.pick(edit self, choices: [Text]) -> Text { choices[@rng.below(choices.size)] }

// Returns the schema with each `allOf` and `patternProperties` in another order.
pub fn reordered(edit rng: Rng, rules: Tree) -> Tree {
  if rules is :list(items) { return :list(items.map(item => reordered(edit rng, item))) }
  :object(fields) = rules else return rules
  var changed = json.from_members([])
  for position, keyword in fields.names {
    var argument = reordered(edit rng, fields.values[position])
    if keyword == "allOf" and edit argument is :list(parts) { rng.shuffle(edit parts) }
    if keyword == "patternProperties" {
      var patterns = validator.names_in(argument)
      rng.shuffle(edit patterns)
      for pattern in patterns {
        _ = argument.put(pattern, argument.remove(pattern) else panic("it's one of its names"))
      }
    }

    _ = changed.put(keyword, argument)
  }

  changed
}

fn with_type(take rules: Tree, name: Str) -> Tree {
  _ = rules.put("type", json.from_text(name))
  rules
}

fn all_of(take parts: List<Tree>) -> Tree { json.from_members([("allOf", :list(parts))]) }

fn reference(target: Str) -> Tree { json.from_members([("$ref", json.from_text(target))]) }
