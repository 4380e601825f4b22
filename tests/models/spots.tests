// Lists the objects that a document has or could have, for the model. It calls nothing of the
// package's.

import json { Tree }
import misplaced { Step }
import ./validator { Parts }

// An object that has room for keys. `item_depths` says which of the steps lead into an item of a
// list or a map. If the object is missing, `value` is null, and `new_section` leads to the
// outermost one that is. It `is_blocked` if some other value is there.
pub data Spot {
  rules: Parts,
  value: Tree,
  steps: List<Step> = [],
  item_depths: List<Int> = [],
  new_section: List<Step>? = none,
  is_blocked: Bool = false,
}

pub fn Spot.unknown_names(self) -> List<Text> {
  validator.names_in(@value).filter(name => validator.member_rules(@rules, name) is none)
}

pub fn Spot.is_in_item_below(self, depth: Int) -> Bool { @item_depths.any(each => each >= depth) }

// Missing objects are listed up to `reach` levels deep, since a recursive schema has no end.
pub fn all(root: Tree, document: Tree, reach: Int) -> List<Spot> {
  present_from(root, Spot { rules: [root], value: document }, reach)
}

pub fn unknown_keys(root: Tree, document: Tree) -> List<List<Step>> {
  all(root, document, 0)
    .flat_map(spot => spot.unknown_names().map(name => spot.steps + [:key(name)]))
}

fn present_from(root: Tree, at: Spot, reach: Int) -> List<Spot> {
  var found = List<Spot>()
  in_item = at.item_depths + [at.steps.size]
  if at.value is :list(items) and rules_for_kind(root, at.rules, "array") is some(list) {
    rules = validator.item_rules(list)
    for index, value in items {
      item = Spot { rules, value, steps: at.steps + [:index(index)], item_depths: in_item }
      found.append(present_from(root, item, reach))
    }
  }

  :object(fields) = at.value else return found
  section = rules_for_kind(root, at.rules, "object") else return found
  spot = Spot { ..at, rules: section }
  found.push(spot)
  for position, name in fields.names {
    rules = validator.member_rules(section, name) else continue
    item_depths = if validator.declared_names(section).has(name) { at.item_depths } else { in_item }
    member = Spot {
      rules,
      value: fields.values[position],
      steps: at.steps + [:key(name)],
      item_depths,
    }

    found.append(present_from(root, member, reach))
  }

  for first in missing_in(root, spot) { found.append(by_shortest_ways(root, first, reach)) }
  found
}

fn missing_in(root: Tree, spot: Spot) -> List<Spot> {
  var found = List<Spot>()
  for name in validator.declared_names(spot.rules) {
    if spot.value.get(name) is some(:object(_)) { continue }
    member = validator.member_rules(spot.rules, name) else continue
    rules = rules_for_kind(root, member, "object") else continue
    steps = spot.steps + [:key(name)]
    new_section = spot.new_section else steps
    is_blocked = spot.is_blocked or spot.value.get(name) is not none
    found.push(Spot { ..spot, rules, value: :null, steps, new_section, is_blocked })
  }

  found
}

// Goes down a level at a time, and leaves out the definitions that an earlier level had.
fn by_shortest_ways(root: Tree, first: Spot, reach: Int) -> List<Spot> {
  var found = List<Spot>(), level: List<Spot> = [first]
  for _ in 0..reach {
    found.extend(level)
    level = level
      .flat_map(spot => missing_in(root, spot))
      .filter(spot => found.all(seen => seen.definition() != spot.definition()))
  }

  found
}

// Returns the titles of the parts that say something about keys. Those that only open the object
// are all alike.
fn Spot.definition(self) -> Set<Text> {
  Set.of(@rules.filter_map(part => {
    others = part.get("additionalProperties")
    is_nameless =
      validator.declared_names([part]).is_empty() and part.get("patternProperties") is none
    if is_nameless and others is some(:bool(true)) { return some("open") }
    if is_nameless and (others else part.get("properties")) is none { return none }
    part.get("title")?.json()
  }))
}

// Returns the parts, and the branch of each union, that let a value of this kind through. Rules
// that only allow some constants don't count.
pub fn rules_for_kind(root: Tree, schemas: Parts, kind: Str) -> Parts? {
  parts_for_kind(root, validator.flattened(root, schemas), kind)
}

fn parts_for_kind(root: Tree, parts: Parts, kind: Str) -> Parts? {
  if not parts.all(part => lets_through(part, kind)) { return none }
  choices = validator.branched(root, parts) else return parts
  for choice in choices {
    if parts_for_kind(root, choice, kind) is some(found) { return found }
  }

  none
}

fn lets_through(rules: Tree, kind: Str) -> Bool {
  if rules is :bool(false) or (rules.get("enum") else rules.get("const")) is not none {
    return false
  }

  type_names = rules.get("type") else return true
  type_names.json().replace("integer", "number").contains(kind)
}
