// A slow, plain version of the advice, which tries every key at every place. It calls nothing of
// the package's.

import json { Tree }
import misplaced { Step }
import unicode
import /core/samples { slow_distance }
import ./spots { Spot }
import ./validator

pub data Ranked { source: List<Step>, destination: List<Step>, rank: Int }

data Scored { source: List<Step>, destination: List<Step>, cost: Int }

pub fn ranked_moves(root: Tree, document: Tree, max_distance: Int) -> Set<Ranked> {
  all_spots = spots.all(root, document, max_distance)
  scored = all_spots.filter(spot => not spot.unknown_names().is_empty()).flat_map(here => {
    all_spots.flat_map(there => scored_moves(root, here, there, max_distance))
  })

  var ranked = Set<Ranked>()
  for source, moves in scored.group_by(move => move.source) {
    for move in moves {
      better = Set.of(moves.map(other => other.cost).filter(cost => cost < move.cost))
      ranked.add(Ranked { source, destination: move.destination, rank: better.size + 1 })
    }
  }

  ranked
}

fn scored_moves(root: Tree, here: Spot, there: Spot, max_distance: Int) -> List<Scored> {
  var shared = 0
  while here.steps.get(shared) is some(step) and there.steps.get(shared) == step { shared += 1 }
  distance = here.steps.size + there.steps.size - 2 * shared
  changes_item = here.is_in_item_below(shared) and there.is_in_item_below(shared)
  if distance > max_distance or changes_item or there.is_blocked { return [] }

  var options = List<(Text, Text, Int)>()
  for written in here.unknown_names() {
    value = here.value.get(written) else panic("an unknown key has a value")
    for (name, cost) in names_for(root, there.rules, written, value) {
      rules = validator.member_rules(there.rules, name) else panic("the name is known")
      if there.value.get(name) is none and validator.fits(root, rules, value) {
        options.push((written, name, cost))
      }
    }
  }

  // Costs are in sixtieths, so that they can be shared by up to six keys.
  company = min(Set.of(options.map(each => each.0)).size, Set.of(options.map(each => each.1)).size)
  options.map(((written, name, cost)) => Scored {
    source: here.steps + [:key(written)],
    destination: there.steps + [:key(name)],
    cost: 60 * cost + 60 * 2 * distance / company,
  })
}

// Returns the names that a key could have in a section, each with its cost in README.md's table.
fn names_for(root: Tree, section: Tree, written: Str, value: Tree) -> List<(Text, Int)> {
  declared = validator.declared_names(section)
  var found = List<(Text, Int)>()
  for name in declared {
    rules = validator.member_rules(section, name) else continue
    cost = spelling_cost(written, name) else continue
    takes_any_type = ["null", "boolean", "number", "string", "array", "object"].all(kind => {
      spots.rules_for_kind(root, rules, kind) is not none
    })

    found.push((name, cost + if takes_any_type { 1 } else { 0 }))
  }

  // It can be a new entry of a map, if the map's records have known keys and it has some of them.
  if not declared.has(written)
      and validator.member_rules(section, written) is some(rules)
      and spots.rules_for_kind(root, rules, "object") is some(record)
      and validator.member_rules(record, "a name that no schema lists") is none
      and not validator.names_in(value).is_empty()
      and validator.fits(root, rules, value) {
    found.push((written, 3))
  }

  found
}

fn spelling_cost(a: Str, b: Str) -> Int? {
  if a == b { return 0 }

  (these, those) = (letters(a), letters(b))
  typos = slow_distance(these, those)
  if typos > 2 or 3 * typos > max(these.size, those.size) { return none }
  if typos == 0 { 1 } else { 3 * typos }
}

fn letters(name: Str) -> List<Char> {
  unicode.lower(name).char_list().filter(c => unicode.is_letter(c) or c.is_digit())
}
