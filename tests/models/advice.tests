// A slow, plain version of the advice, which tries every key at every place. It calls nothing of
// the package's.

import json { Tree }
import misplaced { Location, Move, Obstacle, Reason }
import unicode
import /core/samples { slow_distance }
import ./spots { Spot }
import ./validator { Parts }

// What the advice should be. `obstacles` pairs each one with its key. `required` has the keys that
// each missing section would need.
pub data Model {
  moves: List<Ranked>,
  obstacles: List<(Location, Obstacle)>,
  required: List<Location>,
}

pub data Ranked { move: Move, rank: Int, new_section: Location? }

// A key that was tried at a place. It's ruled out if there's an `objection`.
data Trial {
  move: Move,
  new_section: Location?,
  objection: Reason?,
  name_cost: Int,
  distance: Int,
  company: Int = 1,
}

// Costs are in sixtieths, so that they can be shared by up to six keys.
fn Trial.cost(self, company: Int) -> Int { 60 * @name_cost + 60 * 2 * @distance / company }

pub fn Model.new(root: Tree, document: Tree, max_distance: Int) -> Model {
  all_spots = spots.all(root, document, max_distance)
  all_trials = all_spots.filter(spot => not spot.unknown_names().is_empty()).flat_map(here => {
    all_spots.flat_map(there => trials_between(root, here, there, max_distance))
  })

  creatable = all_spots.filter(spot => spot.new_section is not none and not spot.is_blocked)
  required = creatable.flat_map(spot => {
    validator.required_names(spot.rules).map(name => Location { steps: spot.steps + [:key(name)] })
  })

  var model = Model { moves: [], obstacles: [], required }
  for source, trials in all_trials.group_by(trial => trial.move.source) {
    costs = trials.filter(trial => trial.objection is none).map(trial => trial.cost(trial.company))
    for trial in trials {
      if trial.objection is some(reason) {
        if trials.all(other => other.cost(1) >= trial.cost(1))
            or trials.all(other => other.cost(other.company) >= trial.cost(trial.company)) {
          model.obstacles.push((source, Obstacle { destination: trial.move.destination, reason }))
        }
      } else {
        rank = 1 + Set.of(costs.filter(cost => cost < trial.cost(trial.company))).size
        model.moves.push(Ranked { move: trial.move, rank, new_section: trial.new_section })
      }
    }
  }

  model
}

// Whether two moves belong in one suggestion, so long as they don't clash.
pub fn Ranked.goes_with(self, other: Ranked) -> Bool {
  if @new_section is none { return self == other }

  are_neighbors = owner(@move.source) == owner(other.move.source)
  @new_section == other.new_section and @rank == other.rank and (@rank == 1 or are_neighbors)
}

fn owner(key: Location) -> Location { Location { steps: key.steps[..key.steps.size - 1] } }

pub fn clashes(a: Move, b: Move) -> Bool {
  depth = min(a.destination.steps.size, b.destination.steps.size)
  a.source == b.source or a.destination.steps[..depth] == b.destination.steps[..depth]
}

// Returns the best moves that leave no doubt, and share no section with one that does, unless that
// section would be incomplete.
pub fn Model.clear_moves(self) -> List<Ranked> {
  best = @moves.filter(each => each.rank == 1)
  doubtful = best.filter(each => {
    @obstacles.any(((key, _)) => key == each.move.source)
      or best.any(other => other != each and clashes(other.move, each.move))
  })

  best.filter(each => {
    not doubtful.any(other => other.goes_with(each))
      and @are_complete(best.filter(other => other.goes_with(each)))
  })
}

// Whether each missing section that the moves go into gets all of its required keys from them.
fn Model.are_complete(self, moves: [Ranked]) -> Bool {
  destinations = moves.map(each => each.move.destination)
  @required.all(key => {
    destinations.any(each => is_at_or_inside(each, key))
      or not destinations.any(each => each != owner(key) and is_at_or_inside(each, owner(key)))
  })
}

fn is_at_or_inside(inner: Location, outer: Location) -> Bool {
  inner.steps.first_items(outer.steps.size) == outer.steps
}

fn trials_between(root: Tree, here: Spot, there: Spot, max_distance: Int) -> List<Trial> {
  var shared = 0
  while here.steps.get(shared) is some(step) and there.steps.get(shared) == step { shared += 1 }

  // A key isn't inside a missing object, even if it's in a list at the same location.
  if there.new_section is some(steps) { shared = min(shared, steps.size - 1) }
  distance = here.steps.size + there.steps.size - 2 * shared
  changes_item = here.is_in_item_below(shared) and there.is_in_item_below(shared)
  if distance > max_distance or changes_item { return [] }

  new_section = there.new_section.map(steps => Location { steps })
  var trials = List<Trial>()
  for written in here.unknown_names() {
    value = here.value.get(written) else panic("an unknown key has a value")
    if here.steps.is_empty() and written == "$schema" and value is :text(_) { continue }
    for (name, name_cost) in names_for(root, there.rules, written, value) {
      source = Location { steps: here.steps + [:key(written)] }
      move = Move { source, destination: Location { steps: there.steps + [:key(name)] } }
      objection = objection_to(root, there, name, value)
      trials.push(Trial { move, new_section, objection, name_cost, distance })
    }
  }

  // In a section that has a value in its way, these are the moves that could be made without it.
  viable = if there.is_blocked {
    unblocked = trials_between(root, here, Spot { ..there, is_blocked: false }, max_distance)
    viable_moves(unblocked)
  } else {
    viable_moves(trials)
  }

  company = most_that_can_be_made(viable)
  trials.map(trial => Trial { ..trial, company: if viable.has(trial.move) { company } else { 1 } })
}

fn viable_moves(trials: [Trial]) -> List<Move> {
  trials.filter(trial => trial.objection is none).map(trial => trial.move)
}

// Tries every choice of moves that don't clash.
fn most_that_can_be_made(moves: [Move]) -> Int {
  first = moves.first() else return 0
  compatible = moves[1..].filter(other => not clashes(first, other))
  max(1 + most_that_can_be_made(compatible), most_that_can_be_made(moves[1..]))
}

fn objection_to(root: Tree, there: Spot, name: Str, value: Tree) -> Reason? {
  if there.is_blocked and there.new_section is some(steps) {
    return :blocked_by(Location { steps })
  }

  if there.value.get(name) is not none {
    return :blocked_by(Location { steps: there.steps + [:key(name)] })
  }

  rules = validator.member_rules(there.rules, name) else panic("the name is known")
  if validator.fits_all(root, rules, value) { none } else { :does_not_fit }
}

// Returns the names that a key could have in a section, each with its cost in README.md's table.
fn names_for(root: Tree, section: Parts, written: Str, value: Tree) -> List<(Text, Int)> {
  declared = validator.declared_names(section)
  var found = List<(Text, Int)>()
  for name in declared {
    rules = validator.member_rules(section, name) else continue
    cost = spelling_cost(written, name) else continue
    takes_any_type = ["null", "boolean", "number", "string", "array", "object"].all(kind => {
      spots.rules_for_kind(root, rules, kind) is not none
    })

    found.push((name, cost + if takes_any_type { 1 } else { 0 }))
  }

  // It can be a new entry of a map, if the map's records have known keys and it has some of them.
  if not declared.has(written)
      and validator.member_rules(section, written) is some(rules)
      and spots.rules_for_kind(root, rules, "object") is some(record)
      and validator.is_record(record)
      and not validator.names_in(value).is_empty()
      and validator.fits_all(root, rules, value) {
    found.push((written, 3))
  }

  found
}

fn spelling_cost(a: Str, b: Str) -> Int? {
  if a == b { return 0 }

  (these, those) = (letters(a), letters(b))
  typos = slow_distance(these, those)
  if typos > 2 or 3 * typos > max(these.size, those.size) { return none }
  if typos == 0 { 1 } else { 3 * typos }
}

fn letters(name: Str) -> List<Char> {
  unicode.lower(unicode.nfc(name)).char_list().filter(c => c is not '_' | '-' | ' ' | '.')
}
