// A slow, plain version of the advice, which tries every key at every place. It calls nothing of
// the package's.

import json { Tree }
import misplaced { Step }
import ./worlds { Plan, names }

pub fn fits(value: Tree, plan: Plan) -> Bool {
  match plan {
    :anything => true
    :number => value is :number(_)
    :string => value is :text(_)
    :list(item) => value is :list(items) and items.all(each => fits(each, item))
    :section(_) | :map(_) => value is :object(fields) and fields.names.all(name => {
      plan.member(name) is some(inner) and value.get(name) is some(member) and fits(member, inner)
    })
  }
}

// A section or a map that has room for keys. `value` is an empty object if it's missing, and
// `item_depths` says which of the steps lead into an item of a list or a map.
pub data Spot { steps: List<Step>, item_depths: List<Int>, plan: Plan, value: Tree }

pub fn spots(plan: Plan, document: Tree) -> List<Spot> {
  spots_from(Spot { steps: [], item_depths: [], plan, value: document })
}

fn spots_from(spot: Spot) -> List<Spot> {
  var found = List<Spot>()
  item_depths = spot.item_depths + [spot.steps.size]
  if spot.plan is :list(plan) and spot.value is :list(items) {
    for index, value in items {
      found.append(spots_from(Spot {
        steps: spot.steps + [:index(index)],
        item_depths,
        plan,
        value,
      }))
    }
  }

  if spot.plan is not :section(_) | :map(_) or spot.value is not :object(_) { return found }
  found.push(spot)
  for name in names {
    plan = spot.plan.member(name) else continue
    steps = spot.steps + [:key(name)]
    if spot.plan is :section(_) {
      value: Tree = if spot.value.get(name) is some(present) {
        present
      } else {
        json.from_members([])
      }

      found.append(spots_from(Spot { ..spot, steps, plan, value }))
    } else if spot.value.get(name) is some(value) {
      found.append(spots_from(Spot { steps, item_depths, plan, value }))
    }
  }

  found
}

pub fn unknown_names(spot: Spot) -> List<Text> {
  names.filter(name => spot.value.get(name) is not none and spot.plan.member(name) is none)
}

pub data Ranked { source: List<Step>, destination: List<Step>, rank: Int }

data Scored { source: List<Step>, destination: List<Step>, cost: Int }

pub fn ranked_moves(plan: Plan, document: Tree, max_distance: Int) -> Set<Ranked> {
  all_spots = spots(plan, document)
  scored = all_spots.flat_map(here => {
    all_spots.flat_map(there => scored_moves(here, there, max_distance))
  })

  var ranked = Set<Ranked>()
  for source, moves in scored.group_by(move => move.source) {
    for move in moves {
      better = Set.of(moves.map(other => other.cost).filter(cost => cost < move.cost))
      ranked.add(Ranked { source, destination: move.destination, rank: better.size + 1 })
    }
  }

  ranked
}

fn scored_moves(here: Spot, there: Spot, max_distance: Int) -> List<Scored> {
  var shared = 0
  while here.steps.get(shared) is some(step) and there.steps.get(shared) == step { shared += 1 }
  distance = here.steps.size + there.steps.size - 2 * shared
  changes_item = [here, there].all(spot => spot.item_depths.any(depth => depth >= shared))
  if distance > max_distance or changes_item { return [] }

  var options = List<(Text, Text, Int)>()
  for written in unknown_names(here) {
    value = here.value.get(written) else panic("an unknown key has a value")
    for name in names {
      plan = there.plan.member(name) else continue
      if there.value.get(name) is not none or not fits(value, plan) { continue }
      if there.plan is :map(_) {
        if name == written and value.json() != `{}` { options.push((written, name, 3)) }
      } else if spelling_cost(written, name) is some(cost) {
        options.push((written, name, cost + if plan is :anything { 1 } else { 0 }))
      }
    }
  }

  // Costs are in sixtieths, so that they can be shared by up to six keys.
  company = min(Set.of(options.map(each => each.0)).size, Set.of(options.map(each => each.1)).size)
  options.map(((written, name, cost)) => Scored {
    source: here.steps + [:key(written)],
    destination: there.steps + [:key(name)],
    cost: 60 * cost + 60 * 2 * distance / company,
  })
}

fn spelling_cost(a: Str, b: Str) -> Int? {
  if a == b { return 0 }
  if a.lower_ascii() == b.lower_ascii() { return 1 }
  if [a, b].all(name => ["port", "prot", "Port"].has(name)) { 3 } else { none }
}
