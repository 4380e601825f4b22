// Finds the required keys that would be missing from the sections that some moves create.

import json { Tree }
import ./edits { Move, leads_to, value_at }
import ./locations { Location, Step, child }
import ./schemas { Schema }

// The sections come in the order that the moves create them, and each one's keys in the order of
// its `required`.
internal fn missing_keys(schema: Schema, document: Tree, moves: [Move]) -> List<Location> {
  claim leave_no_gap(schema, document, moves, result)

  var created = Set<List<Step>>(), required = Set<List<Step>>(), filled = Set<List<Step>>()
  for done, move in moves {
    invariant every section in created { has_keys_of(schema, section, required) }
    invariant every key in filled { is_filled(moves, key) }
    invariant every made in moves[..done], depth in 0..made.destination.steps.size {
      way = made.destination.steps[..depth]
      value_at(document, way) is not none or created.has(way)
    }

    steps = move.destination.steps
    for depth in present_depth(document, steps) + 1..steps.size {
      section = steps[..depth]
      if created.add(section) {
        required.extend(schema.required_at(section).map(name => section + [:key(name)]))
      }

      if required.has(steps[..depth + 1]) { filled.add(steps[..depth + 1]) }
    }
  }

  required.difference(filled).map(steps => Location { steps })
}

// Returns how many of the steps lead to a value that the document has.
fn present_depth(document: Tree, steps: [Step]) -> Size {
  claim result <= steps.size
  claim every depth in 0..=result { value_at(document, steps[..depth]) is not none }

  var value: read Tree = document
  for depth, step in steps {
    invariant value_at(document, steps[..depth]) == some(value)

    proof edits.one_step_further(document, steps[..depth], step)
    value = child(value, step) else return depth
  }

  steps.size
}

// Whether each key that's required of a section that the moves create is filled, or is `named`.
internal spec fn leave_no_gap(
  schema: Schema,
  document: Tree,
  moves: [Move],
  named: [Location],
) -> Bool {
  every move in moves, depth in 0..move.destination.steps.size {
    section = move.destination.steps[..depth]
    value_at(document, section) is not none or every name in schema.required_names(section) {
      is_filled(moves, section + [:key(name)])
        or any key in named { key.steps == section + [:key(name)] }
    }
  }
}

// Whether one of the moves goes to the key, or into it.
internal spec fn is_filled(moves: [Move], key: [Step]) -> Bool {
  any move in moves { leads_to(key, move.destination.steps) }
}

spec fn has_keys_of(schema: Schema, section: [Step], keys: Set<List<Step>>) -> Bool {
  every name in schema.required_names(section) { keys.has(section + [:key(name)]) }
}
