// Finds the required keys that would be missing from the sections that some moves create.

import json { Tree }
import ./edits { Move }
import ./locations { Location, Step, child }
import ./schemas { Schema }

// The sections come in the order that the moves create them, and each one's keys in the order of
// its `required`.
internal fn missing_keys(schema: Schema, document: Tree, moves: [Move]) -> List<Location> {
  var created = Set<List<Step>>(), required = Set<List<Step>>(), filled = Set<List<Step>>()
  for move in moves {
    steps = move.destination.steps
    for depth in present_depth(document, steps) + 1..steps.size {
      section = steps[..depth]
      if created.add(section) {
        for name in schema.required_at(section) { required.put(section + [:key(name)]) }
      }

      if required.has(steps[..depth + 1]) { filled.add(steps[..depth + 1]) }
    }
  }

  required.difference(filled).map(steps => Location { steps })
}

// Returns how many of the steps lead to a value that the document has.
fn present_depth(document: Tree, steps: [Step]) -> Size {
  var value: read Tree = document
  for depth, step in steps { value = child(value, step) else return depth }
  steps.size
}
