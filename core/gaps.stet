// Finds the required keys that would be missing from the sections that some moves create.

import json { Tree }
import ./edits { Move }
import ./locations { Location, Step, child }
import ./schemas { Schema }

// The sections come in the order that the moves create them, and each one's keys in the order of
// its `required`.
internal fn missing_keys(schema: Schema, document: Tree, moves: [Move]) -> List<Location> {
  var created = Set<Location>(), filled = Set<Location>()
  for Move { destination, .. } in moves {
    for depth in present_depth(document, destination.steps) + 1..destination.steps.size {
      created.add(destination.prefix(depth))
      filled.add(destination.prefix(depth + 1))
    }
  }

  required = created.keys().flat_map(section => {
    schema.required_at(section).map(name => section.member(name))
  })

  required.filter(key => not filled.has(key))
}

// Returns how many of the steps lead to a value that the document has.
fn present_depth(document: Tree, steps: [Step]) -> Size {
  var value: read Tree = document
  for depth, step in steps { value = child(value, step) else return depth }
  steps.size
}
