// Gives advice on made-up schemas and documents.

import json { Tree }
import misplaced { Advice, Schema }
import ./inventor { Inventor }

// `root` is the schema's JSON.
pub data World { root: Tree, document: Tree, max_distance: Size, advice: Advice }

// One world seldom has the rarer cases, so each seed makes many.
pub fn worlds_for(seed: u32) -> List<World> {
  var maker = Inventor(seed)
  List.filled_by(49, index => {
    (root, document) = if index < 42 {
      rules = maker.schema(is_small: index >= 30)
      (rules, maker.value(rules, rules, 4))
    } else if index < 45 {
      maker.crowd()
    } else {
      maker.loose_records()
    }

    max_distance = if index < 42 { index % 6 } else { 2 }
    schema = Schema.of(root) catch e { panic("a made-up schema is supported: {e}") }
    World { root, document, max_distance, advice: misplaced.advise(schema, document, max_distance) }
  })
}
