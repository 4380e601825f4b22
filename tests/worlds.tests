// Gives advice on made-up schemas and documents.

import json { Tree }
import misplaced { Advice, Schema }
import ./inventor { Inventor }

// `root` is the schema's JSON.
pub data World { root: Tree, document: Tree, max_distance: Size, advice: Advice }

// One world seldom has the rarer cases, so each seed makes many.
pub fn worlds_for(seed: u32) -> List<World> {
  var maker = Inventor(seed)
  List.filled_by(42, index => {
    root = maker.schema(is_small: index >= 30)
    document = maker.value(root, root, 4)
    max_distance = index % 6
    schema = Schema.of(root) catch e { panic("a made-up schema is supported: {e}") }
    World { root, document, max_distance, advice: misplaced.advise(schema, document, max_distance) }
  })
}
