// Gives advice on made-up schemas and documents.

import json { Tree }
import misplaced { Advice, Schema }
import ./inventor { Inventor }

// `root` is the schema's JSON.
pub data World { root: Tree, document: Tree, max_distance: Size, advice: Advice }

// One world seldom has the rarer cases, so each seed makes `count` of each kind.
table Kind      | count: Size {
  large_schema  | 30
  small_schema  | 12
  crowd         | 3
  loose_records | 4
}

const longest_distance = 5

pub fn worlds_for(seed: u32) -> List<World> {
  var maker = Inventor(seed), worlds = List<World>()
  for kind in Kind.all {
    for index in 0..kind.count { worlds.push(world_of(edit maker, kind, index)) }
  }

  worlds
}

fn world_of(edit maker: Inventor, kind: Kind, index: Size) -> World {
  (root, document) = match kind {
    :large_schema | :small_schema => {
      rules = maker.schema(is_small: kind == :small_schema)
      (rules, maker.value(rules, rules, 4))
    }
    :crowd => maker.crowd()
    :loose_records => maker.loose_records()
  }

  // Schemas take each distance in turn. The other kinds are built for a distance of two.
  max_distance = if kind is :crowd | :loose_records { 2 } else { index % (longest_distance + 1) }
  schema = Schema.of(root) catch e { panic("a made-up schema is supported: {e}") }
  World { root, document, max_distance, advice: misplaced.advise(schema, document, max_distance) }
}
