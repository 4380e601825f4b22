// Helpers that the tests share.

import json { Tree }
import ./locations { Location, Step }
import ./schemas { Schema }

pub fn tree(source: Str) -> Tree { Tree.read_json(source) else panic("a test's JSON is valid") }

// Reads a location such as "servers/0/port", in which a number is an index.
pub fn at(path: Str) -> Location {
  Location {
    steps: path.split('/').map(word => {
      if word.to_int() is some(index) { Step.index(index) } else { Step.key(word) }
    }),
  }
}

const app_source: [u8] = embed "app.schema.json"

// An application's settings, with sections, a list, maps and a value of any type.
pub fn app_schema() -> Schema {
  Schema.parse(app_source.utf8_lossy()) catch e { panic("the sample schema is valid: {e}") }
}
