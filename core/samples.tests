// Helpers that the tests share.

import json { Tree }
import ./locations { Location, Step }

pub fn tree(source: Str) -> Tree { Tree.read_json(source) else panic("a test's JSON is valid") }

// Reads a location such as "servers/0/port", in which a number is an index.
pub fn at(path: Str) -> Location {
  Location {
    steps: path.split('/').map(word => {
      if word.to_int() is some(index) { Step.index(index) } else { Step.key(word) }
    }),
  }
}
