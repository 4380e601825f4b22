// Helpers that the tests share.

import json { Tree }
import ./locations { Location, Step }
import ./schemas { Schema }

pub fn tree(source: Str) -> Tree { Tree.read_json(source) else panic("a test's JSON is valid") }

// Reads a location such as "servers/0/port", in which a number is an index.
pub fn at(path: Str) -> Location {
  Location {
    steps: path.split('/').map(word => {
      if word.to_int() is some(index) { Step.index(index) } else { Step.key(word) }
    }),
  }
}

pub fn accepts(schema: Str, value: Str) -> Bool { Schema.parse(schema).accepts(tree(value)) }

// Returns why the schema is refused.
pub fn complaint(schema: Str) -> Text {
  _ = Schema.parse(schema) catch e { return "{e}" }
  "accepted"
}

const app_source: [u8] = embed "app.schema.json"

// An application's settings, with sections, a list, maps and a value of any type.
pub fn app_schema() -> Schema {
  Schema.parse(app_source.utf8_lossy()) catch e { panic("the sample schema is valid: {e}") }
}

// The usual table of edit distances, with swaps.
pub fn slow_distance(a: [Char], b: [Char]) -> Int {
  var rows = List.filled_by(a.size + 1, i => List.filled_by(b.size + 1, j => i + j))
  for i in 1..=a.size {
    for j in 1..=b.size {
      change = if a[i - 1] == b[j - 1] { 0 } else { 1 }
      rows[i][j] = min(min(rows[i - 1][j], rows[i][j - 1]) + 1, rows[i - 1][j - 1] + change)
      if i > 1 and j > 1 and a[i - 1] == b[j - 2] and a[i - 2] == b[j - 1] {
        rows[i][j] = min(rows[i][j], rows[i - 2][j - 2] + 1)
      }
    }
  }

  rows[a.size][b.size]
}
