// Checks that small input with a small answer doesn't take a lot of memory.

import misplaced { Advice, Schema }
import random
import tasks
import /core/samples { tree }

const memory_limit = 30_000_000

fn advised_in_little_memory(schema: Str, document: Str, max_distance: Size = 4) -> Advice {
  tasks.isolated(limits: tasks.Limits { memory: memory_limit }, () => {
    misplaced.advise(Schema.parse(schema), tree(document), max_distance)
  })
}

fn object(members: [(Text, Text)]) -> Text {
  "\{" + members.map(((name, value)) => "\"{name}\":{value}").join(",") + "}"
}

fn section(properties: [(Text, Text)]) -> Text { object([("properties", object(properties))]) }

fn reference(definition: Int) -> Text { object([("$ref", "\"#/$defs/{definition}\"")]) }

// The first definition describes the whole document.
fn schema_with(definitions: [Text]) -> Text {
  numbered = List.filled_by(definitions.size, n => ("{n}", copy definitions[n]))
  object([("$ref", `"#/$defs/0"`), ("$defs", object(numbered))])
}

test "a typo is found beside four levels of sixty sections that share definitions" {
  levels = List.filled_by(4, level => {
    section(List.filled_by(60, n => ("part{n}", reference(level + 2))))
  })

  top = section([("debug", "true"), ("parts", reference(1))])
  schema = schema_with([top] + levels + [section([])])
  advice = advised_in_little_memory(schema, `{"debgu":1}`, max_distance: each(4, 5))
  expect advice.suggestions.map(each => "{each}") == ["rename debgu to debug"]
}

test "sections that no key could go to cost little, however they're linked" (seed: u32) {
  var rng = random.new(seed)
  (count, width, stride) = (1 + rng.below(30), 1 + rng.below(20), 1 + rng.below(5))
  linked = List.filled_by(count, position => {
    links = List.filled_by(width, n => {
      ("part{n}", reference(1 + (position + 1 + rng.below(stride)) % count))
    })

    section(if position == 0 { links + [("level", "true")] } else { links })
  })

  schema = schema_with([section([("debug", "true"), ("parts", reference(1))])] + linked)
  advice = advised_in_little_memory(schema, `{"debgu":1,"level":2}`, 1 << rng.below(20))
  expect advice.suggestions.map(each => "{each}")
    == ["rename debgu to debug", "add the section parts, and move level to parts.level"]
}
