// Checks that small input with a small answer doesn't take a lot of memory.

import misplaced { Advice, Schema }
import tasks
import /core/samples { tree }

const memory_limit = 30_000_000

fn advised_in_little_memory(schema: Str, document: Str, max_distance: Size = 4) -> Advice {
  tasks.isolated(limits: tasks.Limits { memory: memory_limit }, () => {
    misplaced.advise(Schema.parse(schema), tree(document), max_distance)
  })
}

fn object(members: [(Text, Text)]) -> Text {
  "\{" + members.map(((name, value)) => "\"{name}\":{value}").join(",") + "}"
}

fn section(properties: [(Text, Text)]) -> Text { object([("properties", object(properties))]) }

fn reference(definition: Int) -> Text { object([("$ref", "\"#/$defs/{definition}\"")]) }

// The first definition describes the whole document.
fn schema_with(definitions: [Text]) -> Text {
  numbered = List.filled_by(definitions.size, n => ("{n}", copy definitions[n]))
  object([("$ref", `"#/$defs/0"`), ("$defs", object(numbered))])
}

test "a typo is found beside four levels of sixty sections that share definitions" {
  levels = List.filled_by(4, level => {
    section(List.filled_by(60, n => ("part{n}", reference(level + 2))))
  })

  top = section([("debug", "true"), ("parts", reference(1))])
  schema = schema_with([top] + levels + [section([])])
  advice = advised_in_little_memory(schema, `{"debgu":1}`, max_distance: each(4, 5))
  expect advice.suggestions.map(each => "{each}") == ["rename debgu to debug"]
}
