// Examples of schemas at and past the limits on merging and on following skipped rules.

import misplaced { Schema, SchemaError }
import /core/samples { tree }
import /tests/helpers/schema_text { listed, object, reference, schema_with, section }

// An object's parts depend on which of the last `memory` keys on the way to it were `a`.
fn remembering_schema(memory: Size) -> Text {
  first = section([
    ("a", listed("allOf", [reference(0), reference(1)])),
    ("b", reference(0)),
    ("debug", "true"),
  ])

  later = List.filled_by(memory, n => section([("a", reference(n + 2)), ("b", reference(n + 2))]))
  schema_with([first] + later + [section([])])
}

test "parts that combine in too many ways are refused, or skipped far down" {
  run_as_written()
  set_time_limit(120s)

  expect Schema.parse(remembering_schema(8)) succeeds
  source = remembering_schema(40)
  expect Schema.parse(source) fails SchemaError.unsupported(_)

  schema = Schema.parse_lossy(source)
  for (depth, unknown) in [(3, 1), (40, 0)] {
    document = `{"a":`.repeat(depth) + `{"debgu":1}` + "}".repeat(depth)
    expect misplaced.advise(schema, tree(document)).unknown_keys.size == unknown
  }
}

test "so are unions whose branches can be picked in over a thousand ways" {
  run_as_written()

  count = each(3, 4)
  unions = List.filled_by(count, part => {
    listed("anyOf", List.filled_by(10, n => `{"type":"string","pattern":"` + "{part}{n}\"}"))
  })

  source = listed("allOf", unions)
  if count == 3 {
    schema = Schema.parse(source)
    expect schema.accepts(tree(`"05 17 29"`)) and not schema.accepts(tree(`"05 17"`))
  } else {
    expect Schema.parse(source) fails SchemaError.unsupported(_)
    schema = Schema.parse_lossy(source)
    expect schema.accepts(tree(`"05 17 29 30"`)) and not schema.accepts(tree("1"))
  }
}

test "skipped rules that combine in too many ways open everything far down" {
  run_as_written()
  set_time_limit(120s)

  // Every level has an `a`, a `b` and a `log`. The rules never lead to a `log`.
  rules = remembering_schema(40).replace("#/", "#/if/")
  levels = section([("a", reference(0)), ("b", reference(0)), ("log", section([]))])
  schema = Schema.parse_lossy(object([
    ("$defs", object([("0", levels)])),
    ("$ref", `"#/$defs/0"`),
    ("if", rules),
  ]))
  for (depth, unknown) in [(0, 1), (3, 1), (40, 0)] {
    document = `{"a":`.repeat(depth) + `{"x":1,"log":{"x":1}}` + "}".repeat(depth)
    expect misplaced.advise(schema, tree(document)).unknown_keys.size == unknown
  }
}
