// Checks that small input with a small answer doesn't take a lot of memory.

import misplaced { Advice, Schema }
import random
import tasks
import /core/samples { tree }
import /tests/helpers/advising { wordings }
import /tests/helpers/schema_text { listed, object, reference, schema_with, section }

const memory_limit = 30_000_000

fn advice_in_little_memory(schema: Str, document: Str, max_distance: Size = 4) -> Advice {
  tasks.isolated(limits: tasks.Limits { memory: memory_limit }, () => {
    misplaced.advise(Schema.parse(schema), tree(document), max_distance)
  })
}

test "a typo is found beside four levels of sixty sections that share definitions" {
  levels = List.filled_by(4, level => {
    section(List.filled_by(60, n => ("part{n}", reference(level + 2))))
  })

  top = section([("debug", "true"), ("parts", reference(1))])
  schema = schema_with([top] + levels + [section([])])
  advice = advice_in_little_memory(schema, `{"debgu":1}`, max_distance: each(4, 5))
  expect wordings(advice) == ["rename debgu to debug"]
}

test "sections that no key could go to cost little, however they're linked" (seed: u32) {
  var rng = random.new(seed)
  (count, width, stride) = (1 + rng.below(30), 1 + rng.below(20), 1 + rng.below(5))
  linked = List.filled_by(count, position => {
    links = List.filled_by(width, n => {
      ("part{n}", reference(1 + (position + 1 + rng.below(stride)) % count))
    })

    section(if position == 0 { links + [("level", "true")] } else { links })
  })

  schema = schema_with([section([("debug", "true"), ("parts", reference(1))])] + linked)
  advice = advice_in_little_memory(schema, `{"debgu":1,"level":2}`, 1 << rng.below(20))
  expect wordings(advice)
    == ["rename debgu to debug", "add the section parts, and move level to parts.level"]
}

// The items of `routes` have no keys, and each of the `maps` in `jobs` takes records of any name.
fn jobs_schema(maps: Size) -> Text {
  map = object([("additionalProperties", section([("command", "true")]))])
  jobs = section(List.filled_by(maps, n => ("map{n}", copy map)))
  section([("routes", object([("items", section([]))])), ("jobs", jobs)])
}

// Each item has `size` records, and each `copies` items have the same names for them.
fn misplaced_jobs(items: Size, copies: Size, size: Size) -> Text {
  routes = List.filled_by(items, item => {
    object(List.filled_by(size, n => ("task {item / copies} {n}", copy `{"command":1}`)))
  })

  object([("routes", "[{routes.join(",")}]")])
}

test "a thousand keys that each have one rival, or one tie, need only two suggestions" {
  (maps, copies) = each((1, 2), (2, 1))
  advice = advice_in_little_memory(jobs_schema(maps), misplaced_jobs(1000, copies, 1))
  expect advice.suggestions.size == 2
}

test "more clashes that have nothing to do with each other need no more suggestions" {
  (maps, copies, size) = (each(1..=3), each(1..=3), each(1..=3))
  schema = Schema.parse(jobs_schema(maps))
  one = misplaced.advise(schema, tree(misplaced_jobs(copies, copies, size)))
  many = misplaced.advise(schema, tree(misplaced_jobs(20 * copies, copies, size)))
  expect many.suggestions.size == one.suggestions.size

  // Each key is still shown in each map.
  expect Set.of(many.suggestions.flat_map(each => each.moves)).size == 20 * copies * size * maps
}

fn codes(count: Size) -> List<Text> { List.filled_by(count, n => "\"code {n}\"") }

// `usage` refers to `definition`, which is number 1, and describes a thousand properties.
fn expect_cheap_to_share(definition: Text, usage: Text) {
  top = section(List.filled_by(1000, n => ("{n}", copy usage)) + [("zone", usage)])
  schema = schema_with([top, definition])
  advice = advice_in_little_memory(schema, `{"zoen":"code 1999","znoe":"code 2000"}`)
  expect wordings(advice) == ["rename zoen to zone"]
}

test "a long enum can be referred to many times" {
  expect_cheap_to_share(listed("enum", codes(2000)), reference(1))
}

test "so can any long list of constants, however it's written and referred to" {
  run_as_written()  // core/schemas.tests tries damaged unions, on much shorter input.

  enums = codes(2000).chunks(each(1, 3, 100, 2000)).map(chunk => listed("enum", chunk))
  usage = each(
    reference(1),
    listed("allOf", [reference(1)]),
    listed("allOf", [reference(1), `{"minLength":1}`]),
    listed("anyOf", [reference(1), `{"type":"null"}`]),
    listed("oneOf", [`{"const":"auto"}`, reference(1)]),
  )

  expect_cheap_to_share(listed(each("anyOf", "oneOf"), enums), usage)
}

test "a part that's reached in a great many ways counts once" {
  levels = List.filled_by(60, n => listed("allOf", [reference(n + 1), reference(n + 1)]))
  last = `{"minimum":0,"pattern":"a","items":{},"properties":{"debug":{}}}`
  advice = advice_in_little_memory(schema_with(levels + [last]), `{"debgu":1}`)
  expect wordings(advice) == ["rename debgu to debug"]
}
