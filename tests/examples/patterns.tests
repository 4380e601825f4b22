// Examples of schemas that name keys by pattern.

import json
import misplaced { Schema }
import /core/samples { accepts, complaint, tree }
import /tests/helpers/advising { advice_for, lossy_advice_for, wordings }

const compose = `
  {"properties": {"services": {"patternProperties": {"^[a-z0-9_-]+$": {
    "properties": {
      "image": {"type": "string"},
      "restart": {"type": "string", "pattern": "^(no|always|on-failure(:\\d+)?)$"}},
    "patternProperties": {"^x-": true}}}}}}
  `

test "unknown keys are found inside a key that matches" {
  document = `{"services":{"web":{"imgae":"nginx","x-note":1,"restrat":"on-failure:3"},`
    + `"db":{"restrat":"sometimes"}}}`

  advice = advice_for(compose, document)
  expect advice.clear_suggestions().size == 2
  expect "{advice}" == """
    unknown key services.web.imgae
      1. rename services.web.imgae to services.web.image
    unknown key services.web.restrat
      1. rename services.web.restrat to services.web.restart
    unknown key services.db.restrat
      it looks like services.db.restart, but its value doesn't fit there
    """
}

test "a record becomes an entry if its own name matches" {
  document = `{"web":{"image":"nginx","x-note":1},"db":{"image":"pg"},"My App":{"image":"a"}}`
  advice = advice_for(compose, document)
  expect advice.clear_suggestions().size == 1
  expect "{advice}" == """
    unknown key web
      1. add the section services, and move web to services.web, db to services.db
    unknown key db
      1. move it to services.db, as suggested for web
    unknown key "My App"
    """
}

test "a key can move into any entry, but not from one to another" {
  advice = advice_for(compose, `{"services":{"web":{},"db":{},"Image":"nginx"}}`)
  expect advice.clear_suggestions().is_empty()
  expect "{advice}" == """
    unknown key services.Image
      1. move services.Image to services.web.image
      1. move services.Image to services.db.image
    """

  expect wordings(advice_for(compose, `{"services":{"web":{"image":"a","imgae":"b"},"db":{}}}`))
    == []
}

test "a property has to fit the patterns that its name matches" {
  schema = `{"properties":{"port":{"type":"integer"}},"patternProperties":{"rt$":{"maximum":100}}}`
  advice = advice_for(schema, `{"prot":80}`)
  expect wordings(advice) == ["rename prot to port"]
  expect advice.clear_suggestions() == advice.suggestions
  expect "{advice_for(schema, `{"prot":8080,"start":1}`)}" == """
    unknown key prot
      it looks like port, but its value doesn't fit there
    """
}

test "the patterns that a key matches are its parts" {
  schema = `{"patternProperties":{"^a":{"properties":{"host":{}}},"z$":{"properties":{"port":{}}}}}`
  expect wordings(advice_for(schema, `{"az":{"hots":1,"prot":2},"a":{"prot":3}}`))
    == ["rename az.hots to az.host", "rename az.prot to az.port"]
}

test "additionalProperties only covers the keys that match no pattern" {
  schema = Schema.parse(`{"patternProperties":{"^x":true},"additionalProperties":{"type":"null"}}`)
  expect schema.accepts(tree(`{"x":1,"y":null}`)) and not schema.accepts(tree(`{"y":1}`))
}

test "an entry has to be a nonempty record, and an object with only patterns isn't one" {
  map = each(`{"patternProperties":{"":RULES}}`, `{"additionalProperties":RULES}`)
  (rules, value, count) = each(
    (`{"properties":{"a":{}},"patternProperties":{"^x":{}}}`, `{"x":1}`, 1),
    (`{"properties":{"a":{}},"patternProperties":{"^x":{}}}`, `{}`, 0),
    (`{"properties":{"a":{}},"additionalProperties":true}`, `{"a":1}`, 0),
    (`{"patternProperties":{"^x":{}}}`, `{"x":1}`, 0),
  )

  schema = `{"properties":{"jobs":` + map.replace("RULES", rules) + "}}"
  expect wordings(advice_for(schema, `{"mail":` + value + "}")).size == count
}

test "one unsupported pattern makes the whole keyword unsupported" {
  source = `{"patternProperties":` + each(`{"(a":true}`, `{"b":false,"(a":true}`, "[]") + "}"
  expect complaint(source) == "the schema's keyword at patternProperties isn't supported"

  schema = Schema.parse_lossy(source)
  expect misplaced.advise(schema, tree(`{"b":1}`)).unknown_keys.is_empty()
  expect schema.accepts(tree(`{"b":1}`))
}

test "so do over twelve that can all match one key, but not many that can't" {
  run_as_written()
  set_time_limit(120s)

  anchor = each("", "^")
  members = List.filled_by(13, n => "\"{anchor}<{n}>\":true").join(",")
  source = `{"properties":{"a":{"patternProperties":{` + members + "}}}}"
  if anchor == "^" {
    expect accepts(source, "null")
  } else {
    expect complaint(source)
      == "the schema's keyword at properties.a.patternProperties isn't supported"
  }

  advice = lossy_advice_for(source, `{"a":{"<3>":1,"b":2},"c":3}`)
  expect advice.unknown_keys.map(key => "{key.location}")
    == if anchor == "^" { ["a.b", "c"] } else { ["c"] }
}

test "a long key doesn't make a pattern hang" {
  run_as_written()

  key = "a".repeat(100_000) + "!"
  advice = advice_for(`{"patternProperties":{"^(a+)+$":true}}`, "\{\"{key}\":1}")
  expect advice.unknown_keys.map(each => each.location.steps) == [[:key(key)]]
}

const stages: List<Text> = [
  "production", "staging", "development", "testing", "preview", "sandbox", "canary", "integration",
  "nightly", "release", "training", "internal",
]

// Each pattern has its own section, with `size` integers.
fn sections_by_pattern(patterns: [Text], size: Size) -> Text {
  options = List.filled_by(size, n => "\"opt{n}\":" + `{"type":"integer"}`).join(",")
  members = patterns.map(pattern => json.quote(pattern) + `:{"properties":{` + options + "}}")
  `{"patternProperties":{` + members.join(",") + "}}"
}

test "twelve long patterns that can't overlap are read" {
  run_as_written()
  set_time_limit(120s)

  schema = sections_by_pattern(stages.map(name => `^[a-z0-9.-]{1,253}\.` + name + "$"), 20)
  expect "{advice_for(schema, `{"web.staging":{"otp19":1}}`)}" == """
    unknown key "web.staging".otp19
      1. rename "web.staging".otp19 to "web.staging".opt19
    """
}
