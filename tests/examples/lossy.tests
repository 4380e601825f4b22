// Examples of which keys are unknown after lossy reading.

import misplaced { Schema, SchemaError }
import /core/samples { tree }
import /tests/helpers/advising { advice_for, lossy_advice_for, summary }

fn report(schema: Str, document: Str) -> Text { "{lossy_advice_for(schema, document)}" }

fn expect_left_alone(schema: Str, document: Str) {
  expect report(schema, document) == ""
  expect Schema.parse_lossy(schema).accepts(tree(document))
}

const needs_cert = `{"properties":{"cert":{"type":"string"}},"required":["cert"]}`

// In `skipped`, CERT stands for a schema that requires `cert`, and RULE for one that requires
// `server.cert`.
fn settings_with(skipped: Str) -> Text {
  `{"properties":{"cert":{"type":"string"},"server":{"properties":{"port":{"type":"integer"}}},`
    + `"log":{"properties":{"level":{"type":"string"}}}},`
    + skipped.replace("RULE", `{"properties":{"server":CERT}}`).replace("CERT", needs_cert)
    + "}"
}

// The schema has to let `server.cert` be, and still find a typo in `log`.
fn expect_only_server_is_open(skipped: Str) {
  schema = settings_with(skipped)
  expect_left_alone(schema, `{"server":{"port":443,"cert":"a.pem"}}`)

  advice = lossy_advice_for(schema, `{"server":{"port":443,"cert":"a.pem"},"log":{"levle":"info"}}`)
  expect "{advice}" == "unknown key log.levle\n  1. rename log.levle to log.level"
  expect advice.clear_suggestions().size == 1
}

test "a rule on an outer object can declare an inner key, and other sections keep their advice" {
  expect_only_server_is_open(
    each(
      `"if":{"required":["server"]},"then":RULE`,
      `"dependentSchemas":{"server":RULE}`,
      `"anyOf":[RULE,{"required":["cert"]}]`,
    )
  )
}

test "a reference that can't be followed might declare any key beneath it" {
  schema = `
    {"allOf": [{"$ref": "base.json"}],
     "properties": {"port": {"type": "integer"},
                    "server": {"properties": {"tls": {"type": "boolean"}}}}}
    `

  expect_left_alone(schema, `{"server":{"port":1,"tls":true}}`)
}

test "a reference in a bundled schema isn't taken for one to the outer schema" {
  source = `{"properties":{"port":{"$ref":"#/$defs/net/properties/port"}},"$defs":{`
    + `"value":{"type":"string"},"net":{"$id":"net.json","$defs":{"value":{"type":"integer"}},`
    + `"properties":{"port":{"$ref":"#/$defs/value"}}}}}`

  expect advice_for(source, `{"prot":"not an integer"}`) fails SchemaError.unsupported(_)
  expect summary(lossy_advice_for(source, `{"prot":80}`)) == "1 prot>port"
}

test "an unsupported key pattern might match any key" {
  schema = settings_with(`"patternProperties":{"^(?=s)":CERT}`)
  expect_left_alone(schema, `{"server":{"port":443,"cert":"a.pem"},"log":{"levle":"info"}}`)
}

test "a skipped rule is followed through its own references, conditions and constants" {
  expect_only_server_is_open(
    each(
      `"if":{},"then":{"$ref":"#/$defs/a"},"$defs":{"a":{"anyOf":[{"$ref":"#/$defs/a"},RULE]}}`,
      `"if":{},"else":{"if":{},"then":RULE}`,
      `"if":{},"then":{"const":{"server":{"port":443,"cert":"a.pem"}}}`,
      `"if":{},"then":{"properties":{"server":{"$ref":"#/nowhere"}}}`,
      `"allOf":[{"oneOf":[RULE,{"required":["cert"]}]}]`,
    )
  )
}

test "it only leads to the keys that its patterns match, or that it has left over" {
  expect_only_server_is_open(
    each(
      `"if":{},"then":{"patternProperties":{"^s":CERT}}`,
      `"if":{},"then":{"properties":{"log":{"type":"object"}},"additionalProperties":CERT}`,
      `"if":{},"then":{"patternProperties":{"^l":true},"additionalProperties":CERT}`,
      `"allOf":[{"allOf":[{"properties":{"log":true}}],"unevaluatedProperties":CERT}]`,
      `"allOf":[{"if":{},"properties":{"log":true},"additionalProperties":CERT}]`,
    )
  )
}

test "patterns that are skipped for being too many still declare keys" {
  run_as_written()
  set_time_limit(120s)

  overlapping = List.filled_by(13, n => "\"<{n}>\":true").join(",")
  expect_only_server_is_open(`"patternProperties":{"^s":CERT,` + overlapping + "}")
}

test "what's malformed inside a skipped rule is no error" {
  rule = `{"properties":{"server":CERT,"log":1},"required":2,"allOf":3,"patternProperties":[4]}`
  expect_only_server_is_open(`"if":5,"then":` + rule)
}

test "a rule can single out an entry of a map, and a definition stays closed elsewhere" {
  map = each(`{"additionalProperties":JOB}`, `{"patternProperties":{"^[a-z]+$":JOB}}`)
  rule = each(
    `{"properties":{"web":CERT}}`,
    `{"patternProperties":{"^w":CERT}}`,
    `{"properties":{"db":true},"additionalProperties":CERT}`,
  )

  schema = `{"$defs":{"job":{"properties":{"image":{}}}},"properties":{"main":JOB,"jobs":MAP},`
    + `"if":{},"then":{"properties":{"jobs":RULE}}}`

  filled = schema.replace("MAP", map).replace("JOB", `{"$ref":"#/$defs/job"}`)
  document = `{"main":{"cert":1},"jobs":{"web":{"cert":1},"db":{"cert":1}}}`
  expect report(filled.replace("RULE", rule).replace("CERT", needs_cert), document)
    == "unknown key main.cert\nunknown key jobs.db.cert"
}

test "an opened object keeps its destinations, and gets none from the skipped rule" {
  schema = settings_with(`"if":{},"then":RULE`)
  expect report(schema, `{"server":{},"log":{"port":1,"cert":"c"}}`) == """
    unknown key log.port
      1. move log.port to server.port
    unknown key log.cert
      1. move log.cert to cert
    """

  expect report(schema, `{"log":{"server":{"port":1,"cert":"c"}}}`)
    == "unknown key log.server\n  1. move log.server to server"
}

test "a key that a part forbids isn't reported there, but it still doesn't fit" {
  schema = settings_with(`"if":{},"then":RULE`).replace(
    `"server":{"properties":{"port"`,
    `"server":{"additionalProperties":false,"properties":{"port"`,
  )

  expect report(schema, `{"server":{"cert":"c"}}`) == ""
  expect not Schema.parse_lossy(schema).accepts(tree(`{"server":{"cert":"c"}}`))
}

test "a section that a skipped rule opens can be created, and isn't said to lack that rule's keys" {
  schema = `
    {"properties": {"port": {"type": "integer"},
       "server": {"properties": {"port": {"type": "integer"}}},
       "log": {"properties": {"level": {"type": "string"}}}},
     "if": {"required": ["server"]},
     "then": {"properties": {"server": {"required": ["cert"]}}}}
    `

  document = `{"log":{"port":1}}`
  expect report(schema, document) == """
    unknown key log.port
      1. move log.port to port
      2. add the section server, and move log.port to server.port
    """

  expect "{lossy_advice_for(schema, document, count: 1)}" == """
    unknown key log.port
      1. move log.port to port
      and 1 more
    """
}

test "a union that's only skipped for other types keeps its object's advice" {
  other = each(`{"type":"number"},{"type":"integer"}`, `{"type":"string","$ref":"other.json"}`)
  schema = `{"oneOf":[{"type":"object","properties":{"port":{}}},` + other + "]}"
  expect report(schema, `{"prot":1}`) == "unknown key prot\n  1. rename prot to port"
}

test "a key that dependentRequired requires isn't unknown" {
  schema = `
    {"properties": {"cert": {"type": "string"},
      "tls": {"properties": {"key": {"type": "string"}}, "dependentRequired": {"key": ["cert"]}}}}
    `

  expect_left_alone(schema, `{"tls":{"key":"k","cert":"c"}}`)
}

test "nor is one that contains requires of an item" {
  schema = `
    {"properties": {"primary": {"type": "boolean"}, "servers": {
      "items": {"properties": {"host": {"type": "string"}}},
      "contains": {"properties": {"primary": {"const": true}}, "required": ["primary"]}}}}
    `

  expect_left_alone(schema, `{"servers":[{"host":"a","primary":true}]}`)
}

test "any skipped keyword can require a key" {
  rule = each(
    `{"not":{"not":CERT}}`,
    `{"not":{"if":{"required":["cert"]},"then":false}}`,
    `{"not":{"oneOf":[{"required":["cert"]},true]}}`,
    `{"propertyNames":{"enum":["port","cert"]}}`,
    `{"minProperties":2}`,
    `{"anyOf":[{"type":"object"},{"type":"null"}],"dependentRequired":{"port":["cert"]}}`,
  )

  expect_only_server_is_open(`"allOf":[{"properties":{"server":` + rule + "}}]")
}

test "one that declares and requires none leaves the advice as it is" {
  rule = each(
    `"not":{"required":["x"]}`,
    `"minProperties":1`,
    `"dependentRequired":{}`,
    `"contains":{"required":["x"]}`,
    `"propertyNames":{"pattern":"^[a-z]+$"}`,
  )

  expect report(`{"properties":{"port":{}},` + rule + "}", `{"prot":1}`)
    == "unknown key prot\n  1. rename prot to port"
}

test "so does one that has no item left to apply to" {
  rule = each(`"unevaluatedItems":`, `"additionalItems":`) + needs_cert
  expect report(`{"items":{"properties":{"port":{}}},` + rule + "}", `[{"prot":1}]`)
    == "unknown key [0].prot\n  1. rename [0].prot to [0].port"
}

const renames_prot = "unknown key prot\n  1. rename prot to port"

fn port_with(keywords: Str) -> Text {
  `{"properties":{"port":{"type":"integer"}},` + keywords + "}"
}

test "an `if` opens its own object whatever it holds, but a `not` doesn't" {
  expect_left_alone(port_with(`"if":{}`), `{"prot":1}`)
  expect report(port_with(`"not":{"const":1}`), `{"prot":1}`) == renames_prot
}

test "a `then` with no `if`, or an empty `allOf`, needs no skipping" {
  schema = port_with(`"then":{"required":["prot"]},"allOf":[]`)
  expect "{advice_for(schema, `{"prot":1}`)}" == renames_prot
}

test "minProperties only opens an object that has no patterns, and declares too few keys" {
  (keywords, expected) = each(
    (`"minProperties":2`, renames_prot),
    (`"minProperties":3`, ""),
    (`"minProperties":3,"patternProperties":{"^x-":true}`, renames_prot),
  )

  schema = `{"properties":{"port":{"type":"integer"},"host":{"type":"string"}},` + keywords + "}"
  expect report(schema, `{"prot":1,"host":"h"}`) == expected
}

test "uniqueItems opens nothing, so a rename can make two items equal" {
  schema = `{"items":{"properties":{"port":{}}},"uniqueItems":true}`
  expect report(schema, `[{"prot":1},{"port":1}]`)
    == "unknown key [0].prot\n  1. rename [0].prot to [0].port"
}
