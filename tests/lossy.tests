// Examples of which keys are unknown after lossy reading.

import misplaced { Schema }
import /core/samples { tree }

fn report(schema: Str, document: Str) -> Text {
  "{misplaced.advise(Schema.parse_lossy(schema), tree(document))}"
}

fn expect_left_alone(schema: Str, document: Str) {
  expect report(schema, document) == ""
  expect Schema.parse_lossy(schema).accepts(tree(document))
}

const needs_cert = `{"properties":{"cert":{"type":"string"}},"required":["cert"]}`

// In `skipped`, CERT stands for a schema that requires `cert`, and RULE for one that requires
// `server.cert`.
fn settings_with(skipped: Str) -> Text {
  `{"properties":{"cert":{"type":"string"},"server":{"properties":{"port":{"type":"integer"}}},`
    + `"log":{"properties":{"level":{"type":"string"}}}},`
    + skipped.replace("RULE", `{"properties":{"server":CERT}}`).replace("CERT", needs_cert)
    + "}"
}

// The schema has to let `server.cert` be, and still find a typo in `log`.
fn expect_only_server_is_open(skipped: Str) {
  schema = settings_with(skipped)
  expect_left_alone(schema, `{"server":{"port":443,"cert":"a.pem"}}`)

  document = tree(`{"server":{"port":443,"cert":"a.pem"},"log":{"levle":"info"}}`)
  advice = misplaced.advise(Schema.parse_lossy(schema), document)
  expect "{advice}" == "unknown key log.levle\n  1. rename log.levle to log.level"
  expect advice.clear_suggestions().size == 1
}

test "a rule on an outer object can declare an inner key, and other sections keep their advice" {
  expect_only_server_is_open(
    each(
      `"if":{"required":["server"]},"then":RULE`,
      `"dependentSchemas":{"server":RULE}`,
      `"anyOf":[RULE,{"required":["cert"]}]`,
    )
  )
}

test "a reference that can't be followed might declare any key beneath it" {
  schema = `
    {"allOf": [{"$ref": "base.json"}],
     "properties": {"port": {"type": "integer"},
                    "server": {"properties": {"tls": {"type": "boolean"}}}}}
    `

  expect_left_alone(schema, `{"server":{"port":1,"tls":true}}`)
}

test "an unsupported key pattern might match any key" {
  schema = settings_with(`"patternProperties":{"^(?=s)":CERT}`)
  expect_left_alone(schema, `{"server":{"port":443,"cert":"a.pem"},"log":{"levle":"info"}}`)
}
