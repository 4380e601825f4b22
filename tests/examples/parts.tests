// Examples of schemas that are built from parts.

import misplaced { Schema }
import /core/samples { accepts, tree }
import /tests/helpers/advising { advice_for, wordings }

// A test that calls this is run with the parts in each order.
fn all_of(a: Str, b: Str) -> Text { `{"allOf":[` + each("{a},{b}", "{b},{a}") + "]}" }

const database = `
  {"$defs": {"base": {"properties": {"host": {"type": "string"}, "port": {"type": "integer"}},
                      "required": ["host"]}},
   "properties": {"db": {"allOf": [
     {"$ref": "#/$defs/base"},
     {"properties": {"user": {"type": "string"}, "name": {"type": "string"},
                     "port": {"minimum": 1024}},
      "required": ["name", "host"]},
     {"type": "object"}]}}}
  `

test "a value has to fit every part, and the object is closed as a whole" {
  expect accepts(database, `{"db":{"host":"h","name":"n","port":5432}}`)
  for rest in [`"port":80`, `"port":"x"`, `"port":5432,"other":1`] {
    expect not accepts(database, `{"db":{"host":"h","name":"n",` + rest + "}}")
  }
}

test "keys from several parts share a section, which needs what any part requires" {
  advice = advice_for(database, `{"port":5432,"usre":"u"}`)
  expect advice.clear_suggestions().is_empty()
  expect "{advice}" == """
    unknown key port
      1. add the section db, and move port to db.port, usre to db.user; it still needs db.host, db.name
    unknown key usre
      1. move it to db.user, as suggested for port
    """
}

const only_host = `{"properties":{"host":{"type":"string"}},"additionalProperties":false}`
const has_port = `{"properties":{"port":{"type":"integer"}}}`

test "a part can forbid a key that another declares" {
  expect "{advice_for(all_of(only_host, has_port), `{"port":1,"prot":2,"hots":"h"}`)}" == """
    unknown key port
    unknown key prot
    unknown key hots
      1. rename hots to host
    """
}

test "a key that a reference and its neighbors both declare is one destination" {
  schema = `
    {"$defs": {"base": {"properties": {"log": {"properties": {"level": {"type": "string"}}}}}},
     "$ref": "#/$defs/base", "properties": {"log": {"properties": {"file": {"type": "string"}}}}}
    `

  document = `{"level":"info","file":"f"}`
  advice = advice_for(schema, document)
  expect "{advice}" == """
    unknown key level
      1. add the section log, and move level to log.level, file to log.file
    unknown key file
      1. move it to log.file, as suggested for level
    """

  expect advice.clear_suggestions() == advice.suggestions and advice.suggestions.size == 1
  expect Schema.parse(schema).accepts(advice.suggestions[0].applied_to(tree(document)))
}

test "lacking keys come from the reference, then the branches, and then the schema itself" {
  schema = `
    {"$defs": {"base": {"required": ["c"]}},
     "properties": {"db": {"properties": {"port": {}}, "required": ["a", "c"],
                           "allOf": [{"required": ["d"]}, {"required": ["b"]}],
                           "$ref": "#/$defs/base"}}}
    `

  lacking = advice_for(schema, `{"port":1}`).suggestions[0].missing_keys
  expect lacking.map(key => "{key}") == ["db.c", "db.d", "db.b", "db.a"]
}

test "a part that allows other keys opens the object, and checks the keys of the other parts" {
  strings = all_of(has_port, `{"additionalProperties":{"type":"string"}}`)
  expect accepts(strings, `{"a":"b"}`) and not accepts(strings, `{"port":1}`)
}

test "it opens it from inside a union too, but doesn't overrule a part that forbids them" {
  open = each(
    `{"additionalProperties":true}`,
    `{"anyOf":[{"type":"object"},{"additionalProperties":true}]}`,
  )

  expect accepts(all_of(has_port, open), `{"a":1}`)
  expect not accepts(all_of(only_host, open), `{"a":1}`)
}

test "the items of a list have parts, and a part can be a union or be recursive" {
  schema = all_of(
    `{"anyOf":[{"type":"null"},{"type":"array","items":{"properties":{"path":{}}}}]}`,
    `{"items":{"properties":{"next":{"$ref":"#"}}}}`,
  )

  expect accepts(schema, `[{"path":1,"next":[{"next":null}]}]`) and not accepts(schema, "1")
  expect wordings(advice_for(schema, `[{"next":[{"pth":1}]}]`))
    == ["rename [0].next[0].pth to [0].next[0].path", "move [0].next[0].pth to [0].path"]
}

test "a skipped keyword in any part leaves the object with no unknown keys" {
  skipped =
    each(`{"if":{}}`, `{"$ref":"other.json"}`, `{"anyOf":[{"required":["a"]},{"required":["b"]}]}`)

  schema = Schema.parse_lossy(all_of(each(has_port, only_host), skipped))
  expect misplaced.advise(schema, tree(`{"prot":1}`)).unknown_keys.is_empty()
}

test "the other parts still say what fits there" {
  db = `{"allOf":[` + only_host + "," + has_port + `],"if":{}}`
  schema = Schema.parse_lossy(`{"properties":{"db":` + db + "}}")
  expect "{misplaced.advise(schema, tree(`{"port":1,"host":"h","db":{}}`))}"
    == "unknown key port\nunknown key host\n  1. move host to db.host"

  expect not schema.accepts(tree(`{"db":{"port":1}}`))
}

const a_and_b = `{"$ref":"#/$defs/a"},{"$ref":"#/$defs/b"}`
const b_and_a = `{"$ref":"#/$defs/b"},{"$ref":"#/$defs/a"}`

fn with_a_and_b(rules: Str) -> Text {
  `{"$defs":{"a":{"type":"object","properties":{"port":{}},"required":["a"]},`
    + `"b":{"required":["b"]}},`
    + rules
    + "}"
}

test "the same parts in another order are one definition, which only the shortest way leads to" {
  far = `{"properties":{"inner":{"allOf":[` + each(a_and_b, b_and_a) + "]}}}"
  outer = `{"properties":{"near":{"allOf":[` + b_and_a + `]},"far":` + far + "}}"
  advice = advice_for(with_a_and_b(`"properties":{"db":` + outer + "}"), `{"port":1}`)
  expect wordings(advice)
    == ["add the section db, and move port to db.near.port; it still needs db.near.b, db.near.a"]
}

test "they're also one kind of object in a union" {
  union = `"anyOf":[{"allOf":[` + a_and_b + `]},{"allOf":[` + each(a_and_b, b_and_a) + "]}]"
  expect wordings(advice_for(with_a_and_b(union), `{"prot":1}`)) == ["rename prot to port"]
}
