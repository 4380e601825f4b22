// Examples of documents with an editor's `$schema` line.

import misplaced { Schema }
import /core/samples { tree }
import /tests/helpers/advising { advice_for, summary }

const db_schema =
  `{"properties":{"db":{"properties":{"schema":{"type":"string"},"host":{"type":"string"}}}}}`

test "an editor's $schema line is reported, and left where it is" {
  document = `{"$schema":"./app.schema.json","db":{"host":"h"}}`
  expect "{advice_for(db_schema, document)}" == `unknown key "$schema"`
  expect not Schema.parse(db_schema).accepts(tree(document))
}

test "it doesn't go along with its neighbors" {
  var document = tree(`{"$schema":"./app.schema.json","host":"h"}`)
  given = misplaced.advise(Schema.parse(db_schema), document)
  expect "{given}" == `
    unknown key "$schema"
    unknown key host
      1. add the section db, and move host to db.host
    `

  for suggestion in given.clear_suggestions() { document = suggestion.applied_to(document) }
  expect document.json() == `{"$schema":"./app.schema.json","db":{"host":"h"}}`
}

test "it gets no obstacle, and is no rival to a key like it" {
  schema = `{"properties":{"schema":{"type":"string"}}}`
  expect "{advice_for(schema, `{"$schema":"a.json","schema":"s"}`)}" == `unknown key "$schema"`

  given = advice_for(schema, `{"$schema":"a.json","$Schema":"s"}`)
  expect given.clear_suggestions() == given.suggestions
  expect "{given}" == `
    unknown key "$schema"
    unknown key "$Schema"
      1. rename "$Schema" to schema
    `
}

test "anywhere else, or with another type of value, $schema is an ordinary key" {
  expect "{advice_for(db_schema, `{"db":{"$schema":"public"}}`)}" == `
    unknown key db."$schema"
      1. rename db."$schema" to db.schema
    `

  expect summary(advice_for(`{"properties":{"schema":{}}}`, `{"$schema":1}`))
    == `1 "$schema">schema`
}
