// Reads a schema that another program wrote: pydantic 2.13, from three small models.

import misplaced { Schema }
import /core/samples { tree }

const source: [u8] = embed "pydantic.schema.json"

test "a schema from pydantic gives advice" {
  schema = Schema.parse(source.utf8_lossy())
  var settings = tree(`{"host":"h","prot":1,"mail":{"mode":"safe"}}`)
  for suggestion in misplaced.advise(schema, settings).clear_suggestions() {
    settings = suggestion.applied_to(settings)
  }

  expect settings.json() == `{"db":{"host":"h","port":1},"jobs":{"mail":{"mode":"safe"}}}`
  expect schema.accepts(settings)
}
