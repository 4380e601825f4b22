// Explains the unknown keys in a service's settings, and mends those that have one clear answer.

import json
import misplaced { Schema }

const schema_source: [u8] = embed "schema.json"
const settings_source: [u8] = embed "settings.json"

fn main() {
  schema = Schema.of(json.parse(schema_source).tree())
  var settings = json.parse(settings_source).tree()

  advice = misplaced.advise(schema, settings)
  Console.print("{advice}\n")

  for suggestion in advice.clear_suggestions() {
    settings = suggestion.applied_to(settings)
    Console.print("applied: {suggestion}")
  }

  Console.print(settings.json())
}
