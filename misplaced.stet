// Explains the unknown keys in a document, by finding the misspelling, wrong nesting level or
// missing wrapper that would make them fit the schema.

pub module

import json { Tree }
import ./core/advice
import ./core/edits
import ./core/locations
import ./core/schemas
import ./core/search

pub type Schema = schemas.Schema
pub type SchemaError = schemas.SchemaError

pub type Advice = advice.Advice
pub type UnknownKey = advice.UnknownKey
pub type Suggestion = advice.Suggestion
pub type Obstacle = search.Obstacle
pub type Reason = search.Reason

pub type Move = edits.Move
pub type EditError = edits.EditError

pub type Location = locations.Location
pub type Step = locations.Step

// Finds the keys that the schema doesn't know, and where each could belong. A key moves at most
// `max_distance` steps, counting each object or list that it leaves or enters. With 0, it can only
// be renamed.
pub fn advise(schema: Schema, document: Tree, max_distance: Size = 4) -> Advice {
  // Only unknown keys are reported or moved, and each goes to a vacant place that its value fits.
  // The moves of a suggestion can all be made together, and it names any required key that its
  // new sections would lack.
  claim result.is_sound(schema, document)
  claim result.misses_no_key(schema, document)

  advice.advise(schema, document, max_distance)
}
