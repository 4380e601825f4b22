// Explains the unknown keys in a document, by finding the misspelling, wrong nesting level or
// missing wrapper that would make them fit the schema.

pub module

import json { Tree }
import ./core/advice
import ./core/edits
import ./core/locations
import ./core/schemas
import ./core/search
import ./core/shortlists

pub type Schema = schemas.Schema
pub type SchemaError = schemas.SchemaError

pub type Advice = advice.Advice
pub type UnknownKey = advice.UnknownKey
pub type Suggestion = advice.Suggestion
pub type Obstacle = search.Obstacle
pub type Reason = search.Reason

pub type Move = edits.Move
pub type EditError = edits.EditError

pub type Location = locations.Location
pub type Step = locations.Step

// Finds the keys that the schema doesn't know, and where each could belong. A key moves at most
// `max_distance` steps, counting each object or list that it leaves or enters. With 0, it can only
// be renamed.
//
// With `max_suggestions`, each key gets its best suggestions up to that count, and 0 is treated as
// 1. A key can get more, since a tie is never split, and nor is a shared suggestion.
pub fn advise(
  schema: Schema,
  document: Tree,
  max_distance: Size = 4,
  max_suggestions: Size? = none,
) -> Advice {
  // Only unknown keys are reported or moved, and each goes to a vacant place that its value fits.
  // The moves of a suggestion can all be made together, and it names any required key that its
  // new sections would lack. An editor's `$schema` line is never moved.
  claim result.is_sound(schema, document)
  claim result.misses_no_key(schema, document)

  full = advice.advise(schema, document, max_distance)
  if max_suggestions is some(count) { shortlists.shortened(full, count) } else { full }
}
