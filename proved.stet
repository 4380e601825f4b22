// Rules that take more than one call to state.

import json { Tree }
import ./core/advice { is_made }
import ./core/shortlists { is_shortened }
import ./misplaced { Schema }

// Any suggestion can be applied to the document that it was made for. Each of its values is then
// at a place that was empty, and is gone from where it was.
pub fn following_advice(
  schema: Schema,
  document: Tree,
  max_distance: Size,
  max_suggestions: Size?,
  choice: Size,
) -> ProofOnly<Bool> {
  claim succeeds and result

  given = misplaced.advise(schema, document, max_distance, max_suggestions)
  suggestion = given.suggestions.get(choice) else return proof_only(true)
  mended = suggestion.applied_to(document)
  proof_only(every move in suggestion.moves { is_made(move, document, mended) })
}

// A count changes no key, obstacle or suggestion that's kept. Each key keeps its best few, never
// loses a suggestion that's as good as one it keeps, and says how many it lost.
pub fn asking_for_fewer(
  schema: Schema,
  document: Tree,
  max_distance: Size,
  count: Size,
) -> ProofOnly<Bool> {
  claim result

  full = misplaced.advise(schema, document, max_distance)
  short = misplaced.advise(schema, document, max_distance, count)
  proof_only(is_shortened(full, short, count))
}
