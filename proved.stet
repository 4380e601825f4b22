// Rules that take more than one call to state.

import json { Tree }
import ./core/advice { is_made }
import ./misplaced { Schema }

// Any suggestion can be applied to the document that it was made for. Each of its values is then
// at a place that was empty, and is gone from where it was.
pub fn following_advice(
  schema: Schema,
  document: Tree,
  max_distance: Size,
  choice: Size,
) -> ProofOnly<Bool> {
  claim succeeds and result

  given = misplaced.advise(schema, document, max_distance)
  suggestion = given.suggestions.get(choice) else return proof_only(true)
  mended = suggestion.applied_to(document)
  proof_only(every move in suggestion.moves { is_made(move, document, mended) })
}
