// Rules that take more than one call to state, in terms that only this folder can use.

import json { Tree }
import /misplaced
import ./advice { Suggestion }
import ./edits { Move, leads_to, value_at }
import ./gaps
import ./locations { Step }
import ./schemas { Schema }

pub data Outcome { clear: List<Suggestion>, mended: Tree }

// Once the clear suggestions have been applied, every section that they created has each of its
// required keys. The values that they moved aren't new, and had to fit as they were.
pub fn following_clear_advice(
  schema: Schema,
  document: Tree,
  max_distance: Size,
  max_suggestions: Size?,
) -> Outcome {
  claim if succeeds {
    every section: List<Step> {
      is_new = value_at(document, section) is none and value_at(result.mended, section) is not none
      not is_new
        or is_moved(result.clear, section)
        or has_required_keys(schema, result.mended, section)
    }
  }

  clear = misplaced.advise(schema, document, max_distance, max_suggestions).clear_suggestions()
  var mended = copy document
  for done, suggestion in clear {
    invariant every made in clear[..done], move in made.moves {
      value_at(mended, move.destination.steps) is not none
    }

    invariant every steps: List<Step> {
      value_at(document, steps) is not none
        or value_at(mended, steps) is none
        or any made in clear[..done] {
          any move in made.moves { not edits.are_apart(steps, move.destination.steps) }
        }
    }

    mended = suggestion.applied_to(mended)
  }

  prove every made in clear, move in made.moves, section: List<Step> {
    if is_created(document, move, section) { has_required_keys(schema, mended, section) }
  } by {
    complete_moves_fill(schema, document, mended, made.moves, move, section)
  }

  Outcome { clear, mended }
}

spec fn has_required_keys(schema: Schema, document: Tree, section: [Step]) -> Bool {
  every name in schema.required_names(section) {
    value_at(document, section + [:key(name)]) is not none
  }
}

// Whether the steps lead to a moved value, or into one.
spec fn is_moved(suggestions: [Suggestion], steps: [Step]) -> Bool {
  any each in suggestions {
    any move in each.moves { leads_to(move.destination.steps, steps) }
  }
}

// Whether the section is on the move's way, and the document lacks it.
spec fn is_created(document: Tree, move: Move, section: [Step]) -> Bool {
  value_at(document, section) is none
    and leads_to(section, move.destination.steps)
    and section.size < move.destination.steps.size
}

proof fn complete_moves_fill(
  schema: Schema,
  before: Tree,
  after: Tree,
  moves: [Move],
  move: Move,
  section: [Step],
) {
  require gaps.leave_no_gap(schema, before, moves, [])
  require every each in moves { value_at(after, each.destination.steps) is not none }
  require moves.has(move), is_created(before, move, section)
  claim has_required_keys(schema, after, section)

  prove every each in moves, key: List<Step> {
    if leads_to(key, each.destination.steps) { value_at(after, key) is not none }
  } by {
    edits.passes_through(after, key, each.destination.steps)
  }
}
