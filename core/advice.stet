// Turns what the search found into ranked suggestions.

import json { Tree }
import ./edits { EditError, Move }
import ./locations { Location }
import ./schemas { Schema }
import ./scores
import ./search

// The keys are in the order written. The suggestions are in order of rank, and then of their keys.
pub data Advice { unknown_keys: List<UnknownKey>, suggestions: List<Suggestion> }

// `choices` has the positions in `Advice.suggestions` of those that move this key, best first.
pub data UnknownKey { location: Location, choices: List<Size> = [] }

// A rank of 1 means that no destination explains the key better, 2 that it's next best, and so on.
// Suggestions that move the same key, or fill the same place, are alternatives.
// `new_section` is the missing section that the moves create, or the outermost if there are more.
pub data Suggestion { rank: Int, moves: List<Move>, new_section: Location? }

// Returns the suggestions that move one of this advice's keys, best first.
pub fn Advice.suggestions_for(self, key: UnknownKey) -> List<Suggestion> {
  key.choices.map(position => @suggestions[position])
}

// Returns the document with all of the moves made. If it has changed since the advice was given,
// this may fail, but it never overwrites a value.
pub fn Suggestion.applied_to(self, take document: Tree) -> Tree fails EditError {
  for move in @moves { document = move.applied_to(document) }
  document
}

pub fn advise(schema: Schema, document: Tree, max_distance: Size) -> Advice {
  findings = search.find_all(schema, document, max_distance)
  var ranked = List<(Size, Suggestion)>()
  for key, finding in findings {
    for position, rank in scores.ranks(finding.candidates.map(candidate => candidate.score)) {
      candidate = finding.candidates[position]
      move = Move { source: finding.source, destination: candidate.destination }
      ranked.push((key, Suggestion { rank, moves: [move], new_section: candidate.new_section }))
    }
  }

  ranked.sort_by(((_, suggestion)) => suggestion.rank)

  var advice = Advice {
    unknown_keys: findings.map(finding => UnknownKey { location: finding.source }),
    suggestions: [],
  }

  for (key, suggestion) in take ranked {
    advice.unknown_keys[key].choices.push(advice.suggestions.size)
    advice.suggestions.push(suggestion)
  }

  advice
}
