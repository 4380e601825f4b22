// Turns what the search found into ranked suggestions.

part reports, proofs/advice

import json { Tree }
import ./edits { EditError, Move, are_independent, avoids, is_possible, leads_to, value_at }
import ./gaps
import ./locations { Location, Step }
import ./outlines { is_unknown_key }
import ./overlaps { Tally, overlap_count }
import ./schemas { Schema }
import ./scores
import ./search { Finding, Obstacle }
import ./sharing { Proposal }

// The keys are in the order written. The suggestions are in order of rank, and then of their keys.
pub data Advice { unknown_keys: List<UnknownKey>, suggestions: List<Suggestion> }

// `choices` has the positions in `Advice.suggestions` of those that move this key, best first.
// `obstacles` has any of the key's likeliest places that had to be ruled out.
// `left_out` is how many lesser suggestions it would also have without a count.
pub data UnknownKey {
  location: Location,
  choices: List<Size>,
  obstacles: List<Obstacle>,
  left_out: Size = 0,
}

// A rank of 1 means that no destination explains the key better, 2 that it's next best, and so on.
// Suggestions that move the same key, or fill the same place, are alternatives.
// `new_section` is the missing section that the moves create, or the outermost if there are more.
// `missing_keys` has the required keys that the new sections would still lack. If there are any,
// the suggestion is incomplete.
pub data Suggestion {
  rank: Int,
  moves: List<Move>,
  new_section: Location?,
  missing_keys: List<Location> = [],
}

// Returns the suggestions that move one of this advice's keys, best first.
pub fn Advice.suggestions_for(self, key: UnknownKey) -> List<Suggestion> {
  key.choices.map(position => @suggestions[position])
}

// Returns the suggestions that need no choice to be made, which can all be applied, in any order.
// Each is complete, and is the only best one for its keys, none of which had a place as likely
// ruled out, and no other key's best suggestion wants its destinations.
pub fn Advice.clear_suggestions(self) -> List<Suggestion> {
  claim every suggestion in result { suggestion.rank == 1 and @suggestions.has(suggestion) }
  claim every suggestion in result { suggestion.missing_keys.is_empty() }

  // No two of their moves touch the same place, in one suggestion or in two.
  claim every suggestion in result { are_independent(suggestion.moves) }
  claim every a in result, b in result { a == b or are_compatible(a, b) }

  // None is listed twice, since applying it again would fail.
  claim every suggestion in result {
    suggestion.moves.is_empty() or result.count_of(suggestion) == 1
  }

  best = @suggestions.filter(suggestion => suggestion.rank == 1)
  var uses = Tally.new()
  for key in @unknown_keys {
    if not key.obstacles.is_empty() { uses.add(key.location) }
  }

  for done, suggestion in best {
    invariant every steps: List<Step> {
      overlap_count(uses.added, steps) >= all_touches(best[..done], steps)
    }

    for made, move in suggestion.moves {
      invariant every steps: List<Step> {
        overlap_count(uses.added, steps)
          >= all_touches(best[..done], steps) + touches(suggestion.moves[..made], steps)
      }

      uses.add(move.source)
      uses.add(move.destination)
    }
  }

  // Each end of a move touches itself, so a count of 1 means that nothing else does.
  prove every a in best, b in best {
    if is_alone(a, best) {
      are_independent(a.moves) and (a == b or are_compatible(a, b))
    }
  } by {
    // Any two ends that overlapped would each be counted twice.
    alone_is_compatible(best, a, b)
  }

  prove every a in best {
    if is_alone(a, best) and not a.moves.is_empty() { best.count_of(a) == 1 }
  } by {
    alone_is_single(best, a)
  }

  // An incomplete suggestion is only left out now, since it's still a rival to the others.
  best.filter(
    suggestion => suggestion.missing_keys.is_empty() and suggestion.moves.all(move => {
      uses.overlapping(move.source) == 1 and uses.overlapping(move.destination) == 1
    })
  )
}

// Returns the document with all of the moves made. If it has changed since the advice was given,
// this may fail, but it never overwrites a value.
pub fn Suggestion.applied_to(self, take document: Tree) -> Tree fails EditError {
  spec before = old document

  // Every value that isn't moved stays where it was, and only changes if a move is from or into it.
  claim if succeeds {
    every other: List<Step> {
      if value_at(before, other) is not none
          and every move in @moves { not leads_to(move.source.steps, other) } {
        value_at(result, other) is not none
      }
    }
  }

  claim if succeeds {
    every other: List<Step> { is_unchanged(before, result, other, @moves) }
  }

  // Nothing appears except at the destinations and on the way there.
  claim if succeeds {
    every other: List<Step> {
      if value_at(before, other) is none
          and every move in @moves { edits.are_apart(other, move.destination.steps) } {
        value_at(result, other) is none
      }
    }
  }

  // Moves that could each be made alone can be made together, and then each value is at its
  // destination, which was empty, instead of at its source.
  claim if are_independent(@moves) and every move in @moves { is_possible(move, before) } {
    succeeds
  }

  claim if are_independent(@moves) and succeeds {
    every move in @moves { is_made(move, before, result) }
  }

  for done, move in @moves {
    invariant every other: List<Step> { is_unchanged(before, document, other, @moves[..done]) }
    invariant every other: List<Step> {
      if value_at(before, other) is none
          and every made in @moves[..done] { edits.are_apart(other, made.destination.steps) } {
        value_at(document, other) is none
      }
    }

    invariant if are_independent(@moves) {
      every i in done..@moves.size {
        if is_possible(@moves[i], before) { is_possible(@moves[i], document) }
      }
    }

    invariant if are_independent(@moves) {
      every i in 0..done { is_made(@moves[i], before, document) }
    }

    document = move.applied_to(document)
  }

  document
}

// Whether any value at `steps` is the same, unless a move takes it, or is from or into it.
spec fn is_unchanged(before: Tree, after: Tree, steps: [Step], moves: [Move]) -> Bool {
  value_at(before, steps) is none
    or value_at(after, steps) == value_at(before, steps)
    or any move in moves {
      not edits.are_apart(steps, move.source.steps) or leads_to(steps, move.destination.steps)
    }
}

// Whether the value has gone from the source to the destination, which was empty.
pub spec fn is_made(move: Move, before: Tree, after: Tree) -> Bool {
  value_at(before, move.destination.steps) is none
    and value_at(before, move.source.steps) is not none
    and value_at(after, move.destination.steps) == value_at(before, move.source.steps)
    and value_at(after, move.source.steps) is none
}

pub fn advise(schema: Schema, document: Tree, max_distance: Size) -> Advice {
  claim result.is_sound(schema, document)
  claim result.misses_no_key(schema, document)

  findings = search.find_all(schema, document, max_distance)
  var unknown_keys = findings.map(finding => {
    obstacles = finding.obstacles.map(((obstacle, _)) => obstacle)
    UnknownKey { location: finding.source, choices: [], obstacles }
  })

  var suggestions = List<Suggestion>()
  for draft in ranked_drafts(findings) {
    invariant are_keys_of(findings, unknown_keys)

    invariant every suggestion in suggestions { suggestion.is_sound(schema, document) }

    for proposal in draft.proposals { unknown_keys[proposal.key].choices.push(suggestions.size) }

    moves = draft.proposals.map(proposal => proposal.move)
    proof can_be_made_together(schema, document, findings, draft.proposals, moves)
    missing_keys = gaps.missing_keys(schema, document, moves)
    suggestions.push(Suggestion {
      rank: draft.rank,
      moves,
      new_section: draft.new_section,
      missing_keys,
    })
  }

  Advice { unknown_keys, suggestions }
}

// A suggestion that still knows which key each move is for.
type Draft { rank: Int, proposals: List<Proposal>, new_section: Location? }

// The keys that a missing section explains best share it wherever they were written. As a lesser
// choice it's only shared by neighbors, who have the same `owner`, since nothing else ties them.
internal type Group { new_section: Location, rank: Int, owner: Location? }

internal fn Group.new(take new_section: Location, rank: Int, key: Location) -> Group {
  Group { new_section, rank, owner: if rank > 1 { key.parent() } else { none } }
}

fn ranked_drafts(findings: [Finding]) -> List<Draft> {
  claim every draft in result {
    were_found(findings, draft.proposals) and sharing.never_clash(draft.proposals)
  }

  var drafts = List<Draft>(), groups = Map<Group, List<Proposal>>()
  for key, finding in findings {
    invariant every draft in drafts {
      were_found(findings, draft.proposals) and sharing.never_clash(draft.proposals)
    }

    for position, rank in scores.ranks(finding.candidates.map(candidate => candidate.score)) {
      invariant every draft in drafts {
        were_found(findings, draft.proposals) and sharing.never_clash(draft.proposals)
      }

      invariant every _, grouped in groups { were_found(findings, grouped) }

      candidate = finding.candidates[position]
      move = Move { source: finding.source, destination: candidate.destination }
      if candidate.new_section is some(new_section) {
        group = Group(new_section, rank, finding.source)
        groups.get_or_insert(group, []).push(Proposal { key, move })
      } else {
        drafts.push(Draft { rank, proposals: [Proposal { key, move }], new_section: none })
      }
    }
  }

  for group, members in groups {
    invariant every draft in drafts {
      were_found(findings, draft.proposals) and sharing.never_clash(draft.proposals)
    }

    for proposals in sharing.bundles(members) {
      drafts.push(Draft { rank: group.rank, proposals, new_section: group.new_section })
    }
  }

  drafts.sort_by(draft => (draft.rank, draft.proposals[0].key, -draft.proposals.size))
  drafts
}

// Whether each key that's reported is unknown, and each suggestion is sound.
pub spec fn Advice.is_sound(self, schema: Schema, document: Tree) -> Bool {
  (every key in @unknown_keys { is_unknown_key(schema, document, key.location.steps) })
    and every suggestion in @suggestions { suggestion.is_sound(schema, document) }
}

// Whether every unknown key is reported.
pub spec fn Advice.misses_no_key(self, schema: Schema, document: Tree) -> Bool {
  every steps: List<Step> {
    not is_unknown_key(schema, document, steps)
      or any key in @unknown_keys { key.location.steps == steps }
  }
}

// Whether it only moves unknown keys, and never an editor's `$schema` line, each to a vacant place
// that its value fits, its moves can all be made together, and it names every required key that its
// new sections would lack.
pub spec fn Suggestion.is_sound(self, schema: Schema, document: Tree) -> Bool {
  are_independent(@moves)
    and gaps.leave_no_gap(schema, document, @moves, @missing_keys)
    and every move in @moves {
      is_unknown_key(schema, document, move.source.steps)
        and not search.is_schema_line(document, move.source.steps)
        and is_possible(move, document)
        and search.can_go(schema, document, move.source.steps, move.destination.steps)
    }
}

// Whether no move of one touches the source or destination of a move of the other.
spec fn are_compatible(a: Suggestion, b: Suggestion) -> Bool {
  every move in a.moves, other in b.moves {
    avoids(other, move.source.steps) and avoids(other, move.destination.steps)
  }
}

// Whether each proposal takes its key to one of the destinations that were found for it.
spec fn were_found(findings: [Finding], proposals: [Proposal]) -> Bool {
  every proposal in proposals {
    findings.get(proposal.key) is some(finding)
      and proposal.move.source == finding.source
      and any candidate in finding.candidates { candidate.destination == proposal.move.destination }
  }
}

spec fn are_keys_of(findings: [Finding], keys: [UnknownKey]) -> Bool {
  keys.size == findings.size and every i in 0..keys.size { keys[i].location == findings[i].source }
}
