// Shows that no move of a suggestion, or of the clear suggestions, is in another's way.

part of advice

// How many of the move's two ends are at, inside or around `steps`.
spec fn ends_touching(move: Move, steps: [Step]) -> Int {
  claim result >= 0

  (if edits.are_apart(move.source.steps, steps) { 0 } else { 1 })
    + (if edits.are_apart(move.destination.steps, steps) { 0 } else { 1 })
}

spec fn touches(moves: [Move], steps: [Step]) -> Int {
  decreases moves.size
  claim result >= 0
  claim every move in moves { result >= ends_touching(move, steps) }
  claim every i in 0..moves.size, j in 0..moves.size {
    i == j or result >= ends_touching(moves[i], steps) + ends_touching(moves[j], steps)
  }

  last = moves.last() else return 0
  touches(moves[..moves.size - 1], steps) + ends_touching(last, steps)
}

spec fn all_touches(all: [Suggestion], steps: [Step]) -> Int {
  decreases all.size
  claim result >= 0
  claim every a in all { result >= touches(a.moves, steps) }
  claim every a in all {
    all.count_of(a) <= 1 or result >= 2 * touches(a.moves, steps)
  }

  claim every a in all, b in all {
    a == b or result >= touches(a.moves, steps) + touches(b.moves, steps)
  }

  last = all.last() else return 0
  all_touches(all[..all.size - 1], steps) + touches(last.moves, steps)
}

spec fn is_alone(suggestion: Suggestion, all: [Suggestion]) -> Bool {
  every move in suggestion.moves {
    all_touches(all, move.source.steps) <= 1 and all_touches(all, move.destination.steps) <= 1
  }
}

proof fn alone_is_compatible(all: [Suggestion], a: Suggestion, b: Suggestion) {
  require all.has(a), all.has(b), is_alone(a, all)
  claim are_independent(a.moves)
  claim a == b or are_compatible(a, b)

  prove every move in a.moves {
    touches(a.moves, move.source.steps) == 1 and touches(a.moves, move.destination.steps) == 1
  }

  prove every move in a.moves {
    a == b
      or touches(b.moves, move.source.steps) == 0 and touches(b.moves, move.destination.steps) == 0
  }
}

proof fn alone_is_single(all: [Suggestion], a: Suggestion) {
  require all.has(a), is_alone(a, all), not a.moves.is_empty()
  claim all.count_of(a) == 1

  prove touches(a.moves, a.moves[0].source.steps) >= 1
}

// The schema knows nothing at or inside an unknown key.
proof fn unknown_is_an_end(schema: Schema, key: [Step], steps: [Step]) {
  require schema.is_unknown(key)
  claim if schema.shape_at(steps) is not none { not leads_to(key, steps) }
  claim if schema.is_unknown(steps) and leads_to(key, steps) { key == steps }
}

proof fn vacant_is_empty(tree: Tree, steps: [Step]) {
  require edits.is_vacant(tree, steps)
  decreases steps.size
  claim value_at(tree, steps) is none

  if edits.value_under(tree, steps[0]) is some(inner) { vacant_is_empty(inner, steps[1..]) }
}

proof fn can_be_made_together(
  schema: Schema,
  document: Tree,
  findings: [Finding],
  proposals: [Proposal],
  moves: [Move],
) {
  require every finding in findings { search.is_sound(schema, document, finding) }
  require every i in 0..findings.size, j in 0..i {
    findings[i].source.steps != findings[j].source.steps
  }

  require were_found(findings, proposals), sharing.never_clash(proposals)
  require moves == proposals.map(proposal => proposal.move)
  claim are_independent(moves)
  claim every move in moves { is_possible(move, document) }

  prove every a in moves, b in moves {
    edits.are_apart(a.source.steps, b.destination.steps)
      and (a.source.steps == b.source.steps or not leads_to(a.source.steps, b.source.steps))
  } by {
    unknown_is_an_end(schema, a.source.steps, b.destination.steps)
    unknown_is_an_end(schema, a.source.steps, b.source.steps)
    vacant_is_empty(document, b.destination.steps)
    edits.passes_through(document, b.destination.steps, a.source.steps)
  }

  prove every i in 0..proposals.size, j in 0..i { proposals[i] != proposals[j] }
}
