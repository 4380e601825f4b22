// Shows that a suggestion whose places are each counted once is in no other's way.

part of advice

// How many of the move's two ends are at, inside or around `steps`.
spec fn ends_touching(move: Move, steps: [Step]) -> Int {
  claim result >= 0

  (if edits.are_apart(move.source.steps, steps) { 0 } else { 1 })
    + (if edits.are_apart(move.destination.steps, steps) { 0 } else { 1 })
}

spec fn touches(moves: [Move], steps: [Step]) -> Int {
  decreases moves.size
  claim result >= 0
  claim every move in moves { result >= ends_touching(move, steps) }
  claim every i in 0..moves.size, j in 0..moves.size {
    i == j or result >= ends_touching(moves[i], steps) + ends_touching(moves[j], steps)
  }

  last = moves.last() else return 0
  touches(moves[..moves.size - 1], steps) + ends_touching(last, steps)
}

spec fn all_touches(all: [Suggestion], steps: [Step]) -> Int {
  decreases all.size
  claim result >= 0
  claim every a in all { result >= touches(a.moves, steps) }
  claim every a in all, b in all {
    a == b or result >= touches(a.moves, steps) + touches(b.moves, steps)
  }

  last = all.last() else return 0
  all_touches(all[..all.size - 1], steps) + touches(last.moves, steps)
}

spec fn is_alone(suggestion: Suggestion, all: [Suggestion]) -> Bool {
  every move in suggestion.moves {
    all_touches(all, move.source.steps) <= 1 and all_touches(all, move.destination.steps) <= 1
  }
}

proof fn alone_is_compatible(all: [Suggestion], a: Suggestion, b: Suggestion) {
  require all.has(a), all.has(b), is_alone(a, all)
  claim are_independent(a.moves)
  claim a == b or are_compatible(a, b)

  prove every move in a.moves {
    touches(a.moves, move.source.steps) == 1 and touches(a.moves, move.destination.steps) == 1
  }

  prove every move in a.moves {
    a == b
      or touches(b.moves, move.source.steps) == 0 and touches(b.moves, move.destination.steps) == 0
  }
}
