// Keeps the order of a schema's parts from deciding what a count leaves out.
//
// When moves into a missing section clash, there are several shared suggestions for it. How many,
// and which keys each one has, can depend on that order. Only their moves, taken together, can't.

import ./advice { Group, Suggestion }
import ./edits { Move }
import ./locations { Location }
import ./overlaps { Tally }

// Suggestions are known by their positions. `next` links each set of alternatives in a ring, since
// they're kept together. `surplus` has those that don't count for a key, since it might not have
// them in another order.
internal data Alternatives { next: Map<Size, Size>, surplus: Set<(Location, Size)> }

internal fn Alternatives.new(suggestions: [Suggestion]) -> Alternatives {
  var groups = Map<Group, List<Size>>()
  for position, Suggestion { rank, moves, new_section, .. } in suggestions {
    section = new_section else continue
    groups.get_or_insert(Group(section, rank, moves[0].source), []).push(position)
  }

  var next = Map<Size, Size>(), surplus = Set<(Location, Size)>()
  for _, ring in groups {
    if ring.size == 1 or ring.all(position => suggestions[position].moves.size == 1) { continue }

    var to_count = fewest_suggestions(Set.of(ring.flat_map(each => suggestions[each].moves)))
    for index, position in ring {
      next[position] = ring[(index + 1) % ring.size]
      for move in suggestions[position].moves {
        edit left = to_count[move.source]
        if left > 0 { left -= 1 } else { surplus.add((move.source, position)) }
      }
    }
  }

  Alternatives { next, surplus }
}

// Returns how many suggestions each key is sure to be in, however these moves are bundled. It's in
// one for each of its own moves. If nothing contests one of those, it's in every bundle, and there
// are at least as many bundles as there are moves of any one key, or to any one place.
fn fewest_suggestions(moves: Set<Move>) -> Map<Location, Int> {
  var by_end = Map<Location, Int>(), wanted = Tally.new(), fewest_bundles = 1
  for move in moves {
    by_end.increment(move.source)
    by_end.increment(move.destination)
    wanted.add(move.destination)
    fewest_bundles = max(fewest_bundles, max(by_end[move.source], by_end[move.destination]))
  }

  var fewest = Map<Location, Int>()
  for move in moves {
    if wanted.overlapping(move.destination) == 1 {
      fewest[move.source] = fewest_bundles
    } else if not fewest.has(move.source) {
      fewest[move.source] = by_end[move.source]
    }
  }

  fewest
}
