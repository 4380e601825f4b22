// Bundles the moves into one missing section, so that its keys share a suggestion.

import ./edits { Move, are_apart }
import ./locations { Location }
import ./overlaps { Tally }

// A move for the unknown key at position `key`.
internal data Proposal { key: Size, move: Move }

// Returns bundles of proposals that can be made together, each in the order of its keys.
//
// That's a single bundle, unless a key has two destinations or two keys want the same one. Listing
// every combination of those could take exponential time. So instead each bundle takes all that it
// can of the proposals that aren't in one yet, and then of the others.
internal fn bundles(proposals: [Proposal]) -> List<List<Proposal>> {
  claim every bundle in result { are_among(bundle, proposals) and never_clash(bundle) }

  contests = contests_among(proposals)
  var by_owner = Map<Location, List<Contest>>()
  for owner, neighbors in proposals.group_by(proposal => proposal.move.source.parent()) {
    invariant every _, own in by_owner { are_all_among(own, proposals) }

    by_owner[owner] = contests_among(neighbors)
  }

  // In each contest, the proposals before its cursor have all been shown.
  var cursors = List<Size>.filled(contests.size, 0), shown = Set<Move>()
  var finished = List<List<Proposal>>()
  loop {
    var bundle = Bundle {}
    for position, contest in contests {
      invariant are_among(bundle.proposals, proposals)

      edit cursor = cursors[position]
      while contest.get(cursor) is some(each) and shown.has(each.move) { cursor += 1 }
      if contest.get(cursor) is some(next) and bundle.offer(next) {
        bundle.take_neighbors(by_owner[next.move.source.parent()], next.move.destination.parent())
      }
    }

    if bundle.proposals.is_empty() { return finished }
    for contest in contests {
      invariant are_among(bundle.proposals, proposals)

      bundle.take_one_of(contest)
    }

    for proposal in bundle.proposals { shown.add(proposal.move) }
    finished.push(bundle.proposals.sorted_by(proposal => proposal.key))
  }
}

// The proposals for one destination.
type Contest = List<Proposal>

// Those in the same section come together.
fn contests_among(proposals: [Proposal]) -> List<Contest> {
  claim are_all_among(result, proposals)

  by_section = proposals.group_by(proposal => proposal.move.destination.parent())
  by_section.values().flat_map(group => group.group_by(each => each.move.destination).values())
}

type Bundle { proposals: List<Proposal> = [], keys: Set<Size> = Set(), filled: Tally = Tally.new() }
  claim never_clash(@proposals)
  claim every each in @proposals {
    @keys.has(each.key) and @filled.added.has(each.move.destination.steps)
  }

// Keys that were written together are kept together, and in the same section if possible.
fn Bundle.take_neighbors(edit self, neighbors: [Contest], section: Location) {
  claim every each in @proposals { is_old_or_among(each, old @proposals, neighbors) }

  for contest in neighbors {
    if contest[0].move.destination.parent() == section { @take_one_of(contest) }
  }

  for contest in neighbors { @take_one_of(contest) }
}

// Takes the first of some proposals for one destination whose key hasn't been moved yet.
fn Bundle.take_one_of(edit self, rivals: [Proposal]) {
  claim every each in @proposals { (old @proposals).has(each) or rivals.has(each) }

  if not @has_room_at(rivals[0].move.destination) { return }
  for rival in rivals {
    invariant @proposals == old @proposals

    if @offer(rival) { return }
  }
}

// Adds the proposal, unless it clashes with one that's there.
fn Bundle.offer(edit self, proposal: Proposal) -> Bool {
  destination = proposal.move.destination
  if @keys.has(proposal.key) or not @has_room_at(destination) { return false }

  @proposals.push(proposal)
  @keys.add(proposal.key)
  @filled.add(destination)
  true
}

// Two values can't go to the same place, or one inside the other.
fn Bundle.has_room_at(self, destination: Location) -> Bool { @filled.overlapping(destination) == 0 }

internal spec fn are_among(chosen: [Proposal], all: [Proposal]) -> Bool {
  every each in chosen { all.has(each) }
}

spec fn are_all_among(contests: [Contest], all: [Proposal]) -> Bool {
  every contest in contests { are_among(contest, all) }
}

spec fn is_old_or_among(proposal: Proposal, earlier: [Proposal], contests: [Contest]) -> Bool {
  earlier.has(proposal) or any contest in contests { contest.has(proposal) }
}

// Whether no key is moved twice, and no two values go to the same place or one inside the other.
internal spec fn never_clash(proposals: [Proposal]) -> Bool {
  (every each in proposals { proposals.count_of(each) == 1 })
    and every a in proposals, b in proposals {
      a == b or a.key != b.key and are_apart(a.move.destination.steps, b.move.destination.steps)
    }
}
