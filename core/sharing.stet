// Bundles the moves into one missing section, so that its keys share a suggestion.

import ./edits { Move, are_apart }
import ./locations { Location }
import ./overlaps { Tally }

// A move for the unknown key at position `key`.
internal data Proposal { key: Size, move: Move }

// Returns bundles of proposals that can be made together, each in the order of its keys.
//
// That's a single bundle, unless a key has two destinations or two keys want the same one. Listing
// every combination of those could take exponential time, so instead each proposal that isn't in a
// bundle yet starts one, which then takes all the others that it can.
internal fn bundles(proposals: [Proposal]) -> List<List<Proposal>> {
  claim every bundle in result { are_among(bundle, proposals) and never_clash(bundle) }

  by_owner = proposals.group_by(proposal => proposal.move.source.parent())
  by_section = proposals.group_by(proposal => proposal.move.destination.parent())
  rivals =
    by_section.values().flat_map(group => group.group_by(each => each.move.destination).values())

  prove every group in rivals { are_among(group, proposals) }

  var finished = List<List<Proposal>>(), shown = Set<Move>()
  for first in proposals {
    invariant every done in finished { are_among(done, proposals) and never_clash(done) }

    if shown.has(first.move) { continue }

    // Keys that were written together are kept together, and in the same section if possible.
    var bundle = Bundle {}
    _ = bundle.offer(first)
    neighbors = by_owner[first.move.source.parent()]
    section = first.move.destination.parent()
    for neighbor in neighbors {
      invariant are_among(bundle.proposals, proposals)

      if neighbor.move.destination.parent() == section { _ = bundle.offer(neighbor) }
    }

    for neighbor in neighbors {
      invariant are_among(bundle.proposals, proposals)

      _ = bundle.offer(neighbor)
    }

    for group in rivals {
      invariant are_among(bundle.proposals, proposals)

      bundle.take_one_of(group)
    }

    for proposal in bundle.proposals { shown.add(proposal.move) }
    finished.push(bundle.proposals.sorted_by(proposal => proposal.key))
  }

  finished
}

type Bundle { proposals: List<Proposal> = [], keys: Set<Size> = Set(), filled: Tally = Tally.new() }
  claim never_clash(@proposals)
  claim every each in @proposals {
    @keys.has(each.key) and @filled.added.has(each.move.destination.steps)
  }

// Takes the first of some proposals for one destination whose key hasn't been moved yet.
fn Bundle.take_one_of(edit self, rivals: [Proposal]) {
  claim every each in @proposals { (old @proposals).has(each) or rivals.has(each) }

  if not @has_room_at(rivals[0].move.destination) { return }
  for rival in rivals {
    invariant @proposals == old @proposals

    if @offer(rival) { return }
  }
}

// Adds the proposal, unless it clashes with one that's there.
fn Bundle.offer(edit self, proposal: Proposal) -> Bool {
  destination = proposal.move.destination
  if @keys.has(proposal.key) or not @has_room_at(destination) { return false }

  @proposals.push(proposal)
  @keys.add(proposal.key)
  @filled.add(destination)
  true
}

// Two values can't go to the same place, or one inside the other.
fn Bundle.has_room_at(self, destination: Location) -> Bool { @filled.overlapping(destination) == 0 }

internal spec fn are_among(chosen: [Proposal], all: [Proposal]) -> Bool {
  every each in chosen { all.has(each) }
}

// Whether no key is moved twice, and no two values go to the same place or one inside the other.
internal spec fn never_clash(proposals: [Proposal]) -> Bool {
  (every each in proposals { proposals.count_of(each) == 1 })
    and every a in proposals, b in proposals {
      a == b or a.key != b.key and are_apart(a.move.destination.steps, b.move.destination.steps)
    }
}
