// Counts the locations that overlap another: those that are the same, inside it or around it.

part proofs/overlaps

import ./edits { are_apart, leads_to }
import ./locations { Location, Step }

// A trie, so that a call takes time in proportion to its location's depth alone. Position 0 is the
// top of the document.
internal type Tally {
  children: Map<(Size, Step), Size>,
  counts: List<Counts>,
  pub readonly added: ProofOnly<List<List<Step>>> = proof_only([]),
}
  claim is_well_formed(@children, @counts)
  claim every steps: List<Step> { is_counted(@children, @counts, @added, steps) }

type Counts { here: Int = 0, inside: Int = 0 }

internal fn Tally.new() -> Tally { Tally { children: Map(), counts: [Counts {}] } }

internal fn Tally.add(edit self, location: Location) {
  claim @added == old @added + [location.steps]

  spec steps = location.steps
  var position: Size = 0
  for depth, step in location.steps {
    invariant is_well_formed(@children, @counts) and position < @counts.size
    invariant has_edges_of(@children, old @children)
    invariant has_grown(@counts, old @counts)
    invariant position_of(@children, steps[..depth]) == some(position)
    invariant every above in 0..depth {
      position_of(@children, steps[..above]) is some(at)
        and counts_at(@counts, at).inside > counts_at(old @counts, at).inside
    }

    spec earlier = @children
    @counts[position].inside += 1
    position = @children.get_or_insert((position, step), @counts.size)
    if position == @counts.size { @counts.push(Counts {}) }
    prove every above in 0..=depth { keeps_position(@children, earlier, steps[..above]) } by {
      positions_stay(@children, earlier, steps[..above])
    }

    prove steps[..depth + 1][..depth] == steps[..depth]
  }

  @counts[position].here += 1
  @added = proof_only(@added + [steps])
  prove every other: List<Step> { is_counted(@children, @counts, @added, other) } by {
    positions_stay(@children, old @children, other)
    prove is_counted(old @children, old @counts, old @added, other)
    prove if leads_to(other, steps) and other.size < steps.size {
      position_of(@children, steps[..other.size]) is some(at)
        and counts_at(@counts, at).inside > counts_at(old @counts, at).inside
    }
  }
}

internal fn Tally.overlapping(self, location: Location) -> Int {
  // It never misses one.
  claim result >= overlap_count(@added, location.steps)

  spec steps = location.steps
  var position: Size = 0, around = 0
  for depth, step in location.steps {
    invariant position_of(@children, steps[..depth]) == some(position)
    invariant around >= count_around(@added, steps[..depth])

    prove is_counted(@children, @counts, @added, steps[..depth])
    prove is_counted(@children, @counts, @added, steps[..depth + 1])
    proof one_level_down(@added, steps, depth)
    proof overlaps_pass_by(@added, steps, depth + 1)
    around += @counts[position].here
    position = @children.get((position, step)) else return around
  }

  around + @counts[position].here + @counts[position].inside
}

internal spec fn overlap_count(added: [List<Step>], steps: [Step]) -> Int {
  added.count(each => not are_apart(each, steps))
}
