// Shows that the trie never counts too few.

part of overlaps

spec fn count_at(added: [List<Step>], steps: [Step]) -> Int { added.count(each => each == steps) }

spec fn count_inside(added: [List<Step>], steps: [Step]) -> Int {
  added.count(each => leads_to(steps, each) and steps.size < each.size)
}

spec fn count_around(added: [List<Step>], steps: [Step]) -> Int {
  added.count(each => leads_to(each, steps) and each.size < steps.size)
}

spec fn position_of(children: Map<(Size, Step), Size>, steps: [Step]) -> Size? {
  decreases steps.size

  last = steps.last() else return some(0)
  parent = position_of(children, steps[..steps.size - 1]) else return none
  children.get((parent, last))
}

spec fn counts_at(counts: [Counts], position: Size) -> Counts {
  if position < counts.size { counts[position] } else { Counts {} }
}

spec fn is_well_formed(children: Map<(Size, Step), Size>, counts: [Counts]) -> Bool {
  counts.size > 0
    and (every _, child in children { child < counts.size })
    and every each in counts { each.here >= 0 and each.inside >= 0 }
}

// Whether the trie counts all that was added at or inside `steps`.
spec fn is_counted(
  children: Map<(Size, Step), Size>,
  counts: [Counts],
  added: [List<Step>],
  steps: [Step],
) -> Bool {
  found = if position_of(children, steps) is some(at) { counts_at(counts, at) } else { Counts {} }
  found.here >= count_at(added, steps) and found.inside >= count_inside(added, steps)
}

spec fn has_edges_of(children: Map<(Size, Step), Size>, earlier: Map<(Size, Step), Size>) -> Bool {
  every edge, child in earlier { children.get(edge) == some(child) }
}

spec fn has_grown(counts: [Counts], earlier: [Counts]) -> Bool {
  counts.size >= earlier.size and every i in 0..earlier.size {
    counts[i].here >= earlier[i].here and counts[i].inside >= earlier[i].inside
  }
}

spec fn keeps_position(
  children: Map<(Size, Step), Size>,
  earlier: Map<(Size, Step), Size>,
  steps: [Step],
) -> Bool {
  position_of(earlier, steps) is none or position_of(children, steps) == position_of(earlier, steps)
}

proof fn positions_stay(
  children: Map<(Size, Step), Size>,
  earlier: Map<(Size, Step), Size>,
  steps: [Step],
) {
  require has_edges_of(children, earlier)
  decreases steps.size
  claim keeps_position(children, earlier, steps)

  if steps.size > 0 { positions_stay(children, earlier, steps[..steps.size - 1]) }
}

proof fn one_level_down(added: [List<Step>], steps: [Step], depth: Int) {
  require 0 <= depth < steps.size
  decreases added.size
  claim count_around(added, steps[..depth + 1])
    <= count_around(added, steps[..depth]) + count_at(added, steps[..depth])

  if added.size > 0 { one_level_down(added[..added.size - 1], steps, depth) }
}

// What overlaps a location is around, at or inside each place on the way to it.
proof fn overlaps_pass_by(added: [List<Step>], steps: [Step], depth: Int) {
  require 0 <= depth <= steps.size
  decreases added.size
  claim overlap_count(added, steps)
    <= count_around(added, steps[..depth])
      + count_at(added, steps[..depth])
      + count_inside(added, steps[..depth])

  if added.size > 0 { overlaps_pass_by(added[..added.size - 1], steps, depth) }
}
