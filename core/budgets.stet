// Limits the work on a schema. Recursive parts can combine in exponentially many ways, and so can
// recursive rules that were skipped. Merging has one budget, and loosening has another.

import ./patterns { MatchSets, Pattern }

// Each key, form, constant or skipped rule that's looked at or made counts as one.
const max_effort = 1_000_000
const search_steps_per_effort = 100

// `known_sets` goes by the patterns' sources. It's here since a search is only charged once.
internal type Budget { effort: Int, known_sets: Map<List<Text>, List<List<Int>>?> }

internal fn Budget.new() -> Budget { Budget { effort: 0, known_sets: Map() } }

internal fn Budget.charge(edit self, effort: Int) { @effort += effort }

internal fn Budget.is_spent(self) -> Bool { @effort > max_effort }

// Returns the sets of the patterns that one key can match, or none if there are too many.
internal fn Budget.match_sets(
  edit self,
  all: [Frozen<Pattern>],
  is_free: Bool = false,
) -> List<List<Int>>? {
  sources = all.map(pattern => pattern.source)
  if not @known_sets.has(sources) {
    MatchSets { sets, steps } = MatchSets(all)
    if not is_free { @charge(steps / search_steps_per_effort) }
    @known_sets[sources] = sets
  }

  @known_sets[sources]
}
