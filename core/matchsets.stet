// Finds which sets of patterns can match the same text. There's a set for every choice of them in
// theory, but most patterns in a schema exclude each other.
//
// There are two searches. The first runs all the patterns together, and finds just the sets that
// can occur, but its work can grow exponentially, even for two patterns. If it gives up on a few
// patterns, the second compares them in pairs. That always has an answer, but it may list sets that
// can't occur, which only costs the work of merging them.

part of patterns

// The most patterns that are compared in pairs. That may list every set, of which 12 have 4,096.
const max_paired_patterns = 12

// A step of the first search is one look at one instruction. If the patterns are too many to pair,
// nothing else can answer, so it gets `max_search_steps`. Otherwise it can only save listing some
// of their sets, so it gets `steps_per_set` for each set that they could have.
const max_search_steps = 10_000_000
const steps_per_set = 1_000

// A step of the second is one pair of threads. After this many, two patterns are taken to overlap.
const max_pair_steps = 100_000

// `sets` has every answer that `matching` can give, and maybe more. It's none if there are too
// many to find. `steps` says how long the first search was, so that a caller can charge for it.
internal data MatchSets { sets: List<List<Int>>?, steps: Int }

internal fn MatchSets.new(patterns: [Frozen<Pattern>]) -> MatchSets {
  if patterns.size > max_paired_patterns { return search_together(patterns, max_search_steps) }

  possible_sets = 1 << patterns.size
  found = search_together(patterns, steps_per_set * possible_sets)

  // The pairs have their own limit, and only rule sets out. Charging for them could get a schema
  // refused that would have been read if every set had been listed.
  MatchSets { sets: found.sets else sets_by_pairs(patterns), steps: found.steps }
}

// Runs all the patterns together on every text, which can only lead to so many sets of threads.
fn search_together(patterns: [Frozen<Pattern>], max_steps: Int) -> MatchSets {
  var code = List<Instruction>(), starts = List<Int>(), owners = Map<Int, Int>()
  for position, pattern in patterns {
    starts.push(code.size)
    code.extend(pattern.code)
    owners[code.size - 1] = position
  }

  var threads = Threads(code), states = Set.of([starts]), sets = Set<List<Int>>()
  var done = 0, steps = 0
  while done < states.size {
    threads.clear()
    for position in states.key_at(done) { threads.add(position) }
    threads.spread(is_start: done == 0, is_end: false)

    readers = threads.positions.filter(position => code[position] is :one_of(_)).sorted()
    samples = sample_characters(code, readers)
    steps += threads.positions.size + readers.size * samples.size
    if steps > max_steps { return MatchSets { sets: none, steps: max_steps } }
    for sample in samples {
      states.put(
        readers.filter(position => code[position].reads(sample)).map(position => position + 1)
      )
    }

    threads.spread(is_start: done == 0, is_end: true)
    sets.put(threads.positions.filter_map(position => copy owners.get(position)).sorted())
    done += 1
  }

  MatchSets { sets: sets.into_list(), steps }
}

// Returns a code point from each stretch of them that the instructions all treat alike.
fn sample_characters(code: [Instruction], readers: [Int]) -> Set<Int> {
  var samples = Set.of([0])
  for position in readers {
    :one_of(set) = code[position] else continue
    for (first, last) in set.value {
      samples.add(first)
      if last < last_code_point { samples.add(last + 1) }
    }
  }

  samples
}

// Returns every set in which each two patterns may overlap. Most that don't can be told apart
// without their counts, which is far quicker.
fn sets_by_pairs(patterns: [Frozen<Pattern>]) -> List<List<Int>> {
  loose = patterns.map(pattern => pattern.without_counts())
  var sets: List<List<Int>> = [[]]
  for position, pattern in patterns {
    partners = List.filled_by(position, earlier => {
      may_overlap(loose[earlier], loose[position]) and may_overlap(patterns[earlier], pattern)
    })

    sets += sets.filter(set => set.all(earlier => partners[earlier])).map(set => set + [position])
  }

  sets
}

// How far a text has been read. Once a `$` has been passed, it can't go on.
type Progress { is_start: Bool, is_end: Bool }

// Follows one thread of each pattern through the same text, in every way. Returns false if no text
// can match both, and true if one can or the search is too long.
fn may_overlap(a: Pattern, b: Pattern) -> Bool {
  first = (0, 0, Progress { is_start: true, is_end: false })
  var seen = Set.of([first]), pending: List<(Int, Int, Progress)> = [first]
  while pending.pop() is some((i, j, progress)) {
    next = match (a.code[i], b.code[j]) {
      (:accept, :accept) => return true
      (:one_of(these), :one_of(those)) if not progress.is_end and have_common(these, those) => [
        (i + 1, j + 1, Progress { is_start: false, is_end: false }),
      ]
      (:one_of(_) | :accept, other) =>
        other.onward(progress).map(((offset, then)) => (i, j + offset, then))
      (own, _) => own.onward(progress).map(((offset, then)) => (i + offset, j, then))
    }

    for state in next {
      if seen.add(state) { pending.push(state) }
    }

    if seen.size > max_pair_steps { return true }
  }

  false
}

// Returns the offsets that the instruction leads to. At a `$`, the text is taken to end.
fn Instruction.onward(self, progress: Progress) -> List<(Int, Progress)> {
  then = Progress { ..progress, is_end: progress.is_end or self is :at_end }
  var found = List<(Int, Progress)>()
  @follow(then.is_start, then.is_end, offset => found.push((offset, then)))
  found
}

fn have_common(these: CharSet, those: CharSet) -> Bool {
  these.any(((first, last)) => those.any(((low, high)) => first <= high and low <= last))
}
