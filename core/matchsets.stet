// Finds which sets of patterns can match the same text. There's a set for every choice of them in
// theory, but most patterns in a schema exclude each other.

part of patterns

// With up to this many patterns, the sets can be listed from their pairs if the search is too long.
const max_overlapping = 12

// A step is one look at one instruction.
const max_search_steps = 10_000_000
const steps_per_set = 1_000
const max_pair_steps = 100_000

// Returns the positions of the patterns that match the text.
internal fn matching(patterns: [Frozen<Pattern>], text: Str) -> List<Int> {
  var found = List<Int>()
  for position, pattern in patterns {
    if pattern.matches(text) { found.push(position) }
  }

  found
}

// `sets` has every answer that `matching` can give, and maybe more. It's none if there are too
// many to find. `steps` says how long the search was.
internal data MatchSets { sets: List<List<Int>>?, steps: Int }

internal fn MatchSets.new(patterns: [Frozen<Pattern>]) -> MatchSets {
  if patterns.size > max_overlapping { return search(patterns, max_search_steps) }

  found = search(patterns, steps_per_set << patterns.size)
  MatchSets { ..found, sets: found.sets else sets_by_pairs(patterns) }
}

// Returns every set in which each two patterns may overlap. Most that don't can be told apart
// without their counts, which is far quicker.
fn sets_by_pairs(patterns: [Frozen<Pattern>]) -> List<List<Int>> {
  loose = patterns.map(pattern => pattern.without_counts())
  var sets: List<List<Int>> = [[]]
  for position, pattern in patterns {
    partners = List.filled_by(position, earlier => {
      may_overlap(loose[earlier], loose[position]) and may_overlap(patterns[earlier], pattern)
    })

    sets += sets.filter(set => set.all(earlier => partners[earlier])).map(set => set + [position])
  }

  sets
}

// How far a text has been read. Once a `$` has been passed, it can't go on.
type Progress { is_start: Bool, is_end: Bool }

// Follows one thread of each pattern through the same text, in every way. Returns false if no text
// can match both, and true if one can or the search is too long.
fn may_overlap(a: Pattern, b: Pattern) -> Bool {
  first = (0, 0, Progress { is_start: true, is_end: false })
  var seen = Set.of([first]), pending: List<(Int, Int, Progress)> = [first]
  while pending.pop() is some((i, j, progress)) {
    next = match (a.code[i], b.code[j]) {
      (:accept, :accept) => return true
      (:one_of(these), :one_of(those)) if not progress.is_end and have_common(these, those) => [
        (i + 1, j + 1, Progress { is_start: false, is_end: false }),
      ]
      (:one_of(_) | :accept, other) =>
        other.onward(progress).map(((offset, then)) => (i, j + offset, then))
      (own, _) => own.onward(progress).map(((offset, then)) => (i + offset, j, then))
    }

    for state in next {
      if seen.add(state) { pending.push(state) }
    }

    if seen.size > max_pair_steps { return true }
  }

  false
}

// Returns the offsets that the instruction leads to without reading a character.
fn Instruction.onward(self, progress: Progress) -> List<(Int, Progress)> {
  match self {
    :at_start => if progress.is_start { [(1, progress)] } else { [] }
    :at_end => [(1, Progress { ..progress, is_end: true })]
    :jump(offset) => [(offset, progress)]
    :fork(offset) => [(1, progress), (offset, progress)]
    :one_of(_) | :accept => []
  }
}

fn have_common(these: CharSet, those: CharSet) -> Bool {
  these.any(((first, last)) => those.any(((low, high)) => first <= high and low <= last))
}

// Runs all the patterns together on every text, which can only lead to so many sets of threads.
fn search(patterns: [Frozen<Pattern>], max_steps: Int) -> MatchSets {
  var code = List<Instruction>(), starts = List<Int>(), owners = Map<Int, Int>()
  for position, pattern in patterns {
    starts.push(code.size)
    code.extend(pattern.code)
    owners[code.size - 1] = position
  }

  var threads = Threads(code), states = Set.of([starts]), sets = Set<List<Int>>()
  var done = 0, steps = 0
  while done < states.size {
    threads.clear()
    for position in states.key_at(done) { threads.add(position) }
    threads.spread(is_start: done == 0, is_end: false)

    readers = threads.positions.filter(position => code[position] is :one_of(_)).sorted()
    samples = sample_characters(code, readers)
    steps += threads.positions.size + readers.size * samples.size
    if steps > max_steps { return MatchSets { sets: none, steps: max_steps } }
    for sample in samples {
      states.put(
        readers.filter(position => code[position].reads(sample)).map(position => position + 1)
      )
    }

    threads.spread(is_start: done == 0, is_end: true)
    sets.put(threads.positions.filter_map(position => copy owners.get(position)).sorted())
    done += 1
  }

  MatchSets { sets: sets.into_list(), steps }
}

// Returns a code point from each stretch of them that the instructions all treat alike.
fn sample_characters(code: [Instruction], readers: [Int]) -> Set<Int> {
  var samples = Set.of([0])
  for position in readers {
    :one_of(set) = code[position] else continue
    for (first, last) in set.value {
      samples.add(first)
      if last < last_code_point { samples.add(last + 1) }
    }
  }

  samples
}
