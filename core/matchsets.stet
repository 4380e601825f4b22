// Finds which sets of patterns can match the same text. There's a set for every choice of them in
// theory, but most patterns in a schema exclude each other.

part of patterns

// With up to this many patterns, every set can be listed if the search is too long.
const max_overlapping = 12

// A step is one look at one instruction.
const max_search_steps = 10_000_000
const steps_per_set = 1_000

// Returns the positions of the patterns that match the text.
internal fn matching(patterns: [Frozen<Pattern>], text: Str) -> List<Int> {
  var found = List<Int>()
  for position, pattern in patterns {
    if pattern.matches(text) { found.push(position) }
  }

  found
}

// `sets` has every answer that `matching` can give, and maybe more. It's none if there are too
// many to find. `steps` says how long the search was.
internal data MatchSets { sets: List<List<Int>>?, steps: Int }

internal fn MatchSets.new(patterns: [Frozen<Pattern>]) -> MatchSets {
  if patterns.size > max_overlapping { return search(patterns, max_search_steps) }

  found = search(patterns, steps_per_set << patterns.size)
  MatchSets { ..found, sets: found.sets else every_set(patterns.size) }
}

fn every_set(count: Size) -> List<List<Int>> {
  var sets: List<List<Int>> = [[]]
  for position in 0..count { sets += sets.map(set => set + [position]) }
  sets
}

// Runs all the patterns together on every text, which can only lead to so many sets of threads.
fn search(patterns: [Frozen<Pattern>], max_steps: Int) -> MatchSets {
  var code = List<Instruction>(), starts = List<Int>(), owners = Map<Int, Int>()
  for position, pattern in patterns {
    starts.push(code.size)
    code.extend(pattern.code)
    owners[code.size - 1] = position
  }

  var threads = Threads(code), states = Set.of([starts]), sets = Set<List<Int>>()
  var done = 0, steps = 0
  while done < states.size {
    threads.clear()
    for position in states.key_at(done) { threads.add(position) }
    threads.spread(is_start: done == 0, is_end: false)

    readers = threads.positions.filter(position => code[position] is :one_of(_)).sorted()
    samples = sample_characters(code, readers)
    steps += threads.positions.size + readers.size * samples.size
    if steps > max_steps { return MatchSets { sets: none, steps: max_steps } }
    for sample in samples {
      states.put(
        readers.filter(position => code[position].reads(sample)).map(position => position + 1)
      )
    }

    threads.spread(is_start: done == 0, is_end: true)
    sets.put(threads.positions.filter_map(position => copy owners.get(position)).sorted())
    done += 1
  }

  MatchSets { sets: sets.into_list(), steps }
}

// Returns a code point from each stretch of them that the instructions all treat alike.
fn sample_characters(code: [Instruction], readers: [Int]) -> Set<Int> {
  var samples = Set.of([0])
  for position in readers {
    :one_of(set) = code[position] else continue
    for (first, last) in set.value {
      samples.add(first)
      if last < last_code_point { samples.add(last + 1) }
    }
  }

  samples
}
