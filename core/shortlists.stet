// Shortens advice to each key's best few suggestions.

import ./advice { Advice, Suggestion, UnknownKey }
import ./alternatives { Alternatives }

// Leaves out the suggestions that no key needs to have its best `count`. The rest are unchanged,
// apart from their positions.
pub fn shortened(take full: Advice, count: Size) -> Advice {
  claim is_shortened(old full, result, count)

  spec before = full
  is_kept = which_are_kept(full, count)
  Advice { unknown_keys, suggestions } = take full

  var kept = List<Suggestion>(), new_positions = List<Size?>()
  for position, suggestion in take suggestions {
    invariant new_positions.size == position
    invariant every each in kept { before.suggestions.has(each) }
    invariant every done in 0..position {
      if new_positions[done] is some(now) {
        is_kept[done] and now < kept.size and kept[now] == before.suggestions[done]
      } else {
        not is_kept[done]
      }
    }

    new_positions.push(if is_kept[position] { kept.size } else { none })
    if is_kept[position] { kept.push(suggestion) }
  }

  keys = unknown_keys.map(key => {
    choices = key.choices.filter_map(position => new_positions[position])
    UnknownKey { ..key, choices, left_out: key.choices.size - choices.size }
  })

  Advice { unknown_keys: keys, suggestions: kept }
}

// Starts from each key's best few. Every key that a kept suggestion moves then keeps all of its own
// that are as good, so that no tie is split. Those may be shared with other keys in turn.
fn which_are_kept(full: Advice, count: Size) -> List<Bool> {
  claim result.size == full.suggestions.size
  claim every key in full.unknown_keys, position in key.choices { position < result.size }
  claim every key in full.unknown_keys, position in key.choices.first_items(max(count, 1)) {
    result[position]
  }

  claim every key in full.unknown_keys, a in key.choices, b in key.choices {
    if result[a] and full.suggestions[b].rank <= full.suggestions[a].rank { result[b] }
  }

  (others, keys_moved) = (Alternatives(full.suggestions), keys_by_suggestion(full))
  var pending = full.unknown_keys.flat_map(key => copy best_few(key, max(count, 1), others))
  spec best = pending
  var is_kept = List.filled(full.suggestions.size, false)
  var last_ranks = List<Int?>.filled(full.unknown_keys.size, none)
  while pending.pop() is some(position) {
    invariant every each in best { is_due(each, is_kept, pending) }
    invariant are_due_up_to(last_ranks, full, is_kept, pending)
    invariant every index, key in full.unknown_keys, each in key.choices {
      if is_kept[each] { reaches(last_ranks[index], full.suggestions[each].rank) }
    }

    if is_kept[position] { continue }

    is_kept[position] = true
    if others.next.get(position) is some(next) { pending.push(next) }

    rank = full.suggestions[position].rank
    for done, index in keys_moved[position] {
      invariant every each in best { is_due(each, is_kept, pending) }
      invariant every other, key in full.unknown_keys, each in key.choices {
        if is_kept[each] and (each != position or keys_moved[position][..done].has(other)) {
          reaches(last_ranks[other], full.suggestions[each].rank)
        }
      }

      if last_ranks[index] is some(last) and rank <= last { continue }

      last_ranks[index] = rank
      choices = full.unknown_keys[index].choices
      pending.extend(choices.filter(other => full.suggestions[other].rank <= rank))
    }
  }

  is_kept
}

// Returns the positions of the keys that each suggestion moves.
fn keys_by_suggestion(full: Advice) -> List<List<Size>> {
  claim result.size == full.suggestions.size
  claim every index, key in full.unknown_keys, position in key.choices {
    position < result.size and result[position].has(index)
  }

  var keys = List.filled(full.suggestions.size, List<Size>())
  for index, key in full.unknown_keys {
    for position in key.choices { keys[position].push(index) }
  }

  keys
}

fn best_few(key: UnknownKey, count: Size, others: Alternatives) -> [Size] {
  claim every position in key.choices.first_items(count) { result.has(position) }

  var counted = 0
  for done, position in key.choices {
    if counted == count { return key.choices[..done] }
    if not others.surplus.has((key.location, position)) { counted += 1 }
  }

  key.choices
}

// Whether `short` has the same keys and obstacles, and no suggestion that `full` doesn't. Each key
// has at least its first `count`, and all that are as good as one it has, and counts the rest.
pub spec fn is_shortened(full: Advice, short: Advice, count: Size) -> Bool {
  (every suggestion in short.suggestions { full.suggestions.has(suggestion) })
    and short.unknown_keys.size == full.unknown_keys.size
    and every index in 0..full.unknown_keys.size {
      (before, key) = (full.unknown_keys[index], short.unknown_keys[index])
      key.location == before.location
        and key.obstacles == before.obstacles
        and key.choices.size + key.left_out == before.choices.size
        and (every position in before.choices.first_items(max(count, 1)) {
          full.suggestions.get(position) is some(best) and offers(short, key, best)
        })
        and every now in key.choices, position in before.choices {
          short.suggestions.get(now) is some(kept)
            and full.suggestions.get(position) is some(other)
            and (other.rank > kept.rank or offers(short, key, other))
        }
    }
}

spec fn offers(given: Advice, key: UnknownKey, suggestion: Suggestion) -> Bool {
  any position in key.choices { given.suggestions.get(position) == some(suggestion) }
}

// Whether the suggestion has been kept, or will be.
spec fn is_due(position: Size, is_kept: [Bool], pending: [Size]) -> Bool {
  is_kept.get(position) == some(true) or pending.has(position)
}

// Whether each key's suggestions are due, up to its last rank.
spec fn are_due_up_to(last_ranks: [Int?], full: Advice, is_kept: [Bool], pending: [Size]) -> Bool {
  last_ranks.size == full.unknown_keys.size
    and every index, key in full.unknown_keys, position in key.choices {
      full.suggestions.get(position) is some(suggestion)
        and (not reaches(last_ranks[index], suggestion.rank) or is_due(position, is_kept, pending))
    }
}

spec fn reaches(last_rank: Int?, rank: Int) -> Bool { last_rank is some(last) and rank <= last }
