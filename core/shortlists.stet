// Shortens advice to each key's best few suggestions.

import ./advice { Advice, Suggestion, UnknownKey }
import ./alternatives { Alternatives }

// Leaves out the suggestions that no key needs to have its best `count`. The rest are unchanged,
// apart from their positions.
pub fn shortened(take full: Advice, count: Size) -> Advice {
  is_kept = which_are_kept(full, count)
  Advice { unknown_keys, suggestions } = take full

  var kept = List<Suggestion>(), new_positions = List<Size?>()
  for position, suggestion in take suggestions {
    new_positions.push(if is_kept[position] { kept.size } else { none })
    if is_kept[position] { kept.push(suggestion) }
  }

  keys = unknown_keys.map(key => {
    choices = key.choices.filter_map(position => new_positions[position])
    UnknownKey { ..key, choices, left_out: key.choices.size - choices.size }
  })

  Advice { unknown_keys: keys, suggestions: kept }
}

// Starts from each key's best few. Every key that a kept suggestion moves then keeps all of its own
// that are as good, so that no tie is split. Those may be shared with other keys in turn.
fn which_are_kept(full: Advice, count: Size) -> List<Bool> {
  others = Alternatives(full.suggestions)
  var keys_moved = List.filled(full.suggestions.size, List<Size>()), pending = List<Size>()
  for index, key in full.unknown_keys {
    for position in key.choices { keys_moved[position].push(index) }
    pending.extend(best_few(key, max(count, 1), others))
  }

  var is_kept = List.filled(full.suggestions.size, false)
  var last_ranks = List.filled(full.unknown_keys.size, 0)
  while pending.pop() is some(position) {
    if is_kept[position] { continue }

    is_kept[position] = true
    if others.next.get(position) is some(next) { pending.push(next) }

    rank = full.suggestions[position].rank
    for index in keys_moved[position] {
      if rank <= last_ranks[index] { continue }

      last_ranks[index] = rank
      choices = full.unknown_keys[index].choices
      pending.extend(choices.filter(other => full.suggestions[other].rank <= rank))
    }
  }

  is_kept
}

fn best_few(key: UnknownKey, count: Size, others: Alternatives) -> [Size] {
  var counted = 0
  for done, position in key.choices {
    if counted == count { return key.choices[..done] }
    if not others.surplus.has((key.location, position)) { counted += 1 }
  }

  key.choices
}
