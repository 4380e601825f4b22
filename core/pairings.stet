// Counts how many keys can go to one section together, when some could take the same name.

// The key at position `key` could take `name`.
internal data Wish { key: Size, name: Text }

// Granting the wish frees the name that the trade at position `enables` is waiting for.
type Trade { wish: Wish, enables: Size? }

// Returns the most wishes that can be granted with no key or name used twice. That's a maximum
// matching: each key in turn gets a name if it's free, or if its holder can be given another.
internal fn most_at_once(wishes: [Wish]) -> Size {
  if wishes.size <= 1 { return wishes.size }

  by_key = wishes.group_by(wish => wish.key)
  var holders = Map<Text, Size>(), asked = Set<Size>()
  for _, own in by_key {
    var trades = own.map(wish => Trade { wish, enables: none }), position: Size = 0
    while trades.get(position) is some(trade) and holders.get(trade.wish.name) is some(holder) {
      if asked.add(holder) {
        for wish in by_key[holder] { trades.push(Trade { wish, enables: position }) }
      }

      position += 1
    }

    // The holders that couldn't give way aren't asked again until a name has changed hands.
    if position == trades.size { continue }
    asked = Set()

    var next = some(position)
    while next is some(at) {
      holders[trades[at].wish.name] = trades[at].wish.key
      next = trades[at].enables
    }
  }

  holders.size
}
