fn slow_count(wishes: [Wish]) -> Int {
  first = wishes.first() else return 0
  compatible = wishes.filter(other => other.key != first.key and other.name != first.name)
  max(1 + slow_count(compatible), slow_count(wishes[1..]))
}

test "it agrees with trying every choice, whatever four keys wish of four names" {
  for chosen in 0..65_536 {
    var wishes = List<Wish>()
    for bit in 0..16 {
      if (chosen >> bit) % 2 == 1 { wishes.push(Wish { key: bit / 4, name: "{bit % 4}" }) }
    }

    expect most_at_once(wishes) == slow_count(wishes)
  }
}
