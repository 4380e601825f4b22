// Counts the locations that overlap another: those that are the same, inside it or around it.

import ./locations { Location, Step }

// A trie, so that a call takes time in proportion to its location's depth alone. Position 0 is the
// top of the document.
internal type Tally { children: Map<(Size, Step), Size>, counts: List<Counts> }

type Counts { here: Int = 0, inside: Int = 0 }

internal fn Tally.new() -> Tally { Tally { children: Map(), counts: [Counts {}] } }

internal fn Tally.add(edit self, location: Location) {
  var position: Size = 0
  for step in location.steps {
    @counts[position].inside += 1
    position = @children.get_or_insert((position, step), @counts.size)
    if position == @counts.size { @counts.push(Counts {}) }
  }

  @counts[position].here += 1
}

internal fn Tally.overlapping(self, location: Location) -> Int {
  var position: Size = 0, around = 0
  for step in location.steps {
    around += @counts[position].here
    position = @children.get((position, step)) else return around
  }

  around + @counts[position].here + @counts[position].inside
}
