type Turn = left | right

fn location(turns: [Turn]) -> Location {
  Location { steps: turns.map(turn => Step.key(turn.name)) }
}

test "it counts the locations that start the same way" (
  added: List<List<Turn>>,
  asked: List<Turn>,
) {
  var tally = Tally.new()
  for turns in added { tally.add(location(turns)) }
  expect tally.overlapping(location(asked))
    == added.count(turns => turns.first_items(asked.size) == asked.first_items(turns.size))
}
