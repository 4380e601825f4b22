// Takes advice apart, to compare it with the model and with its own report.

import misplaced { Advice, Move, Suggestion }
import /tests/models/advice { Ranked }

pub fn ranked_moves(suggestion: Suggestion) -> List<Ranked> {
  Suggestion { rank, moves, new_section, .. } = suggestion
  moves.map(move => Ranked { move, rank, new_section })
}

// Whether a line of the report sends the move's key to its destination, in either wording.
fn shows(line: Str, rank: Int, move: Move) -> Bool {
  clauses = line.replace(";", ",") + ","
  line.starts_with("  {rank}. ")
    and ["it", "{move.source}"].any(key => clauses.contains(" {key} to {move.destination},"))
}

pub fn expect_full_report(advice: Advice) {
  paragraphs = "\n{advice}".split_text("\nunknown key ").list()[1..].map(each => each.lines())
  expect paragraphs.map(lines => copy lines[0]) == advice.unknown_keys.map(key => "{key.location}")
  for position, key in advice.unknown_keys {
    var lines = copy paragraphs[position]
    expect Set.of(lines).size == lines.size
    if key.left_out > 0 { expect lines.pop() == "  and {key.left_out} more" }

    own = advice.suggestions.flat_map(ranked_moves).filter(each => each.move.source == key.location)
    expect own.all(each => lines.any(line => shows(line, each.rank, each.move)))

    // Every other line is for an obstacle.
    expect lines.count(line => own.any(each => shows(line, each.rank, each.move)))
      == lines.size - 1 - key.obstacles.size
  }
}
