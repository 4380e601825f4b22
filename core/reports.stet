// Words advice for the person who wrote the document.

part of advice

// Has a paragraph for each unknown key, and is empty if there are none.
pub Advice is Shown {
  fn text(self) -> Text {
    var lines = List<Text>()
    for key in @unknown_keys {
      lines.push("unknown key {key.location}")
      for obstacle in key.obstacles { lines.push("  {describe_obstacle(obstacle)}") }
      for position in key.choices {
        suggestion = @suggestions[position]
        first = suggestion.moves[0].source

        // A shared suggestion is only spelled out under its first key.
        if suggestion.new_section is some(section) and first != key.location {
          lines.push("  {suggestion.rank}. move it into {section}, as suggested for {first}")
        } else {
          lines.push("  {suggestion.rank}. {suggestion}")
        }
      }
    }

    lines.join("\n")
  }
}

pub Suggestion is Shown {
  fn text(self) -> Text {
    moves = @moves.map(move => "{move.source} to {move.destination}").join(", ")
    if @new_section is some(section) {
      missing = @missing_keys.map(key => "{key}").join(", ")
      ending = if @missing_keys.is_empty() { "" } else { "; it still needs {missing}" }
      return "add the section {section}, and move {moves}{ending}"
    }

    is_rename = @moves.all(move => move.source.parent() == move.destination.parent())
    if is_rename { "rename {moves}" } else { "move {moves}" }
  }
}

fn describe_obstacle(obstacle: Obstacle) -> Text {
  why = match obstacle.reason {
    :does_not_fit => "its value doesn't fit there"
    :blocked_by(blocker) if blocker == obstacle.destination => "that already has a value"
    :blocked_by(blocker) => "{blocker} has a value that isn't a section"
  }

  "it looks like {obstacle.destination}, but {why}"
}
