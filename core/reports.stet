// Words advice for the person who wrote the document.

part of advice

// Has a paragraph for each unknown key, and is empty if there are none.
pub Advice is Shown {
  fn text(self) -> Text {
    later = @later_destinations()
    var lines = List<Text>()
    for key in @unknown_keys {
      // Suggestions that only differ in other keys' moves give this key the same line.
      var own = Set<Text>()
      for obstacle in key.obstacles { own.put("  {describe_obstacle(obstacle)}") }

      destinations = later.get(key.location)
      for position in key.choices {
        suggestion = @suggestions[position]

        // A shared suggestion is only spelled out under its first key.
        if destinations?.get(position) is some(destination) {
          first = suggestion.moves[0].source
          own.put("  {suggestion.rank}. move it to {destination}, as suggested for {first}")
        } else {
          own.put("  {suggestion.rank}. {suggestion}")
        }
      }

      lines.push("unknown key {key.location}")
      lines.append(own.into_list())
      if key.left_out > 0 { lines.push("  and {key.left_out} more") }
    }

    lines.join("\n")
  }
}

// Returns each key's destinations, by position of the suggestions in which it isn't the first key.
// Thousands of keys can share a suggestion, so they can't each search its moves.
fn Advice.later_destinations(self) -> Map<Location, Map<Size, read Location>> {
  var found = Map<Location, Map<Size, read Location>>()
  for position, suggestion in @suggestions {
    for index, move in suggestion.moves {
      if index > 0 {
        found.get_or_insert(move.source, Map()).put(position, move.destination)
      }
    }
  }

  found
}

pub Suggestion is Shown {
  fn text(self) -> Text {
    moves = @moves.map(move => "{move.source} to {move.destination}").join(", ")
    if @new_section is some(section) {
      missing = @missing_keys.map(key => "{key}").join(", ")
      ending = if @missing_keys.is_empty() { "" } else { "; it still needs {missing}" }
      return "add the section {section}, and move {moves}{ending}"
    }

    is_rename = @moves.all(move => move.source.parent() == move.destination.parent())
    if is_rename { "rename {moves}" } else { "move {moves}" }
  }
}

fn describe_obstacle(obstacle: Obstacle) -> Text {
  why = match obstacle.reason {
    :does_not_fit => "its value doesn't fit there"
    :blocked_by(blocker) if blocker == obstacle.destination => "that already has a value"
    :blocked_by(blocker) => "{blocker} has a value that isn't a section"
  }

  "it looks like {obstacle.destination}, but {why}"
}
