// What stays true while the search runs.

part of search

// Whether there's a sound finding for each of the outline's strays.
spec fn are_right(schema: Schema, document: Tree, outline: Outline, findings: [Finding]) -> Bool {
  findings.size == outline.strays.size and every key, stray in outline.strays {
    findings[key].source.steps == outline.steps_of(stray.owner) + [:key(stray.name)]
      and is_sound(schema, document, findings[key])
  }
}

// Whether none of the matches is for an editor's `$schema` line.
spec fn may_move(document: Tree, outline: Outline, matches: [Match]) -> Bool {
  every each in matches {
    outline.strays.get(each.key) is some(stray)
      and not is_schema_line(document, outline.steps_of(stray.owner) + [:key(stray.name)])
  }
}
