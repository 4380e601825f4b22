// What stays true while the search runs.

part of search

// Whether there's a sound finding for each of the outline's strays.
spec fn are_right(schema: Schema, document: Tree, outline: Outline, findings: [Finding]) -> Bool {
  findings.size == outline.strays.size and every key, stray in outline.strays {
    findings[key].source.steps == outline.steps_of(stray.owner) + [:key(stray.name)]
      and is_sound(schema, document, findings[key])
  }
}

// Whether each match that says that its key's value fits the section is right.
spec fn are_true(schema: Schema, strays: [Stray], section: SectionId, matches: [Match]) -> Bool {
  every each in matches {
    each.key < strays.size
      and (not each.fits or schema.takes(section, each.name, strays[each.key].value))
  }
}

// Whether its words, and the answers that it remembers, all come from this schema.
spec fn Dictionary.is_of(self, schema: Schema) -> Bool {
  (every word in @words { are_named(schema, word.name.text, word.properties) })
    and every _, entries in @answers { are_properties(schema, entries) }
}

spec fn are_named(schema: Schema, name: Str, properties: [Property]) -> Bool {
  every property in properties {
    schema.member_shape(property.section, name) == some(property.shape)
  }
}

spec fn are_properties(schema: Schema, entries: [Entry]) -> Bool {
  every entry in entries {
    schema.member_shape(entry.section, entry.name) == some(entry.shape)
  }
}
