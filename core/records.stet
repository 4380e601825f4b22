// Finds the maps that an unknown key could be an entry of. Almost any key would fit a map of plain
// values, so only one whose values are records counts.

import json { Tree }
import ./patterns { Pattern }
import ./schemas { Schema, SectionId, ShapeId }

// The schema's maps of records, and the names and patterns of the keys in all of those records.
internal type RecordIndex {
  maps: Set<SectionId> = Set(),
  names: Set<Text> = Set(),
  patterns: Map<Text, Frozen<Pattern>> = Map(),
  is_matched: Map<Text, Bool> = Map(),  // It remembers whether each other name matches a pattern.
}

internal fn RecordIndex.new(schema: Schema) -> RecordIndex {
  var index = RecordIndex {}, records = Set<SectionId>()
  for id in schema.section_ids() {
    for entry in schema.section(id).entry_shapes() {
      records.put(record_in(schema, entry) else continue)
      index.maps.put(id)
    }
  }

  for id in records {
    record = schema.section(id)
    for name, _ in record.properties { index.names.put(name) }
    for pattern in record.patterns { index.patterns[pattern.source] = pattern }
  }

  index
}

internal fn record_in(schema: Schema, shape: ShapeId) -> SectionId? {
  id = try schema.section_in(shape)
  if schema.section(id).is_record { id } else { none }
}

internal fn RecordIndex.is_map_of_records(self, id: SectionId) -> Bool { @maps.has(id) }

// Whether the value has keys, and none that every map's records lack.
internal fn RecordIndex.could_be_record(edit self, value: Tree) -> Bool {
  value is :object(fields) and not fields.names.is_empty() and fields.names.all(name => {
    @names.has(name)
      or @is_matched.get_or_insert_by(name, () => @patterns.any((_, each) => each.matches(name)))
  })
}
