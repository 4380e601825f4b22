// Guesses which names unknown keys could have. Most of a large schema may be out of a key's reach,
// so a section is only looked at once the search has come to it.

import json { Tree }
import ./names { Likeness, Name }
import ./outlines { Stray }
import ./patterns { Pattern }
import ./schemas { Schema, SectionId, ShapeId }
import ./scores

// `words` has the names of all the schema's properties. It remembers which are like each name that
// it has looked up, since the records in a list tend to repeat a mistake.
internal type Dictionary {
  words: Map<Text, Name> = Map(),
  section_words: List<List<Word>> = [],  // The properties of each section, sorted.
  answers: Map<Text, List<(Word, Likeness)>> = Map(),
  maps_of_records: Set<SectionId> = Set(),
  record_keys: Map<Text, Bool> = Map(),  // Whether the records of any map could have the name.
  record_patterns: Map<Text, Frozen<Pattern>> = Map(),
}

// A position in `Dictionary.words`.
type Word = Int

internal fn Dictionary.new(schema: Schema) -> Dictionary {
  var dictionary = Dictionary {}, records = Set<SectionId>()
  for id in schema.section_ids() {
    section = schema.section(id)
    words = section.properties.map((name, _) => dictionary.word_for(name))
    dictionary.section_words.push(words.sorted())

    // Almost any key would fit a map of plain values, so only one whose values have known keys
    // counts.
    for entry in section.entry_shapes() {
      records.put(record_in(schema, entry) else continue)
      dictionary.maps_of_records.put(id)
    }
  }

  for id in records {
    record = schema.section(id)
    for name, _ in record.properties { dictionary.record_keys[name] = true }
    for pattern in record.patterns { dictionary.record_patterns[pattern.source] = pattern }
  }

  dictionary
}

fn Dictionary.word_for(edit self, name: Str) -> Word {
  if @words.position(name) is some(word) { return word }
  @words[name] = Name(name)
  @words.size - 1
}

fn record_in(schema: Schema, shape: ShapeId) -> SectionId? {
  id = try schema.section_in(shape)
  if schema.section(id).is_record { id } else { none }
}

// Returns the words that `written` could stand for.
fn Dictionary.look_up(edit self, written: Str) -> List<(Word, Likeness)> {
  if @answers.get(written) is some(found) { return found }

  name = Name(written)
  var found = List<(Word, Likeness)>()
  for word in 0..@words.size {
    found.push((word, name.likeness(@words.value_at(word)) else continue))
  }

  @answers[written] = found
  found
}

// Whether the value has keys, and none that every map's records lack.
fn Dictionary.could_be_record(edit self, value: Tree) -> Bool {
  value is :object(fields) and not fields.names.is_empty() and fields.names.all(name => {
    @record_keys.get_or_insert_by(name, () => @record_patterns.any((_, each) => each.matches(name)))
  })
}

// For some neighbors, this has those that are like each word, and those that could be entries of a
// map. A key is a position in the outline's strays.
internal type Guesses {
  by_word: Map<Word, List<(Size, Likeness)>> = Map(),
  records: List<Size> = [],
}

internal fn Dictionary.guesses_for(edit self, strays: [Stray], neighbors: [Int]) -> Guesses {
  claim result.are_for(neighbors)

  var guesses = Guesses {}
  for key in neighbors {
    for (word, likeness) in @look_up(strays[key].name) {
      invariant guesses.are_for(neighbors)

      guesses.by_word.get_or_insert(word, []).push((key, likeness))
    }

    if @could_be_record(strays[key].value) { guesses.records.push(key) }
  }

  guesses
}

internal fn Guesses.is_empty(self) -> Bool { @by_word.is_empty() and @records.is_empty() }

// A name that the stray at position `key` could have in some section.
internal data Match { key: Size, name: Text, name_cost: Size, fits: Bool }

// Whether the value fits, and the name isn't taken in the section, which may be missing.
internal fn Match.suits(self, section: read Tree?) -> Bool { @fits and section?.get(@name) is none }

// Most sections have no match, and this says so without checking any value.
internal fn Guesses.may_match_in(self, id: SectionId, dictionary: Dictionary) -> Bool {
  not @records.is_empty() and dictionary.maps_of_records.has(id)
    or not @words_among(dictionary.section_words[Int(id)]).is_empty()
}

internal fn Guesses.matches_in(
  self,
  id: SectionId,
  schema: Schema,
  dictionary: Dictionary,
  strays: [Stray],
) -> List<Match> {
  claim are_true(schema, strays, id, result)
  claim every each in result { @has(each.key) }

  properties = schema.section(id).properties
  var matches = List<Match>()
  for word in @words_among(dictionary.section_words[Int(id)]).sorted() {
    name = dictionary.words.key_at(word)
    shape = properties[name]
    is_untyped = schema.is_untyped(shape)
    for (key, likeness) in @by_word[word] {
      name_cost = scores.property_cost(likeness, is_untyped)
      matches.push(Match { key, name, name_cost, fits: schema.fits(strays[key].value, shape) })
    }
  }

  if not dictionary.maps_of_records.has(id) { return matches }
  for key in @records {
    if is_entry_of(schema, id, strays[key]) {
      matches.push(Match { key, name: strays[key].name, name_cost: scores.entry_cost, fits: true })
    }
  }

  matches
}

// Returns the guessed words that are among `words`. There can be thousands of either, so it goes
// through whichever are fewer.
fn Guesses.words_among(self, words: [Word]) -> List<Word> {
  if words.size <= @by_word.size { return words.filter(word => @by_word.has(word)) }
  @by_word.filter_map((word, _) => {
    if words.get(words.partition_point(other => other < word)) == word { word } else { none }
  })
}

// Whether the key could be an entry of the map, going by the keys inside its value.
fn is_entry_of(schema: Schema, map: SectionId, stray: Stray) -> Bool {
  claim if result { schema.takes(map, stray.name, stray.value) }

  section = schema.section(map)
  not section.properties.has(stray.name)
    and section.shape_of(stray.name) is some(shape)
    and record_in(schema, shape) is not none
    and schema.fits(stray.value, shape)
}

internal spec fn Guesses.has(self, key: Int) -> Bool {
  (any each in @records { each == key }) or any _, guessed in @by_word {
    any each in guessed { each.0 == key }
  }
}

internal spec fn Guesses.are_for(self, neighbors: [Int]) -> Bool {
  every key: Int {
    if @has(key) { neighbors.has(key) }
  }
}

// Whether each match that says that its key's value fits the section is right.
internal spec fn are_true(
  schema: Schema,
  strays: [Stray],
  section: SectionId,
  matches: [Match],
) -> Bool {
  every each in matches {
    each.key < strays.size
      and (not each.fits or schema.takes(section, each.name, strays[each.key].value))
  }
}
