// Guesses which names unknown keys could have. Most of a large schema may be out of a key's reach,
// so a section is only looked at once the search has come to it.

import json { Tree }
import ./dictionary { Dictionary, Word }
import ./names { Likeness }
import ./outlines { Stray }
import ./records { RecordIndex, record_in }
import ./schemas { Schema, SectionId }
import ./scores

// For some neighbors, this has those that are like each word, and those that could be entries of a
// map. A key is a position in the outline's strays.
internal type Guesses {
  by_word: Map<Word, List<(Size, Likeness)>> = Map(),
  records: List<Size> = [],
}

internal fn Guesses.new(
  edit dictionary: Dictionary,
  edit index: RecordIndex,
  strays: [Stray],
  neighbors: [Int],
) -> Guesses {
  claim result.are_for(neighbors)

  var guesses = Guesses {}
  for key in neighbors {
    for (word, likeness) in dictionary.look_up(strays[key].name) {
      invariant guesses.are_for(neighbors)

      guesses.by_word.get_or_insert(word, []).push((key, likeness))
    }

    if index.could_be_record(strays[key].value) { guesses.records.push(key) }
  }

  guesses
}

internal fn Guesses.is_empty(self) -> Bool { @by_word.is_empty() and @records.is_empty() }

// A name that the stray at position `key` could have in some section.
internal data Match { key: Size, name: Text, name_cost: Size, fits: Bool }

// Whether the value fits, and the name isn't taken in the section, which may be missing.
internal fn Match.suits(self, section: read Tree?) -> Bool { @fits and section?.get(@name) is none }

// Finds the matches for some guesses in any section, and remembers them, since the search can come
// to one section at many places.
internal type Matcher {
  pub readonly guesses: read Guesses,
  pub readonly schema: read Schema,
  dictionary: read Dictionary,
  index: read RecordIndex,
  pub readonly strays: [Stray],
  found: Map<SectionId, Frozen<List<Match>>> = Map(),
}
  claim every id, matches in @found { are_true(@schema, @strays, id, matches) }
  claim every _, matches in @found {
    every each in matches { @guesses.has(each.key) }
  }

internal fn Matcher.new(
  guesses: Guesses,
  schema: Schema,
  dictionary: Dictionary,
  index: RecordIndex,
  strays: [Stray],
) -> Matcher {
  Matcher { guesses, schema, dictionary, index, strays }
}

internal fn Matcher.has_match_in(edit self, id: SectionId) -> Bool {
  @guesses.may_match_in(id, @dictionary, @index) and not @matches_in(id).is_empty()
}

internal fn Matcher.matches_in(edit self, id: SectionId) -> Frozen<List<Match>> {
  claim are_true(@schema, @strays, id, result)
  claim every each in result { @guesses.has(each.key) }

  if @found.get(id) is some(matches) { return matches }

  matches = Frozen.of(@guesses.matches_in(id, @schema, @dictionary, @index, @strays))
  @found[id] = matches
  matches
}

// Most sections have no match, and this says so without checking any value.
fn Guesses.may_match_in(self, id: SectionId, dictionary: Dictionary, index: RecordIndex) -> Bool {
  not @records.is_empty() and index.is_map_of_records(id)
    or not @words_among(dictionary.words_in(id)).is_empty()
}

fn Guesses.matches_in(
  self,
  id: SectionId,
  schema: Schema,
  dictionary: Dictionary,
  index: RecordIndex,
  strays: [Stray],
) -> List<Match> {
  claim are_true(schema, strays, id, result)
  claim every each in result { @has(each.key) }

  properties = schema.section(id).properties
  var matches = List<Match>()
  for word in @words_among(dictionary.words_in(id)).sorted() {
    name = dictionary.spelling(word)
    shape = properties[name]
    is_untyped = schema.is_untyped(shape)
    for (key, likeness) in @by_word[word] {
      name_cost = scores.property_cost(likeness, is_untyped)
      matches.push(Match { key, name, name_cost, fits: schema.fits(strays[key].value, shape) })
    }
  }

  if not index.is_map_of_records(id) { return matches }
  for key in @records {
    if is_entry_of(schema, id, strays[key]) {
      matches.push(Match { key, name: strays[key].name, name_cost: scores.entry_cost, fits: true })
    }
  }

  matches
}

// Returns the guessed words that are among `words`. There can be thousands of either, so it goes
// through whichever are fewer.
fn Guesses.words_among(self, words: [Word]) -> List<Word> {
  if words.size <= @by_word.size { return words.filter(word => @by_word.has(word)) }
  @by_word.filter_map((word, _) => {
    if words.get(words.partition_point(other => other < word)) == word { word } else { none }
  })
}

// Whether the key could be an entry of the map, going by the keys inside its value.
fn is_entry_of(schema: Schema, map: SectionId, stray: Stray) -> Bool {
  claim if result { schema.takes(map, stray.name, stray.value) }

  section = schema.section(map)
  not section.properties.has(stray.name)
    and section.shape_of(stray.name) is some(shape)
    and record_in(schema, shape) is not none
    and schema.fits(stray.value, shape)
}

internal spec fn Guesses.has(self, key: Int) -> Bool {
  (any each in @records { each == key }) or any _, guessed in @by_word {
    any each in guessed { each.0 == key }
  }
}

internal spec fn Guesses.are_for(self, neighbors: [Int]) -> Bool {
  every key: Int {
    if @has(key) { neighbors.has(key) }
  }
}

// Whether each match that says that its key's value fits the section is right.
internal spec fn are_true(
  schema: Schema,
  strays: [Stray],
  section: SectionId,
  matches: [Match],
) -> Bool {
  every each in matches {
    each.key < strays.size
      and (not each.fits or schema.takes(section, each.name, strays[each.key].value))
  }
}
