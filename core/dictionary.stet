// Finds the properties of a schema whose names are like an unknown key's.

import ./names { Likeness, Name }
import ./schemas { Schema, SectionId }

// `words` has the names of all the schema's properties. It remembers which are like each name that
// it has looked up, since the records in a list tend to repeat a mistake.
internal type Dictionary {
  words: Map<Text, Name> = Map(),
  section_words: List<List<Word>> = [],
  answers: Map<Text, List<(Word, Likeness)>> = Map(),
}

// A position in `Dictionary.words`.
internal type Word = Int

internal fn Dictionary.new(schema: Schema) -> Dictionary {
  var dictionary = Dictionary {}
  for id in schema.section_ids() {
    words = schema.section(id).properties.map((name, _) => dictionary.word_for(name))
    dictionary.section_words.push(words.sorted())
  }

  dictionary
}

fn Dictionary.word_for(edit self, name: Str) -> Word {
  if @words.position(name) is some(word) { return word }
  @words[name] = Name(name)
  @words.size - 1
}

internal fn Dictionary.spelling(self, word: Word) -> Str { @words.key_at(word) }

// Returns the section's properties, sorted.
internal fn Dictionary.words_in(self, id: SectionId) -> [Word] { @section_words[Int(id)] }

// Returns the words that `written` could stand for.
internal fn Dictionary.look_up(edit self, written: Str) -> List<(Word, Likeness)> {
  if @answers.get(written) is some(found) { return found }

  name = Name(written)
  var found = List<(Word, Likeness)>()
  for word in 0..@words.size {
    found.push((word, name.likeness(@words.value_at(word)) else continue))
  }

  @answers[written] = found
  found
}
