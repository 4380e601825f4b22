import ./samples { slow_distance }

fn likeness(a: Str, b: Str) -> Likeness? { Name(a).likeness(Name(b)) }

test likeness {
  "port", "port"         => :same
  "maxSize", "max_size"  => :restyled
  "GRÖSSE", "grösse"     => :restyled
  "ID", "id"             => :restyled
  "prot", "port"         => :one_typo
  "colour", "color"      => :one_typo
  "größe", "große"       => :one_typo
  "Max-Sise", "max_size" => :one_typo
  "tmieot", "timeout"    => :two_typos
  "tmeot_ms", "timeouts" => none
  "host", "port"         => none
  "ip", "id"             => none
  "", "a"                => none
}

expect likeness("J\u{30c}ab", "\u{1f0}ax") == :one_typo

test "the search agrees with the table, on all words of up to four of three letters" {
  var words: List<List<Char>> = [[]]
  for index in 0..40 {
    for letter in "abc".chars { words.push(words[index] + [letter]) }
  }

  for a in words {
    for b in words {
      distance = slow_distance(a, b)
      for typos in 0..=2 { expect is_within(a, b, typos) == (distance <= typos) }
    }
  }
}

// Every character that can also be written in another way, such as a letter and its accents.
fn decomposable() -> List<Text> {
  List
    .filled_by(0x110000, code => u32(code))
    .filter_map(code => "{try Char.of(code)}")
    .filter(letter => unicode.nfd(letter) != letter)
}

test "names that differ only in composition, case or separators are restyled" {
  for letter in decomposable() {
    parts = unicode.nfd(letter).char_list()
    for twin in [
      parts.map(c => "{c}").join(""),
      parts.map(c => "{unicode.upper_char(c)}").join(""),
      parts.map(c => "{unicode.lower_char(c)}").join(""),
      parts.map(c => "{c}").join("_"),
    ] {
      expect likeness(letter, twin) == :restyled
    }
  }
}

test "typos and letters are counted in composed form, however a name is written" {
  for letter in decomposable().map(unicode.nfc).filter(each => each.char_count() == 1) {
    for written in [copy letter, unicode.nfd(letter)] {
      expect likeness("{written}1", "01") == none
      expect likeness("{written}12", "012") == :one_typo
      expect likeness("012", "{written}12") == :one_typo
      expect likeness("{written}{written}123", "00123") == none
      expect likeness("{written}{written}1234", "001234") == :two_typos
    }
  }
}
