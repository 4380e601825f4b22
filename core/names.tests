import ./samples { slow_distance }

fn likeness(a: Str, b: Str) -> Likeness? { Name(a).likeness(Name(b)) }

test likeness {
  "port", "port"         => :same
  "maxSize", "max_size"  => :restyled
  "GRÖSSE", "grösse"     => :restyled
  "ID", "id"             => :restyled
  "prot", "port"         => :one_typo
  "colour", "color"      => :one_typo
  "größe", "große"       => :one_typo
  "Max-Sise", "max_size" => :one_typo
  "tmieot", "timeout"    => :two_typos
  "tmeot_ms", "timeouts" => none
  "host", "port"         => none
  "ip", "id"             => none
  "", "a"                => none
}

test "the search agrees with the table, on all words of up to four of three letters" {
  var words: List<List<Char>> = [[]]
  for index in 0..40 {
    for letter in "abc".chars { words.push(words[index] + [letter]) }
  }

  for a in words {
    for b in words {
      distance = slow_distance(a, b)
      for typos in 0..=2 { expect is_within(a, b, typos) == (distance <= typos) }
    }
  }
}
