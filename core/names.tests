fn likeness(a: Str, b: Str) -> Likeness? { Name(a).likeness(Name(b)) }

test likeness {
  "port", "port"         => :same
  "maxSize", "max_size"  => :restyled
  "GRÖSSE", "grösse"     => :restyled
  "ID", "id"             => :restyled
  "prot", "port"         => :one_typo
  "colour", "color"      => :one_typo
  "größe", "große"       => :one_typo
  "Max-Sise", "max_size" => :one_typo
  "tmieot", "timeout"    => :two_typos
  "tmeot_ms", "timeouts" => none
  "host", "port"         => none
  "ip", "id"             => none
  "", "a"                => none
}

// The usual table of edit distances, with swaps.
fn slow_distance(a: [Char], b: [Char]) -> Int {
  var rows = List.filled_by(a.size + 1, i => List.filled_by(b.size + 1, j => i + j))
  for i in 1..=a.size {
    for j in 1..=b.size {
      change = if a[i - 1] == b[j - 1] { 0 } else { 1 }
      rows[i][j] = min(min(rows[i - 1][j], rows[i][j - 1]) + 1, rows[i - 1][j - 1] + change)
      if i > 1 and j > 1 and a[i - 1] == b[j - 2] and a[i - 2] == b[j - 1] {
        rows[i][j] = min(rows[i][j], rows[i - 2][j - 2] + 1)
      }
    }
  }

  rows[a.size][b.size]
}

test "the search agrees with the table, on all words of up to four of three letters" {
  var words: List<List<Char>> = [[]]
  for index in 0..40 {
    for letter in "abc".chars { words.push(words[index] + [letter]) }
  }

  for a in words {
    for b in words {
      distance = slow_distance(a, b)
      for typos in 0..=2 { expect is_within(a, b, typos) == (distance <= typos) }
    }
  }
}
