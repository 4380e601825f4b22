// Decides whether one name could be a misspelling of another.

import unicode

// `restyled` names differ only in case and separators, as `maxSize` and `max_size` do.
internal type Likeness = same | restyled | one_typo | two_typos

// A name, with the letters that are left once its style is set aside.
internal type Name { pub readonly text: Text, letters: List<Char> }

internal fn Name.new(text: Str) -> Name {
  claim result.text == text

  letters = unicode.fold_simple(text).char_list().filter(c => c is not '_' | '-' | ' ' | '.')
  Name { text, letters }
}

// Returns none if the names are too different for one to be a slip for the other.
internal fn Name.likeness(self, other: Name) -> Likeness? {
  if @text == other.text { return :same }

  // One typo for every three letters, since any two short names are only a few typos apart.
  allowed = min(max(@letters.size, other.letters.size) / 3, 2)
  for typos, likeness in [Likeness.restyled, :one_typo, :two_typos][..allowed + 1] {
    if is_within(@letters, other.letters, typos) { return likeness }
  }

  none
}

// Whether at most `typos` slips turn one word into the other. A slip adds, drops or changes a
// letter, or swaps two that are side by side. With so few, trying each beats filling in a table.
// allow(deep-input): each call uses up a typo, and there are at most two.
fn is_within(a: [Char], b: [Char], typos: Size) -> Bool {
  decreases typos

  if (a.size - b.size).abs() > typos { return false }

  var start = 0
  while start < a.size and start < b.size and a[start] == b[start] { start += 1 }
  if start == a.size or start == b.size { return true }
  if typos == 0 { return false }

  (x, y) = (a[start..], b[start..])
  is_swap = x.size > 1 and y.size > 1 and x[0] == y[1] and x[1] == y[0]
  is_within(x[1..], y[1..], typos - 1)
    or is_within(x[1..], y, typos - 1)
    or is_within(x, y[1..], typos - 1)
    or is_swap and is_within(x[2..], y[2..], typos - 1)
}
