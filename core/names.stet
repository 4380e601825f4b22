// Decides whether one name could be a misspelling of another.

import unicode

const separators = ascii_set("_- .")

// `restyled` names differ only in case, separators and the composition of accents, as `maxSize` and
// `max_size` do.
internal type Likeness = same | restyled | one_typo | two_typos

// A name, with the composed letters that are left once its style is set aside. Restyled names have
// the same `caseless` text. That's decomposed, since İ only has a lowercase as I and a dot.
internal type Name { pub readonly text: Text, caseless: Text, letters: List<Char> }

internal fn Name.new(text: Str) -> Name {
  claim result.text == text

  joined = text.split_in(separators).list().join("")
  caseless = unicode.fold_simple(unicode.nfd(joined))

  // Some letters only compose in lowercase, such as ǰ.
  letters = unicode.nfc(unicode.fold_simple(unicode.nfc(joined))).char_list()
  Name { text, caseless, letters }
}

// Returns none if the names are too different for one to be a slip for the other.
internal fn Name.likeness(self, other: Name) -> Likeness? {
  if @text == other.text { return :same }
  if @caseless == other.caseless { return :restyled }

  // One typo for every three letters, since any two short names are only a few typos apart.
  allowed = min(max(@letters.size, other.letters.size) / 3, 2)
  for typos, likeness in [Likeness.restyled, :one_typo, :two_typos][..allowed + 1] {
    if is_within(@letters, other.letters, typos) { return likeness }
  }

  none
}

// Whether at most `typos` slips turn one word into the other. A slip adds, drops or changes a
// letter, or swaps two that are side by side. With so few, trying each beats filling in a table.
// allow(deep-input): each call uses up a typo, and there are at most two.
fn is_within(a: [Char], b: [Char], typos: Size) -> Bool {
  decreases typos

  if (a.size - b.size).abs() > typos { return false }

  var start = 0
  while start < a.size and start < b.size and a[start] == b[start] { start += 1 }
  if start == a.size or start == b.size { return true }
  if typos == 0 { return false }

  (x, y) = (a[start..], b[start..])
  is_swap = x.size > 1 and y.size > 1 and x[0] == y[1] and x[1] == y[0]
  is_within(x[1..], y[1..], typos - 1)
    or is_within(x[1..], y, typos - 1)
    or is_within(x, y[1..], typos - 1)
    or is_swap and is_within(x[2..], y[2..], typos - 1)
}
