import unicode
import ./samples { tree }

const port = Location { steps: [:key("servers"), :index(1), :key("port")] }

expect "{port}" == "servers[1].port"
expect port.pointer() == "/servers/1/port"
expect "{port.parent()}" == "servers[1]"
expect "{Location {}}" == "the top level"

test "a key that looks like something else is escaped" {
  odd = Location {}.member("a.b").member("").member("~/\n")
  expect "{odd}" == `"a.b".""."~/\n"`
  expect odd.pointer() == "/a.b//~0~1\n"
}

test "short escapes stay, and the others are in lowercase" {
  expect "{Location {}.member("\t\u{1b}\u{7f} \u{e9}\u{2029}")}" == `"\t\u001b\u007f é\u2029"`
  expect "{Location {}.member("\u{e9}e\u{301}\u{1f600}").member("\u{e9}")}"
    == `"\u00e9e\u0301\ud83d\ude00"."é"`
}

test "a null is a value, and an index isn't a key" {
  expect port.value_in(tree(`{"servers": [{}, {"port": null}]}`)) is some(:null)
  expect port.value_in(tree(`{"servers": [{"port": 1}]}`)) is none
  expect port.value_in(tree(`{"servers": {"1": {"port": 1}}}`)) is none
}

fn is_hidden(c: Char) -> Bool {
  not unicode.is_printable(c) and unicode.category(c) is not :private_use | :unassigned
}

// The key has to be one that's quoted.
fn expect_printed_safely(name: Str) {
  printed = "{Location {}.member(name)}"
  expect tree(printed).as_text() == some(name)
  expect not printed.char_list().any(is_hidden)

  // What can be read stays as it is, unless the key could be taken for its composed twin.
  is_composed = unicode.nfc(name) == name
  expect printed.char_list().filter(c => Int(c) > 127)
    == name.char_list().filter(c => Int(c) > 127 and is_composed and not is_hidden(c))
}

test "each character is printed so that it can be seen, and reads back as JSON" {
  for code in 0..0x110000 {
    if Char.of(u32(code)) is some(c) { expect_printed_safely(".{c}") }
  }
}

const awkward = "e\u{301}\u{e9}\\u\"\n\u{1b}\u{7f}\u{9b} \u{a0}\u{2028}\u{202e}\u{e0041}\u{1f600}"

test "so is any mix of them" (picks: List<u8>, other: Text) {
  chars = awkward.char_list()
  expect_printed_safely("." + picks.map(pick => "{chars[pick % chars.size]}").join(""))
  expect_printed_safely(".{other}")
}
