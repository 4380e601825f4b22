// Examples of keys with accents and invisible characters.

import misplaced { EditError, Location, Schema }
import /core/samples { tree }
import /tests/helpers/advising { advice_for }

const cafe_schema = `{"properties":{"caf\u00e9":{"type":"integer"},"cafe":{"type":"integer"}}}`

test "a key with a combining accent is renamed to its composed twin" {
  document = `{"cafe\u0301":1}`
  given = advice_for(cafe_schema, document)
  expect given.suggestions.map(each => (each.rank, each.moves[0].destination.pointer()))
    == [(1, "/caf\u{e9}"), (2, "/cafe")]

  expect given.clear_suggestions() == [given.suggestions[0]]
  expect Schema.parse(cafe_schema).accepts(given.suggestions[0].applied_to(tree(document)))
}

test "invisible characters are printed as escapes, and kept in pointers" {
  given = advice_for(
    `{"properties":{"port":{"type":"integer"}}}`,
    `{"c\u009b2J":1,"a\u202eb":2,"x\udb40\udc41":3,"gr\u00f6\u00dfe":4,"port\u00a0":5}`,
  )

  expect given.unknown_keys[1].location.pointer() == "/a\u{202e}b"
  expect "{given}" == `
    unknown key "c\u009b2J"
    unknown key "a\u202eb"
    unknown key "x\udb40\udc41"
    unknown key "größe"
    unknown key "port\u00a0"
      1. rename "port\u00a0" to port
    `
}

test "a key that isn't composed can be told from its twin" {
  expect "{advice_for(cafe_schema, `{"cafe\u0301":1}`)}" == `
    unknown key "cafe\u0301"
      1. rename "cafe\u0301" to "café"
      2. rename "cafe\u0301" to cafe
    `
}

test "errors print those escapes too" {
  source = `{"properties":{"a\u202eb":{"type":"strng"}}}`
  expect ("{advice_for(source, `{}`)}" catch e { "{e}" })
    == `the schema is malformed at properties."a\u202eb".type`

  key = Location {}.member("a\u{202e}b")
  expect "{EditError.nothing_to_move(key)}" == `there's no key to move at "a\u202eb"`
  expect "{EditError.blocked_by(key)}" == `the value at "a\u202eb" is in the way`
}
