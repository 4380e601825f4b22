import ./samples { at, tree }

fn moved(document: Str, source: Str, destination: Str) -> Text {
  Move { source: at(source), destination: at(destination) }.applied_to(tree(document)).json()
}

test moved {
  `{"a":1,"b":2}`, "a", "c"                 => `{"b":2,"c":1}`
  `{"a":{"b":[1],"c":2},"d":3}`, "a/b", "b" => `{"a":{"c":2},"d":3,"b":[1]}`
  `{"a":1,"b":{"c":2}}`, "a", "b/d/e/a"     => `{"b":{"c":2,"d":{"e":{"a":1}}}}`
  `{"a":1,"b":[{},{}]}`, "a", "b/1/a"       => `{"b":[{},{"a":1}]}`
  `[{"a":null}]`, "0/a", "0/b"              => `[{"b":null}]`
}

test "no value is overwritten, however empty it is" {
  value = each("null", "false", "0", `""`, "[]", `{}`)
  expect moved(`{"a":1,"b":` + value + "}", "a", "b") fails EditError.blocked_by(_)
}

test "only an object is given a new member" {
  value = each("null", "1", `"text"`, "[]")
  expect moved(`{"a":1,"b":` + value + "}", "a", "b/a") fails EditError.blocked_by(_)
}

test "a list is never created, lengthened or shortened" {
  expect moved(`{"a":1}`, "a", "b/0/a") fails EditError.blocked_by(_)
  expect moved(`{"a":1,"b":[]}`, "a", "b/0") fails EditError.blocked_by(_)
  expect moved(`{"b":[1]}`, "b/0", "a") fails EditError.nothing_to_move(_)
}

test "a failure says where the trouble is" {
  expect (moved(`{"a":1,"b":{"c":2}}`, "a", "b/c/d") catch e { "{e}" })
    == "the value at b.c is in the way"
  expect (moved(`{}`, "a", "b") catch e { "{e}" }) == "there's no key to move at a"
}

expect moved(`{"a":{}}`, "a", "a/b") fails EditError.blocked_by(_)

test "a key made of digits isn't an index" {
  move = Move { source: Location {}.member("0").member("a"), destination: at("0/b") }
  expect move.applied_to(tree(`[{"a":1}]`)) fails EditError.nothing_to_move(_)
}
