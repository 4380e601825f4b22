// Examples of advice with a count of suggestions.

import misplaced { Advice, Schema }
import /core/samples { tree }
import /tests/helpers/advising { advice_for }

fn left_out(advice: Advice) -> List<Size> { advice.unknown_keys.map(key => key.left_out) }

const ports = `
  {"properties": {
    "port": {"type": "integer"},
    "host": {"type": "string"},
    "server": {"properties": {
      "port": {"type": "integer"},
      "tls": {"properties": {"port": {"type": "integer"}}}}}}}
  `

test "a count of 1, or of 0, leaves the best suggestion" {
  advice = advice_for(ports, `{"prot": 80}`, each(1, 0))
  expect advice.suggestions.size == 1
  expect advice.clear_suggestions() == advice.suggestions
  expect left_out(advice) == [2]
  expect "{advice}" == """
    unknown key prot
      1. rename prot to port
      and 2 more
    """
}

test "nothing is left out if the count is large enough, or there is none" {
  advice = advice_for(ports, `{"prot": 80}`, each(some(3), some(100), none))
  expect advice == misplaced.advise(Schema.parse(ports), tree(`{"prot": 80}`))
  expect left_out(advice) == [0]
  expect "{advice}" == """
    unknown key prot
      1. rename prot to port
      2. add the section server, and move prot to server.port
      3. add the section server, and move prot to server.tls.port
    """
}

test "each key has its own count" {
  document = `{"prot": 80, "hots": "h", "colour": 1}`
  advice = advice_for(ports, document, 2)
  expect advice.suggestions.size == 3
  expect left_out(advice) == [1, 0, 0]
  expect "{advice}" == """
    unknown key prot
      1. rename prot to port
      2. add the section server, and move prot to server.port
      and 1 more
    unknown key hots
      1. rename hots to host
    unknown key colour
    """

  var mended = tree(document)
  for suggestion in advice.clear_suggestions() { mended = suggestion.applied_to(mended) }
  expect mended.json() == `{"colour":1,"port":80,"host":"h"}`
}

test "an obstacle doesn't count as a suggestion" {
  advice = advice_for(ports, `{"port": 1, "prot": 80}`, 1)
  expect advice.clear_suggestions().is_empty()
  expect "{advice}" == """
    unknown key prot
      it looks like port, but that already has a value
      1. add the section server, and move prot to server.port
      and 1 more
    """
}

test "the best suggestions for a deep key are the nearest" {
  expect "{advice_for(ports, `{"server": {"tls": {"prot": 443}}}`, 2)}" == """
    unknown key server.tls.prot
      1. rename server.tls.prot to server.tls.port
      2. move server.tls.prot to server.port
      and 1 more
    """
}

test "places beyond the limit on distance aren't counted as left out" {
  advice = misplaced.advise(Schema.parse(ports), tree(`{"prot": 80}`), 1, max_suggestions: 1)
  expect "{advice}" == """
    unknown key prot
      1. rename prot to port
      and 1 more
    """
}

const twins = `
  {"properties": {
    "port": {},
    "db": {"properties": {"host": {}, "port": {}, "spare": {"properties": {"host": {}, "port": {}}}}},
    "cache": {"properties": {"host": {}, "port": {}}}}}
  `

test "a tie for best isn't split, and doesn't become clear" {
  advice = advice_for(twins, `{"host": "h"}`, 1)
  expect advice.clear_suggestions().is_empty()
  expect "{advice}" == """
    unknown key host
      1. add the section db, and move host to db.host
      1. add the section cache, and move host to cache.host
      and 1 more
    """
}

test "nor is a lesser tie split" {
  expect "{advice_for(twins, `{"prot": 80}`, 2)}" == """
    unknown key prot
      1. rename prot to port
      2. add the section db, and move prot to db.port
      2. add the section cache, and move prot to cache.port
      and 1 more
    """
}

// With `cut` and `prot` as the unknown keys, `cut` has two best places and `prot` has one.
const uneven = `
  {"properties": {
    "cat": {}, "cot": {}, "port": {},
    "db": {"required": ["url"], "properties": {"cat": {}, "port": {},
      "pool": {"properties": {"cat": {}}}}}}}
  `

test "a shared suggestion that no key needs is left out for each" {
  advice = advice_for(uneven, `{"cut": 1, "prot": 2}`, 1)
  expect advice.suggestions.size == 3
  expect left_out(advice) == [2, 1]
}

test "one that any key needs stays whole, and all of its keys show it" {
  expect "{advice_for(uneven, `{"cut": 1, "prot": 2}`, 2)}" == """
    unknown key cut
      1. rename cut to cat
      1. rename cut to cot
      2. add the section db, and move cut to db.cat, prot to db.port; it still needs db.url
      and 1 more
    unknown key prot
      1. rename prot to port
      2. move it to db.port, as suggested for cut
    """
}

test "a key that's brought along keeps its own tie too, which can bring along another" {
  schema = `{"properties":{"cat":{},"cot":{},"bag":{},"bog":{},"port":{},`
    + `"db":{"properties":{"port":{},"cat":{}}},"web":{"properties":{"cat":{},"bag":{}}}}}`

  document = `{"bug": 1, "cut": 2, "prot": 3}`
  expect advice_for(schema, document, 2) == advice_for(schema, document, none)
  expect left_out(advice_for(schema, document, 1)) == [1, 2, 1]
}

test "alternatives that only differ in another key's move each count" {
  schema = `{"properties":{"db":{"properties":{"name":{},"names":{},`
    + `"main":{"properties":{"host":{}}},"spare":{"properties":{"host":{}}}}}}}`

  expect "{advice_for(schema, `{"name": "n", "host": "h"}`, 2)}" == """
    unknown key name
      1. add the section db, and move name to db.name, host to db.main.host
      1. add the section db, and move name to db.name, host to db.spare.host
      and 1 more
    unknown key host
      1. move it to db.main.host, as suggested for name
      1. move it to db.spare.host, as suggested for name
    """
}

test "but not if the order of parts could decide how many a key has" {
  // `xat` is in one of the best suggestions for the first order, and in two for the second.
  names = each(["cot", "bat", "bot", "cab"], ["cot", "bot", "cab", "bat"])
  parts = names.map(name => `{"properties":{"` + name + `":{}}}`).join(",")
  schema = `{"properties":{"db":{"allOf":[`
    + parts
    + `],`
    + `"properties":{"in":{"properties":{"cut":{},"bat":{}}}}}}}`

  advice = advice_for(schema, `{"bit": 1, "cob": 2, "xat": 3}`, 2)
  expect left_out(advice) == [1, 0, 0]
  expect "{advice}".ends_with("  2. add the section db, and move xat to db.in.bat")
}

test "order can also decide which keys share one, so those alternatives are kept together" {
  schema = `{"properties":{"cat":{},"cot":{},"port":{},"host":{},`
    + `"db":{"properties":{"cat":{"properties":{"port":{},"host":{}}}}}}}`

  document = `{"cut": {}, "prot": 1, "hots": 2}`
  expect left_out(advice_for(schema, document, 1)) == [1, 1, 1]
  expect left_out(advice_for(schema, document, 2)) == [0, 0, 0]

  // An alternative to a suggestion that isn't shared is on its own.
  expect left_out(advice_for(schema, `{"cut": {}, "prot": 1}`, 2)) == [1, 0]
}
