// Examples of new sections that have required keys.

import /core/samples { tree }
import /tests/helpers/advising { advice_for, summary }

const proxy_schema = `{"properties":{"proxy":{"required":["host","port"],`
  + `"properties":{"host":{"type":"string"},"port":{"type":"integer"}}}}}`

test "a suggestion whose new section lacks a required key isn't clear, but can be applied" {
  given = advice_for(proxy_schema, `{"port":80}`)
  expect given.clear_suggestions().is_empty()
  expect given.suggestions[0].missing_keys.map(key => key.pointer()) == ["/proxy/host"]
  expect given.suggestions[0].applied_to(tree(`{"port":80}`)).json() == `{"proxy":{"port":80}}`
  expect "{given}" == """
    unknown key port
      1. add the section proxy, and move port to proxy.port; it still needs proxy.host
    """
}

test "it's clear if its moves bring every required key" {
  given = advice_for(proxy_schema, `{"host":"h","prot":80}`)
  expect given.clear_suggestions().map(each => "{each}")
    == ["add the section proxy, and move host to proxy.host, prot to proxy.port"]

  expect "{given}" == """
    unknown key host
      1. add the section proxy, and move host to proxy.host, prot to proxy.port
    unknown key prot
      1. move it to proxy.port, as suggested for host
    """
}

test "a section that the document already has may lack a required key" {
  given = advice_for(proxy_schema, `{"proxy":{},"port":80}`)
  expect given.clear_suggestions().size == 1
  expect "{given}" == "unknown key port\n  1. move port to proxy.port"
}

const pool_schema = `{"properties":{"db":{"required":["url","pool"],"properties":{`
  + `"url":{"type":"string"},"pool":{"required":["size","timeout"],`
  + `"properties":{"size":{"type":"integer"},"timeout":{"type":"integer"}}}}}}}`

test "the keys of an outer section are named before those of an inner one" {
  given = advice_for(pool_schema, `{"size":4}`)
  expect given.clear_suggestions().is_empty()
  expect "{given}" == """
    unknown key size
      1. add the section db, and move size to db.pool.size; it still needs db.url, db.pool.timeout
    """
}

fn still_needed(schema: Str, document: Str) -> List<Text> {
  advice_for(schema, document).suggestions[0].missing_keys.map(key => "{key}")
}

test "a section that's lacking is named, and nothing inside it" {
  expect still_needed(pool_schema, `{"url":"u"}`) == ["db.pool"]
  expect still_needed(pool_schema, `{"url":"u","pool":{"size":1,"timeout":2}}`) == []
}

test "sections are named in the order of the moves, and keys once each in that of `required`" {
  schema = `{"items":{"properties":{"db":{"properties":{`
    + `"a":{"properties":{"x":{},"y":{},"host":{}},"required":["y","x","y"]},`
    + `"b":{"properties":{"user":{}},"required":["z"]}}}}}}`

  expect still_needed(schema, `[{"user":1,"host":2}]`) == ["[0].db.b.z", "[0].db.a.y", "[0].db.a.x"]
}

test "an incomplete suggestion keeps its rank, and is still a rival" {
  schema = `{"properties":{"proxy":{"properties":{"port":{}},"required":["host"]},`
    + `"web":{"properties":{"port":{}}}}}`

  given = advice_for(schema, `{"port":80}`)
  expect summary(given) == "1 port>proxy.port; 1 port>web.port"
  expect given.clear_suggestions().is_empty()
}

test "what a shared suggestion lacks is only said where it's spelled out" {
  expect "{advice_for(pool_schema, `{"url":"u","size":4}`)}" == """
    unknown key url
      1. add the section db, and move url to db.url, size to db.pool.size; it still needs db.pool.timeout
    unknown key size
      1. move it to db.pool.size, as suggested for url
    """
}
