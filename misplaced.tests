// Examples of the main job. tests/examples has those for other topics, and AGENTS.md says where the
// other kinds of test are.

import ./core/samples { app_schema, tree }
import ./tests/helpers/advising { advice_for, summary }

fn app_summary(document: Str) -> Text { summary(advise(app_schema(), tree(document))) }

// Renaming and moving a key

test "a document with no unknown keys gets no advice" {
  given = advise(app_schema(), tree(`{"name":"a","server":{"port":"not a number"}}`))
  expect given.unknown_keys.is_empty() and given.suggestions.is_empty()
}

test "a key that resembles nothing is still reported" {
  given = advise(app_schema(), tree(`{"flavor":"mint"}`))
  expect given.unknown_keys.map(key => "{key.location}") == ["flavor"]
  expect given.suggestions.is_empty()
}

test "a misspelled key is renamed" {
  expect app_summary(`{"debgu":true}`) == "1 debgu>debug"
  expect app_summary(`{"sever":{"port":80}}`) == "1 sever>server"
  expect app_summary(`{"workers":{"mail":{"Count":1}}}`)
    == "1 workers.mail.Count>workers.mail.count"
}

test "a key at the wrong level is moved up, down or across" {
  expect app_summary(`{"server":{"debug":true}}`) == "1 server.debug>debug"
  expect app_summary(`{"user":"a","database":{}}`) == "1 user>database.user"
  expect app_summary(`{"server":{"usre":"a"},"database":{}}`) == "1 server.usre>database.user"
  expect app_summary(`{"routes":[{"debug":true}]}`) == "1 routes[0].debug>debug"
}

test "a value that's present is never a destination" {
  expect app_summary(`{"debug":false,"server":{"debug":true}}`) == ""
  expect app_summary(`{"debug":null,"debgu":true}`) == ""
}

test "the value has to fit, all the way down" {
  expect app_summary(`{"timeout":5,"server":{},"cache":{}}`) == "1 timeout>server.timeout"
  expect app_summary(`{"timeout":"5s","server":{},"cache":{}}`) == "1 timeout>cache.timeout"
  expect app_summary(`{"routes":[{"metod":"PUT"}]}`) == ""
  expect app_summary(`{"sever":{"port":70000}}`) == ""
  expect app_summary(`{"sever":{"prot":80}}`) == ""
  expect app_summary(`{"tls":{"key":"k"},"server":{}}`) == ""
}

test "equally good destinations share a rank" {
  expect app_summary(`{"host":"a","database":{},"cache":{}}`)
    == "1 host>database.host; 1 host>cache.host"

  expect app_summary(`{"path":"/","routes":[{},{"path":"/a"},{}]}`)
    == "1 path>routes[0].path; 1 path>routes[2].path"
}

test "a key never moves from one item to another" {
  expect app_summary(`{"routes":[{"count":1}],"workers":{"mail":{}}}`) == ""
  expect app_summary(`{"routes":[{"path":"/","pth":"/a"},{}]}`) == ""
}

// Weighing destinations, and the limit on distance

test "spelling is weighed against distance" {
  schema =
    `{"properties":{"size":{},"a":{"properties":{"size":{},"b":{"properties":{"sizes":{}}}}}}}`
  expect summary(advice_for(schema, `{"a":{"b":{"size":1}}}`))
    == "1 a.b.size>a.size; 2 a.b.size>a.b.sizes; 3 a.b.size>size"
}

test "one typo beats two" {
  expect summary(
    advice_for(`{"properties":{"max_size":{},"min_size":{}}}`, `{"min_sixe":1,"mn_size":1}`)
  ) == "1 min_sixe>min_size; 1 mn_size>min_size; 2 mn_size>max_size"
}

test "a destination that asks for the value's type beats one that takes anything" {
  expect summary(advice_for(`{"properties":{"cat":{},"cot":{"type":"number"}}}`, `{"cut":1}`))
    == "1 cut>cot; 2 cut>cat"
}

test "a section that suits the neighbors too comes first" {
  expect app_summary(`{"host":"a","user":"b","cache":{},"database":{}}`)
    == "1 host>database.host; 1 user>database.user; 2 host>cache.host"
}

test "a section isn't favored for more keys than can go there together" {
  // Each section has a place for pxrt, and one that porx and xort both want.
  schema = Schema.parse(
    `{"properties":{"a":{"properties":{"port":{},"part":{},"pert":{}}},`
      + `"b":{"properties":{"port":{},"pert":{}}}}}`
  )

  given = advise(schema, tree(`{"porx":1,"xort":2,"pxrt":3,"a":{},"b":{}}`))
  expect given.suggestions_for(given.unknown_keys[0]).map(each => "{each.rank} {each}")
    == ["1 move porx to a.port", "1 move porx to b.port"]
}

test "max_distance limits how far a key moves" {
  document = tree(`{"server":{"tls":{"debug":true}}}`)
  expect summary(advise(app_schema(), document, max_distance: 1)) == ""
  expect summary(advise(app_schema(), document, max_distance: 2)) == "1 server.tls.debug>debug"
}

test "with a max_distance of 0, a key can only be renamed" {
  document = tree(`{"nmae":"n","user":"u","server":{"debug":true,"prot":1}}`)
  expect summary(advise(app_schema(), document, max_distance: 0))
    == "1 nmae>name; 1 server.prot>server.port"
}

// Missing sections

test "a missing wrapper is created, however many levels it needs" {
  document = tree(`{"maxSize":5}`)
  [suggestion] = advise(app_schema(), document).suggestions else panic("there's one suggestion")
  expect suggestion.new_section.map(section => "{section}") == "database"
  expect suggestion.applied_to(document).json() == `{"database":{"pool":{"max_size":5}}}`
  expect summary(advise(app_schema(), document, max_distance: 1)) == ""
  expect app_summary(`{"server":{"cert":"c"}}`) == "1 server.cert>server.tls.cert"
}

test "a wrapper isn't put in place of another value" {
  expect app_summary(`{"user":"a","database":` + each("null", `"url"`, "[]") + "}") == ""
}

test "a missing section is as good a destination as one that's there" {
  expect app_summary(`{"host":"a","cache":{}}`) == "1 host>cache.host; 1 host>database.host"
}

test "a recursive schema is only entered by the shortest way" {
  schema = Schema.parse(
    `{"properties":{"filter":{"$ref":"#/$defs/f"}},`
      + `"$defs":{"f":{"properties":{"field":{},"not":{"$ref":"#/$defs/f"}}}}}`
  )

  expect summary(advise(schema, tree(`{"field":1}`), max_distance: 1_000_000))
    == "1 field>filter.field"

  expect summary(advise(schema, tree(`{"field":1,"filter":{"field":2}}`)))
    == "1 field>filter.not.field"
}

test "keys that belong under one missing section share a suggestion" {
  document = tree(`{"host":"h","name":"n","usr":"u","max_size":5}`)
  given = advise(app_schema(), document)
  expect summary(given)
    == "1 host>database.host usr>database.user max_size>database.pool.max_size; 2 host>cache.host"

  expect given.unknown_keys.map(key => key.choices) == [[0, 1], [0], [0]]
  expect given.suggestions[0].applied_to(document).json()
    == `{"name":"n","database":{"host":"h","user":"u","pool":{"max_size":5}}}`
}

test "they share it even if they aren't neighbors" {
  expect app_summary(`{"user":"u","server":{"max_size":5}}`)
    == "1 user>database.user server.max_size>database.pool.max_size"
}

test "two missing sections that fit equally well are both shown" {
  expect app_summary(`{"host":"h","port":1}`)
    == "1 host>database.host port>database.port; 1 host>cache.host port>cache.port; "
      + "2 port>server.port"
}

test "a key with a better explanation isn't dragged along" {
  expect app_summary(`{"server":{"prot":1,"user":"u"}}`)
    == "1 server.prot>server.port; 1 server.user>database.user; "
      + "2 server.prot>database.port; 3 server.prot>cache.port"
}

test "neighbors don't back each other up at different depths of a missing section" {
  schema = `
    {"properties": {"sizes": {"type": "integer"}, "db": {"properties": {
      "host": {"type": "string"}, "pool": {"properties": {"size": {"type": "integer"}}}}}}}
    `

  expect "{advice_for(schema, `{"host":"h","size":1}`)}" == """
    unknown key host
      1. add the section db, and move host to db.host
    unknown key size
      1. rename size to sizes
      2. add the section db, and move size to db.pool.size
    """
}

test "keys with a tie inside the missing section stay together" {
  schema = `{"properties":{"db":{"properties":{"name":{},`
    + `"main":{"$ref":"#/$defs/a"},"spare":{"$ref":"#/$defs/a"}}}},`
    + `"$defs":{"a":{"properties":{"host":{},"port":{}}}}}`

  expect summary(advice_for(schema, `{"name":1,"host":2,"port":3}`))
    == "1 name>db.name host>db.main.host port>db.main.port; "
      + "1 name>db.name host>db.spare.host port>db.spare.port"
}

test "keys that want the same place are alternatives" {
  expect app_summary(`{"user":"a","User":"b","max_size":5}`)
    == "1 user>database.user max_size>database.pool.max_size; "
      + "1 User>database.user max_size>database.pool.max_size"

  expect app_summary(`{"pool":{"max_size":1},"max_size":5}`)
    == "1 pool>database.pool; 1 max_size>database.pool.max_size"
}

// Entries of maps

test "a record is recognized as an entry of a map by the keys inside it" {
  expect app_summary(`{"mail":{"command":"send"},"web":{"count":2}}`)
    == "1 mail>workers.mail web>workers.web"

  expect app_summary(`{"workers":{"mail":{"web":{"count":2}}}}`) == "1 workers.mail.web>workers.web"
  expect app_summary(`{"mail":{"count":1},"workers":{"mail":{}}}`) == ""
}

test "a map doesn't attract keys that merely fit it" {
  expect app_summary(`{"team":"blue","mail":{},"labels":{},"extra":{}}`) == ""
}

test "a key that slipped into a map or a needless wrapper gets no suggestion" {
  schema = `
    {"properties": {"debug": {"type": "boolean"}, "workers":
      {"additionalProperties": {"type": "object", "properties": {"command": {"type": "string"}}}}}}
    `

  expect "{advice_for(schema, `{"workers":{"debug":true}}`)}" == ""
  expect not Schema.parse(schema).accepts(tree(`{"workers":{"debug":true}}`))
  expect "{advice_for(schema, `{"settings":{"debug":true}}`)}" == "unknown key settings"
}

// Obstacles

fn obstacles(document: Str) -> Text {
  key = advise(app_schema(), tree(document)).unknown_keys[0]
  key.obstacles.map(obstacle => "{obstacle.destination} {obstacle.reason}").join("; ")
}

test "the likeliest place is named when it has to be ruled out" {
  expect obstacles(`{"debug":false,"debgu":true}`) == "debug blocked_by(debug)"
  expect obstacles(`{"user":"a","database":null}`) == "database.user blocked_by(database)"
  expect obstacles(`{"sever":{"prot":80}}`) == "server does_not_fit"
  expect obstacles(`{"server":{"port":1,"prot":2}}`) == "server.port blocked_by(server.port)"
}

expect obstacles(`{"server":{"prot":1},"cache":{"port":2}}`) == ""

test "an empty heading is named for each key that would have gone under it" {
  schema = Schema.parse(
    `{"properties":{"keys":{},"server":{"properties":{"tls":{"properties":{"cert":{},"key":{}}}}}}}`
  )

  expect summary(advise(schema, tree(`{"server":{},"cert":1,"key":2}`)))
    == "1 cert>server.tls.cert key>server.tls.key; 2 key>keys"

  given = advise(schema, tree(`{"server":{"tls":null},"cert":1,"key":2}`))
  expect given.clear_suggestions().is_empty()
  for key in given.unknown_keys {
    expect key.obstacles.map(each => "{each.reason}") == ["blocked_by(server.tls)"]
  }
}

// Clear suggestions, and applying one

fn clear(document: Str) -> Text {
  advise(app_schema(), tree(document)).clear_suggestions().map(each => "{each}").join("; ")
}

test "a suggestion is clear only if there's no choice to make" {
  expect clear(`{"nmae":"n","server":{"debug":true,"prot":1}}`)
    == "rename nmae to name; move server.debug to debug; rename server.prot to server.port"

  expect clear(`{"host":"a tie"}`) == ""
  expect clear(`{"nmae":"rivals","naem":"rivals"}`) == ""
  expect clear(`{"databse":{"host":"one inside the other"},"user":"u"}`) == ""
  expect clear(`{"server":{"timeout":1,"timeuot":"blocked nearer by"}}`) == ""
}

test "a suggestion can be applied, but not over a value that has appeared since" {
  document = tree(`{"nmae":"a","server":{"debug":true}}`)
  given = advise(app_schema(), document)
  suggestion = given.suggestions_for(given.unknown_keys[1])[0]
  expect suggestion.applied_to(document).json() == `{"nmae":"a","server":{},"debug":true}`
  expect suggestion.applied_to(
    tree(`{"server":{"debug":true},"debug":false}`)
  ) fails EditError.blocked_by(_)
}

// The report

test "advice reads as a report" {
  document =
    tree(`{"host":"h","user":"u","Name":1,"debug":true,"debgu":true,"cert":"c","server":null}`)
  expect "{advise(app_schema(), document)}" == """
    unknown key host
      1. add the section database, and move host to database.host, user to database.user
      2. add the section cache, and move host to cache.host
    unknown key user
      1. move it to database.user, as suggested for host
    unknown key Name
      it looks like name, but its value doesn't fit there
    unknown key debgu
      it looks like debug, but that already has a value
    unknown key cert
      it looks like server.tls.cert, but server has a value that isn't a section
    """
}

expect "{advise(app_schema(), tree(`{}`))}" == ""

test "each later key of a shared suggestion is told its own destinations, once each" {
  host = `{"properties":{"host":{"type":"string"}}}`
  schema = `{"properties":{"db":{"properties":{"name":{"type":"string"},"user":{"type":"string"},`
    + "\"main\":{host},\"spare\":{host}}}}}"

  given = advice_for(schema, `{"name":"n","user":"u","host":"h"}`)
  expect given.suggestions.size == 2
  expect given.unknown_keys.map(key => key.choices) == [[0, 1], [0, 1], [0, 1]]
  expect "{given}" == """
    unknown key name
      1. add the section db, and move name to db.name, user to db.user, host to db.main.host
      1. add the section db, and move name to db.name, user to db.user, host to db.spare.host
    unknown key user
      1. move it to db.user, as suggested for name
    unknown key host
      1. move it to db.main.host, as suggested for name
      1. move it to db.spare.host, as suggested for name
    """
}
