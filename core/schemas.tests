import ./samples { accepts, complaint, tree }

test "a type accepts its own values and no others" {
  names = ["null", "boolean", "number", "string", "array", "object"]
  values = ["null", "true", "1.5", `"1"`, "[1]", `{"a":1}`]
  name = each(0..6)
  value = each(0..6)
  expect accepts(`{"type":"` + names[name] + `"}`, values[value]) == (name == value)
  expect accepts(`{}`, values[value]) and accepts("true", values[value])
  expect not accepts("false", values[value])
}

test "an integer is any number without a fraction" {
  for whole in ["0", "-3", "2.0", "1e400", "1.5E1", "100e-2", "0.0e-9", "1e99999999999999999999"] {
    expect accepts(`{"type":"integer"}`, whole)
  }

  for other in ["0.5", "-1.25e1", "100e-3", "1.00000000000000000001", "1e-99999999999999999999"] {
    expect not accepts(`{"type":"integer"}`, other)
  }
}

test accepts {
  `{"enum":[null,true,[1]]}`, "[1]"                            => true
  `{"enum":[null,true,[1]]}`, "false"                          => false
  `{"additionalProperties":{"type":"null"},"required":["a"]}`, `{"a":1}` => false
  `{"type":["string","null"]}`, "null"                         => true
  `{"type":["string","null"]}`, "1"                            => false
  `{"minimum":1,"maximum":3}`, "1"                             => true
  `{"minimum":1,"maximum":3}`, "3.0"                           => true
  `{"minimum":1,"maximum":3}`, "0.9"                           => false
  `{"maximum":9007199254740992}`, "9007199254740993"           => false
  `{"exclusiveMinimum":1}`, "1"                                => false
  `{"exclusiveMaximum":3}`, "3"                                => false
  `{"exclusiveMinimum":1,"exclusiveMaximum":3}`, "2"           => true
  `{"minimum":1}`, `"only numbers have a minimum"`             => true
  `{"minLength":2,"maxLength":2}`, `"éé"`                      => true
  `{"minLength":2}`, `"é"`                                     => false
  `{"maxLength":2}`, `"abc"`                                   => false
  `{"pattern":"b+c"}`, `"abbcd"`                               => true
  `{"pattern":"b+c"}`, `"ac"`                                  => false
  `{"pattern":"b+c"}`, "1"                                     => true
  `{"pattern":"a","enum":["a","b"]}`, `"b"`                    => false
  `{"anyOf":[{"pattern":"a","type":"string"},{"pattern":"b"}]}`, `"b"` => true
  `{"enum":["a",1]}`, "1.0"                                    => true
  `{"enum":["a",1]}`, `"b"`                                    => false
  `{"enum":["a",1],"type":"string"}`, "1"                      => false
  `{"enum":["a","b"],"const":"a"}`, `"b"`                      => false
  `{"enum":["a","b"],"const":"a"}`, `"a"`                      => true
  `{"const":{"a":1,"b":2}}`, `{"b":2,"a":1}`                   => true
  `{"items":{"type":"number"}}`, "[1,2]"                       => true
  `{"items":{"type":"number"}}`, "[1,null]"                    => false
  `{"minItems":1}`, "[]"                                       => false
  `{"maxItems":1}`, "[1,2]"                                    => false
  `{"properties":{"a":{"type":"number"}}}`, `{"a":1}`          => true
  `{"properties":{"a":{"type":"number"}}}`, `{"a":"1"}`        => false
  `{"properties":{"a":{}}}`, `{"b":1}`                         => false
  `{"properties":{"a":{}},"additionalProperties":true}`, `{"b":1}` => true
  `{"additionalProperties":{"type":"null"}}`, `{"b":null}`     => true
  `{"additionalProperties":{"type":"null"}}`, `{"b":1}`        => false
  `{"properties":{"a":{}},"required":["a"]}`, `{}`             => false
  `{"properties":{},"required":["a"]}`, `{"a":1}`              => true
  `{"additionalProperties":false,"required":["a"]}`, `{"a":1}` => false
  `{"title":"t","format":"uri","x-note":1}`, `"annotations are skipped"` => true
}

test complaint {
  `{"required":"a"}`             => "the schema is malformed at required"
  `{"anyOf":{}}`                 => "the schema is malformed at anyOf"
  `{"if":{}}`                    => "the schema's keyword at if isn't supported"
  `1`                            => "the schema is malformed at the top level"
  `{"type":"text"}`              => "the schema is malformed at type"
  `{"type":["object","object"]}` => "the schema is malformed at type"
  `{"required":[1]}`             => "the schema is malformed at required"
  `{"properties":[]}`            => "the schema is malformed at properties"
  `{"enum":1}`                   => "the schema is malformed at enum"
  `{"items":{"minimum":"1"}}`    => "the schema is malformed at items.minimum"
  `{"minItems":-1}`              => "the schema is malformed at minItems"
  `{"items":[]}`                 => "the schema's keyword at items isn't supported"
  `{"items":{"pattern":"("}}`    => "the schema's keyword at items.pattern isn't supported"
}

test "a schema with several unsupported keywords is always refused at the same one" {
  (schema, keyword) = each(
    (`{"if":{},"multipleOf":2}`, "multipleOf"),
    (`{"if":{},"$ref":"other.json"}`, `"$ref"`),
    (`{"properties":{"a":{"multipleOf":2}},"dependentSchemas":{}}`, "dependentSchemas"),
  )

  expect complaint(schema) == "the schema's keyword at {keyword} isn't supported"
}

expect Schema.parse("\{") fails json.Error { .. }

test "a reference can be escaped, can go through a list, and can be recursive" {
  schema = `{"$defs":{"a/b c":[{"type":"number"}]},"properties":{`
    + `"size":{"$ref":"#/$defs/a~1b%20c/0","description":"d"},"inner":{"allOf":[{"$ref":"#"}]}}}`

  expect accepts(schema, `{"inner":{"inner":{"size":1}}}`)
  expect not accepts(schema, `{"inner":{"inner":{"size":"1"}}}`)
}

test "a value can fit any branch of a union" {
  keyword = each("anyOf", "oneOf")
  schema = `{"` + keyword + `":[{"const":"a"},{"const":"b"},{"type":"object","properties":{}}]}`
  expect accepts(schema, `"a"`) and accepts(schema, `"b"`) and accepts(schema, `{}`)
  expect not accepts(schema, `"c"`) and not accepts(schema, `{"a":1}`)
}

test "a reference that can't be followed is refused" {
  expect complaint(`{"$ref":"#/$defs/a"}`) == `the schema's reference at "$ref" leads nowhere`
  expect complaint(`{"$ref":1}`) == `the schema is malformed at "$ref"`
  expect complaint(`{"items":{"anyOf":[{"$ref":"#/items"}]}}`)
    == "the schema's references at items go in a circle, or over 200 deep"
}

test "what can't be checked is refused, unless the caller chooses to skip it" {
  // Each schema comes with a value that JSON Schema accepts, which skipping mustn't reject.
  (schema, value) = each(
    (`{"$ref":"other.json"}`, "1"),
    (`{"items":{"$id":"other.json"}}`, "[1]"),
    (`{"anyOf":[{"properties":{"a":{}}}],"properties":{}}`, `{"a":1}`),
    (`{"anyOf":[{"properties":{"a":{}}}],"allOf":[{"properties":{}}]}`, `{"a":1}`),
    (`{"anyOf":[{"properties":{"a":{}}},{"properties":{"b":{}}}]}`, `{"b":1}`),
    (`{"oneOf":[{"type":"integer"},{"type":"number"}]}`, "1.5"),
    (`{"oneOf":[{"enum":[1,2]},{"enum":[2,3]}]}`, "3"),
    (`{"patternProperties":{"^(?=x)":{}},"additionalProperties":false}`, `{"x-a":1}`),
    (`{"prefixItems":[{"type":"string"}],"items":{"type":"number"}}`, `["a",1]`),
    (`{"items":[{"type":"string"}]}`, `["a",1]`),
  )

  expect Schema.parse(schema) fails SchemaError.unsupported(_)
  expect Schema.parse_lossy(schema).accepts(tree(value))
}

test "skipping a keyword keeps the others" {
  schema = Schema.parse_lossy(`{"properties":{"a":{"type":"string","pattern":"^(?=x)"}}}`)
  expect schema.accepts(tree(`{"a":"y"}`))
  expect not schema.accepts(tree(`{"a":1}`)) and not schema.accepts(tree(`{"b":"x"}`))
}

test "a pattern that can't be read is unsupported, whatever the type" {
  pattern = each(`"^(?!x)"`, `"(a"`, `"a{99999}"`, "1")
  schema = `{"properties":{"a":{` + each("", `"type":"null",`) + `"pattern":` + pattern + "}}}"
  expect complaint(schema) == "the schema's keyword at properties.a.pattern isn't supported"
  expect Schema.parse_lossy(schema).accepts(tree(`{"a":null}`))
}

test "a pattern beside a union is skipped, and the union is kept" {
  source = `{"pattern":"a","anyOf":[{"type":"string"},{"type":"null"}]}`
  expect complaint(source) == "the schema's keyword at pattern isn't supported"
  schema = Schema.parse_lossy(source)
  expect schema.accepts(tree(`"b"`)) and not schema.accepts(tree("1"))
}

test "a limit can be written in any way that JSON Schema allows" {
  expect accepts(`{"maxLength":2.0}`, `"ab"`) and not accepts(`{"maxLength":2.0}`, `"abc"`)
  for huge in ["1e3", "18446744073709551615", "1e400"] {
    expect accepts(`{"maxItems":` + huge + "}", "[1]")
    expect not accepts(`{"minItems":` + huge + "}", "[1]")
  }

  draft_4 = `{"minimum":0,"exclusiveMinimum":true,"maximum":1,"exclusiveMaximum":false}`
  expect accepts(draft_4, "1") and not accepts(draft_4, "0")
  for wrong in ["1.5", "-1e400", `"9007199254740993"`] {
    expect complaint(`{"maxItems":` + wrong + "}") == "the schema is malformed at maxItems"
  }

  expect complaint(`{"minimum":true}`) == "the schema is malformed at minimum"
  expect complaint(`{"exclusiveMinimum":true}`) == "the schema is malformed at exclusiveMinimum"
}

test "up to 200 references or unions can lead one to the next" {
  links = each(1, 199, 200, 201)
  references = List.filled_by(links - 1, index => "\{\"$ref\":\"#/chain/{index + 1}\"},").join("")
  var unions = tree("true")
  for _ in 0..links { unions = json.from_members([("anyOf", :list([unions]))]) }

  source = each(unions, tree(`{"$ref":"#/chain/0","chain":[` + references + "true]}"))
  if links <= 200 {
    expect Schema.of(source).accepts(:null)
  } else {
    expect Schema.of(source) fails SchemaError.endless_references(_)
  }
}
