// Writes schemas that are too large to spell out.

pub fn object(members: [(Text, Text)]) -> Text {
  "\{" + members.map(((name, value)) => "\"{name}\":{value}").join(",") + "}"
}

pub fn section(properties: [(Text, Text)]) -> Text { object([("properties", object(properties))]) }

pub fn reference(definition: Int) -> Text { object([("$ref", "\"#/$defs/{definition}\"")]) }

// The first definition describes the whole document.
pub fn schema_with(definitions: [Text]) -> Text {
  numbered = List.filled_by(definitions.size, n => ("{n}", copy definitions[n]))
  object([("$ref", `"#/$defs/0"`), ("$defs", object(numbered))])
}

pub fn listed(keyword: Str, items: [Text]) -> Text { object([(keyword, "[{items.join(",")}]")]) }
