// Compares what the package says fits with a plain validator, on made-up schemas and values.

import json
import misplaced { Schema, SchemaError }
import /tests/helpers/inventor { Inventor }
import /tests/models/validator

test "a value fits just when the validator says so" (seed: u32) {
  var maker = Inventor(seed)
  for _ in 0..5 {
    source = maker.schema()
    schema = Schema.of(source)
    for attempt in 0..20 {
      value = maker.value(source, source, 1 + attempt % 3)
      expect schema.accepts(value) == validator.fits(source, source, value)
    }
  }
}

// In a whole document, one part that doesn't fit would hide a wrong answer about another.
test "so does a single value, at and around each limit" (seed: u32) {
  var maker = Inventor(seed)
  for _ in 0..50 {
    source = maker.plain_rules()
    schema = Schema.of(source)
    for _ in 0..10 {
      value = maker.value(source, source, 1)
      expect schema.accepts(value) == validator.fits(source, source, value)
    }
  }
}

test "a union is either refused or checked exactly" (seed: u32) {
  var maker = Inventor(seed)
  for _ in 0..20 {
    source = maker.wild_union()
    lossy = Schema.of_lossy(source)
    strict = some(Schema.of(source)) catch SchemaError.unsupported(_) { none }
    for _ in 0..10 {
      value = maker.value(source, source, 1)
      fits = validator.fits(source, source, value)
      if strict is some(schema) { expect schema.accepts(value) == fits }
      if fits { expect lossy.accepts(value) }
    }
  }
}

// The two schemas give different meanings to the same references.
test "any part of a bundled schema is either refused or means what it did alone" (seed: u32) {
  var maker = Inventor(seed)
  for (draft, id_keyword) in [("draft-07", "$id"), ("draft-04", "id")] {
    var outer = maker.schema(), inner = maker.schema()
    _ = inner.put(id_keyword, json.from_text("inner.json"))
    _ = outer.put_at(["$defs", "inner"], inner)
    for pointer in ["", "/$defs/part", "/$defs/plain"] {
      alone = json.from_members([("$ref", json.from_text("#{pointer}"))])
      bundle = json.from_members([
        ("$schema", json.from_text("/{draft}/schema#")),
        ("$ref", json.from_text("#/$defs/inner{pointer}")),
        ("$defs", outer.get("$defs") else panic("a made-up schema has definitions")),
      ])

      lossy = Schema.of_lossy(bundle)
      strict = some(Schema.of(bundle)) catch SchemaError.unsupported(_) { none }
      for _ in 0..10 {
        value = maker.value(inner, alone, 2)
        fits = validator.fits(inner, alone, value)
        if strict is some(schema) { expect schema.accepts(value) == fits }
        if fits { expect lossy.accepts(value) }
      }
    }
  }
}
