// Says what happens to each keyword of JSON Schema.

// What reading does with a keyword. Where this says that one is skipped, strict reading refuses it.
internal type Treatment =
  | ignored
  | plain          // It's one of the schema's own rules. A list of `items` is skipped, though.
  | pattern        // So is this, unless the pattern isn't supported, or is beside a union.
  | skipped_alone  // The keywords beside it still mean what they say.
  | structural(Structure)

// These have a say in which keys an object may have. So if one is skipped, the object is left open,
// and the `additionalProperties` beside it is skipped too.
internal type Structure =
  | key_patterns  // It's skipped unless each of them is supported.
  | reference     // It's skipped unless it leads into the same schema.
  | parts
  | union  // It's skipped unless it stands alone. `read_union` checks its branches.
  | always_skipped

// How a keyword might declare or require keys, once it's skipped or is inside a rule that is.
// `Follower.read_keywords` says what each of these opens.
internal type Bearing =
  | no_keys
  | required_keys
  | key_count
  | named_keys
  | matching_keys
  | other_keys
  | dependent_keys
  | same_value
  | negation
  | condition
  | target
  | unknown_target
  | items
  | later_items
  | unevaluated_items
  | constant
  | constants

// A keyword that isn't here is an annotation, as JSON Schema says. `then` and `else` only mean
// something beside an `if`, and `additionalItems` beside a list of `items`, which is skipped.
table meaning_of(keyword: Str) -> (Treatment, Bearing) {
  "type"                               => (:plain, :no_keys)
  "minimum" or "exclusiveMinimum"      => (:plain, :no_keys)
  "maximum" or "exclusiveMaximum"      => (:plain, :no_keys)
  "minLength" or "maxLength"           => (:plain, :no_keys)
  "minItems" or "maxItems"             => (:plain, :no_keys)
  "const"                              => (:plain, :constant)
  "enum"                               => (:plain, :constants)
  "items"                              => (:plain, :items)
  "properties"                         => (:plain, :named_keys)
  "required"                           => (:plain, :required_keys)
  "additionalProperties"               => (:plain, :other_keys)
  "pattern"                            => (:pattern, :no_keys)
  "patternProperties"                  => (:structural(:key_patterns), :matching_keys)
  "$ref"                               => (:structural(:reference), :target)
  "allOf"                              => (:structural(:parts), :same_value)
  "anyOf" or "oneOf"                   => (:structural(:union), :same_value)
  "if"                                 => (:structural(:always_skipped), :condition)
  "dependencies" or "dependentSchemas" => (:structural(:always_skipped), :dependent_keys)
  "unevaluatedProperties"              => (:structural(:always_skipped), :other_keys)
  "$dynamicRef" or "$recursiveRef"     => (:structural(:always_skipped), :unknown_target)
  "multipleOf" or "uniqueItems"        => (:skipped_alone, :no_keys)
  "maxProperties"                      => (:skipped_alone, :no_keys)
  "minProperties"                      => (:skipped_alone, :key_count)
  "dependentRequired"                  => (:skipped_alone, :dependent_keys)
  "propertyNames"                      => (:skipped_alone, :same_value)
  "not"                                => (:skipped_alone, :negation)
  "contains" or "prefixItems"          => (:skipped_alone, :items)
  "unevaluatedItems"                   => (:skipped_alone, :unevaluated_items)
  "additionalItems"                    => (:ignored, :later_items)
  else                                 => (:ignored, :no_keys)
}

internal fn bearing_of(keyword: Str) -> Bearing { meaning_of(keyword).1 }

// One schema's keywords, by their treatment. The lists are in the order written, except that a
// `$ref` comes first, since its target is the first part.
internal data Keywords {
  has_plain_rules: Bool = false,
  has_pattern: Bool = false,
  skipped_alone: List<Text> = [],
  structural: List<(Text, Structure)> = [],
}

internal fn Keywords.new(names: [Text]) -> Keywords {
  var found = Keywords {}
  for name in names {
    match meaning_of(name).0 {
      :ignored => {}
      :plain => found.has_plain_rules = true
      :pattern => found.has_pattern = true
      :skipped_alone => found.skipped_alone.push(name)
      :structural(:reference) => found.structural.insert(0, (name, :reference))
      :structural(structure) => found.structural.push((name, structure))
    }
  }

  found
}

internal fn Keywords.has(self, wanted: Structure) -> Bool {
  @structural.any(((_, structure)) => structure == wanted)
}

// Whether the schema asks for something itself, and not only through other schemas.
internal fn Keywords.has_own_rules(self) -> Bool {
  @has_plain_rules or @has_pattern or @has(:key_patterns)
}

// Returns the keyword of a union that stands alone.
internal fn Keywords.lone_union(self) -> Str? {
  if @structural is [(keyword, :union)] and not @has_plain_rules { keyword } else { none }
}
