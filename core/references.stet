// Finds the way around a schema's JSON. `source` is always the whole schema.

import json { Tree }
import ./locations { Location }

internal fn found_at(at: Location, source: Tree) -> read Tree {
  from source

  at.value_in(source) else panic("a location is only read once it has been found")
}

internal fn names_in(value: Tree) -> [Text] {
  if value is :object(fields) { fields.names } else { [] }
}

internal fn branch_of(keyword: Location, index: Size) -> Location {
  Location { steps: keyword.steps + [:index(index)] }
}

// Whether the reference at `at` is a pointer into the whole schema.
internal fn is_local(reference: Str, at: Location, source: Tree) -> Bool {
  (reference == "#" or reference.starts_with("#/")) and not is_in_bundled_schema(at, source)
}

// Whether the place is at or inside a schema with an id of its own, where "#" means that schema and
// not the whole. A reference can lead there without the id having been read.
fn is_in_bundled_schema(at: Location, source: Tree) -> Bool {
  is_draft_4 = source.get("$schema") is some(:text(dialect)) and dialect.contains("draft-04")
  var node: read Tree = source
  for step in at.steps {
    node = locations.child(node, step) else panic("a location is only read once it has been found")
    if has_own_id(node, "$id") or is_draft_4 and has_own_id(node, "id") { return true }
  }

  false
}

internal fn has_own_id(node: Tree, keyword: Str) -> Bool {
  node.get(keyword) is some(:text(id)) and not id.starts_with("#")
}

// Follows a reference such as "#/$defs/server", and returns none if there's nothing there.
internal fn target_of(reference: Str, source: Tree) -> Location? {
  pointer = try reference.trim_prefix("#").percent_decode()
  var target = Location {}
  for token in pointer.split('/').list()[1..] {
    if target.value_in(source) is some(:list(_)) {
      target.steps.push(:index(try Size.of(try token.to_int())))
    } else {
      target.steps.push(:key(token.replace("~1", "/").replace("~0", "~")))
    }
  }

  if target.value_in(source) is none { none } else { target }
}

// Returns none unless the schema at `at` has a `$ref` that can be followed.
internal fn referred_to(at: Location, source: Tree) -> Location? {
  reference = try found_at(at, source).get("$ref")?.as_text()
  if is_local(reference, at, source) { target_of(reference, source) } else { none }
}

// Returns the schema at `at`, and those that its references and `allOf` are sure to bring with it.
internal fn parts_at(at: Location, source: Tree) -> List<Location> {
  var found = Set.of([at]), done = 0
  while done < found.size {
    part = copy found.key_at(done)
    if referred_to(part, source) is some(target) { found.put(target) }
    for index in 0..(found_at(part, source).list_at("allOf")?.size else 0) {
      found.put(branch_of(part.member("allOf"), index))
    }

    done += 1
  }

  found.into_list()
}
