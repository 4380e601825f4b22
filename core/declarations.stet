// Works out an object's keys from what each of its parts says about them.

part of schemas

// What one part of a schema says about an object's keys. `others` is its `additionalProperties`.
type Declaration {
  properties: Map<Text, ShapeId> = Map(),
  required: List<Text> = [],
  others: ShapeId? = none,
  has_properties: Bool = false,
  has_skipped_keys: Bool = false,  // A keyword that was skipped may declare more keys.
}

fn Reader.read_section(edit self, node: Tree, at: Location, has_skipped_keys: Bool) -> SectionId
    fails SchemaError {
  var declaration = Declaration { required: read_texts(node, at, "required"), has_skipped_keys }
  if node.get("properties") is some(properties) {
    :object(fields) = properties else fail :malformed(at.member("properties"))
    declaration.has_properties = true
    for name in fields.names {
      declaration.properties[name] = @shape_for(at.member("properties").member(name))
    }
  }

  declaration.others = match node.get("additionalProperties") {
    none => none
    some(:bool(is_open)) => if is_open { anything } else { nothing }
    some(_) => @shape_for(at.member("additionalProperties"))
  }

  if declaration.properties.is_empty() and declaration.required.is_empty() {
    if has_skipped_keys { return unread_object }
    if declaration.others == anything { return open_object }
    if declaration == Declaration {} { return any_object }
  }

  id = SectionId(@sections.size)
  @sections.push(Section {})
  @declarations[id] = Frozen.of(declaration)
  id
}

// Returns the section of an object that has to fit all of the id's parts.
fn Reader.merged_section(edit self, id: SectionId, origin: Location) -> Section
    fails TooMuchEffort {
  parts = @merged_sections.parts_of([id], any_object).map(part => @declarations[part])
  var section = Section {
    required: parts.flat_map(part => part.required),
    definition: @merged_sections.definition(id),
  }

  var named = Map<Text, List<ShapeId>>()
  for part in parts {
    for name in part.names() { named[name] = [] }
  }

  if parts.size > 1 {
    @spend(parts.sum(part => {
      1
        + part.required.size
        + if part.other_shape() is none { part.properties.size } else { named.size }
    }))
  }

  for part in parts {
    if part.other_shape() is some(other) {
      for name, edit shapes in named { shapes.push(part.properties.get(name) else other) }
    } else {
      for name, shape in part.properties { named[name].push(shape) }
    }
  }

  for name, shapes in named {
    if not shapes.has(nothing) { section.properties[name] = @shape_for_all(shapes, origin) }
  }

  others = parts.filter_map(part => part.other_shape())
  is_closed = others.has(nothing) or others.is_empty() and parts.any(part => part.has_properties)
  if not is_closed or parts.any(part => part.has_skipped_keys) {
    section.other_keys = @shape_for_all(others, origin)
  }

  section
}

// A key that's required isn't unknown, even if `properties` leaves it out.
fn Declaration.names(self) -> List<Text> {
  @properties.keys() + if @others == nothing { [] } else { @required }
}

// What the part asks of a key that it doesn't declare, if that's known.
fn Declaration.other_shape(self) -> ShapeId? {
  if @has_skipped_keys { none } else { @others }
}
