// Works out an object's keys from what each of its parts says about them.

part of schemas

// What one part of a schema says about an object's keys. `others` is its `additionalProperties`.
type Declaration {
  properties: Map<Text, ShapeId> = Map(),
  patterns: List<(Frozen<Pattern>, ShapeId)> = [],
  patterns_at: Location? = none,
  required: List<Text> = [],
  others: ShapeId? = none,
  has_properties: Bool = false,
  has_skipped_keys: Bool = false,  // A keyword that was skipped may declare more keys.
}

// What the part at this position asks of some key.
type Demand { part: Int, shape: ShapeId }

fn Reader.read_section(edit self, node: Tree, at: Location, has_skipped_keys: Bool) -> SectionId
    fails SchemaError {
  var declaration = Declaration { required: read_texts(node, at, "required"), has_skipped_keys }
  if node.get("properties") is some(properties) {
    :object(fields) = properties else fail :malformed(at.member("properties"))
    declaration.has_properties = true
    for name in fields.names {
      declaration.properties[name] = @shape_for(at.member("properties").member(name))
    }
  }

  if @key_patterns(node) is some(found) {
    here = at.member("patternProperties")
    declaration.patterns = found.map(pattern => (pattern, @shape_for(here.member(pattern.source))))
    declaration.patterns_at = here
  }

  declaration.others = match node.get("additionalProperties") {
    none => none
    some(:bool(is_open)) => if is_open { anything } else { nothing }
    some(_) => @shape_for(at.member("additionalProperties"))
  }

  if declaration.properties.is_empty()
      and declaration.patterns.is_empty()
      and declaration.required.is_empty() {
    if has_skipped_keys { return unread_object }
    if declaration.others == anything { return open_object }
    if declaration == Declaration {} { return any_object }
  }

  id = SectionId(@sections.size)
  @sections.push(Section {})
  @declarations[id] = Frozen.of(declaration)
  id
}

// Returns the names in `patternProperties`, or none if it's absent or any of them isn't supported.
fn Reader.key_patterns(edit self, node: Tree) -> List<Frozen<Pattern>>? {
  :object(fields) = (try node.get("patternProperties")) else return none
  found = fields.names.filter_map(source => @pattern_for(source))
  if found.size == fields.names.size { found } else { none }
}

// Returns the section of an object that has to fit all of the id's parts.
fn Reader.merged_section(edit self, id: SectionId, origin: Location) -> Section
    fails SchemaError | TooMuchEffort {
  var parts = @merged_sections.parts_of([id], any_object).map(part => @declarations[part])
  if @match_sets(parts) is none {
    @skip_unsupported(origin)
    for edit part in parts {
      if not part.patterns.is_empty() {
        part = Frozen.of(Declaration { ..part.value, patterns: [], has_skipped_keys: true })
      }
    }
  }

  var named = Map<Text, List<Demand>>(), by_pattern = List<Demand>(), others = List<Demand>()
  for part, own in parts {
    for name, shape in own.properties { named.get_or_insert(name, []).push(Demand { part, shape }) }
    for (_, shape) in own.patterns { by_pattern.push(Demand { part, shape }) }
    if own.others is some(shape) and not own.has_skipped_keys {
      others.push(Demand { part, shape })
    }

    // A key that's required isn't unknown, even if `properties` leaves it out.
    if own.others != nothing or not own.has_skipped_keys {
      for name in own.required { _ = named.get_or_insert(name, []) }
    }
  }

  var section = Section {
    required: parts.flat_map(part => part.required),
    patterns: patterns_of(parts),
    definition: @merged_sections.definition(id),
  }

  sets = @match_sets(parts) else panic("too many patterns were skipped")
  if parts.size > 1 {
    @spend(
      parts.sum(part => 1 + part.properties.size + part.patterns.size + part.required.size)
        + sets.sum(set => set.size)
        + (named.size + sets.size) * others.size
    )
  }

  for name, declared in named {
    matched = patterns.matching(section.patterns, name).map(position => by_pattern[position])
    shapes = shapes_of_key(declared + matched, others)
    if not shapes.has(nothing) { section.properties[name] = @shape_for_all(shapes, origin) }
  }

  has_no_unknown_keys = parts.any(part => part.has_skipped_keys)
  for set in sets.filter(set => not set.is_empty()) {
    shapes = shapes_of_key(set.map(position => by_pattern[position]), others)
    is_known = has_no_unknown_keys or not shapes.has(nothing)
    section.entries[set] = if is_known { @shape_for_all(shapes, origin) } else { none }
  }

  has_properties = parts.any(part => part.has_properties)
  is_closed = others.any(each => each.shape == nothing)
    or others.is_empty() and (has_properties or parts.any(part => part.patterns_at is not none))

  if is_closed and not has_no_unknown_keys {
    section.is_record = has_properties
  } else {
    section.other_keys = @shape_for_all(others.map(each => each.shape), origin)
  }

  section
}

// Returns a key's parts, in order. Each part that doesn't declare it counts it among its `others`.
fn shapes_of_key(take declared: List<Demand>, others: [Demand]) -> List<ShapeId> {
  if not others.is_empty() {
    declaring = Set.of(declared.map(each => each.part))
    declared.append(others.filter(each => not declaring.has(each.part)))
  }

  declared.sort_by(each => each.part)
  declared.map(each => each.shape)
}

fn patterns_of(parts: [Frozen<Declaration>]) -> List<Frozen<Pattern>> {
  parts.flat_map(part => part.patterns.map(((pattern, _)) => pattern))
}

// Returns the sets of the parts' patterns that one key can match, or none if there are too many.
fn Reader.match_sets(edit self, parts: [Frozen<Declaration>]) -> List<List<Int>>? {
  all = patterns_of(parts)
  sources = all.map(pattern => pattern.source)
  if not @known_sets.has(sources) {
    MatchSets { sets, steps } = MatchSets(all)
    if parts.size > 1 { @effort += steps / search_steps_per_effort }
    @known_sets[sources] = sets
  }

  @known_sets[sources]
}
