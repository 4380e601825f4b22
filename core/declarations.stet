// Works out an object's keys from what each of its parts says about them.

part of schemas

// What one part of a schema says about an object's keys. `others` is its `additionalProperties`.
//
// A part `is_partial` if a structural keyword was skipped in it. That opens its own object whatever
// the keyword holds, and changes what the other parts mean, so it's needed as they're merged. The
// objects that a skipped rule leads to can only be found after that, and a rule that's skipped
// alone may open none. So the `skips` of forms and sections keep the rules for loosening.stet.
type Declaration {
  properties: Map<Text, ShapeId> = Map(),
  patterns: List<(Frozen<Pattern>, ShapeId)> = [],
  patterns_at: Location? = none,
  required: List<Text> = [],
  others: ShapeId? = none,
  has_properties: Bool = false,
  is_partial: Bool = false,
}

// Returns the section of an object that has to fit all of the id's parts.
fn Merger.merged_section(edit self, id: SectionId, origin: Location, edit skips: Skips) -> Section
    fails SchemaError | TooMuchEffort {
  var parts = @merged_sections.parts_of([id], any_object).map(part => @declarations[part])
  var dropped = List<SkipId>()

  // Only merging is limited, so an object with one part is read free of charge.
  is_free = parts.size <= 1
  sets = @budget.match_sets(patterns_of(parts), is_free) else {
    @mode.refuse_if_strict(origin)
    dropped = drop_patterns(edit parts, edit skips)
    [[]]  // With no patterns left, each key matches none.
  }

  demands = Demands(parts)
  if not is_free { @spend(effort_to_merge(parts, sets, demands)) }

  section = @section_from(parts, sets, demands, origin)
  Section { ..section, skips: dropped, definition: @merged_sections.definition(id) }
}

// Skips the parts' patterns, for when they're too many together.
fn drop_patterns(edit parts: [Frozen<Declaration>], edit skips: Skips) -> List<SkipId> {
  var dropped = List<SkipId>()
  for edit part in parts {
    if part.patterns_at is some(at) and not part.patterns.is_empty() {
      dropped.push(skips.add(at.parent(), ["patternProperties", "additionalProperties"]))
      part.edit_value(declaration => declaration.skip_patterns())
    }
  }

  dropped
}

fn Declaration.skip_patterns(edit self) {
  @is_partial = true
  @patterns.clear()
}

fn effort_to_merge(parts: [Frozen<Declaration>], sets: [List<Int>], demands: Demands) -> Int {
  parts.sum(part => 1 + part.properties.size + part.patterns.size + part.required.size)
    + sets.sum(set => set.size)
    + (demands.by_name.size + sets.size) * demands.of_others.size
}

// Gives each key its shape. `sets` has those of the parts' patterns that one key can match.
fn Merger.section_from(
  edit self,
  parts: [Frozen<Declaration>],
  sets: [List<Int>],
  demands: Demands,
  origin: Location,
) -> Section {
  var section = Section {
    required: parts.flat_map(part => part.required),
    patterns: patterns_of(parts),
    forbids_others: parts.any(part => part.others == nothing),
  }

  for name, own in demands.by_name {
    shapes = demands.shapes_for(own, patterns.matching(section.patterns, name))
    if not shapes.has(nothing) { section.properties[name] = @shape_for_all(shapes, origin) }
  }

  knows_every_key = parts.any(part => part.is_partial)
  for set in sets.filter(set => not set.is_empty()) {
    shapes = demands.shapes_for([], set)
    is_known = knows_every_key or not shapes.has(nothing)
    section.entries[set] = if is_known { @shape_for_all(shapes, origin) } else { none }
  }

  if knows_every_key or not is_closed(parts) {
    section.other_keys = @shape_for_all(demands.shapes_for([], []), origin)
  } else {
    section.is_record = parts.any(part => part.has_properties)
  }

  section
}

// Whether a key that no part declares is unknown.
fn is_closed(parts: [Frozen<Declaration>]) -> Bool {
  parts.any(part => part.others == nothing)
    or parts.all(part => part.others is none)
      and parts.any(part => part.has_properties or part.patterns_at is not none)
}

// What the parts ask of an object's keys. `by_pattern` is in the order of the section's patterns.
type Demands {
  by_name: Map<Text, List<Demand>> = Map(),
  by_pattern: List<Demand> = [],
  of_others: List<Demand> = [],
}

// `part` is the position of the part that asks for the shape.
type Demand { part: Int, shape: ShapeId }

fn Demands.new(parts: [Frozen<Declaration>]) -> Demands {
  var demands = Demands {}
  for part, own in parts {
    for name, shape in own.properties {
      demands.by_name.get_or_insert(name, []).push(Demand { part, shape })
    }

    for (_, shape) in own.patterns { demands.by_pattern.push(Demand { part, shape }) }

    // After a skipped keyword, there's no telling which keys are the others.
    if own.others is some(shape) and not own.is_partial {
      demands.of_others.push(Demand { part, shape })
    }

    // A key that's required isn't unknown, even if `properties` leaves it out. But if its part may
    // forbid it, it's no destination.
    if not (own.others == nothing and own.is_partial) {
      for name in own.required { _ = demands.by_name.get_or_insert(name, []) }
    }
  }

  demands
}

// Returns the parts, in order, of a key with these demands on its name and these matching patterns.
fn Demands.shapes_for(self, on_name: [Demand], matched: [Int]) -> List<ShapeId> {
  var found = on_name + matched.map(position => @by_pattern[position])
  if not @of_others.is_empty() {
    declaring = Set.of(found.map(each => each.part))
    found.append(@of_others.filter(each => not declaring.has(each.part)))
  }

  found.sort_by(each => each.part)
  found.map(each => each.shape)
}

fn patterns_of(parts: [Frozen<Declaration>]) -> List<Frozen<Pattern>> {
  parts.flat_map(part => part.patterns.map(((pattern, _)) => pattern))
}
