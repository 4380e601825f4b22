// Opens the objects in which a skipped rule might declare or require keys. A definition can be used
// both where such a rule leads and where it doesn't, so it's a copy that's opened.

part of schemas

// Each copy is of an original, for one sorted list of rules, so a recursive schema comes to an end.
type Loosener {
  original: read Schema,
  rules: read SkippedRules,
  shapes: List<Shape>,
  sections: List<Section>,
  shape_copies: Map<(ShapeId, List<SkippedRuleId>), ShapeId> = Map(),
  section_copies: Map<(SectionId, List<SkippedRuleId>), SectionId> = Map(),
  unfinished: Deque<(ShapeId, ShapeId, List<SkippedRuleId>)> = Deque(),
  budget: Budget = Budget(),
}

fn loosened(original: Schema, rules: SkippedRules) -> Schema {
  var loosener = Loosener { original, rules, shapes: original.shapes, sections: original.sections }
  for index in 0..original.shapes.size { loosener.fill(ShapeId(index), ShapeId(index), []) }
  while loosener.unfinished.pop_front() is some((id, base, from_above)) {
    loosener.fill(id, base, from_above)
  }

  Schema { shapes: loosener.shapes, sections: loosener.sections, root: original.root }
}

// Returns the shape of a value that the rules lead to. Any copy is filled in later.
fn Loosener.shape_for(edit self, base: ShapeId, rules: [SkippedRuleId]) -> ShapeId {
  if rules.is_empty() or not @original.looks_inside(base) { return base }
  key = (base, Set.of(rules).into_list().sorted())
  if @shape_copies.get(key) is some(id) { return id }

  id = ShapeId(@shapes.size)
  @budget.charge(@original.shapes[Int(base)].forms.size)
  @shapes.push(@original.shapes[Int(base)])
  @shape_copies[key] = id
  @unfinished.push_back((id, base, key.1))
  id
}

// Whether the schema describes what's inside a value of this shape.
fn Schema.looks_inside(self, shape: ShapeId) -> Bool {
  @section_in(shape) is not none or @items_in(shape) is not none
}

// Makes the shape `id` what `base` becomes under its own skipped rules, and those from above.
fn Loosener.fill(edit self, id: ShapeId, base: ShapeId, from_above: [SkippedRuleId]) {
  for position, form in @original.shapes[Int(base)].forms {
    rule: Rule = match form.rule {
      :array(items, sizes) if @original.looks_inside(items) => {
        rules = @all_rules(from_above, form.skips)
        :array(@shape_for(items, rules.flat_map(each => @rules.rule(each).items)), sizes)
      }
      :object(section) if not takes_any_object(section) => {
        own = @original.section(section)
        rules = @all_rules(from_above, form.skips + own.skips)
        :object(@section_for(section, rules.filter(each => opens(@rules.rule(each), own))))
      }
      else => continue
    }

    @shapes[Int(id)].forms[position].rule = rule
  }
}

// Whether the rule declares keys, or asks for more of them than the section has.
fn opens(rule: SkippedRule, section: Section) -> Bool {
  rule.declares_keys or section.patterns.is_empty() and rule.least_keys > section.properties.size
}

// Returns the rules, and all those that they apply to the same value, in order. Once the budget is
// spent, any rule might declare anything.
fn Loosener.all_rules(
  edit self,
  from_above: [SkippedRuleId],
  own: [SkipId],
) -> List<SkippedRuleId> {
  if from_above.is_empty() and own.is_empty() { return [] }
  if @budget.is_spent() { return [any_key_anywhere] }

  var found = Set.of(from_above + own.map(skip => @rules.id_of(skip))), done = 0
  while done < found.size {
    found.extend(@rules.rule(found.key_at(done)).alongside)
    done += 1
  }

  // Only copies can multiply, so it costs nothing to refer to one large rule from many places.
  if not from_above.is_empty() { @budget.charge(found.size) }
  if found.has(any_key_anywhere) { [any_key_anywhere] } else { found.into_list().sorted() }
}

// Returns the section of an object that each of the rules opens. Their keys don't
// become properties, since there's no telling whether a value would fit one.
fn Loosener.section_for(edit self, id: SectionId, rules: List<SkippedRuleId>) -> SectionId {
  if rules.is_empty() { return id }
  if @section_copies.get((id, rules)) is some(made) { return made }

  base = @original.section(id)
  var section = Section { ..base, is_record: false }, leads = Leads {}
  for rule in rules { leads.add(@rules.rule(rule)) }
  for name, shape in base.properties {
    section.properties[name] = @shape_for(shape, leads.for_name(name))
  }

  for name, _ in leads.by_name {
    if base.properties.has(name) { continue }
    if base.shape_of(name) is some(shape) and @original.looks_inside(shape) {
      section.named_entries[name] = @shape_for(shape, leads.for_name(name))
    }
  }

  @loosen_entries(edit section, base, leads)
  key_count = section.properties.size + section.named_entries.size + section.entries.size
  @budget.charge(leads.by_name.size + key_count * (1 + leads.selections.size))

  made = SectionId(@sections.size)
  @sections.push(section)
  @section_copies[(id, rules)] = made
  made
}

// Gives a shape to every key that isn't known by name. One that a part forbids still doesn't fit.
fn Loosener.loosen_entries(edit self, edit section: Section, base: Section, take leads: Leads) {
  var sets = base.entries.keys()

  // The rules' patterns join the section's own, if it has entries that they could tell apart.
  if not leads.patterns.is_empty()
      and base.entry_shapes().any(shape => @original.looks_inside(shape))
      and @budget.match_sets(base.patterns + leads.patterns.values()) is some(found) {
    section.patterns.append(leads.patterns.values())
    sets = found.filter(set => not set.is_empty())
  } else {
    leads.forget_patterns()
  }

  unknown = if base.forbids_others { nothing } else { anything }
  section.other_keys = @shape_for(base.other_keys else unknown, leads.for_key(none, Set()))
  for set in sets {
    own = set.filter(position => position < base.patterns.size)

    // If the section lacks its own part of the set, no key can match it.
    entry = if own.is_empty() { base.other_keys } else { base.entries.get(own) else continue }
    matched = Set.of(set.map(position => section.patterns[position].source))
    section.entries[set] = @shape_for(entry else unknown, leads.for_key(none, matched))
  }
}

// Where some skipped rules lead from an object. `by_name` has each name that they single out, even
// as an exception, and `patterns` has each of theirs, by its source.
type Leads {
  by_name: Map<Text, List<SkippedRuleId>> = Map(),
  selections: List<Selection> = [],
  patterns: Map<Text, Frozen<Pattern>> = Map(),
}

fn Leads.add(edit self, rule: SkippedRule) {
  for name, inner in rule.properties { @by_name.get_or_insert(name, []).push(inner) }
  for selection in rule.selections {
    @selections.push(selection)
    for name in selection.except_names { _ = @by_name.get_or_insert(name, []) }
    for pattern in selection.except_patterns { @patterns[pattern.source] = pattern }
    if selection.pattern is some(pattern) { @patterns[pattern.source] = pattern }
  }
}

// Afterward, each rule leads to every key that it might.
fn Leads.forget_patterns(edit self) {
  @patterns.clear()
  for edit selection in @selections {
    selection.pattern = none
    selection.except_patterns.clear()
  }
}

fn Leads.for_name(self, name: Str) -> List<SkippedRuleId> {
  matched = @patterns.filter((_, pattern) => pattern.matches(name)).keys()
  (@by_name.get(name) else []) + @for_key(name, Set.of(matched))
}

// Returns the rules that select a key, which matches the patterns that have these sources.
fn Leads.for_key(self, name: Str?, matched: Set<Text>) -> List<SkippedRuleId> {
  @selections.filter_map(selection => {
    is_selected = (selection.pattern.map(pattern => matched.has(pattern.source)) else true)
      and not (name is some(known) and selection.except_names.has(known))
      and not selection.except_patterns.any(pattern => matched.has(pattern.source))

    if is_selected { selection.rule } else { none }
  })
}
