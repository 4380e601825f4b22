// Finds where the rules that lossy reading skips might declare or require keys. They're never
// checked, so nothing that's wrong inside one is an error.

part of schemas

type SkippedId = distinct Int

// Every reader starts with this rule. It's for a reference that can't be followed.
const any_key_anywhere = SkippedId(0)

// What a skipped schema says about the keys of one value, and which others it leads to.
type Skipped {
  declares_keys: Bool = false,
  least_keys: Int = 0,
  alongside: List<SkippedId> = [],  // These apply to the same value.
  properties: Map<Text, SkippedId> = Map(),
  selections: List<Selection> = [],
  items: List<SkippedId> = [],
}

// A rule for each key that matches the pattern, if there is one, and isn't among the exceptions.
type Selection {
  rule: SkippedId,
  pattern: Frozen<Pattern>? = none,
  except_names: Set<Text> = Set(),
  except_patterns: List<Frozen<Pattern>> = [],
}

// How a skipped schema is used. A value has to fit one that's `asserted`, mustn't fit one that's
// `denied`, and may be asked to do either with one that's `tested`. A `key_name` is a schema for
// the names of keys. A `constant` isn't a schema, but a value has to have its keys to equal it.
type Role = asserted | denied | tested | key_name | constant

// Returns the role of a schema that's under the keyword.
table role_under(keyword: Str, outer: Role) -> Role {
  _                             | :key_name => :key_name
  "propertyNames"               | _         => :key_name
  "if" or "oneOf" or "contains" | _         => :tested
  "not"                         | :asserted => :denied
  "not"                         | :denied   => :asserted
  _                             | _         => outer
}

// The skipped rules that have been met so far. Those in `unread` are still empty.
type SkippedRules {
  all: List<Skipped>,
  ids: Map<(Location, Role), SkippedId> = Map(),
  unread: Deque<(SkippedId, Location, Role)> = Deque(),
}

fn SkippedRules.new() -> SkippedRules {
  selections: List<Selection> = [Selection { rule: any_key_anywhere }]
  SkippedRules { all: [Skipped { declares_keys: true, selections, items: [any_key_anywhere] }] }
}

fn SkippedRules.add(edit self, take rule: Skipped) -> SkippedId {
  @all.push(rule)
  SkippedId(@all.size - 1)
}

// Returns an id at once, and leaves the reading for later, so that a rule can lead to itself.
fn SkippedRules.id_for(edit self, at: Location, role: Role) -> SkippedId {
  if @ids.get((at, role)) is some(id) { return id }

  id = @add(Skipped {})
  @ids[(at, role)] = id
  @unread.push_back((id, at, role))
  id
}

// Returns the rule for the keywords that were skipped in the schema at `at`.
fn Reader.skipped_keywords(edit self, at: Location, keywords: [Text]) -> SkippedId {
  rule = @read_keywords(found_at(at, @source), at, keywords, :asserted)
  @skipped.add(rule)
}

// Reads all that the skipped keywords lead to.
fn Reader.read_skipped(edit self) {
  while @skipped.unread.pop_front() is some((id, at, role)) {
    node = found_at(at, @source)
    rule = if role == :constant {
      @read_constant(node, at)
    } else {
      @read_keywords(node, at, names_in(node), role)
    }

    @skipped.all[Int(id)] = rule
  }
}

fn Reader.read_keywords(
  edit self,
  node: Tree,
  at: Location,
  keywords: [Text],
  outer: Role,
) -> Skipped {
  var rule = Skipped {}
  for keyword in keywords {
    value = node.get(keyword) else continue
    here = at.member(keyword)
    role = role_under(keyword, outer)
    match bearing_of(keyword) {
      :required_keys => if role != :denied and value is :list([_, ..]) { rule.declares_keys = true }
      :key_count => if role != :denied and value.as_float() is some(least) {
        rule.least_keys = least.to_int_clamped()
      }
      :named_keys => for name in names_in(value) {
        rule.properties[name] = @skipped.id_for(here.member(name), role)
      }
      :matching_keys => for source in names_in(value) {
        // An unsupported pattern might match any key.
        inner = @skipped.id_for(here.member(source), role)
        rule.selections.push(Selection { rule: inner, pattern: @pattern_for(source) })
      }
      :other_keys => if value is not :bool(false) {
        if @other_keys(at, keyword, role) is some(others) { rule.selections.push(others) }
      }
      :dependent_keys => for name in names_in(value) {
        rule.declares_keys = true
        rule.alongside.push(@skipped.id_for(here.member(name), role))
      }
      :same_value => rule.alongside.append(@skipped.each_in(value, here, role))
      :negation => if role != :key_name { rule.alongside.push(@skipped.id_for(here, role)) }
      :condition => for branch in ["if", "then", "else"] {
        if node.get(branch) is not none {
          rule.alongside.push(@skipped.id_for(at.member(branch), role_under(branch, outer)))
        }
      }
      :target => {
        target = references.referred_to(at, @source)
        rule.alongside.push(target.map(it => @skipped.id_for(it, role)) else any_key_anywhere)
      }
      :unknown_target => rule.alongside.push(any_key_anywhere)
      :items => rule.items.append(@skipped.each_in(value, here, role))
      :later_items => if node.get("items") is some(:list(_)) {
        rule.items.push(@skipped.id_for(here, role))
      }
      :unevaluated_items => if not @evaluates_every_item(at) {
        rule.items.push(@skipped.id_for(here, role))
      }
      :constant | :constants if role == :key_name => rule.declares_keys = true
      :constant => rule.alongside.push(@skipped.id_for(here, :constant))
      :constants => rule.alongside.append(@skipped.each_in(value, here, :constant))
      :no_keys => {}
    }
  }

  if not rule.properties.is_empty() or not rule.selections.is_empty() { rule.declares_keys = true }
  rule
}

fn Reader.read_constant(edit self, value: Tree, at: Location) -> Skipped {
  if value is :list(_) {
    return Skipped { items: @skipped.each_in(value, at, :constant) }
  }

  properties = Map.of(names_in(value), name => (name, @skipped.id_for(at.member(name), :constant)))
  Skipped { declares_keys: not properties.is_empty(), properties }
}

// Returns the rule for each item of a list that could have keys, or else for the value itself.
fn SkippedRules.each_in(edit self, value: Tree, at: Location, role: Role) -> List<SkippedId> {
  :list(items) = value else return [@id_for(at, role)]
  var ids = List<SkippedId>()
  for index, item in items {
    if item is :object(_) | :list(_) { ids.push(@id_for(branch_of(at, index), role)) }
  }

  ids
}

// Selects the keys that `additionalProperties` or `unevaluatedProperties` might be left with.
fn Reader.other_keys(edit self, at: Location, keyword: Str, role: Role) -> Selection? {
  var others = Selection { rule: @skipped.id_for(at.member(keyword), role) }
  is_unevaluated = keyword == "unevaluatedProperties"
  for place in if is_unevaluated { references.parts_at(at, @source) } else { [at] } {
    part = found_at(place, @source)
    if is_unevaluated and part.get("additionalProperties") is not none { return none }
    others.except_names.extend(names_in(part.get("properties") else :null))
    for source in names_in(part.get("patternProperties") else :null) {
      if @pattern_for(source) is some(pattern) { others.except_patterns.push(pattern) }
    }
  }

  others
}

fn Reader.evaluates_every_item(self, at: Location) -> Bool {
  references.parts_at(at, @source)
    .any(part => found_at(part, @source).get("items") is some(:object(_) | :bool(_)))
}
