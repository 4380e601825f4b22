// Finds where the rules that lossy reading skips might declare or require keys. They're never
// checked, so nothing that's wrong inside one is an error.

import json { Tree }
import ./keywords { bearing_of }
import ./locations { Location }
import ./patterns { Pattern, PatternCache }
import ./references { branch_of, found_at, names_in }

// Reading only notes what it skips. Those keywords are followed once it has finished.
internal type Skips { all: List<Skip> }

// Some keywords of the schema at `at`.
type Skip { at: Location, keywords: List<Text> }

internal type SkipId = distinct Int

internal fn Skips.new() -> Skips { Skips { all: [] } }

internal fn Skips.add(edit self, take at: Location, take keywords: List<Text>) -> SkipId {
  @all.push(Skip { at, keywords })
  SkipId(@all.size - 1)
}

// A rule for each skip, and for each schema that those lead to.
internal type SkippedRules { all: List<SkippedRule>, by_skip: List<SkippedRuleId> }

internal type SkippedRuleId = distinct Int

// The first rule is always this one. It's for a reference that can't be followed.
internal const any_key_anywhere = SkippedRuleId(0)

internal fn SkippedRules.new(
  source: Tree,
  skips: Skips,
  take patterns: PatternCache,
) -> SkippedRules {
  selections: List<Selection> = [Selection { rule: any_key_anywhere }]
  anywhere = SkippedRule { declares_keys: true, selections, items: [any_key_anywhere] }
  var follower = Follower { source, patterns, rules: [anywhere] }
  by_skip = skips.all.map(skip => follower.start_from(skip))
  follower.read_all()
  SkippedRules { all: follower.rules, by_skip }
}

internal fn SkippedRules.rule(self, id: SkippedRuleId) -> read SkippedRule { @all[Int(id)] }

internal fn SkippedRules.id_of(self, skip: SkipId) -> SkippedRuleId { @by_skip[Int(skip)] }

// What a skipped schema says about the keys of one value, and which others it leads to.
internal data SkippedRule {
  declares_keys: Bool = false,
  least_keys: Int = 0,
  alongside: List<SkippedRuleId> = [],  // These apply to the same value.
  properties: Map<Text, SkippedRuleId> = Map(),
  selections: List<Selection> = [],
  items: List<SkippedRuleId> = [],
}

// A rule for each key that matches the pattern, if there is one, and isn't among the exceptions.
internal data Selection {
  rule: SkippedRuleId,
  pattern: Frozen<Pattern>? = none,
  except_names: Set<Text> = Set(),
  except_patterns: List<Frozen<Pattern>> = [],
}

// How a skipped schema is used. A value has to fit one that's `asserted`, mustn't fit one that's
// `denied`, and may be asked to do either with one that's `tested`. A `key_name` is a schema for
// the names of keys. A `constant` isn't a schema, but a value has to have its keys to equal it.
type Role = asserted | denied | tested | key_name | constant

// Returns the role of a schema that's under the keyword.
table role_under(keyword: Str, outer: Role) -> Role {
  _                             | :key_name => :key_name
  "propertyNames"               | _         => :key_name
  "if" or "oneOf" or "contains" | _         => :tested
  "not"                         | :asserted => :denied
  "not"                         | :denied   => :asserted
  _                             | _         => outer
}

// Reads the skipped keywords, and all that they lead to. The rules in `unread` are still empty.
type Follower {
  source: read Tree,
  patterns: PatternCache,
  rules: List<SkippedRule>,
  ids: Map<(Location, Role), SkippedRuleId> = Map(),
  unread: Deque<(SkippedRuleId, Location, Role)> = Deque(),
}

fn Follower.add(edit self, take rule: SkippedRule) -> SkippedRuleId {
  @rules.push(rule)
  SkippedRuleId(@rules.size - 1)
}

// Returns an id at once, and leaves the reading for later, so that a rule can lead to itself.
fn Follower.id_for(edit self, at: Location, role: Role) -> SkippedRuleId {
  if @ids.get((at, role)) is some(id) { return id }

  id = @add(SkippedRule {})
  @ids[(at, role)] = id
  @unread.push_back((id, at, role))
  id
}

fn Follower.start_from(edit self, skip: Skip) -> SkippedRuleId {
  rule = @read_keywords(found_at(skip.at, @source), skip.at, skip.keywords, :asserted)
  @add(rule)
}

fn Follower.read_all(edit self) {
  while @unread.pop_front() is some((id, at, role)) {
    node = found_at(at, @source)
    rule = if role == :constant {
      @read_constant(node, at)
    } else {
      @read_keywords(node, at, names_in(node), role)
    }

    @rules[Int(id)] = rule
  }
}

fn Follower.read_keywords(
  edit self,
  node: Tree,
  at: Location,
  keywords: [Text],
  outer: Role,
) -> SkippedRule {
  var rule = SkippedRule {}
  for keyword in keywords {
    value = node.get(keyword) else continue
    here = at.member(keyword)
    role = role_under(keyword, outer)
    match bearing_of(keyword) {
      :required_keys => if role != :denied and value is :list([_, ..]) { rule.declares_keys = true }
      :key_count => if role != :denied and value.as_float() is some(least) {
        rule.least_keys = least.to_int_clamped()
      }
      :named_keys => for name in names_in(value) {
        rule.properties[name] = @id_for(here.member(name), role)
      }
      :matching_keys => for source in names_in(value) {
        // An unsupported pattern might match any key.
        inner = @id_for(here.member(source), role)
        rule.selections.push(Selection { rule: inner, pattern: @patterns.compiled(source) })
      }
      :other_keys => if value is not :bool(false) {
        if @other_keys(at, keyword, role) is some(others) { rule.selections.push(others) }
      }
      :dependent_keys => for name in names_in(value) {
        rule.declares_keys = true
        rule.alongside.push(@id_for(here.member(name), role))
      }
      :same_value => rule.alongside.append(@each_in(value, here, role))
      :negation => if role != :key_name { rule.alongside.push(@id_for(here, role)) }
      :condition => for branch in ["if", "then", "else"] {
        if node.get(branch) is not none {
          rule.alongside.push(@id_for(at.member(branch), role_under(branch, outer)))
        }
      }
      :target => {
        target = references.referred_to(at, @source)
        rule.alongside.push(target.map(it => @id_for(it, role)) else any_key_anywhere)
      }
      :unknown_target => rule.alongside.push(any_key_anywhere)
      :items => rule.items.append(@each_in(value, here, role))
      :later_items => if node.get("items") is some(:list(_)) {
        rule.items.push(@id_for(here, role))
      }
      :unevaluated_items => if not @evaluates_every_item(at) {
        rule.items.push(@id_for(here, role))
      }
      :constant | :constants if role == :key_name => rule.declares_keys = true
      :constant => rule.alongside.push(@id_for(here, :constant))
      :constants => rule.alongside.append(@each_in(value, here, :constant))
      :no_keys => {}
    }
  }

  if not rule.properties.is_empty() or not rule.selections.is_empty() { rule.declares_keys = true }
  rule
}

fn Follower.read_constant(edit self, value: Tree, at: Location) -> SkippedRule {
  if value is :list(_) { return SkippedRule { items: @each_in(value, at, :constant) } }

  properties = Map.of(names_in(value), name => (name, @id_for(at.member(name), :constant)))
  SkippedRule { declares_keys: not properties.is_empty(), properties }
}

// Returns the rule for each item of a list that could have keys, or else for the value itself.
fn Follower.each_in(edit self, value: Tree, at: Location, role: Role) -> List<SkippedRuleId> {
  :list(items) = value else return [@id_for(at, role)]
  var ids = List<SkippedRuleId>()
  for index, item in items {
    if item is :object(_) | :list(_) { ids.push(@id_for(branch_of(at, index), role)) }
  }

  ids
}

// Selects the keys that `additionalProperties` or `unevaluatedProperties` might be left with.
fn Follower.other_keys(edit self, at: Location, keyword: Str, role: Role) -> Selection? {
  var others = Selection { rule: @id_for(at.member(keyword), role) }
  is_unevaluated = keyword == "unevaluatedProperties"
  for place in if is_unevaluated { references.parts_at(at, @source) } else { [at] } {
    part = found_at(place, @source)
    if is_unevaluated and part.get("additionalProperties") is not none { return none }
    others.except_names.extend(names_in(part.get("properties") else :null))
    for source in names_in(part.get("patternProperties") else :null) {
      if @patterns.compiled(source) is some(pattern) { others.except_patterns.push(pattern) }
    }
  }

  others
}

fn Follower.evaluates_every_item(self, at: Location) -> Bool {
  references.parts_at(at, @source)
    .any(part => found_at(part, @source).get("items") is some(:object(_) | :bool(_)))
}
