// Holds a schema, and decides whether a value fits a part of it.

part reserved, reading, combining, declarations, merging, loosening, meanings

import json { Number, Tree }
import ./budgets { Budget }
import ./keywords { Keywords, Structure }
import ./locations { Location, Step }
import ./patterns { Pattern, PatternCache }
import ./references { branch_of, found_at }
import ./skipping {
  Selection, SkipId, SkippedRule, SkippedRuleId, SkippedRules, Skips, any_key_anywhere,
}

// The parts refer to each other by id, so that a schema can be recursive.
pub type Schema { shapes: List<Shape>, sections: List<Section>, internal readonly root: ShapeId }

internal type ShapeId = distinct Int
internal type SectionId = distinct Int

// What may be at one place in a document. A value has to fit one of the forms. At most one of them
// is an object and one a list, so there's never a doubt about which describes a value's contents.
type Shape { forms: List<Form> }

// If there are `constants`, the value's canonical text also has to be one of those. They're shared
// by all the references to their definition. `skips` has the keywords that lossy reading left out,
// which may open this object or those inside it. `Declaration` says how else one is opened.
type Form { rule: Rule, constants: Frozen<Set<Text>>? = none, skips: List<SkipId> = [] }

type Rule =
  | null
  | boolean
  | number(NumberRule)
  | string(SizeRange, List<Frozen<Pattern>>)
  | array(ShapeId, SizeRange)
  | object(SectionId)

type Kind = null | boolean | number | string | array | object

type NumberRule { is_whole: Bool = false, bounds: List<Bound> = [] }

// `side` is 1 if a number has to be above the limit, and -1 if below.
type Bound { limit: Number, side: Int, is_inclusive: Bool }

type SizeRange { least: Int = 0, most: Int? = none }

// The keys that an object may have. With `other_keys` it's a map, which takes any other name too.
// With `patterns` it's a map of the names that match. `entries` has a shape for each set of them
// that a name can match, or none if a part forbids such a key. `named_entries` has those entries
// that a skipped rule singles out by name.
internal data Section {
  properties: Map<Text, ShapeId> = Map(),
  required: List<Text> = [],
  patterns: List<Frozen<Pattern>> = [],
  entries: Map<List<Int>, ShapeId?> = Map(),
  named_entries: Map<Text, ShapeId> = Map(),
  other_keys: ShapeId? = none,
  forbids_others: Bool = false,  // A part's `additionalProperties` is false.
  skips: List<SkipId> = [],  // The patterns that were too many, when its parts were merged.
  is_record: Bool = false,  // It's closed, and has the keyword `properties`.
  definition: SectionId = any_object,  // Sections share this if they have the same parts.
}

// Returns none if the key is unknown here.
internal fn Section.shape_of(self, name: Str) -> ShapeId? {
  if @properties.get(name) is some(shape) { return shape }
  if @named_entries.get(name) is some(shape) { return shape }
  if @patterns.is_empty() { return @other_keys }
  matched = patterns.matching(@patterns, name)
  if matched.is_empty() { @other_keys } else { @entries[matched] }
}

// Returns each shape that a key can have without being a property.
internal fn Section.entry_shapes(self) -> List<ShapeId> {
  (@entries.values() + [@other_keys]).filter_map(entry => entry) + @named_entries.values()
}

internal fn Schema.section(self, id: SectionId) -> read Section { @sections[Int(id)] }

internal fn Schema.section_ids(self) -> List<SectionId> {
  List.filled_by(@sections.size, index => SectionId(index))
}

// Whether the shape names no type or constant, so that fitting it says little about a value.
internal fn Schema.is_untyped(self, shape: ShapeId) -> Bool {
  forms = @shapes[Int(shape)].forms
  Kind.all.all(kind => forms.any(form => form.kind() == kind and form.constants is none))
}

// Returns the section that describes an object of this shape, unless there's nothing in one to
// check or to change: it isn't allowed, may hold anything, or has to equal a constant.
internal fn Schema.section_in(self, shape: ShapeId) -> SectionId? {
  claim result == @section_of(shape)

  for form in @shapes[Int(shape)].forms {
    if form.rule is :object(id) and not takes_any_object(id) and form.constants is none {
      return id
    }
  }

  none
}

// Returns the properties of a section that can be sections themselves.
internal fn Schema.subsections(self, id: SectionId) -> List<(Text, SectionId)> {
  claim every each in result { @subsection(id, each.0) == some(each.1) }

  @section(id).properties.filter_map((name, shape) => (copy name, try @section_in(shape)))
}

// Like `section_in`, for the items of a list.
internal fn Schema.items_in(self, shape: ShapeId) -> ShapeId? {
  claim result == @items_of(shape)

  for form in @shapes[Int(shape)].forms {
    if form.rule is :array(id, _) and id != anything and form.constants is none { return id }
  }

  none
}

// Returns the keys that an object at the end of `steps` has to have.
internal fn Schema.required_at(self, steps: [Step]) -> List<Text> {
  claim result == @required_names(steps)

  var shape = @root
  for depth, step in steps {
    invariant @shape_at(steps[..depth]) == some(shape)

    prove if @shape_at(steps) is not none { @shape_at(steps[..depth + 1]) is not none } by {
      knows_the_way(self, steps, depth + 1)
    }

    shape = @shape_under(shape, step) else return []
  }

  section = @section_in(shape) else return []
  @section(section).required
}

fn Schema.shape_under(self, outer: ShapeId, step: Step) -> ShapeId? {
  match step {
    :key(name) => @section(try @section_in(outer)).shape_of(name)
    :index(_) => @items_in(outer)
  }
}

// Whether the schema accepts the document, and knows every key in it.
pub fn Schema.accepts(self, document: Tree) -> Bool { @fits(document, @root) }

internal fn Schema.fits(self, value: Tree, shape: ShapeId) -> Bool {
  shape == anything or @shapes[Int(shape)].forms.any(form => {
    @follows(value, form.rule)
      and (form.constants.map(constants => constants.has(canonical_text(value))) else true)
  })
}

fn Schema.follows(self, value: Tree, rule: Rule) -> Bool {
  match rule {
    :null => value is :null
    :boolean => value is :bool(_)
    :number(numbers) => value is :number(number) and numbers.allows(number)
    :string(sizes, wanted) => value is :text(text)
      and sizes.has(text.char_count())
      and wanted.all(pattern => pattern.matches(text))
    :array(shape, sizes) =>
      value is :list(items) and sizes.has(items.size) and items.all(item => @fits(item, shape))
    :object(id) => @fits_section(value, @section(id))
  }
}

fn Schema.fits_section(self, value: Tree, section: Section) -> Bool {
  :object(fields) = value else return false
  for position, name in fields.names {
    shape = section.shape_of(name) else return false
    if not @fits(fields.values[position], shape) { return false }
  }

  section.required.all(name => value.get(name) is not none)
}

fn SizeRange.has(self, size: Int) -> Bool { @least <= size <= (@most else size) }

// A number whose exponent is too long to compare isn't known to be in range, so it doesn't fit.
fn NumberRule.allows(self, number: Number) -> Bool {
  (not @is_whole or is_whole(number)) and @bounds.all(bound => {
    side = number.compare(bound.limit)
    side == bound.side or side == 0 and bound.is_inclusive
  })
}

// Works on the digits, so 2.0 and 1e400 are whole, and 1.00000000000000000001 isn't.
fn is_whole(number: Number) -> Bool {
  source = number.source.lower_ascii()
  (mantissa, exponent) = source.trim_prefix("-").cut('e')
  (whole, fraction) = mantissa.cut('.')
  digits = "{whole}{fraction else ""}"
  last_nonzero = digits.bytes.find_last_where(digit => digit != '0') else return true
  decimal_places = last_nonzero + 1 - whole.size

  power = exponent else "0"
  if power.to_int() is some(shift) { shift >= decimal_places } else { not power.starts_with("-") }
}

// Equal values have the same canonical text, whatever their key order and number notation.
fn canonical_text(value: Tree) -> Text {
  json.normalize(value.json()) catch _ { panic("a tree's own text is valid JSON") }
}

fn kind_of(value: Tree) -> Kind {
  match value {
    :null => :null
    :bool(_) => :boolean
    :number(_) => :number
    :text(_) => :string
    :list(_) => :array
    :object(_) => :object
  }
}

fn Form.kind(self) -> Kind {
  match @rule {
    :null => :null
    :boolean => :boolean
    :number(_) => :number
    :string(_, _) => :string
    :array(_, _) => :array
    :object(_) => :object
  }
}
