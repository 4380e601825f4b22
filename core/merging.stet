// Merges the parts of a schema, so that each place in a document has just one shape.

part of schemas

// How many ways there may be to pick a branch of each part's union, for one kind of value.
const max_ways = 1_000

type TooMuchEffort {}

// Holds the schema that's being built. Its sections, and the shapes that stand for several parts,
// are empty until `merge_all`. declarations.stet has its methods for working out a section.
type Merger {
  mode: Mode,
  shapes: List<Shape>,
  sections: List<Section>,
  declarations: Map<SectionId, Frozen<Declaration>>,  // One for each section that has one part.
  merged_shapes: Merged<ShapeId> = Merged {},
  merged_sections: Merged<SectionId> = Merged {},
  unmerged: List<Merge> = [],
  budget: Budget = Budget(),
}

// The shapes, or the sections, that stand for several parts. None of those parts is merged itself,
// and each list of them has one id, so merging a recursive schema comes to an end.
type Merged<Id: Key + Copy + Owned + Ordered> {
  parts: Map<Id, List<Id>> = Map(),
  ids: Map<List<Id>, Id> = Map(),
  first_ids: Map<List<Id>, Id> = Map(),  // By their sorted parts.
}

// A merge is left for later, since its parts may not have been read yet. `origin` is the keyword
// that first brought them, or the sections around them, together.
type Merge { target: Target, origin: Location }
type Target = shape(ShapeId) | section(SectionId)

// Returns the parts of all the ids, once each, leaving out the one that asks for nothing.
fn Merged.parts_of(self, ids: [Id], loosest: Id) -> List<Id> {
  var found = Set<Id>()
  for id in ids {
    if @parts.get(id) is some(parts) { found.extend(parts) } else if id != loosest { found.add(id) }
  }

  found.into_list()
}

fn Merged.add(edit self, id: Id, parts: List<Id>) {
  @parts[id] = parts
  @ids[parts] = id
  _ = @first_ids.get_or_insert(parts.sorted(), id)
}

// Returns the same id for the same parts in any order. Their order only decides that of `required`.
fn Merged.definition(self, id: Id) -> Id {
  if @parts.get(id) is some(parts) { @first_ids[parts.sorted()] } else { id }
}

fn Merger.new(mode: Mode) -> Merger {
  declarations = reserved_declarations()
  sections = List.filled(declarations.size, Section {})
  Merger { mode, shapes: reserved_shapes(), sections, declarations }
}

fn Merger.add_shape(edit self) -> ShapeId {
  @shapes.push(Shape { forms: [] })
  ShapeId(@shapes.size - 1)
}

fn Merger.add_section(edit self) -> SectionId {
  @sections.push(Section {})
  SectionId(@sections.size - 1)
}

// Returns the section that has just this part.
fn Merger.declare(edit self, take declaration: Declaration) -> SectionId {
  if reserved_section_for(declaration) is some(reserved) { return reserved }

  id = @add_section()
  @declarations[id] = Frozen.of(declaration)
  id
}

// Returns the shape of a value that has to fit all of the shapes.
fn Merger.shape_for_all(edit self, shapes: [ShapeId], origin: Location) -> ShapeId {
  if shapes is [only] { return only }
  parts = @merged_shapes.parts_of(shapes, anything)
  if parts.size <= 1 { return parts.first() else anything }
  if @merged_shapes.ids.get(parts) is some(id) { return id }

  id = @add_shape()
  @merged_shapes.add(id, parts)
  @unmerged.push(Merge { target: :shape(id), origin })
  id
}

fn Merger.section_for_all(edit self, sections: [SectionId], origin: Location) -> SectionId {
  parts = @merged_sections.parts_of(sections, any_object)
  if parts.size <= 1 { return parts.first() else any_object }
  if @merged_sections.ids.get(parts) is some(id) { return id }

  id = @add_section()
  @merged_sections.add(id, parts)
  @unmerged.push(Merge { target: :section(id), origin })
  id
}

// Whether the rules accept the same values, going by how they're made.
fn Merger.are_alike(self, a: Rule, b: Rule) -> Bool {
  match (a, b) {
    (:object(one), :object(other)) if takes_any_object(one) => takes_any_object(other)
    (:object(one), :object(other)) =>
      @merged_sections.definition(one) == @merged_sections.definition(other)
    (:array(one, sizes), :array(other, other_sizes)) =>
      @merged_shapes.definition(one) == @merged_shapes.definition(other) and sizes == other_sizes
    else => a == b
  }
}

// Fills in the sections and the merged shapes, once the whole schema has been read.
fn Merger.merge_all(edit self, edit skips: Skips) fails SchemaError {
  for id in @declarations.keys() {
    origin = copy @declarations[id].patterns_at else Location {}
    @sections[Int(id)] = @merged_section(id, origin, edit skips) catch TooMuchEffort(_) {
      panic("a section with one part isn't counted")
    }
  }

  // Each round goes a level deeper. If it's too much, all of it is given up, so that what's lost
  // doesn't depend on the order of the parts.
  while not @unmerged.is_empty() {
    round = replace(edit @unmerged, [])
    for merge in round {
      @make(merge, edit skips) catch TooMuchEffort(_) {
        @mode.refuse_if_strict(merge.origin)
        for lost in round + @unmerged { @give_up(lost.target) }
        return
      }
    }
  }
}

fn Merger.make(edit self, merge: Merge, edit skips: Skips) fails SchemaError | TooMuchEffort {
  match merge.target {
    :section(id) => @sections[Int(id)] = @merged_section(id, merge.origin, edit skips)
    :shape(id) => {
      parts = @merged_shapes.parts[id].map(part => @shapes[Int(part)].forms)
      forms = @forms_for_all(parts, merge.origin)
      @spend(parts.sum(part => part.size) + forms.size)
      @shapes[Int(id)].forms = forms
    }
  }
}

fn Merger.spend(edit self, effort: Int) fails TooMuchEffort {
  @budget.charge(effort)
  if @budget.is_spent() { fail TooMuchEffort {} }
}

fn Merger.give_up(edit self, target: Target) {
  match target {
    :section(id) => @sections[Int(id)] = copy @sections[Int(skipped_object)]
    :shape(id) => @shapes[Int(id)] = copy @shapes[Int(skipped_value)]
  }
}

// Returns the forms of a value that has to fit one form of each part.
fn Merger.forms_for_all(edit self, parts: [List<Form>], origin: Location) -> List<Form>
    fails SchemaError {
  var forms = List<Form>()
  for kind in Kind.all {
    // A union that two parts share doesn't multiply, and nor does one that's the only rule.
    loosest = [Form { rule: loosest_rule(kind) }]
    var choices = List<List<Form>>()
    for part in parts {
      own = part.filter(form => form.kind() == kind)
      if own.size > 1 { choices.push_unique(own) } else if own != loosest { choices.push(own) }
    }

    if choices.is_empty() {
      forms.extend(loosest)
    } else if choices is [only] {
      forms.extend(only)
    } else if ways_to_pick(choices) is some(ways) {
      for way in ways {
        if @form_for_all(way, origin) is some(form) { forms.push_unique(form) }
      }
    } else {
      @mode.refuse_if_strict(origin)
      forms.extend(loosest)
    }
  }

  forms
}

// Returns each way to pick one form from each list, or none if there are too many.
fn ways_to_pick(choices: [List<Form>]) -> List<List<Form>>? {
  if choices.any(own => own.is_empty()) { return [] }

  var ways: List<List<Form>> = [[]]
  for own in choices {
    if ways.size * own.size > max_ways { return none }
    earlier = ways.size
    for form in own[1..] {
      for way in 0..earlier { ways.push(ways[way] + [form]) }
    }

    for way in 0..earlier { ways[way].push(own[0]) }
  }

  ways
}

// The forms are all of one kind. Returns none if they have no constant in common.
fn Merger.form_for_all(edit self, forms: [Form], origin: Location) -> Form? {
  constants = @common_constants(forms.filter_map(form => form.constants))
  if constants?.is_empty() == true { return none }

  var numbers = NumberRule {}, sizes = SizeRange {}, wanted = List<Frozen<Pattern>>()
  var items = List<ShapeId>(), sections = List<SectionId>()
  for form in forms {
    match form.rule {
      :null | :boolean => {}
      :number(own) => {
        if own.is_whole { numbers.is_whole = true }
        for bound in own.bounds { numbers.bounds.push_unique(bound) }
      }
      :string(own_sizes, own_patterns) => {
        sizes.narrow_to(own_sizes)
        for pattern in own_patterns { wanted.push_unique(pattern) }
      }
      :array(shape, own_sizes) => {
        sizes.narrow_to(own_sizes)
        items.push(shape)
      }
      :object(section) => sections.push(section)
    }
  }

  rule: Rule = match forms[0].kind() {
    :null => :null
    :boolean => :boolean
    :number => :number(numbers)
    :string => :string(sizes, wanted)
    :array => :array(@shape_for_all(items, origin), sizes)
    :object => :object(@section_for_all(sections, origin))
  }

  Form { rule, constants, skips: Set.of(forms.flat_map(form => form.skips)).into_list() }
}

// A set that loses nothing is shared, and not copied.
fn Merger.common_constants(edit self, sets: [Frozen<Set<Text>>]) -> Frozen<Set<Text>>? {
  smallest = try sets.min_by(set => set.size)
  if sets.size == 1 or sets.all(set => set.has_all(smallest)) { return smallest }
  @budget.charge(smallest.size)
  Frozen.of(smallest.filter(constant => sets.all(set => set.has(constant))))
}

fn SizeRange.narrow_to(edit self, other: SizeRange) {
  @least = max(@least, other.least)
  if other.most is some(most) { @most = min(@most else most, most) }
}
