// Merges the parts of a schema, so that each place in a document has just one shape.

part of schemas

// The shapes, or the sections, that stand for several parts. None of those parts is merged itself,
// and each list of them has one id, so merging a recursive schema comes to an end.
type Merged<Id: Key + Copy + Owned + Ordered> {
  parts: Map<Id, List<Id>> = Map(),
  ids: Map<List<Id>, Id> = Map(),
  first_ids: Map<List<Id>, Id> = Map(),  // By their sorted parts.
}

// A merge is left for later, since its parts may not have been read yet.
type Merge = shape(ShapeId) | section(SectionId)

// Returns the parts of all the ids, once each, leaving out the one that asks for nothing.
fn Merged.parts_of(self, ids: [Id], loosest: Id) -> List<Id> {
  var found = Set<Id>()
  for id in ids {
    if @parts.get(id) is some(parts) { found.extend(parts) } else if id != loosest { found.add(id) }
  }

  found.into_list()
}

fn Merged.add(edit self, id: Id, parts: List<Id>) {
  @parts[id] = parts
  @ids[parts] = id
  _ = @first_ids.get_or_insert(parts.sorted(), id)
}

// Returns the same id for the same parts in any order. Their order only decides that of `required`.
fn Merged.definition(self, id: Id) -> Id {
  if @parts.get(id) is some(parts) { @first_ids[parts.sorted()] } else { id }
}

// Returns the shape of a value that has to fit all of the shapes.
fn Reader.shape_for_all(edit self, shapes: [ShapeId]) -> ShapeId {
  if shapes is [only] { return only }
  parts = @merged_shapes.parts_of(shapes, anything)
  if parts.size <= 1 { return parts.first() else anything }
  if @merged_shapes.ids.get(parts) is some(id) { return id }

  id = ShapeId(@shapes.size)
  @shapes.push(Shape { forms: [] })
  @merged_shapes.add(id, parts)
  @unmerged.push(:shape(id))
  id
}

fn Reader.section_for_all(edit self, sections: [SectionId]) -> SectionId {
  parts = @merged_sections.parts_of(sections, any_object)
  if parts.size <= 1 { return parts.first() else any_object }
  if @merged_sections.ids.get(parts) is some(id) { return id }

  id = SectionId(@sections.size)
  @sections.push(Section {})
  @merged_sections.add(id, parts)
  @unmerged.push(:section(id))
  id
}

// Fills in the sections and the merged shapes, once the whole schema has been read.
fn Reader.merge_all(edit self) {
  for id in @declarations.keys() { @sections[Int(id)] = @merged_section(id) }
  while @unmerged.pop() is some(merge) {
    match merge {
      :section(id) => @sections[Int(id)] = @merged_section(id)
      :shape(id) => {
        parts = @merged_shapes.parts[id].map(part => @shapes[Int(part)].forms)
        @shapes[Int(id)].forms = @forms_for_all(parts)
      }
    }
  }
}

// Returns the forms of a value that has to fit one form of each part.
fn Reader.forms_for_all(edit self, parts: [List<Form>]) -> List<Form> {
  if parts is [only] { return only }

  var forms = List<Form>()
  for kind in Kind.all {
    choices = parts.map(part => part.filter(form => form.kind() == kind))
    if choices.any(own => own.is_empty()) { continue }

    var ways: List<List<Form>> = [[]]
    for own in choices { ways = ways.flat_map(way => own.map(form => way + [form])) }
    for way in ways {
      if @form_for_all(way) is some(form) { forms.push_unique(form) }
    }
  }

  forms
}

// The forms are all of one kind. Returns none if they have no constant in common.
fn Reader.form_for_all(edit self, forms: [Form]) -> Form? {
  constants = common_constants(forms.filter_map(form => form.constants))
  if constants?.is_empty() == true { return none }

  var numbers = NumberRule {}, sizes = SizeRange {}, wanted = List<Frozen<Pattern>>()
  var items = List<ShapeId>(), sections = List<SectionId>()
  for form in forms {
    match form.rule {
      :null | :boolean => {}
      :number(own) => {
        if own.is_whole { numbers.is_whole = true }
        for bound in own.bounds { numbers.bounds.push_unique(bound) }
      }
      :string(own_sizes, own_patterns) => {
        sizes.narrow_to(own_sizes)
        for pattern in own_patterns { wanted.push_unique(pattern) }
      }
      :array(shape, own_sizes) => {
        sizes.narrow_to(own_sizes)
        items.push(shape)
      }
      :object(section) => sections.push(section)
    }
  }

  rule: Rule = match forms[0].kind() {
    :null => :null
    :boolean => :boolean
    :number => :number(numbers)
    :string => :string(sizes, wanted)
    :array => :array(@shape_for_all(items), sizes)
    :object => :object(@section_for_all(sections))
  }

  Form { rule, constants }
}

// A set that loses nothing is shared, and not copied.
fn common_constants(sets: [Frozen<Set<Text>>]) -> Frozen<Set<Text>>? {
  smallest = try sets.min_by(set => set.size)
  if sets.size == 1 or sets.all(set => set.has_all(smallest)) { return smallest }
  Frozen.of(smallest.filter(constant => sets.all(set => set.has(constant))))
}

fn SizeRange.narrow_to(edit self, other: SizeRange) {
  @least = max(@least, other.least)
  if other.most is some(most) { @most = min(@most else most, most) }
}
