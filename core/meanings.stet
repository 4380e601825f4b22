// Defines what a schema says about a place in a document. Claims are written in these terms.

part of schemas

// The shape that the schema gives the value that `steps` lead to, if it knows each key on the way.
internal spec fn Schema.shape_at(self, steps: [Step]) -> ShapeId? {
  decreases steps.size

  last = steps.last() else return some(@root)
  outer = @shape_at(steps[..steps.size - 1]) else return none
  :key(name) = last else return @items_of(outer)
  section = @section_of(outer) else return none
  @member_shape(section, name)
}

internal spec fn Schema.section_at(self, steps: [Step]) -> SectionId? {
  shape = @shape_at(steps) else return none
  @section_of(shape)
}

internal spec fn Schema.member_shape(self, id: SectionId, name: Str) -> ShapeId? {
  section = @sections.get(Int(id)) else return none
  if section.properties.get(name) is some(shape) { return some(shape) }
  if section.named_entries.get(name) is some(shape) { return some(shape) }
  if section.patterns.is_empty() { return section.other_keys }
  matched = section.patterns_matching(name) else return none
  if matched.is_empty() { return section.other_keys }
  if section.entries.get(matched) is some(entry) { entry } else { none }
}

// What the matcher says, for claims. To a proof, this is none if that call doesn't return.
fn Section.patterns_matching(self, name: Str) -> List<Int>? { patterns.matching(@patterns, name) }

internal spec fn Schema.subsection(self, id: SectionId, name: Str) -> SectionId? {
  shape = @member_shape(id, name) else return none
  @section_of(shape)
}

// The names in the `required` of the section that `steps` lead to.
internal spec fn Schema.required_names(self, steps: [Step]) -> List<Text> {
  id = @section_at(steps) else return []
  section = @sections.get(Int(id)) else return []
  section.required
}

// Whether the section knows the name, and the value fits what it asks for there.
internal spec fn Schema.takes(self, id: SectionId, name: Str, value: Tree) -> Bool {
  @member_shape(id, name) is some(shape) and @verdict(value, shape) == some(true)
}

// Whether the steps lead to one of the schema's sections, and then to a key that it doesn't have.
internal spec fn Schema.is_unknown(self, steps: [Step]) -> Bool {
  steps.last() is some(:key(name))
    and @section_at(steps[..steps.size - 1]) is some(section)
    and @member_shape(section, name) is none
}

internal spec fn Schema.section_of(self, shape: ShapeId) -> SectionId? {
  found = @shapes.get(Int(shape)) else return none
  first_section(found.forms)
}

spec fn first_section(forms: [Form]) -> SectionId? {
  form = forms.first() else return none
  if form.rule is :object(id) and not takes_any_object(id) and form.constants is none {
    return some(id)
  }

  first_section(forms[1..])
}

internal spec fn Schema.items_of(self, shape: ShapeId) -> ShapeId? {
  found = @shapes.get(Int(shape)) else return none
  first_items(found.forms)
}

spec fn first_items(forms: [Form]) -> ShapeId? {
  form = forms.first() else return none
  if form.rule is :array(id, _) and id != anything and form.constants is none { return some(id) }
  first_items(forms[1..])
}

// What `fits` says, for claims. To a proof, this is none if that call doesn't return.
internal fn Schema.verdict(self, value: Tree, shape: ShapeId) -> Bool? { @fits(value, shape) }

internal proof fn knows_the_way(schema: Schema, steps: [Step], depth: Int) {
  require 0 <= depth <= steps.size, schema.shape_at(steps) is not none
  decreases steps.size
  claim schema.shape_at(steps[..depth]) is not none

  if depth < steps.size { knows_the_way(schema, steps[..steps.size - 1], depth) }
}
