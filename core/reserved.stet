// Defines the shapes and sections that every schema starts with. Their ids count up from 0.

part of schemas

const anything = ShapeId(0)
const nothing = ShapeId(1)
const skipped_value = ShapeId(2)  // It takes any value, since its rules were skipped.

fn reserved_shapes() -> List<Shape> {
  forms = Map<ShapeId, List<Form>>.of_pairs([
    (anything, loosest_forms()),
    (nothing, []),
    (skipped_value, Kind.all.map(kind => Form { rule: rule_for_skipped(kind) })),
  ])

  List.filled_by(forms.size, index => Shape { forms: forms[ShapeId(index)] })
}

// These all take any object. They only differ in what they do to the other parts of one.
const any_object = SectionId(0)      // It says nothing.
const open_object = SectionId(1)     // It opens the object.
const skipped_object = SectionId(2)  // It's partial.

fn reserved_declarations() -> Map<SectionId, Frozen<Declaration>> {
  Map.of_pairs([
    (any_object, Frozen.of(Declaration {})),
    (open_object, Frozen.of(Declaration { others: anything })),
    (skipped_object, Frozen.of(Declaration { is_partial: true })),
  ])
}

fn takes_any_object(section: SectionId) -> Bool {
  section == any_object or section == open_object or section == skipped_object
}

// Returns the reserved section that says as much as the declaration, if there is one.
fn reserved_section_for(declaration: Declaration) -> SectionId? {
  names_no_key = declaration.properties.is_empty()
    and declaration.patterns.is_empty()
    and declaration.required.is_empty()

  if not names_no_key { return none }
  if declaration.is_partial { return skipped_object }
  if declaration.others == anything { return open_object }
  if declaration == Declaration {} { any_object } else { none }
}

fn loosest_forms() -> List<Form> { Kind.all.map(kind => Form { rule: loosest_rule(kind) }) }

table rule_for_skipped(kind: Kind) -> Rule {
  :array  => :array(skipped_value, SizeRange {})
  :object => :object(skipped_object)
  else    => loosest_rule(kind)
}

table loosest_rule(kind: Kind) -> Rule {
  :null    => :null
  :boolean => :boolean
  :number  => :number(NumberRule {})
  :string  => :string(SizeRange {}, [])
  :array   => :array(anything, SizeRange {})
  :object  => :object(any_object)
}
