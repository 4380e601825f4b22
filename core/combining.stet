// Reads the keywords of JSON Schema that stand for other schemas: references and unions.

part of schemas

// A union pools the constants of its small branches, so that thousands of them make just one form.
// A set with more than this many stays as it is, since pooling would copy it for each reference.
const max_pooled_size = 16

// Returns none if the keyword isn't supported in this form.
fn Reader.read_combination(edit self, node: Tree, at: Location, keyword: Str) -> List<Form>?
    fails SchemaError | TooDeep {
  here = at.member(keyword)
  if keyword == "$ref" {
    reference = node.get(keyword)?.as_text() else fail :malformed(here)
    if reference != "#" and not reference.starts_with("#/") { return none }
    if is_in_bundled_schema(at, @source) { return none }
    return @forms_at(target_of(reference, @source) else fail :broken_reference(here))
  }

  if not ["allOf", "anyOf", "oneOf"].has(keyword) { return none }
  branches = node.list_at(keyword) else fail :malformed(here)
  if keyword == "allOf" and branches.size != 1 { return none }

  var forms = List<Form>(), pools = List<Form>()
  for index in 0..branches.size {
    branch = @forms_at(Location { steps: copy here.steps + [:index(index)] })

    // `oneOf` is only a plain union if no value can fit two of its branches.
    if keyword == "oneOf" and (any_overlap(branch, forms) or any_overlap(branch, pools)) {
      @skip_unsupported(here)
    }

    for form in branch {
      if form.constants is some(constants) and constants.size <= max_pooled_size {
        add_to_pool(edit pools, form.rule, constants)
      } else {
        forms.push_unique(form)
      }
    }
  }

  for pool in pools { forms.push_unique(pool) }
  for kind in [Kind.array, :object] {
    if forms.count(form => form.kind() == kind) > 1 {
      @skip_unsupported(here)
      forms.retain(form => form.kind() != kind)
      forms.push(Form { rule: loosest_rule(kind) })
    }
  }

  forms
}

fn add_to_pool(edit pools: List<Form>, rule: Rule, constants: Frozen<Set<Text>>) {
  for edit pool in pools {
    if pool.rule == rule and edit pool.constants is some(pooled) {
      pooled.edit_value(set => set.add_all(constants))
      return
    }
  }

  pools.push(Form { rule, constants })
}

fn any_overlap(these: [Form], those: [Form]) -> Bool {
  these.any(form => those.any(other => may_overlap(form, other)))
}

fn may_overlap(a: Form, b: Form) -> Bool {
  if a.constants is some(these) and b.constants is some(those) { return these.has_any(those) }
  a.kind() == b.kind()
}

// Whether the place is at or inside a schema with an id of its own, where "#" means that schema and
// not the whole. A reference can lead there without the id having been read.
fn is_in_bundled_schema(at: Location, source: Tree) -> Bool {
  is_draft_4 = source.get("$schema") is some(:text(dialect)) and dialect.contains("draft-04")
  var node: read Tree = source
  for step in at.steps {
    node = locations.child(node, step) else panic("a location is only read once it has been found")
    if has_own_id(node, "$id") or is_draft_4 and has_own_id(node, "id") { return true }
  }

  false
}

fn has_own_id(node: Tree, keyword: Str) -> Bool {
  node.get(keyword) is some(:text(id)) and not id.starts_with("#")
}

// Follows a reference such as "#/$defs/server", and returns none if there's nothing there.
fn target_of(reference: Str, source: Tree) -> Location? {
  pointer = try reference.trim_prefix("#").percent_decode()
  var target = Location {}
  for token in pointer.split('/').list()[1..] {
    if target.value_in(source) is some(:list(_)) {
      target.steps.push(:index(try Size.of(try token.to_int())))
    } else {
      target.steps.push(:key(token.replace("~1", "/").replace("~0", "~")))
    }
  }

  if target.value_in(source) is none { none } else { target }
}
