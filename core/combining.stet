// Reads the keywords of JSON Schema that stand for other schemas: references, parts and unions.

part of schemas

// A union pools the constants of its small branches, so that thousands of them make just one form.
// A set with more than this many stays as it is, since pooling would copy it for each reference.
const max_pooled_size = 16

// Returns the forms that fit all of a schema's parts. Its own rules are the last of those.
fn Reader.read_parts(edit self, node: Tree, at: Location, keywords: Keywords) -> List<Form>
    fails SchemaError | TooDeep {
  var parts = List<List<Form>>(), skipped = List<Text>()
  for (keyword, structure) in keywords.structural {
    if @parts_added_by(structure, node, at) is some(found) {
      parts.append(found)
    } else {
      @mode.refuse_if_strict(at.member(keyword))
      skipped.push(keyword)
    }
  }

  if not skipped.is_empty() {
    own = @read_plain_forms(node, at, is_partial: true)
    parts.push(@with_skipped(own, at, skipped + ["additionalProperties"]))
  } else if keywords.has_own_rules() or parts.is_empty() {
    parts.push(@read_plain_forms(node, at, is_partial: false))
  }

  if parts.size == 1 { return parts.remove(0) }
  @merger.forms_for_all(parts, at.member(if keywords.has(:parts) { "allOf" } else { "$ref" }))
}

// Returns the forms of each part that a structural keyword adds, or none if it has to be skipped.
fn Reader.parts_added_by(
  edit self,
  structure: Structure,
  node: Tree,
  at: Location,
) -> List<List<Form>>? fails SchemaError | TooDeep {
  match structure {
    :reference => {
      here = at.member("$ref")
      reference = node.get("$ref")?.as_text() else fail :malformed(here)
      if not references.is_local(reference, at, @source) { return none }
      [@forms_at(references.target_of(reference, @source) else fail :broken_reference(here))]
    }
    :parts => {
      here = at.member("allOf")
      branches = node.list_at("allOf") else fail :malformed(here)
      List.filled_by(branches.size, index => @forms_at(branch_of(here, index)))
    }
    // Patterns are read with the schema's own rules.
    :key_patterns => if @key_patterns(node) is none { none } else { [] }
    :union | :always_skipped => none
  }
}

fn Reader.read_union(edit self, node: Tree, at: Location, keyword: Str) -> List<Form>
    fails SchemaError | TooDeep {
  here = at.member(keyword)
  branches = node.list_at(keyword) else fail :malformed(here)
  var forms = List<Form>(), pools = List<Form>()
  for index in 0..branches.size {
    branch = @forms_at(branch_of(here, index))

    // `oneOf` is only a plain union if no value can fit two of its branches.
    if keyword == "oneOf" and (any_overlap(branch, forms) or any_overlap(branch, pools)) {
      @mode.refuse_if_strict(here)
    }

    for form in branch {
      if form.constants is some(constants) and constants.size <= max_pooled_size {
        @add_to_pool(edit pools, form.rule, constants)
      } else {
        forms.push_unique(form)
      }
    }
  }

  for pool in pools { forms.push_unique(pool) }
  for kind in [Kind.array, :object] {
    rivals = forms.filter(form => form.kind() == kind)
    if rivals.size <= 1 { continue }

    forms.retain(form => form.kind() != kind)
    first = rivals[0]
    if rivals.all(
      form => @merger.are_alike(form.rule, first.rule) and form.constants == first.constants
    ) {
      forms.push(@merger.form_for_all(rivals, here) else panic("their constants are the same"))
    } else {
      @mode.refuse_if_strict(here)
      forms.push(Form { rule: rule_for_skipped(kind), skips: [@skips.add(at, [keyword])] })
    }
  }

  forms
}

fn Reader.add_to_pool(self, edit pools: List<Form>, rule: Rule, constants: Frozen<Set<Text>>) {
  for edit pool in pools {
    if @merger.are_alike(pool.rule, rule) and edit pool.constants is some(pooled) {
      pooled.edit_value(set => set.add_all(constants))
      return
    }
  }

  pools.push(Form { rule, constants })
}

fn any_overlap(these: [Form], those: [Form]) -> Bool {
  these.any(form => those.any(other => may_overlap(form, other)))
}

fn may_overlap(a: Form, b: Form) -> Bool {
  if a.constants is some(these) and b.constants is some(those) { return these.has_any(those) }
  a.kind() == b.kind()
}
