// Shows that the walk finds each unknown key once, and nothing else.

part of outlines

spec fn Outline.steps_to_pending(self, pending: Pending) -> List<Step> {
  match pending {
    :unknown(stray) => @steps_of(stray.owner) + [:key(stray.name)]
    :known(link, _, _) => @steps_to(link)
  }
}

spec fn Outline.is_right(self, pending: Pending, schema: Schema, document: Tree) -> Bool {
  match pending {
    :unknown(stray) => @is_stray(stray, schema, document)
    :known(link, value, shape) => @has_parent(link)
      and value_at(document, @steps_to(link)) == some(value)
      and schema.shape_at(@steps_to(link)) == some(shape)
  }
}

// Whether the key has been found, or is in a part of the document that's still to be walked.
spec fn Outline.will_find(self, pending: [Pending], key: [Step]) -> Bool {
  @has_stray(key) or any each in pending { leads_to(@steps_to_pending(each), key) }
}

// Whether the parts that are still to be walked are apart from each other, and from the strays.
spec fn Outline.has_no_repeats(self, pending: [Pending]) -> Bool {
  (every i in 0..pending.size, j in 0..i {
    are_apart(@steps_to_pending(pending[i]), @steps_to_pending(pending[j]))
  })
    and every each in pending, stray in @strays {
      are_apart(@steps_to_pending(each), @steps_of(stray.owner) + [:key(stray.name)])
    }
}

// Whether the two differ at most in their children.
spec fn is_same_node(a: Node, b: Node) -> Bool {
  a.link == b.link and a.steps == b.steps and a.section == b.section
}

// Whether, if `here` is on the way to an unknown key, the schema and the document both go on to it.
spec fn is_on_known_way(schema: Schema, document: Tree, here: [Step], key: [Step]) -> Bool {
  if not is_unknown_key(schema, document, key) or not leads_to(here, key) { return true }
  step = key.get(here.size) else return here == key and schema.shape_at(here) is none
  shape = schema.shape_at(here) else return false
  value = value_at(document, here) else return false
  match step {
    :index(index) =>
      schema.items_of(shape) is not none and value is :list(items) and index < items.size
    :key(name) =>
      schema.section_of(shape) is not none and value is :object(fields) and fields.names.has(name)
  }
}

proof fn way_is_known(schema: Schema, document: Tree, here: [Step], key: [Step]) {
  claim is_on_known_way(schema, document, here, key)

  if is_unknown_key(schema, document, key) and leads_to(here, key) and here.size < key.size {
    next = key[..here.size + 1]
    edits.passes_through(document, next, key)
    edits.one_step_further(document, here, key[here.size])
    if next.size < key.size {
      schemas.knows_the_way(schema, key[..key.size - 1], next.size)
    }
  }
}
