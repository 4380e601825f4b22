// Lays a document over its schema, which finds the unknown keys and the places they could move to.

import json { Tree }
import ./edits { are_apart, leads_to, value_at }
import ./locations { Location, Step }
import ./schemas { Schema, SectionId, ShapeId }

// The objects and lists that the schema describes, and the unknown keys in the order written.
internal data Outline { nodes: List<Node> = [], strays: List<Stray> = [] }

internal type NodeId = index of Outline.nodes

internal data Node {
  link: Link?,
  steps: ProofOnly<List<Step>>,
  value: read Tree,
  section: SectionId?,         // This is none for a list.
  members: List<NodeId> = [],  // The children that the schema names.
  items: List<NodeId> = [],    // The children of a list or a map, of which there can be any number.
}

// How a node hangs from its parent.
internal data Link { parent: NodeId, step: Step, is_item: Bool }

// An unknown key. Its value isn't looked into, since nothing says what it should hold.
internal data Stray { owner: NodeId, name: Str, value: read Tree }

// The walk keeps its own stack, so that no document is too deep for it.
type Pending = known(Link?, read Tree, ShapeId) | unknown(Stray)

internal fn Outline.new(schema: Schema, document: Tree) -> Outline {
  from document

  claim result.describes(schema, document) and result.has_distinct_strays()
  claim every key: List<Step> {
    if is_unknown_key(schema, document, key) { result.has_stray(key) }
  }

  var outline = Outline {}
  var pending: List<Pending> = [:known(none, document, schema.root)]
  while pending.pop() is some(next) {
    invariant outline.describes(schema, document) and outline.has_distinct_strays()
    invariant outline.has_no_repeats(pending)
    invariant every each in pending { outline.is_right(each, schema, document) }
    invariant every key: List<Step> {
      if is_unknown_key(schema, document, key) { outline.will_find(pending, key) }
    }

    spec here = outline.steps_to_pending(next)
    prove every key: List<Step> { is_on_known_way(schema, document, here, key) } by {
      way_is_known(schema, document, here, key)
    }

    match next {
      :unknown(stray) => outline.strays.push(stray)
      :known(link, value, shape) => {
        spec steps = outline.steps_to(link)
        if value is :list(items) and schema.items_in(shape) is some(item_shape) {
          parent = outline.add(Node { link, steps: proof_only(steps), value, section: none })
          for index, item in reverse items {
            invariant outline.has_no_repeats(pending)
            invariant every each in pending {
              way = outline.steps_to_pending(each)
              are_apart(way, steps)
                or way.size == steps.size + 1
                  and leads_to(steps, way)
                  and way[steps.size] is :index(later)
                  and later >= index
            }

            invariant every key: List<Step> {
              if is_unknown_key(schema, document, key) {
                outline.will_find(pending, key)
                  or leads_to(steps, key)
                    and key.get(steps.size) is some(:index(later))
                    and later < index
              }
            }

            invariant every each in pending { outline.is_right(each, schema, document) }

            proof edits.one_step_further(document, steps, :index(index))
            prove (steps + [:index(index)])[..steps.size] == steps
            pending.push(
              :known(Link { parent, step: :index(index), is_item: true }, item, item_shape)
            )
          }
        } else if value is :object(fields) and schema.section_in(shape) is some(id) {
          parent = outline.add(Node { link, steps: proof_only(steps), value, section: id })
          section = schema.section(id)
          for position in reverse 0..fields.names.size {
            invariant outline.has_no_repeats(pending)
            invariant every each in pending {
              way = outline.steps_to_pending(each)
              are_apart(way, steps)
                or way.size == steps.size + 1
                  and leads_to(steps, way)
                  and way[steps.size] is :key(later)
                  and not fields.names[..position].has(later)
            }

            invariant every key: List<Step> {
              if is_unknown_key(schema, document, key) {
                outline.will_find(pending, key)
                  or leads_to(steps, key)
                    and key.get(steps.size) is some(:key(later))
                    and fields.names[..position].has(later)
              }
            }

            invariant every each in pending { outline.is_right(each, schema, document) }

            name = fields.names[position]
            member = fields.values[position]
            proof edits.one_step_further(document, steps, :key(name))
            prove value.member_named(name) == some(member)
            prove (steps + [:key(name)])[..steps.size] == steps
            if section.shape_of(name) is some(member_shape) {
              is_item = not section.properties.has(name)
              pending.push(:known(Link { parent, step: :key(name), is_item }, member, member_shape))
            } else {
              pending.push(:unknown(Stray { owner: parent, name, value: member }))
            }
          }
        }
      }
    }
  }

  outline
}

fn Outline.add(edit self, take node: Node) -> NodeId {
  claim Int(result) == old @nodes.size and @nodes.size == old @nodes.size + 1
  claim is_same_node(@nodes[Int(result)], old node) and identical(@strays, old @strays)
  claim every i in 0..old @nodes.size { is_same_node(@nodes[i], (old @nodes)[i]) }

  link = node.link
  @nodes.push(node)
  id = NodeId.at(@nodes, @nodes.size - 1)
  if link is some(Link { parent, is_item, .. }) {
    if is_item { @nodes[parent].items.push(id) } else { @nodes[parent].members.push(id) }
  }

  id
}

internal fn Outline.location(self, node: NodeId) -> Location {
  claim Int(node) < @nodes.size
  claim if @is_linked() { result.steps == @steps_of(node) }

  var steps = List<Step>(), current = node
  while @nodes[current].link is some(link) {
    invariant current == node or Int(node) < @nodes.size
    invariant if @is_linked() { @steps_of(current) + steps.reversed() == @steps_of(node) }

    steps.push(link.step)
    current = link.parent
  }

  steps.reverse()
  Location { steps }
}

internal fn Outline.stray_location(self, stray: Stray) -> Location {
  claim if @is_linked() { result.steps == @steps_of(stray.owner) + [:key(stray.name)] }

  @location(stray.owner).member(stray.name)
}

// Whether the document has a key at `steps` that the schema doesn't.
internal spec fn is_unknown_key(schema: Schema, document: Tree, steps: [Step]) -> Bool {
  value_at(document, steps) is not none and schema.is_unknown(steps)
}

// Whether each node and stray is in the document where it says, and is what the schema makes it.
internal spec fn Outline.describes(self, schema: Schema, document: Tree) -> Bool {
  @is_linked()
    and (every node in @nodes {
      node.section is none or schema.section_at(node.steps) == node.section
    })
    and every stray in @strays { @is_stray(stray, schema, document) }
}

internal spec fn Outline.is_stray(self, stray: Stray, schema: Schema, document: Tree) -> Bool {
  steps = @steps_of(stray.owner) + [:key(stray.name)]
  Int(stray.owner) < @nodes.size
    and schema.is_unknown(steps)
    and value_at(document, steps) == some(stray.value)
}

// Whether the links give each node the steps that it has in proofs.
internal spec fn Outline.is_linked(self) -> Bool {
  every node in @nodes {
    @has_parent(node.link) and node.steps == @steps_to(node.link)
  }
}

internal spec fn Outline.steps_of(self, id: NodeId) -> List<Step> {
  if @nodes.get(Int(id)) is some(node) { node.steps } else { [] }
}

spec fn Outline.steps_to(self, link: Link?) -> List<Step> {
  if link is some(Link { parent, step, .. }) { @steps_of(parent) + [step] } else { [] }
}

spec fn Outline.has_parent(self, link: Link?) -> Bool {
  if link is some(Link { parent, .. }) { Int(parent) < @nodes.size } else { true }
}

spec fn Outline.is_right(self, pending: Pending, schema: Schema, document: Tree) -> Bool {
  match pending {
    :unknown(stray) => @is_stray(stray, schema, document)
    :known(link, value, shape) => @has_parent(link)
      and value_at(document, @steps_to(link)) == some(value)
      and schema.shape_at(@steps_to(link)) == some(shape)
  }
}

// Whether the two differ at most in their children.
spec fn is_same_node(a: Node, b: Node) -> Bool {
  a.link == b.link and a.steps == b.steps and a.section == b.section
}

internal spec fn Outline.has_stray(self, key: [Step]) -> Bool {
  any stray in @strays { @steps_of(stray.owner) + [:key(stray.name)] == key }
}

spec fn Outline.steps_to_pending(self, pending: Pending) -> List<Step> {
  match pending {
    :unknown(stray) => @steps_of(stray.owner) + [:key(stray.name)]
    :known(link, _, _) => @steps_to(link)
  }
}

// Whether the key has been found, or is in a part of the document that's still to be walked.
spec fn Outline.will_find(self, pending: [Pending], key: [Step]) -> Bool {
  @has_stray(key) or any each in pending { leads_to(@steps_to_pending(each), key) }
}

// Whether, if `here` is on the way to an unknown key, the schema and the document both go on to it.
spec fn is_on_known_way(schema: Schema, document: Tree, here: [Step], key: [Step]) -> Bool {
  if not is_unknown_key(schema, document, key) or not leads_to(here, key) { return true }
  step = key.get(here.size) else return here == key and schema.shape_at(here) is none
  shape = schema.shape_at(here) else return false
  value = value_at(document, here) else return false
  match step {
    :index(index) =>
      schema.items_of(shape) is not none and value is :list(items) and index < items.size
    :key(name) =>
      schema.section_of(shape) is not none and value is :object(fields) and fields.names.has(name)
  }
}

proof fn way_is_known(schema: Schema, document: Tree, here: [Step], key: [Step]) {
  claim is_on_known_way(schema, document, here, key)

  if is_unknown_key(schema, document, key) and leads_to(here, key) and here.size < key.size {
    next = key[..here.size + 1]
    edits.passes_through(document, next, key)
    edits.one_step_further(document, here, key[here.size])
    if next.size < key.size {
      schemas.knows_the_way(schema, key[..key.size - 1], next.size)
    }
  }
}

internal spec fn Outline.has_distinct_strays(self) -> Bool {
  every i in 0..@strays.size, j in 0..i {
    @steps_of(@strays[i].owner) + [:key(@strays[i].name)]
      != @steps_of(@strays[j].owner) + [:key(@strays[j].name)]
  }
}

// Whether the parts that are still to be walked are apart from each other, and from the strays.
spec fn Outline.has_no_repeats(self, pending: [Pending]) -> Bool {
  (every i in 0..pending.size, j in 0..i {
    are_apart(@steps_to_pending(pending[i]), @steps_to_pending(pending[j]))
  })
    and every each in pending, stray in @strays {
      are_apart(@steps_to_pending(each), @steps_of(stray.owner) + [:key(stray.name)])
    }
}
