// Lays a document over its schema, which finds the unknown keys and the places they could move to.

part proofs/outlines

import json { Tree }
import ./edits { are_apart, leads_to, value_at }
import ./locations { Location, Step }
import ./schemas { Schema, SectionId, ShapeId }

// The objects and lists that the schema describes, and the unknown keys in the order written.
internal data Outline { nodes: List<Node> = [], strays: List<Stray> = [] }

internal type NodeId = index of Outline.nodes

internal data Node {
  link: Link?,
  steps: ProofOnly<List<Step>>,  // The way here, which the code works out from the links.
  value: read Tree,
  section: SectionId?,         // This is none for a list.
  members: List<NodeId> = [],  // The children that the schema names.
  items: List<NodeId> = [],    // The children of a list or a map, of which there can be any number.
}

// How a node hangs from its parent.
internal data Link { parent: NodeId, step: Step, is_item: Bool }

// An unknown key. Its value isn't looked into, since nothing says what it should hold.
internal data Stray { owner: NodeId, name: Str, value: read Tree }

// The walk keeps its own stack, so that no document is too deep for it.
type Pending = known(Link?, read Tree, ShapeId) | unknown(Stray)

internal fn Outline.new(schema: Schema, document: Tree) -> Outline {
  from document

  claim result.describes(schema, document) and result.has_distinct_strays()
  claim every key: List<Step> {
    if is_unknown_key(schema, document, key) { result.has_stray(key) }
  }

  var outline = Outline {}
  var pending: List<Pending> = [:known(none, document, schema.root)]
  while pending.pop() is some(next) {
    invariant outline.describes(schema, document) and outline.has_distinct_strays()
    invariant outline.has_no_repeats(pending)
    invariant every each in pending { outline.is_right(each, schema, document) }
    invariant every key: List<Step> {
      if is_unknown_key(schema, document, key) { outline.will_find(pending, key) }
    }

    spec here = outline.steps_to_pending(next)
    prove every key: List<Step> { is_on_known_way(schema, document, here, key) } by {
      way_is_known(schema, document, here, key)
    }

    match next {
      :unknown(stray) => outline.strays.push(stray)
      :known(link, value, shape) => {
        spec steps = outline.steps_to(link)
        if value is :list(items) and schema.items_in(shape) is some(item_shape) {
          parent = outline.add(Node { link, steps: proof_only(steps), value, section: none })
          for index, item in reverse items {
            invariant outline.has_no_repeats(pending)
            invariant every each in pending {
              way = outline.steps_to_pending(each)
              are_apart(way, steps)
                or way.size == steps.size + 1
                  and leads_to(steps, way)
                  and way[steps.size] is :index(later)
                  and later >= index
            }

            invariant every key: List<Step> {
              if is_unknown_key(schema, document, key) {
                outline.will_find(pending, key)
                  or leads_to(steps, key)
                    and key.get(steps.size) is some(:index(later))
                    and later < index
              }
            }

            invariant every each in pending { outline.is_right(each, schema, document) }

            proof edits.one_step_further(document, steps, :index(index))
            prove (steps + [:index(index)])[..steps.size] == steps
            pending.push(
              :known(Link { parent, step: :index(index), is_item: true }, item, item_shape)
            )
          }
        } else if value is :object(fields) and schema.section_in(shape) is some(id) {
          parent = outline.add(Node { link, steps: proof_only(steps), value, section: id })
          section = schema.section(id)
          for position in reverse 0..fields.names.size {
            invariant outline.has_no_repeats(pending)
            invariant every each in pending {
              way = outline.steps_to_pending(each)
              are_apart(way, steps)
                or way.size == steps.size + 1
                  and leads_to(steps, way)
                  and way[steps.size] is :key(later)
                  and not fields.names[..position].has(later)
            }

            invariant every key: List<Step> {
              if is_unknown_key(schema, document, key) {
                outline.will_find(pending, key)
                  or leads_to(steps, key)
                    and key.get(steps.size) is some(:key(later))
                    and fields.names[..position].has(later)
              }
            }

            invariant every each in pending { outline.is_right(each, schema, document) }

            name = fields.names[position]
            member = fields.values[position]
            proof edits.one_step_further(document, steps, :key(name))
            prove value.member_named(name) == some(member)
            prove (steps + [:key(name)])[..steps.size] == steps
            if section.shape_of(name) is some(member_shape) {
              is_item = not section.properties.has(name)
              pending.push(:known(Link { parent, step: :key(name), is_item }, member, member_shape))
            } else {
              pending.push(:unknown(Stray { owner: parent, name, value: member }))
            }
          }
        }
      }
    }
  }

  outline
}

fn Outline.add(edit self, take node: Node) -> NodeId {
  claim Int(result) == old @nodes.size and @nodes.size == old @nodes.size + 1
  claim is_same_node(@nodes[Int(result)], old node) and identical(@strays, old @strays)
  claim every i in 0..old @nodes.size { is_same_node(@nodes[i], (old @nodes)[i]) }

  link = node.link
  @nodes.push(node)
  id = NodeId.at(@nodes, @nodes.size - 1)
  if link is some(Link { parent, is_item, .. }) {
    if is_item { @nodes[parent].items.push(id) } else { @nodes[parent].members.push(id) }
  }

  id
}

internal fn Outline.location(self, node: NodeId) -> Location {
  claim Int(node) < @nodes.size
  claim if @is_linked() { result.steps == @steps_of(node) }

  var steps = List<Step>(), current = node
  while @nodes[current].link is some(link) {
    invariant current == node or Int(node) < @nodes.size
    invariant if @is_linked() { @steps_of(current) + steps.reversed() == @steps_of(node) }

    steps.push(link.step)
    current = link.parent
  }

  steps.reverse()
  Location { steps }
}

internal fn Outline.stray_location(self, stray: Stray) -> Location {
  claim if @is_linked() { result.steps == @steps_of(stray.owner) + [:key(stray.name)] }

  @location(stray.owner).member(stray.name)
}

// Whether the document has a key at `steps` that the schema doesn't.
internal spec fn is_unknown_key(schema: Schema, document: Tree, steps: [Step]) -> Bool {
  value_at(document, steps) is not none and schema.is_unknown(steps)
}

// Whether each node and stray is in the document where it says, and is what the schema makes it.
internal spec fn Outline.describes(self, schema: Schema, document: Tree) -> Bool {
  @is_linked()
    and (every node in @nodes {
      node.section is none or schema.section_at(node.steps) == node.section
    })
    and every stray in @strays { @is_stray(stray, schema, document) }
}

internal spec fn Outline.is_stray(self, stray: Stray, schema: Schema, document: Tree) -> Bool {
  steps = @steps_of(stray.owner) + [:key(stray.name)]
  Int(stray.owner) < @nodes.size
    and schema.is_unknown(steps)
    and value_at(document, steps) == some(stray.value)
}

// Whether the links give each node the steps that it has in proofs.
internal spec fn Outline.is_linked(self) -> Bool {
  every node in @nodes {
    @has_parent(node.link) and node.steps == @steps_to(node.link)
  }
}

internal spec fn Outline.steps_of(self, id: NodeId) -> List<Step> {
  if @nodes.get(Int(id)) is some(node) { node.steps } else { [] }
}

spec fn Outline.steps_to(self, link: Link?) -> List<Step> {
  if link is some(Link { parent, step, .. }) { @steps_of(parent) + [step] } else { [] }
}

spec fn Outline.has_parent(self, link: Link?) -> Bool {
  if link is some(Link { parent, .. }) { Int(parent) < @nodes.size } else { true }
}

internal spec fn Outline.has_stray(self, key: [Step]) -> Bool {
  any stray in @strays { @steps_of(stray.owner) + [:key(stray.name)] == key }
}

internal spec fn Outline.has_distinct_strays(self) -> Bool {
  every i in 0..@strays.size, j in 0..i {
    @steps_of(@strays[i].owner) + [:key(@strays[i].name)]
      != @steps_of(@strays[j].owner) + [:key(@strays[j].name)]
  }
}
