// Lays a document over its schema, which finds the unknown keys and the places they could move to.

import json { Tree }
import ./locations { Location, Step }
import ./schemas { Schema, SectionId, ShapeId }

// The objects and lists that the schema describes, and the unknown keys in the order written.
internal data Outline { nodes: List<Node> = [], strays: List<Stray> = [] }

internal type NodeId = index of Outline.nodes

internal data Node {
  link: Link?,
  value: read Tree,
  section: SectionId?,         // This is none for a list.
  members: List<NodeId> = [],  // The children that the schema names.
  items: List<NodeId> = [],    // The children of a list or a map, of which there can be any number.
}

// How a node hangs from its parent.
internal data Link { parent: NodeId, step: Step, is_item: Bool }

// An unknown key. Its value isn't looked into, since nothing says what it should hold.
internal data Stray { owner: NodeId, name: Str, value: read Tree }

// The walk keeps its own stack, so that no document is too deep for it.
type Pending = known(Link?, read Tree, ShapeId) | unknown(Stray)

internal fn Outline.new(schema: Schema, document: Tree) -> Outline {
  from document

  var outline = Outline {}
  var pending: List<Pending> = [:known(none, document, schema.root)]
  while pending.pop() is some(next) {
    match next {
      :unknown(stray) => outline.strays.push(stray)
      :known(link, value, shape) => {
        if value is :list(items) and schema.items_in(shape) is some(item_shape) {
          parent = outline.add(Node { link, value, section: none })
          for index, item in reverse items {
            pending.push(
              :known(Link { parent, step: :index(index), is_item: true }, item, item_shape)
            )
          }
        } else if value is :object(fields) and schema.section_in(shape) is some(id) {
          parent = outline.add(Node { link, value, section: id })
          section = schema.section(id)
          for position in reverse 0..fields.names.size {
            name = fields.names[position]
            member = fields.values[position]
            if section.shape_of(name) is some(member_shape) {
              is_item = not section.properties.has(name)
              pending.push(:known(Link { parent, step: :key(name), is_item }, member, member_shape))
            } else {
              pending.push(:unknown(Stray { owner: parent, name, value: member }))
            }
          }
        }
      }
    }
  }

  outline
}

fn Outline.add(edit self, take node: Node) -> NodeId {
  link = node.link
  @nodes.push(node)
  id = NodeId.at(@nodes, @nodes.size - 1)
  if link is some(Link { parent, is_item, .. }) {
    if is_item { @nodes[parent].items.push(id) } else { @nodes[parent].members.push(id) }
  }

  id
}

internal fn Outline.location(self, node: NodeId) -> Location {
  var steps = List<Step>(), current = node
  while @nodes[current].link is some(link) {
    steps.push(link.step)
    current = link.parent
  }

  steps.reverse()
  Location { steps }
}

internal fn Outline.stray_location(self, stray: Stray) -> Location {
  @location(stray.owner).member(stray.name)
}
