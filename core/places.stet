// Finds the sections of a document that a key could move to.

import ./locations { Location }
import ./outlines { NodeId, Outline }
import ./schemas { SectionId }

// `distance` counts the steps up and then down the tree that lead here from the key's own section.
internal data Place { location: Location, section: SectionId, distance: Size }

// Returns the places within `max_distance` of `start` that have one of the `wanted` sections.
internal fn near(
  outline: Outline,
  start: NodeId,
  wanted: Set<SectionId>,
  max_distance: Size,
) -> List<Place> {
  var places = List<Place>()
  for (id, distance) in nodes_near(outline, start, max_distance) {
    section = outline.nodes[id].section else continue
    if wanted.has(section) {
      places.push(Place { location: outline.location(id), section, distance })
    }
  }

  places
}

// The search is at `node`, and mustn't go back to `came_from`.
type Visit { node: NodeId, came_from: NodeId?, distance: Size, has_left_item: Bool }

// Returns each node with its distance, nearest first. Once the way has led out of an item of a list
// or a map, it never leads into another: a slip doesn't carry a setting from one record to the
// next, and trying every pair of records would take quadratic time.
fn nodes_near(outline: Outline, start: NodeId, max_distance: Size) -> List<(NodeId, Size)> {
  var found = List<(NodeId, Size)>(), queue = Deque<Visit>()
  queue.push_back(Visit { node: start, came_from: none, distance: 0, has_left_item: false })
  while queue.pop_front() is some(visit) {
    found.push((visit.node, visit.distance))
    if visit.distance >= max_distance { continue }

    node = outline.nodes[visit.node]
    onward = Visit { ..visit, came_from: visit.node, distance: visit.distance + 1 }
    if node.link is some(link) and link.parent != visit.came_from {
      has_left_item = visit.has_left_item or link.is_item
      queue.push_back(Visit { ..onward, node: link.parent, has_left_item })
    }

    for child in node.members {
      if child != visit.came_from { queue.push_back(Visit { ..onward, node: child }) }
    }

    if visit.has_left_item { continue }
    for child in node.items { queue.push_back(Visit { ..onward, node: child }) }
  }

  found
}
