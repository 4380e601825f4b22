// Finds the sections that a key could move to, whether or not the document has them yet.

import ./locations { Location }
import ./outlines { NodeId, Outline }
import ./routes { Chart }
import ./schemas { Schema, SectionId }

// `distance` counts the steps up and then down the tree that lead here from the key's own section.
// `new_section` is the outermost of the sections on the way that the document lacks.
internal data Place {
  location: Location,
  section: SectionId,
  distance: Size,
  new_section: Location? = none,
}

internal type Finder {
  pub readonly schema: read Schema,
  pub readonly outline: read Outline,
  max_distance: Size,
  subsections: Map<SectionId, List<(Text, SectionId)>> = Map(),
  charts: Map<SectionId, Chart> = Map(),
}
  claim are_remembered_right(@schema, @subsections, @charts)

internal fn Finder.new(schema: Schema, outline: Outline, max_distance: Size) -> Finder {
  Finder { schema, outline, max_distance }
}

// Returns the places within reach of `start` whose sections are wanted.
internal fn Finder.near(edit self, start: NodeId, is_wanted: fn(SectionId) -> Bool) -> List<Place> {
  proved require every node in @outline.nodes {
    node.section is none or @schema.section_at(node.steps) == node.section
  }

  proved require @outline.is_linked()
  claim are_in(@schema, result)
  claim identical(@schema, old @schema) and identical(@outline, old @outline)

  var places = List<Place>()
  for (id, distance) in nodes_near(@outline, start, @max_distance) {
    invariant are_in(@schema, places)
    invariant are_remembered_right(@schema, @subsections, @charts)

    node = @outline.nodes[id]
    section = node.section else continue
    if is_wanted(section) {
      places.push(Place { location: @outline.location(id), section, distance })
    }

    if distance == @max_distance { continue }
    if not @subsections.has(section) { @subsections[section] = @schema.subsections(section) }
    for (name, wrapper) in @subsections[section] {
      invariant are_in(@schema, places)
      invariant are_remembered_right(@schema, @subsections, @charts)

      if node.value.get(name) is some(:object(_)) { continue }
      if not @charts.has(wrapper) {
        @charts[wrapper] = Chart(@schema, wrapper, @max_distance - 1)
      }

      chart = @charts[wrapper]
      ends = chart.ends(@max_distance - distance - 1, is_wanted)
      for route in chart.routes_to(ends, proof_only(@schema)) {
        invariant are_in(@schema, places)

        new_section = @outline.location(id).member(name)
        proof routes.route_continues(@schema, new_section.steps, wrapper, route.steps)
        places.push(Place {
          location: Location { steps: new_section.steps + route.steps },
          section: route.end,
          distance: distance + 1 + route.steps.size,
          new_section,
        })
      }
    }
  }

  places
}

// The search is at `node`, and mustn't go back to `came_from`.
type Visit { node: NodeId, came_from: NodeId?, distance: Size, has_left_item: Bool }

// Returns each node with its distance, nearest first. Once the way has led out of an item of a list
// or a map, it never leads into another: a slip doesn't carry a setting from one record to the
// next, and trying every pair of records would take quadratic time.
fn nodes_near(outline: Outline, start: NodeId, max_distance: Size) -> List<(NodeId, Size)> {
  var found = List<(NodeId, Size)>(), queue = Deque<Visit>()
  queue.push_back(Visit { node: start, came_from: none, distance: 0, has_left_item: false })
  while queue.pop_front() is some(visit) {
    found.push((visit.node, visit.distance))
    if visit.distance >= max_distance { continue }

    node = outline.nodes[visit.node]
    onward = Visit { ..visit, came_from: visit.node, distance: visit.distance + 1 }
    if node.link is some(link) and link.parent != visit.came_from {
      has_left_item = visit.has_left_item or link.is_item
      queue.push_back(Visit { ..onward, node: link.parent, has_left_item })
    }

    for child in node.members {
      if child != visit.came_from { queue.push_back(Visit { ..onward, node: child }) }
    }

    if visit.has_left_item { continue }
    for child in node.items { queue.push_back(Visit { ..onward, node: child }) }
  }

  found
}

// Whether the schema has each place's section at its location.
internal spec fn are_in(schema: Schema, places: [Place]) -> Bool {
  every place in places {
    schema.section_at(place.location.steps) == some(place.section)
  }
}

spec fn are_remembered_right(
  schema: Schema,
  subsections: Map<SectionId, List<(Text, SectionId)>>,
  charts: Map<SectionId, Chart>,
) -> Bool {
  (every start, chart in charts { chart.start == start and chart.is_of(schema) })
    and every outer, found in subsections {
      every each in found { schema.subsection(outer, each.0) == some(each.1) }
    }
}
