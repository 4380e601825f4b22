// Finds the sections that a key could move to, whether or not the document has them yet.

part proofs/places

import ./locations { Location, Step }
import ./outlines { NodeId, Outline }
import ./schemas { Schema, SectionId }

// `distance` counts the steps up and then down the tree that lead here from the key's own section.
// `new_section` is the outermost of the sections on the way that the document lacks.
internal data Place {
  location: Location,
  section: SectionId,
  distance: Size,
  new_section: Location? = none,
}

internal type Finder {
  pub readonly schema: read Schema,
  pub readonly outline: read Outline,
  max_distance: Size,
  wrappers: Map<SectionId, List<Wrapper>> = Map(),
}
  claim every section, found in @wrappers { start_in(@schema, section, found) }

// A section that the schema allows under `name`, and the ways into it and the sections within it.
type Wrapper { name: Text, routes: List<Route> }
type Route { steps: List<Step>, section: SectionId }

internal fn Finder.new(schema: Schema, outline: Outline, max_distance: Size) -> Finder {
  Finder { schema, outline, max_distance }
}

// Returns the places within reach of `start` that have one of the `wanted` sections.
internal fn Finder.near(edit self, start: NodeId, wanted: Set<SectionId>) -> List<Place> {
  proved require every node in @outline.nodes {
    node.section is none or @schema.section_at(node.steps) == node.section
  }

  proved require @outline.is_linked()
  claim are_in(@schema, result)
  claim identical(@schema, old @schema) and identical(@outline, old @outline)

  var places = List<Place>()
  for (id, distance) in nodes_near(@outline, start, @max_distance) {
    invariant are_in(@schema, places)
    invariant every section, found in @wrappers { start_in(@schema, section, found) }

    node = @outline.nodes[id]
    section = node.section else continue
    if wanted.has(section) {
      places.push(Place { location: @outline.location(id), section, distance })
    }

    if not @wrappers.has(section) {
      @wrappers[section] = wrappers_in(@schema, section, @max_distance)
    }

    for wrapper in @wrappers[section] {
      if node.value.get(wrapper.name) is some(:object(_)) { continue }
      for route in wrapper.routes {
        if distance + route.steps.size > @max_distance { break }
        if not wanted.has(route.section) { continue }

        base = @outline.location(id)
        proof route_continues(@schema, base.steps, section, route.steps)
        places.push(Place {
          location: Location { steps: base.steps + route.steps },
          section: route.section,
          distance: distance + route.steps.size,
          new_section: base.member(wrapper.name),
        })
      }
    }
  }

  places
}

fn wrappers_in(schema: Schema, section: SectionId, max_steps: Size) -> List<Wrapper> {
  claim start_in(schema, section, result)

  start: ProofOnly<SectionId> = proof_only(section)
  schema.subsections(section).map(((name, inner)) => {
    first = Route { steps: [:key(name)], section: inner }
    Wrapper { name, routes: shortest_routes(schema, start, first, max_steps) }
  })
}

// Returns `first` and the routes that continue it, shortest first. A longer route to a section
// that has been reached could only rank lower, and a recursive schema has endlessly many.
fn shortest_routes(
  schema: Schema,
  start: ProofOnly<SectionId>,
  first: Route,
  max_steps: Size,
) -> List<Route> {
  proved require section_after(schema, start, first.steps) == some(first.section)
  claim every route in result {
    section_after(schema, start, route.steps) == some(route.section)
  }

  var routes: List<Route> = [first], depths = Map.of_pairs([(first.section, first.steps.size)])
  var position = 0
  while routes.get(position) is some(route) and route.steps.size < max_steps {
    invariant every each in routes {
      section_after(schema, start, each.steps) == some(each.section)
    }

    steps = route.steps
    for (name, inner) in schema.subsections(route.section) {
      if depths.get_or_insert(inner, steps.size + 1) > steps.size {
        routes.push(Route { steps: steps + [:key(name)], section: inner })
      }
    }

    position += 1
  }

  routes
}

// The search is at `node`, and mustn't go back to `came_from`.
type Visit { node: NodeId, came_from: NodeId?, distance: Size, has_left_item: Bool }

// Returns each node with its distance, nearest first. Once the way has led out of an item of a list
// or a map, it never leads into another: a slip doesn't carry a setting from one record to the
// next, and trying every pair of records would take quadratic time.
fn nodes_near(outline: Outline, start: NodeId, max_distance: Size) -> List<(NodeId, Size)> {
  var found = List<(NodeId, Size)>(), queue = Deque<Visit>()
  queue.push_back(Visit { node: start, came_from: none, distance: 0, has_left_item: false })
  while queue.pop_front() is some(visit) {
    found.push((visit.node, visit.distance))
    if visit.distance >= max_distance { continue }

    node = outline.nodes[visit.node]
    onward = Visit { ..visit, came_from: visit.node, distance: visit.distance + 1 }
    if node.link is some(link) and link.parent != visit.came_from {
      has_left_item = visit.has_left_item or link.is_item
      queue.push_back(Visit { ..onward, node: link.parent, has_left_item })
    }

    for child in node.members {
      if child != visit.came_from { queue.push_back(Visit { ..onward, node: child }) }
    }

    if visit.has_left_item { continue }
    for child in node.items { queue.push_back(Visit { ..onward, node: child }) }
  }

  found
}

// Whether the schema has each place's section at its location.
internal spec fn are_in(schema: Schema, places: [Place]) -> Bool {
  every place in places {
    schema.section_at(place.location.steps) == some(place.section)
  }
}
