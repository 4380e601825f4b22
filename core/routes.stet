// Finds the shortest routes from a missing section to the sections within it. A longer route could
// only rank lower, and a recursive schema has endlessly many.

import ./locations { Step }
import ./schemas { Schema, SectionId }

// Shared definitions can make even the shortest routes exponentially many. So a chart only has the
// last steps into each section, nearest first, and routes are only spelled out when they're wanted.
internal type Chart { pub readonly start: SectionId, arrivals: Map<SectionId, Arrival> }

type Arrival { depth: Size, entrances: List<Entrance> = [] }

// `position` says which of the subsections of `outer` this is.
type Entrance { outer: SectionId, name: Text, position: Size }

internal data Route {
  start: SectionId,
  end: SectionId,
  steps: List<Step> = [],
  positions: List<Size> = [],
}

internal fn Chart.new(schema: Schema, start: SectionId, max_steps: Int) -> Chart {
  claim result.start == start and result.is_of(schema)

  var arrivals = Map<SectionId, Arrival>(), queue = Deque<(SectionId, Size)>()
  var definition_depths = Map<SectionId, Int>()
  arrivals[start] = Arrival { depth: 0 }
  definition_depths[schema.section(start).definition] = 0
  queue.push_back((start, 0))
  while queue.pop_front() is some((outer, depth)) and depth < max_steps {
    invariant are_of(schema, arrivals)

    for position, (name, inner) in schema.subsections(outer) {
      invariant are_of(schema, arrivals)

      definition = schema.section(inner).definition
      if definition_depths.get_or_insert(definition, depth + 1) <= depth { continue }
      if not arrivals.has(inner) { queue.push_back((inner, depth + 1)) }
      edit arrival = arrivals.get_or_insert(inner, Arrival { depth: depth + 1 })
      arrival.entrances.push(Entrance { outer, name, position })
    }
  }

  Chart { start, arrivals }
}

// Returns the sections that are wanted and at most `max_steps` away.
internal fn Chart.ends(self, max_steps: Int, is_wanted: fn(SectionId) -> Bool) -> List<SectionId> {
  var found = List<SectionId>()
  for section, arrival in @arrivals {
    if arrival.depth > max_steps { break }
    if is_wanted(section) { found.push(section) }
  }

  found
}

// Returns the routes to some of the chart's sections, shortest first, and then in the schema's
// order.
internal fn Chart.routes_to(self, ends: [SectionId], schema: ProofOnly<Schema>) -> List<Route> {
  proved require @is_of(schema)
  claim every route in result { route.start == @start and route.is_in(schema) }

  // Each route is traced back from its end.
  var partial = ends.map(end => Route { start: end, end }), found = List<Route>()
  while partial.pop() is some(route) {
    invariant every each in partial { each.is_in(schema) }

    for entrance in @arrivals[route.start].entrances {
      partial.push(Route {
        start: entrance.outer,
        end: route.end,
        steps: [:key(entrance.name)] + route.steps,
        positions: [entrance.position] + route.positions,
      })
    }

    if route.start == @start { found.push(route) }
  }

  found.sort_by(route => (route.steps.size, route.positions[..]))
  found
}

internal spec fn Chart.is_of(self, schema: Schema) -> Bool { are_of(schema, @arrivals) }

// Whether each entrance leads to its section.
spec fn are_of(schema: Schema, arrivals: Map<SectionId, Arrival>) -> Bool {
  every section, arrival in arrivals {
    every each in arrival.entrances { schema.subsection(each.outer, each.name) == some(section) }
  }
}

internal spec fn Route.is_in(self, schema: Schema) -> Bool {
  section_after(schema, @start, @steps) == some(@end)
}

internal spec fn section_after(schema: Schema, start: SectionId, steps: [Step]) -> SectionId? {
  decreases steps.size

  first = steps.first() else return some(start)
  :key(name) = first else return none
  inner = schema.subsection(start, name) else return none
  section_after(schema, inner, steps[1..])
}

internal proof fn route_continues(schema: Schema, base: [Step], start: SectionId, steps: [Step]) {
  require schema.section_at(base) == some(start)
  decreases steps.size
  claim if section_after(schema, start, steps) is some(end) {
    schema.section_at(base + steps) == some(end)
  }

  if steps.first() is some(:key(name)) and schema.subsection(start, name) is some(inner) {
    route_continues(schema, base + [steps[0]], inner, steps[1..])
  }
}
