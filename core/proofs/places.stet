// Shows that a route into a missing section leads where it says.

part of places

// Whether each route leads from `start` to its section.
spec fn start_in(schema: Schema, start: SectionId, wrappers: [Wrapper]) -> Bool {
  every wrapper in wrappers {
    every route in wrapper.routes {
      section_after(schema, start, route.steps) == some(route.section)
    }
  }
}

spec fn section_after(schema: Schema, start: SectionId, steps: [Step]) -> SectionId? {
  decreases steps.size

  last = steps.last() else return some(start)
  :key(name) = last else return none
  outer = section_after(schema, start, steps[..steps.size - 1]) else return none
  schema.subsection(outer, name)
}

proof fn route_continues(schema: Schema, base: [Step], start: SectionId, steps: [Step]) {
  require schema.section_at(base) == some(start)
  decreases steps.size
  claim if section_after(schema, start, steps) is some(end) {
    schema.section_at(base + steps) == some(end)
  }

  if steps.size > 0 {
    route_continues(schema, base, start, steps[..steps.size - 1])
  }
}
