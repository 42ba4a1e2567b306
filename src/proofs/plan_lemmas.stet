// What the proofs about a plan need, mainly to follow the search for a lot's sources.
part of plan

// Whether the map leads from each name to its position in `names`, and has nothing else.
spec fn Plan.is_indexed_by(self, positions: Map<Text, Size>) -> Bool {
  (every name, at in positions { at < @names().size and @names()[at] == name })
    and every at, name in @names() { positions.get(name) == at }
}

// Whether every source of the inner lot is in the outer one.
spec fn Plan.is_inside(self, inner: Str, outer: Str) -> Bool {
  every source: Source {
    if @has_in_lot(inner, source) { @has_in_lot(outer, source) }
  }
}

// Whether each lot that's been seen is among the sources, and each mix's parts are seen or pending.
spec fn Plan.is_explored(self, seen: Set<Text>, pending: [Text], sources: [Source]) -> Bool {
  (every lot in @lots {
    if seen.has(lot.name) { sources.has(lot) }
  })
    and every mix in @mixes {
      if seen.has(mix.name) {
        every part in mix.of { seen.has(part) or pending.has(part) }
      }
    }
}

// A lot that isn't a mix has one source.
proof fn lot_has_only_itself(plan: Plan, source: Source, other: Source) {
  require plan.has_distinct_names() and plan.lots.has(source)
  claim plan.has_in_lot(source.name, other) == (other == source)
}

// A source is in a mix exactly when it's in one of the parts, with one less level of nesting.
proof fn mix_has_what_its_parts_have(plan: Plan, mix: Mix, source: Source) {
  require plan.has_distinct_names() and plan.mixes.has(mix)
  claim plan.has_in_lot(mix.name, source) == any part in mix.of { plan.has_in_lot(part, source) }

  prove every nesting: Nesting {
    if any part in mix.of { plan.has_within(part, source, nesting) } {
      plan.has_in_lot(mix.name, source)
    }
  } by {
    prove plan.has_within(mix.name, source, Nesting { depth: max(nesting.depth, 0) + 1 })
  }
}

proof fn parts_are_inside(plan: Plan, mix: Mix) {
  require plan.has_distinct_names() and plan.mixes.has(mix)
  claim every part in mix.of { plan.is_inside(part, mix.name) }

  prove every source: Source {
    plan.has_in_lot(mix.name, source) == any part in mix.of { plan.has_in_lot(part, source) }
  } by {
    mix_has_what_its_parts_have(plan, mix, source)
  }
}

// Once nothing is pending, the search has every source of each name that it saw, at any depth.
proof fn no_source_is_missed(
  plan: Plan,
  seen: Set<Text>,
  sources: [Source],
  name: Str,
  source: Source,
  nesting: Nesting,
) {
  require plan.is_explored(seen, [], sources)
  claim if seen.has(name) and plan.has_within(name, source, nesting) { sources.has(source) }

  decreases max(nesting.depth, 0)

  if nesting.depth > 0 {
    inner = Nesting { depth: nesting.depth - 1 }
    prove every part: Text {
      if seen.has(part) and plan.has_within(part, source, inner) { sources.has(source) }
    } by {
      no_source_is_missed(plan, seen, sources, part, source, inner)
    }
  }
}
