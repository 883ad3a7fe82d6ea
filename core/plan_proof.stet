// Why a pairing of rows gives tables that are complete, and each other's inverse. None of this is
// compiled.
part of plan

spec fn RowPair.reverses(self, other: RowPair) -> Bool {
  @left == other.right
    and @right == other.left
    and @sources.size == other.sources.size
    and every at, source in @sources { source < other.sources.size and other.sources[source] == at }
}

spec fn are_reversed(back: [RowPair], there: [RowPair]) -> Bool {
  back.size == there.size and every at in 0..there.size {
    back[at].reverses(there[at]) and there[at].reverses(back[at])
  }
}

proof fn reversed_pairing(left: Expansion, right: Expansion, there: [RowPair], back: [RowPair]) {
  require is_pairing(left, right, there) and are_reversed(back, there)

  claim is_pairing(right, left, back)

  prove back.map(pair => pair.left) == there.map(pair => pair.right)
  prove back.map(pair => pair.right) == there.map(pair => pair.left)
  prove every at in 0..back.size { back[at].is_sound(right, left) }
}

// Whether the table has a route for each of the first `count` pairs, in order, and no others.
spec fn has_routes(
  routes: Map<List<Size>, Route>,
  source: Expansion,
  target: Expansion,
  pairs: [RowPair],
  count: Int,
) -> Bool {
  routes.size == count and count <= pairs.size and every at in 0..count {
    (pair, route) = (pairs[at], routes.value_at(at))
    routes.key_at(at) == source.term(pair.left).choices
      and route.from_row == pair.left
      and route.to_row == pair.right
      and route.choices == target.term(pair.right).choices
      and route.sources == pair.sources
  }
}

proof fn route_is_new(
  routes: Map<List<Size>, Route>,
  source: Expansion,
  target: Expansion,
  pairs: [RowPair],
  at: Int,
) {
  require is_pairing(source, target, pairs) and 0 <= at < pairs.size
  require has_routes(routes, source, target, pairs, at)

  claim pairs[at].left < source.rows.size and pairs[at].right < target.rows.size
  claim not routes.has(source.term(pairs[at].left).choices)

  lefts = pairs.map(pair => pair.left)
  prove every i in 0..at { routes.key_at(i) != source.term(pairs[at].left).choices } by {
    terms_differ(source.shape, min(lefts[i], lefts[at]), max(lefts[i], lefts[at]))
  }
}

proof fn routes_are_complete(
  routes: Map<List<Size>, Route>,
  source: Expansion,
  target: Expansion,
  pairs: [RowPair],
) {
  require is_pairing(source, target, pairs)
    and has_routes(routes, source, target, pairs, pairs.size)

  claim are_routes(routes, source, target) and is_complete(routes, source)

  (lefts, rights) = (pairs.map(pair => pair.left), pairs.map(pair => pair.right))
  prove every at in 0..pairs.size {
    lefts[at] < source.rows.size
      and rights[at] < target.rows.size
      and pairs[at].is_sound(source, target)
  }
}

proof fn routes_undo(
  left: Expansion,
  right: Expansion,
  pairs: [RowPair],
  reversed: [RowPair],
  there: Map<List<Size>, Route>,
  back: Map<List<Size>, Route>,
) {
  require are_reversed(reversed, pairs)
  require has_routes(there, left, right, pairs, pairs.size)
    and has_routes(back, right, left, reversed, pairs.size)

  claim undoes(back, there)

  prove every at in 0..pairs.size { back.position(there.value_at(at).choices) == at }
}

proof fn value_has_route(plan: Plan, value: Value) {
  require fits(plan.source.shape, value, :anything)

  spec parts = pieces(plan.source.shape, value)

  claim plan.routes.get(parts.choices) is some(route)
    and route.sources.size == parts.basics.size
    and (every source in route.sources { source < parts.basics.size })
    and plan.target.term(route.to_row).types.size == parts.basics.size
    and is_case(plan.target.shape, route.choices, plan.target.term(route.to_row).types)

  value_has_term(plan.source.shape, value)
  terms = terms_of(plan.source.shape)
  if terms.find_where(
    term => term.choices == parts.choices and term.types.size == parts.basics.size
  ) is some(row) {
    prove plan.routes.has(plan.source.term(row).choices)
    if plan.routes.get(parts.choices) is some(route) {
      term_is_case(plan.source.shape, row)
      term_is_case(plan.source.shape, route.from_row)
      term_is_case(plan.target.shape, route.to_row)
    }
  }
}

proof fn source_values(plan: Plan, value: Value) {
  claim if plan.accepts(value) { fits(plan.source.shape, value, :anything) }

  if plan.unfolded is some(types) {
    unfolded_values(types.meanings, plan.source.shape, types.source, value)
  } else {
    plain_values(plan.source.shape, value)
  }
}

// Each piece was of the type that its basic type means, and has kept that basic type.
proof fn target_values(plan: Plan, before: Value, after: Value) {
  spec from = plan.source.shape
  spec to = plan.target.shape

  require plan.accepts(before) and fits(to, after, :anything)
  require has_same_types(from, before, to, after)

  claim fits(plan.to_type(), after, :basic)

  if plan.unfolded is some(types) {
    unfolded_values(types.meanings, from, types.source, before)
    unfolded_values(types.meanings, to, types.target, after)
  } else {
    // The pieces were basic values, so they still are.
    plain_values(from, before)
    plain_values(to, after)
  }
}

proof fn types_are_kept(plan: Plan, before: Value, after: Value) {
  spec from = plan.source.shape
  spec to = plan.target.shape

  require fits(from, before, :anything) and fits(to, after, :anything)
  require is_rerouted(plan.routes, pieces(from, before), pieces(to, after))

  claim has_same_types(from, before, to, after)

  value_has_term(from, before)
  value_has_term(to, after)
  if plan.routes.get(pieces(from, before).choices) is some(route) {
    term_is_case(from, route.from_row)
    term_is_case(to, route.to_row)
    prove keeps_types(route.sources, types_in(from, before), types_in(to, after))
  }
}

// The links of a pair of rows, given their basic parts.
pub spec fn links_between(from: [PartId], to: [PartId], sources: [Size]) -> List<Link> {
  range_list(0, sources.size)
    .map(at => Link { left: from.get(sources[at]) else 0, right: to.get(at) else 0 })
}

spec fn Route.links(self, source: Expansion, target: Expansion) -> List<Link> {
  links_between(source.fields(@from_row), target.fields(@to_row), @sources)
}

pub spec fn links_of(left: Expansion, right: Expansion, pairs: [RowPair]) -> List<List<Link>> {
  pairs.map(pair => links_between(left.fields(pair.left), right.fields(pair.right), pair.sources))
}

proof fn reversed_is_steady(left: Expansion, right: Expansion, there: [RowPair], back: [RowPair]) {
  spec forward = links_of(left, right, there)
  spec backward = links_of(right, left, back)

  require are_reversed(back, there) and are_steady(forward)

  claim are_steady(backward)

  prove every at in 0..back.size {
    every i, link in backward[at] {
      forward[at][back[at].sources[i]] == Link { left: link.right, right: link.left }
    }
  }

  flipped_is_steady(forward, backward)
}

proof fn no_route_wanders(
  routes: Map<List<Size>, Route>,
  source: Expansion,
  target: Expansion,
  pairs: [RowPair],
) {
  spec links = links_of(source, target, pairs)

  require is_pairing(source, target, pairs) and are_steady(links)
  require has_routes(routes, source, target, pairs, pairs.size)

  claim not has_wanderer(routes, source, target)

  prove every at in 0..pairs.size { routes.value_at(at).links(source, target) == links[at] }
  prove every at in 0..pairs.size {
    every link: Link {
      if target.fields(pairs[at].right).has(link.right)
          and any own in links[at] { own.left == link.left and own.right != link.right } {
        splits(links[at], link)
      }
    }
  } by {
    straying_splits(source, target, pairs[at], link)
  }
}

// A field has one link in a pair, so if it goes elsewhere, another field fills the place.
proof fn straying_splits(source: Expansion, target: Expansion, pair: RowPair, link: Link) {
  spec links = links_between(source.fields(pair.left), target.fields(pair.right), pair.sources)

  require pair.is_sound(source, target)

  claim if target.fields(pair.right).has(link.right)
      and any own in links { own.left == link.left and own.right != link.right } {
    splits(links, link)
  }

  prove every at, place in target.fields(pair.right) { links[at].right == place }
}
