// Conversion plans, which have a rule for each case of the source type.
part plan_proof

import ./choices_spec { is_case, term_is_case, terms_differ, value_has_term }
import ./expansion { Case, Expansion }
import ./flat { Flat, Misfit, put_together, take_apart }
import ./flat_spec {
  Pieces, fits, has_same_types, is_same, no_pieces, pieces, pieces_decide, types_in,
}
import ./groups { Side }
import ./links { Link }
import ./naming { Naming }
import ./outline { PartId }
import ./shape { Place, Shape, place_text }
import ./stand_ins { Folded, Meanings }
import ./stand_ins_spec { is_folded, plain_values, unfolded_values }
import ./terms { terms_of }
import ./twins { has_twins }
import ./value { Value }
import ./wandering { are_steady, flipped_is_steady, splits }

// A left row and the right row that it's paired with. `sources` has an item for each basic value on
// the right, which is the position of its counterpart among those on the left.
pub data RowPair { left: Size, right: Size, sources: List<Size> }

// Which basic part of the left row goes to which of the right.
pub fn RowPair.links(self, left: Expansion, right: Expansion) -> List<Link> {
  proved require @left < left.rows.size and @right < right.rows.size and @is_sound(left, right)
  claim result == links_between(left.fields(@left), right.fields(@right), @sources)
  claim every link in result {
    link.left < left.outline.parts.size and link.right < right.outline.parts.size
  }

  (from, to) = (left.basics(@left), right.basics(@right))
  List.filled_by(to.size, at => Link { left: from[@sources[at]], right: to[at] })
}

// What becomes of the values in one row of the source type.
data Route { from_row: Size, to_row: Size, choices: List<Size>, sources: List<Size> }

// Converts the values of one type to another.
pub type Plan {
  source: Frozen<Expansion>,
  target: Frozen<Expansion>,
  routes: Map<List<Size>, Route>,  // The key is the choices that the source value makes.
  unfolded: Unfolded? = none,
}
  // Every case has a route, which ends in a case and keeps each value's basic type.
  claim are_routes(@routes, @source, @target) and is_complete(@routes, @source)
  // Each of those types means the same on both sides, so a kept field goes to an alike one.
  claim if @unfolded is some(types) {
    is_folded(types.meanings, @source.shape, types.source)
      and is_folded(types.meanings, @target.shape, types.target)
  }

// The types as they were written, if a plan's own have stand-ins for kept fields.
data Unfolded { source: Frozen<Shape>, target: ProofOnly<Shape>, meanings: ProofOnly<Meanings> }

// The type that the plan converts from.
spec fn Plan.from_type(self) -> Shape {
  if @unfolded is some(types) { types.source } else { @source.shape }
}

spec fn Plan.to_type(self) -> Shape {
  if @unfolded is some(types) { types.target } else { @target.shape }
}

spec fn are_routes(routes: Map<List<Size>, Route>, source: Expansion, target: Expansion) -> Bool {
  every choices, route in routes {
    route.from_row < source.rows.size
      and route.to_row < target.rows.size
      and choices == source.term(route.from_row).choices
      and route.choices == target.term(route.to_row).choices
      and keeps_types(
        route.sources,
        source.term(route.from_row).types,
        target.term(route.to_row).types,
      )
  }
}

spec fn is_complete(routes: Map<List<Size>, Route>, source: Expansion) -> Bool {
  every row in 0..source.rows.size { routes.has(source.term(row).choices) }
}

// Whether each field is filled from one of its own type, and there are as many on each side.
pub spec fn keeps_types(sources: [Size], from: [Text], to: [Text]) -> Bool {
  sources.size == from.size
    and sources.size == to.size
    and every at, source in sources { source < from.size and from[source] == to[at] }
}

// Whether a list has each number below `count` once, and nothing else.
pub spec fn is_shuffle(numbers: [Size], count: Int) -> Bool {
  numbers.size == count
    and (every j, number in numbers {
      number < count and every i in 0..j { numbers[i] != number }
    })
    and every number in 0..count {
      any each in numbers { each == number }
    }
}

// Whether a pair uses each basic value of its two rows once.
pub spec fn RowPair.is_sound(self, left: Expansion, right: Expansion) -> Bool {
  is_shuffle(@sources, @sources.size)
    and keeps_types(@sources, left.term(@left).types, right.term(@right).types)
}

// Whether the pairs use every row of each side once.
pub spec fn is_pairing(left: Expansion, right: Expansion, pairs: [RowPair]) -> Bool {
  is_shuffle(pairs.map(pair => pair.left), left.rows.size)
    and is_shuffle(pairs.map(pair => pair.right), right.rows.size)
    and every pair in pairs { pair.is_sound(left, right) }
}

// `forward` converts from the left type to the right, and `backward` undoes it.
pub type Plans { pub readonly forward: Plan, pub readonly backward: Plan }
  claim @backward.reverses(@forward) and @forward.reverses(@backward)

// Whether that's how names were compared, which says what counts as a twin.
pub spec fn have_naming(plans: Plans, naming: Naming) -> Bool {
  plans.forward.has_naming(naming) and plans.backward.has_naming(naming)
}

spec fn Plan.reverses(self, other: Plan) -> Bool {
  identical(@source.shape, other.target.shape)
    and identical(@target.shape, other.source.shape)
    and @goes(other.to_type(), other.from_type())
    and undoes(@routes, other.routes)
}

pub spec fn Plan.goes(self, from: Shape, to: Shape) -> Bool {
  identical(@from_type(), from) and identical(@to_type(), to)
}

pub spec fn Plan.is_plain(self) -> Bool { @unfolded is none }

spec fn Plan.has_naming(self, naming: Naming) -> Bool {
  @source.outline.has_naming(naming) and @target.outline.has_naming(naming)
}

// Whether names leave a choice between two fields or two cases of the type that it converts from.
pub spec fn Plan.has_twins(self) -> Bool { has_twins(@source, @target.outline) }

// Whether a basic field goes to some place by one route, but goes elsewhere by another that has
// both that field and that place.
pub spec fn Plan.has_wanderer(self) -> Bool { has_wanderer(@routes, @source, @target) }

spec fn has_wanderer(routes: Map<List<Size>, Route>, source: Expansion, target: Expansion) -> Bool {
  any _, one in routes {
    any _, other in routes {
      any link in one.links(source, target) {
        target.fields(other.to_row).has(link.right) and any own in other.links(source, target) {
          own.left == link.left and own.right != link.right
        }
      }
    }
  }
}

// Whether a value is of the type that the plan converts from.
pub spec fn Plan.accepts(self, value: Value) -> Bool { fits(@from_type(), value, :basic) }

pub fn plans_for(take left: Expansion, take right: Expansion, pairs: [RowPair]) -> Plans {
  proved require is_pairing(left, right, pairs)
  claim result.forward.goes(old left.shape, old right.shape) and result.forward.is_plain()
  claim every naming: Naming {
    if (old left).outline.has_naming(naming) and (old right).outline.has_naming(naming) {
      have_naming(result, naming)
    }
  }

  claim result.forward.has_twins() == has_twins(old left, old right.outline)
  claim result.backward.has_twins() == has_twins(old right, old left.outline)
  claim if are_steady(links_of(old left, old right, pairs)) {
    not result.forward.has_wanderer() and not result.backward.has_wanderer()
  }

  claim never panics

  reversed = pairs.map(pair => pair.reversed())
  proof reversed_pairing(left, right, pairs, reversed)
  (there, back) = (routes_for(left, right, pairs), routes_for(right, left, reversed))
  proof routes_undo(left, right, pairs, reversed, there, back)
  proof routes_undo(right, left, reversed, pairs, back, there)

  // The links back are the same links flipped, so one search covers both directions.
  proof if are_steady(links_of(left, right, pairs)) {
    reversed_is_steady(left, right, pairs, reversed)
    no_route_wanders(there, left, right, pairs)
    no_route_wanders(back, right, left, reversed)
  }

  // These checks are proved to pass, and cost little.
  if there.size != left.rows.size or back.size != right.rows.size { panic("a case has no rule") }
  if not undoes(back, there) or not undoes(there, back) { panic("the plans aren't inverses") }

  (source, target) = (Frozen.of(left), Frozen.of(right))
  Plans {
    forward: Plan { source, target, routes: there },
    backward: Plan { source: target, target: source, routes: back },
  }
}

// Turns plans between two folded types into plans between the types as they were written.
pub fn unfold_plans(take plans: Plans, left: Shape, right: Shape, folded: Folded) -> Plans {
  proved require plans.forward.is_plain() and plans.forward.goes(folded.left, folded.right)
  proved require is_folded(folded.meanings, folded.left, left)
    and is_folded(folded.meanings, folded.right, right)
  claim result.forward.goes(left, right)
  claim every naming: Naming {
    have_naming(result, naming) == have_naming(old plans, naming)
  }

  claim result.forward.has_twins() == (old plans).forward.has_twins()
    and result.backward.has_twins() == (old plans).backward.has_twins()
  claim result.forward.has_wanderer() == (old plans).forward.has_wanderer()
    and result.backward.has_wanderer() == (old plans).backward.has_wanderer()

  Plans {
    forward: (take plans.forward).unfold(left, right, folded.meanings),
    backward: (take plans.backward).unfold(right, left, folded.meanings),
  }
}

fn Plan.unfold(take self, source: Shape, target: Shape, meanings: Meanings) -> Plan {
  proved require is_folded(meanings, @source.shape, source)
    and is_folded(meanings, @target.shape, target)

  unfolded = Unfolded {
    source: Frozen.of(source),
    target: proof_only(target),
    meanings: proof_only(meanings),
  }

  Plan { ..self, unfolded }
}

fn routes_for(source: Expansion, target: Expansion, pairs: [RowPair]) -> Map<List<Size>, Route> {
  proved require is_pairing(source, target, pairs)
  claim has_routes(result, source, target, pairs, pairs.size)
  claim are_routes(result, source, target) and is_complete(result, source)

  var routes = Map<List<Size>, Route>()
  for at, pair in pairs {
    // No route replaces an earlier one, since no two rows make the same choices.
    invariant has_routes(routes, source, target, pairs, at)

    proof route_is_new(routes, source, target, pairs, at)
    routes[source.choices(pair.left)] = Route {
      from_row: pair.left,
      to_row: pair.right,
      choices: target.choices(pair.right),
      sources: pair.sources,
    }
  }

  proof routes_are_complete(routes, source, target, pairs)
  routes
}

fn RowPair.reversed(self) -> RowPair {
  proved require is_shuffle(@sources, @sources.size)
  claim result.reverses(self) and @reverses(result)

  var sources = List.filled(@sources.size, Size(0))
  for to, from in @sources { sources[from] = to }

  RowPair { left: @right, right: @left, sources }
}

// Whether each route there has a route back, which restores its choices and every basic value.
fn undoes(back: Map<List<Size>, Route>, there: Map<List<Size>, Route>) -> Bool {
  every choices, route in there {
    back.get(route.choices) is some(way_back)
      and way_back.choices == choices
      and way_back.sources.size == route.sources.size
      and every at, source in way_back.sources { route.sources.get(source) == at }
  }
}

// Converts a value, or fails if it isn't a value of the source type.
pub fn Plan.convert(self, value: Value) -> Value fails Misfit {
  claim succeeds == @accepts(value)
  claim if succeeds { fits(@to_type(), result, :basic) }

  // Each basic value or kept field arrives unchanged, in a field of its own type.
  claim if succeeds { has_same_types(@source.shape, value, @target.shape, result) }
  claim if succeeds {
    is_rerouted(@routes, pieces(@source.shape, value), pieces(@target.shape, result))
  }

  // So it finds a route for every value that fits.
  claim never panics except ["deep recursion"]

  proof source_values(self, value)

  // A stand-in takes anything, so what's in a kept field is checked against the written type.
  if @unfolded is some(types) { _ = take_apart(types.source, value, :basic) }
  flat = take_apart(@source.shape, value, if @unfolded is none { :basic } else { :anything })
  proof value_has_route(self, value)
  converted = put_together(@target.shape, reroute(@routes, flat))
  proof types_are_kept(self, value, converted)
  proof target_values(self, value, converted)
  converted
}

fn reroute(routes: Map<List<Size>, Route>, flat: Flat) -> Flat {
  claim is_rerouted(routes, flat.pieces(), result.pieces())

  route = routes.get(flat.choices) else panic("every case has a route")
  if route.sources.size != flat.basics.size { panic("a route moves every basic value") }
  Flat { choices: route.choices, basics: route.sources.map(source => flat.basics[source]) }
}

spec fn is_rerouted(routes: Map<List<Size>, Route>, before: Pieces, after: Pieces) -> Bool {
  routes.get(before.choices) is some(route)
    and after.choices == route.choices
    and before.basics.size == route.sources.size
    and after.basics.size == route.sources.size
    and every at, source in route.sources {
      source < before.basics.size and identical(before.basics[source], after.basics[at])
    }
}

// Converting there and back gives the original value, starting from either side. This function is
// only here to be proved.
pub fn there_and_back(plans: Plans, start: Side, value: Value) -> Value fails Misfit {
  claim succeeds == match start {
    :left => plans.forward.accepts(value)
    :right => plans.backward.accepts(value)
  }

  claim if succeeds { is_same(result, value) }
  claim never panics except ["deep recursion"]

  (there, back) = match start {
    :left => (plans.forward, plans.backward)
    :right => (plans.backward, plans.forward)
  }

  converted = there.convert(value)
  restored = back.convert(converted)
  proof source_values(there, value)
  proof source_values(there, restored)
  spec shape = there.source.shape
  proof rerouted_back(
    there.routes,
    back.routes,
    pieces(shape, value),
    pieces(there.target.shape, converted),
    pieces(shape, restored),
  )
  proof pieces_decide(shape, restored, value, no_pieces(), no_pieces())
  restored
}

proof fn rerouted_back(
  there: Map<List<Size>, Route>,
  back: Map<List<Size>, Route>,
  first: Pieces,
  middle: Pieces,
  last: Pieces,
) {
  require undoes(back, there)
    and is_rerouted(there, first, middle)
    and is_rerouted(back, middle, last)

  claim identical(last, first)
}

// A value in the case `from` becomes one in the case `to`, whose fields `moves` fills.
pub data Rule { from: Case, to: Case, moves: List<Move> }

pub data Move { from: Place, to: Place }

pub Rule is Shown {
  fn text(self) -> Text {
    var text = "{choices_text(@from)} => {choices_text(@to)}"
    for move in @moves {
      text.add("\n  {place_text(move.from)} -> {place_text(move.to)}")
    }

    text
  }
}

fn choices_text(case: Case) -> Text {
  "[{case.choices.map(choice => place_text(choice)).join(", ")}]"
}

// The plan as data, to review or to generate code from. Each value meets exactly one rule.
pub fn Plan.rules(self) -> List<Rule> {
  @routes.map((_, route) => {
    (from, to) = (@source.case(route.from_row), @target.case(route.to_row))
    var moves = List<Move>()
    for at, source in route.sources {
      moves.push(Move { from: from.fields[source].place, to: to.fields[at].place })
    }

    Rule { from, to, moves }
  })
}
