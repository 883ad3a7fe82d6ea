// README.md's rules for pairing fields by name, written out slowly, and tried on random records.
import shapes { Place, Shape, compare }
import ./helpers/maker { Maker, any_of }

// Fields that are still candidates for each other.
data Pool { left: List<Place>, right: List<Place> }

type Clue = whole_place | names_in_place | own_name

fn facts(clue: Clue, place: Place) -> List<Text> {
  match clue {
    :whole_place => [place.join(".")]
    // The second `a` in a place is the fact "a 2".
    :names_in_place => List.filled_by(place.size, at => {
      "{place[at]} {place[..at + 1].count(name => name == place[at])}"
    })
    :own_name => copy place.last_items(1)
  }
}

// The facts about a field that fields on both sides have, and that don't hold for a whole side.
fn telling_facts(clue: Clue, pool: Pool, place: Place) -> List<Text> {
  telling = facts(clue, place).filter(fact => [pool.left, pool.right].all(side => {
    0 < side.count(each => facts(clue, each).has(fact)) < side.size
  }))

  telling.sorted()
}

// The fields that agree with this one.
fn kin(clue: Clue, pool: Pool, place: Place) -> Pool {
  known = telling_facts(clue, pool, place)
  Pool {
    left: pool.left.filter(each => telling_facts(clue, pool, each) == known),
    right: pool.right.filter(each => telling_facts(clue, pool, each) == known),
  }
}

fn settle(clue: Clue, pool: Pool, shared: [Text]) -> List<Pool> {
  if clue is :own_name and not all_have_namesakes(pool) { return [pool] }
  var found = List<Pool>()
  for place in pool.left {
    agreed = kin(clue, pool, place)
    if not telling_facts(clue, pool, place).is_empty() and agreed.left.size == agreed.right.size {
      found.push_unique(agreed)
    }
  }

  pools = with_rest(found, pool)
  if clue is :whole_place or not pools.any(each => changes_groups(each, pool, shared)) {
    return pools
  }

  if clue is :own_name { return [pool] }
  with_rest(
    found.filter(each => not (changes_groups(each, pool, shared) or is_renamed(each))),
    pool,
  )
}

fn with_rest(found: [Pool], whole: Pool) -> List<Pool> {
  rest = Pool {
    left: whole.left.filter(place => not found.any(each => each.left.has(place))),
    right: whole.right.filter(place => not found.any(each => each.right.has(place))),
  }

  if rest.left.is_empty() { copy found } else { found + [rest] }
}

fn is_renamed(pool: Pool) -> Bool {
  pool.left.any(place => namesakes(pool.right, place).is_empty())
    or pool.right.any(place => namesakes(pool.left, place).is_empty())
}

// A name that a whole side has tells nothing, so it needs no namesake.
fn all_have_namesakes(pool: Pool) -> Bool {
  (pool.left + pool.right).all(place => {
    (left, right) = (namesakes(pool.left, place).size, namesakes(pool.right, place).size)
    (left > 0 and right > 0) or left == pool.left.size or right == pool.right.size
  })
}

fn namesakes(places: [Place], place: Place) -> List<Place> {
  places.filter(each => each.last() == place.last())
}

fn changes_groups(pool: Pool, whole: Pool, shared: [Text]) -> Bool {
  pool.left.any(place => {
    before = groups_of(place, pool.left, whole.left, shared)
    after = groups_of(place, pool.right, whole.right, shared)
    before.any(name => not after.has(name)) and after.any(name => not before.has(name))
  })
}

// The shared groups that a field's namesakes are in. One that's true of every candidate says
// nothing.
fn groups_of(place: Place, places: [Place], candidates: [Place], shared: [Text]) -> List<Text> {
  shared.filter(name => {
    name != place.last()
      and namesakes(places, place).any(each => each.has(name))
      and not candidates.all(each => each.last() == place.last() and each.has(name))
  })
}

// The ties that the rules leave, or if there are none, the pairs.
fn expected(left: [Place], right: [Place]) -> List<Text> {
  shared = left.flat_map(place => copy place).filter(name => right.any(place => place.has(name)))
  var pools: List<Pool> = [Pool { left, right }]
  for clue in Clue.all { pools = pools.flat_map(pool => settle(clue, pool, shared)) }
  ties = pools.filter(pool => pool.left.size > 1)
  (if ties.is_empty() { pools } else { ties })
    .map(pool => pool_text(pool.left, pool.right))
    .sorted()
}

fn pool_text(left: [Place], right: [Place]) -> Text { "{left.sorted()} {right.sorted()}" }

fn actual(left: [Place], right: [Place]) -> List<Text> {
  lines = match compare(fields_at(left), fields_at(right)) {
    :same(plans) => plans.forward.rules()[0].moves.map(move => pool_text([move.from], [move.to]))
    :ambiguous(ties) => ties.map(tie => {
      if tie is :fields(from, to) { pool_text(from, to) } else { "{tie}" }
    })
    else => panic("they have as many fields of one type")
  }

  lines.sorted()
}

// A record with a field of type T at each of these places.
fn fields_at(places: [Place]) -> Shape {
  if places[0].is_empty() { return :basic("T") }
  var fields = Map<Text, Shape>()
  for place in places {
    inside = places.filter(each => each[0] == place[0]).map(each => copy each[1..])
    fields[place[0]] = fields_at(inside)
  }

  :record(fields)
}

// Each place has up to two groups, and then a field. The name c can be either.
fn random_places(edit maker: Maker, count: Int) -> List<Place> {
  var places = List<Place>()
  while places.size < count {
    var place: Place = []
    for _ in 0..maker.below(3) { place.push(any_of(edit maker, ["a", "b", "c"])) }
    place.push(any_of(edit maker, ["c", "x", "y", "z"]))
    is_taken = places.any(each => each.first_items(place.size) == place.first_items(each.size))
    if not is_taken { places.push(place) }
  }

  places
}

test "fields are paired just as the README's rules say" (seed: u64) {
  var maker = Maker(seed)
  for _ in 0..20 {
    count = 2 + maker.below(3)
    (left, right) = (random_places(edit maker, count), random_places(edit maker, count))
    expect actual(left, right) == expected(left, right)
  }
}
