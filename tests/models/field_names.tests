// A slow and obvious account of README.md's rules for pairing fields by name. It calls nothing of
// the package's.
import shapes { Place }

// Fields that are still candidates for each other.
data Pool { left: List<Place>, right: List<Place> }

type Clue = whole_place | names_in_place | own_name

fn facts(clue: Clue, place: Place) -> List<Text> {
  match clue {
    :whole_place => [place.join(".")]
    // The second `a` in a place is the fact "a 2".
    :names_in_place => List.filled_by(place.size, at => {
      "{place[at]} {place[..at + 1].count(name => name == place[at])}"
    })
    :own_name => copy place.last_items(1)
  }
}

// The facts about a field that fields on both sides have, and that don't hold for a whole side.
fn telling_facts(clue: Clue, pool: Pool, place: Place) -> List<Text> {
  telling = facts(clue, place).filter(fact => [pool.left, pool.right].all(side => {
    0 < side.count(each => facts(clue, each).has(fact)) < side.size
  }))

  telling.sorted()
}

// The fields that agree with this one.
fn kin(clue: Clue, pool: Pool, place: Place) -> Pool {
  known = telling_facts(clue, pool, place)
  Pool {
    left: pool.left.filter(each => telling_facts(clue, pool, each) == known),
    right: pool.right.filter(each => telling_facts(clue, pool, each) == known),
  }
}

fn settle(clue: Clue, pool: Pool, shared: [Text]) -> List<Pool> {
  if clue is :own_name and not all_have_namesakes(pool) { return [pool] }
  var found = List<Pool>()
  for place in pool.left {
    agreed = kin(clue, pool, place)
    if not telling_facts(clue, pool, place).is_empty() and agreed.left.size == agreed.right.size {
      found.push_unique(agreed)
    }
  }

  pools = with_rest(found, pool)
  if clue is :whole_place or not pools.any(each => changes_groups(each, pool, shared)) {
    return pools
  }

  if clue is :own_name { return [pool] }
  with_rest(
    found.filter(each => not (changes_groups(each, pool, shared) or is_renamed(each))),
    pool,
  )
}

fn with_rest(found: [Pool], whole: Pool) -> List<Pool> {
  rest = Pool {
    left: whole.left.filter(place => not found.any(each => each.left.has(place))),
    right: whole.right.filter(place => not found.any(each => each.right.has(place))),
  }

  if rest.left.is_empty() { copy found } else { found + [rest] }
}

fn is_renamed(pool: Pool) -> Bool {
  pool.left.any(place => namesakes(pool.right, place).is_empty())
    or pool.right.any(place => namesakes(pool.left, place).is_empty())
}

// A name that a whole side has tells nothing, so it needs no namesake.
fn all_have_namesakes(pool: Pool) -> Bool {
  (pool.left + pool.right).all(place => {
    (left, right) = (namesakes(pool.left, place).size, namesakes(pool.right, place).size)
    (left > 0 and right > 0) or left == pool.left.size or right == pool.right.size
  })
}

fn namesakes(places: [Place], place: Place) -> List<Place> {
  places.filter(each => each.last() == place.last())
}

fn changes_groups(pool: Pool, whole: Pool, shared: [Text]) -> Bool {
  pool.left.any(place => {
    before = groups_of(place, pool.left, whole.left, shared)
    after = groups_of(place, pool.right, whole.right, shared)
    before.any(name => not after.has(name)) and after.any(name => not before.has(name))
  })
}

// The shared groups that a field's namesakes are in. One that's true of every candidate says
// nothing.
fn groups_of(place: Place, places: [Place], candidates: [Place], shared: [Text]) -> List<Text> {
  shared.filter(name => {
    name != place.last()
      and namesakes(places, place).any(each => each.has(name))
      and not candidates.all(each => each.last() == place.last() and each.has(name))
  })
}

// The ties that the rules leave, or if there are none, the pairs.
pub fn expected_pools(left: [Place], right: [Place]) -> List<Text> {
  shared = left.flat_map(place => copy place).filter(name => right.any(place => place.has(name)))
  var pools: List<Pool> = [Pool { left, right }]
  for clue in Clue.all { pools = pools.flat_map(pool => settle(clue, pool, shared)) }
  ties = pools.filter(pool => pool.left.size > 1)
  (if ties.is_empty() { pools } else { ties })
    .map(pool => pool_text(pool.left, pool.right))
    .sorted()
}

pub fn pool_text(left: [Place], right: [Place]) -> Text { "{left.sorted()} {right.sorted()}" }
