// Finds the basic fields whose place would depend on the value. A field wanders if it goes to some
// place in one pair of rows, but goes elsewhere in another pair that has both it and that place.
import ./groups { Both }
import ./links { Link, rarer_ends }
import ./outline { PartId }

// A wandering field on the left, and all the places that it goes to.
pub data Wanderer { field: PartId, places: List<PartId> }

// Whether a pair has both ends of a link, but links each to something else.
pub spec fn splits(pair: [Link], link: Link) -> Bool {
  (any own in pair { own.left == link.left and own.right != link.right })
    and any own in pair { own.right == link.right and own.left != link.left }
}

// Whether no pair splits a link that another makes.
pub spec fn are_steady(pairs: [List<Link>]) -> Bool {
  every one in pairs {
    every link in one {
      every other in pairs { not splits(other, link) }
    }
  }
}

// That holds in both directions or in neither.
pub proof fn flipped_is_steady(forward: [List<Link>], backward: [List<Link>]) {
  require are_steady(forward) and backward.size == forward.size
  require every at in 0..backward.size {
    every link in backward[at] { forward[at].has(Link { left: link.right, right: link.left }) }
  }

  claim are_steady(backward)
}

spec fn is_within(link: Link, sizes: Both<Size>) -> Bool {
  link.left < sizes.left and link.right < sizes.right
}

spec fn are_within(pairs: [List<Link>], sizes: Both<Size>) -> Bool {
  every pair in pairs {
    every link in pair { is_within(link, sizes) }
  }
}

// `pairs` has the links of each pair of rows, and `sizes` says how many parts each type has.
pub fn find_wanderers(pairs: [List<Link>], sizes: Both<Size>) -> List<Wanderer> {
  proved require are_within(pairs, sizes)
  claim if result.is_empty() { are_steady(pairs) }
  claim every each in result {
    each.field < sizes.left and every place in each.places { place < sizes.right }
  }

  links = all_links(pairs, sizes)
  wanders = which_wander(pairs, Filed(links.keys(), sizes), sizes)
  var places = Map<PartId, List<PartId>>()
  for link in links {
    invariant every field, to in places {
      field < sizes.left and every place in to { place < sizes.right }
    }

    invariant every done in links {
      if not _rest.has(done) and wanders[done.left] { places.size > 0 }
    }

    if wanders[link.left] { places.get_or_insert(link.left, []).push(link.right) }
  }

  places.map((field, to) => Wanderer { field, places: to.sorted() }).sorted_by(each => each.field)
}

fn all_links(pairs: [List<Link>], sizes: Both<Size>) -> Set<Link> {
  proved require are_within(pairs, sizes)
  claim every link in result { is_within(link, sizes) }
  claim every pair in pairs {
    every link in pair { result.has(link) }
  }

  var links = Set<Link>()
  for pair in pairs { links.extend(pair) }
  links
}

// For each part, the other ends of the links that are filed under it. Each is filed once.
data Filed { left: List<List<PartId>>, right: List<List<PartId>> }

spec fn Filed.has(self, link: Link) -> Bool {
  (link.left < @left.size and @left[link.left].has(link.right))
    or (link.right < @right.size and @right[link.right].has(link.left))
}

spec fn Filed.is_within(self, sizes: Both<Size>) -> Bool {
  @left.size == sizes.left
    and @right.size == sizes.right
    and (every places in @left {
      every place in places { place < sizes.right }
    })
    and every fields in @right {
      every field in fields { field < sizes.left }
    }
}

fn Filed.new(links: [Link], sizes: Both<Size>) -> Filed {
  proved require every link in links { is_within(link, sizes) }
  claim result.is_within(sizes) and every link in links { result.has(link) }

  var filed = Filed {
    left: List.filled(sizes.left, List<PartId>()),
    right: List.filled(sizes.right, List<PartId>()),
  }

  ends = rarer_ends(links)
  for at, link in links {
    match ends[at] {
      :left => filed.left[link.left].push(link.right)
      :right => filed.right[link.right].push(link.left)
    }
  }

  filed
}

// For each part on the left, whether some pair splits one of its links.
fn which_wander(pairs: [List<Link>], filed: Filed, sizes: Both<Size>) -> List<Bool> {
  proved require are_within(pairs, sizes) and filed.is_within(sizes)
  claim result.size == sizes.left and every pair in pairs { are_marked(result, filed, pair) }

  var wanders = List.filled(sizes.left, false)
  var held = Held { left: List.filled(sizes.left, false), right: List.filled(sizes.right, false) }
  for pair in pairs {
    held.set(pair, true)
    mark_splits(edit wanders, filed, pair, held, sizes)
    held.set(pair, false)
  }

  wanders
}

// Whether the field of each link that this pair splits is known to wander.
spec fn are_marked(wanders: [Bool], filed: Filed, pair: [Link]) -> Bool {
  every link: Link {
    if filed.has(link) and splits(pair, link) { link.left < wanders.size and wanders[link.left] }
  }
}

// For each part, whether the pair at hand has it.
data Held { left: List<Bool>, right: List<Bool> }

spec fn Held.has_sizes(self, sizes: Both<Size>) -> Bool {
  @left.size == sizes.left and @right.size == sizes.right
}

fn Held.set(edit self, pair: [Link], is_held: Bool) {
  proved require every link in pair { link.left < @left.size and link.right < @right.size }
  claim @left.size == old @left.size and @right.size == old @right.size
  claim every link in pair {
    @left[link.left] == is_held and @right[link.right] == is_held
  }

  for link in pair { (@left[link.left], @right[link.right]) = (is_held, is_held) }
}

// Marks the field of each link that this pair splits. `held` has just the pair's parts.
fn mark_splits(
  edit wanders: List<Bool>,
  filed: Filed,
  pair: [Link],
  held: Held,
  sizes: Both<Size>,
) {
  proved require filed.is_within(sizes) and held.has_sizes(sizes) and wanders.size == sizes.left
  proved require every link in pair {
    is_within(link, sizes) and held.left[link.left] and held.right[link.right]
  }

  claim extends(wanders, old wanders) and are_marked(wanders, filed, pair)

  for at, link in pair {
    invariant every own in pair[..at] {
      (every place in filed.left[own.left] {
        if held.right[place] and place != own.right { wanders[own.left] }
      })
        and every field in filed.right[own.right] {
          if held.left[field] and field != own.left { wanders[field] }
        }
    }

    spec before = wanders
    for field in filed.right[link.right] {
      invariant extends(wanders, before)

      if held.left[field] and field != link.left { wanders[field] = true }
    }

    if filed.left[link.left].any(place => held.right[place] and place != link.right) {
      wanders[link.left] = true
    }
  }
}

spec fn extends(now: [Bool], before: [Bool]) -> Bool {
  now.size == before.size and every at, was in before {
    if was { now[at] }
  }
}
