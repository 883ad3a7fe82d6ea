// Finds the basic fields whose place would depend on the value. A field wanders if it goes to some
// place in one pair of rows, but goes elsewhere in another pair that has both it and that place.
import ./groups { Both }
import ./outline { PartId }

// A basic part on the left, and the one on the right that it goes to.
pub data Link { left: PartId, right: PartId }

// A wandering field on the left, and all the places that it goes to.
pub data Wanderer { field: PartId, places: List<PartId> }

// `pairs` has the links of each pair of rows, and `sizes` says how many parts each type has.
pub fn find_wanderers(pairs: [List<Link>], sizes: Both<Size>) -> List<Wanderer> {
  var links = Set<Link>()
  for pair in pairs { links.extend(pair) }

  wanders = which_wander(pairs, file_by_part(links, pairs, sizes))
  var places = Map<PartId, List<PartId>>()
  for link in links {
    if wanders[link.left] { places.get_or_insert(link.left, []).push(link.right) }
  }

  places.map((field, to) => Wanderer { field, places: to.sorted() }).sorted_by(each => each.field)
}

// For each part, the other ends of the links that are filed under it.
type Filed = Both<List<List<PartId>>>

// Files each link under just the one of its ends that's in fewer pairs. A shared field may have a
// link for every case, and no pair should have to try them all.
fn file_by_part(links: Set<Link>, pairs: [List<Link>], sizes: Both<Size>) -> Filed {
  var uses = Both { left: List.filled(sizes.left, 0), right: List.filled(sizes.right, 0) }
  for pair in pairs {
    for link in pair {
      uses.left[link.left] += 1
      uses.right[link.right] += 1
    }
  }

  var filed = Both {
    left: List.filled(sizes.left, List<PartId>()),
    right: List.filled(sizes.right, List<PartId>()),
  }

  for link in links {
    if uses.left[link.left] <= uses.right[link.right] {
      filed.left[link.left].push(link.right)
    } else {
      filed.right[link.right].push(link.left)
    }
  }

  filed
}

// For each part on the left, whether some pair has both ends of one of its links, but not the link.
fn which_wander(pairs: [List<Link>], filed: Filed) -> List<Bool> {
  var wanders = List.filled(filed.left.size, false)

  // Which parts the pair at hand has.
  var has_left = List.filled(filed.left.size, false)
  var has_right = List.filled(filed.right.size, false)
  for pair in pairs {
    for link in pair { (has_left[link.left], has_right[link.right]) = (true, true) }
    for link in pair {
      for place in filed.left[link.left] {
        if has_right[place] and place != link.right { wanders[link.left] = true }
      }

      for field in filed.right[link.right] {
        if has_left[field] and field != link.left { wanders[field] = true }
      }
    }

    for link in pair {
      (has_left[link.left], has_right[link.right]) = (false, false)
    }
  }

  wanders
}
