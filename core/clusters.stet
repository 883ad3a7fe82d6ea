// Finds which rows come under the same field hints, without listing each row's hints. A shared
// field may have a hint for every case, and those lists would grow with the square of their number.
//
// Hints that name the same part are in one cluster. A left row and a right row come under the same
// hints exactly when they have the same clusters, and each has all its side's parts in those.
import ./groups { Mark, Side }
import ./links { Link, SidedPart, end_of }
import ./outline { PartId }

pub type Clusters {
  cluster_of: Map<SidedPart, Size>,
  sizes: Map<(Size, Side), Int>,  // How many parts each cluster has on each side.
  marks: Map<List<Size>, Mark> = Map(),
}

// `hints` has the two parts of each hint.
pub fn Clusters.new(hints: [Link]) -> Clusters {
  var partners = Map<SidedPart, List<SidedPart>>()
  for link in hints {
    (left, right) = (end_of(link, :left), end_of(link, :right))
    partners.get_or_insert(left, []).push(right)
    partners.get_or_insert(right, []).push(left)
  }

  var cluster_of = Map<SidedPart, Size>(), sizes = Map<(Size, Side), Int>()
  for cluster, first in partners.keys() {
    var open: List<SidedPart> = [first]
    while open.pop() is some(end) {
      others = partners.swap_remove(end) else continue  // It's been reached already.
      cluster_of[end] = cluster
      sizes.increment((cluster, end.side))
      open.append(others)
    }
  }

  Clusters { cluster_of, sizes }
}

// A mark that two rows on opposite sides share just if they come under the same hints. There's none
// for a row that comes under no hint, or that has only some of a cluster.
pub fn Clusters.mark(edit self, side: Side, row: [PartId]) -> Mark? {
  var held = Map<Size, Int>()
  for id in row {
    if @cluster_of.get(SidedPart { side, id }) is some(cluster) { held.increment(cluster) }
  }

  if held.is_empty() or held.any((cluster, count) => @sizes.get((cluster, side)) != count) {
    return none
  }

  @marks.get_or_insert(held.keys().sorted(), @marks.size)
}
