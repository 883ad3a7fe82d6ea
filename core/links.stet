// Parts of two types, and links between them.
import ./groups { Both, Side }
import ./outline { PartId }

// A part of either type.
pub data SidedPart { side: Side, id: PartId }

// A part on the left and one on the right that go together, as a plan or a field hint says.
pub type Link = Both<PartId>

pub fn end_of(link: Link, side: Side) -> SidedPart { SidedPart { side, id: link.on(side) } }

// For each link, the side whose end has fewer links. That's where to file it, if links are looked
// up by the parts of a row. A shared field may have a link for every case, and no row should have
// to try them all.
pub fn rarer_ends(links: [Link]) -> List<Side> {
  claim result.size == links.size

  var left = Map<PartId, Int>(), right = Map<PartId, Int>()
  for at, link in links {
    invariant every done in links[..at] { left.has(done.left) and right.has(done.right) }

    left.increment(link.left)
    right.increment(link.right)
  }

  links.map(link => if left[link.left] <= right[link.right] { Side.left } else { :right })
}
