type Few = Size where it < 4

// The plain way, which lists every hint that names one of a row's parts.
fn hints_under(hints: [Link], side: Side, row: [PartId]) -> List<Bool> {
  hints.map(parts => row.has(parts.on(side)))
}

fn row_of(bits: Int) -> List<PartId> {
  List.filled_by(4, id => PartId(id)).filter(id => (bits >> id) & 1 == 1)
}

test "two rows share a mark just if they come under the same hints, and there are some" (
  ends: List<(Few, Few)>,
) {
  hints = ends.map(((left, right)) => Link { left, right })
  var clusters = Clusters(hints)
  for left in List.filled_by(16, row_of) {
    for right in List.filled_by(16, row_of) {
      under = hints_under(hints, :left, left)
      mark = clusters.mark(:left, left)
      expect (mark is not none and mark == clusters.mark(:right, right))
        == (under.has(true) and under == hints_under(hints, :right, right))
    }
  }
}
