test "a link is filed under the end that has fewer links, or the left if neither has" {
  ends: List<(PartId, PartId)> = [(0, 1), (0, 2), (3, 4), (5, 4), (6, 7)]
  expect rarer_ends(ends.map(((left, right)) => Link { left, right }))
    == [:right, :right, :left, :left, :left]
}
