// Words what's left undecided as ties for the caller.
part of matching

fn Matcher.case_ties(self, row_groups: [Group]) -> List<Tie> {
  proved require every rows in row_groups { @has_group(:rows, rows) }
  claim result.is_empty() == are_pairs(row_groups)

  var ties = List<Tie>()
  for rows in row_groups {
    if not rows.is_pair() {
      ties.push(:cases(@cases(:left, rows.left), @cases(:right, rows.right)))
    }
  }

  ties
}

fn Matcher.field_ties(self, tied: Set<Group>) -> List<Tie> {
  proved require every fields in tied { @has_group(:fields, fields) }
  claim result.size == tied.size

  tied.keys().map(fields => {
    left = fields.left.map(id => @sides.left.outline.place(id))
    Tie.fields(left, fields.right.map(id => @sides.right.outline.place(id)))
  })
}

fn Matcher.wandering_ties(self, pairs: [RowPair]) -> List<Tie> {
  proved require is_pairing(@sides.left, @sides.right, pairs)
  claim if result.is_empty() { are_steady(links_of(@sides.left, @sides.right, pairs)) }

  (left, right) = (@sides.left.outline, @sides.right.outline)
  links = pairs.map(pair => pair.links(@sides.left, @sides.right))
  prove links == links_of(@sides.left, @sides.right, pairs)
  basics = find_wanderers(links, Both { left: left.parts.size, right: right.parts.size })
  all = (basics + wandering_enums(@sides, pairs)).sorted_by(each => each.field)
  prove every each in all {
    each.field < left.parts.size and every place in each.places { place < right.parts.size }
  }

  all.map(each => {
    Tie.wandering(left.place(each.field), each.places.map(id => right.place(id)))
  })
}
