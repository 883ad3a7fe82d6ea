// Pairs the basic parts of each pair of rows, by basic types, then hints and then names.
part of matching

// Returns the pairs of rows whose fields are all settled, and the groups of fields that aren't. A
// shared field has the same tie in many rows, which is why those are a Set.
fn Matcher.pair_fields(
  self,
  row_groups: [Group],
  edit audit: Audit,
) -> (List<RowPair>, Set<Group>) {
  proved require every rows in row_groups { @has_group(:rows, rows) }
  claim if @has_no_hints() {
    audit.has_refusal() == (old audit).has_refusal() and lack_twins(@sides, result.0)
  }

  claim every fields in result.1 { @has_group(:fields, fields) }
  claim if are_pairs(row_groups) and result.1.size == 0 and not audit.has_refusal() {
    are_paired(@sides, row_groups, result.0)
  }

  var pairs = List<RowPair>(), tied = Set<Group>()
  for at, rows in row_groups {
    invariant if @has_no_hints() {
      audit.has_refusal() == (old audit).has_refusal() and lack_twins(@sides, pairs)
    }

    invariant if are_pairs(row_groups) and tied.size == 0 and not audit.has_refusal() {
      are_paired(@sides, row_groups[..at], pairs)
    }

    if not rows.is_pair() { continue }
    field_groups = @group_fields(rows, edit audit) catch bad {
      @note_refusal(bad, rows, edit audit)
      continue
    }

    if field_groups.all(group => group.is_pair()) {
      proof if @has_no_hints() {
        twin_fields_tie(self, field_groups, rows.left[0], rows.right[0])
      }

      pairs.push(@row_pair(rows.left[0], rows.right[0], field_groups))
    } else {
      proof each_is_below(field_groups, @count(:fields, :left), @count(:fields, :right))
      tied.extend(field_groups.filter(group => not group.is_pair()))
    }
  }

  (pairs, tied)
}

// Returns groups of the basic parts of a pair of rows.
fn Matcher.group_fields(self, rows: Group, edit audit: Audit) -> List<Group> fails BadHint {
  proved require rows.is_pair()
    and rows.left[0] < @sides.left.rows.size
    and rows.right[0] < @sides.right.rows.size
  claim if succeeds { @has_groups(:fields, result) }
  claim if @has_no_hints() and succeeds { @keeps_twin_fields(result, rows.left[0], rows.right[0]) }
  claim if (old audit).has_refusal() { audit.has_refusal() }
  claim if @has_no_hints() {
    succeeds and audit.has_refusal() == (old audit).has_refusal()
  }

  claim if succeeds {
    are_field_groups(@sides, result, rows.left[0], rows.right[0])
  }

  all = Group { left: @sides.left.basics(rows.left[0]), right: @sides.right.basics(rows.right[0]) }
  var groups = @basic_types.group_fields(@sides, all)
  spec by_type = groups
  prove @has_groups(:fields, by_type)
  if not @field_hints.is_empty() { groups = @part_fields_by_hints(rows, groups, edit audit) }
  for clue in @field_clues {
    invariant has_same_things(groups, by_type) and keeps_apart(groups, by_type)
    invariant if @has_no_hints() { @keeps_twin_fields(groups, rows.left[0], rows.right[0]) }

    groups = @narrow(:field_clue(clue), groups)
  }

  groups
}

// Parts the basic parts of a pair of rows by the field hints that they come under.
fn Matcher.part_fields_by_hints(
  self,
  rows: Group,
  groups: [Group],
  edit audit: Audit,
) -> List<Group> fails BadHint {
  proved require rows.is_pair() and @has_group(:rows, rows)
  claim if (old audit).has_refusal() { audit.has_refusal() }
  claim if succeeds {
    has_same_things(result, groups) and keeps_apart(result, groups)
  }

  var left_hints = Map<PartId, List<Mark>>(), right_hints = Map<PartId, List<Mark>>()
  for hint in @field_hints.throughout(@sides, rows) {
    left = @field_hints.stretch(hint, :left, @row(:left, rows.left[0]))
    right = @field_hints.stretch(hint, :right, @row(:right, rows.right[0]))
    for id in left { left_hints.get_or_insert(id, []).push(hint) }
    for id in right { right_hints.get_or_insert(id, []).push(hint) }
    audit.note(hint, Both { left, right })
  }

  hints = Both { left: left_hints, right: right_hints }
  partition_by_hints(groups, (side, id) => copy hints.on(side).get(id) else [])
}

fn Matcher.row_pair(self, left: Size, right: Size, field_pairs: [Group]) -> RowPair {
  proved require left < @sides.left.rows.size and right < @sides.right.rows.size
  proved require are_field_groups(@sides, field_pairs, left, right) and are_pairs(field_pairs)
  claim result.left == left and result.right == right and result.is_sound(@sides.left, @sides.right)

  left_basics = @sides.left.basics(left)
  in_order = field_pairs.sorted_by(pair => pair.right[0])
  sources = in_order.map(pair => position(left_basics, pair.left[0]))
  proof sorted_pairs(@sides, field_pairs, in_order, left, right)
  proof sources_are_sound(@sides, in_order, left, right, sources)
  RowPair { left, right, sources }
}

fn position(ids: [PartId], wanted: PartId) -> Size {
  claim every at, id in ids {
    if id == wanted and is_in_order(ids, Int.max_value()) { result == at }
  }

  ids.partition_point(id => id < wanted)
}
