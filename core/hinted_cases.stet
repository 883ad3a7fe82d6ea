// A field hint can't apply until the cases that its parts are in have been paired. Until then the
// names inside its parts have to wait, or they'd overrule it.
part of matching

// Narrows the rows that a hint is waiting on by all the other names.
fn Matcher.find_hinted_cases(self, clues: [Clue], take groups: List<Group>) -> List<Group> {
  proved require every clue in clues { clue.is_fair(@sides.left.outline, @sides.right.outline) }
  proved require @has_groups(:rows, groups)
  claim refines(result, old groups)
  claim if @has_no_hints() { identical(result, old groups) }

  if @widened_hints.is_empty() { return groups }
  moved = Both {
    left: @widened_hints.moved_parts(:left),
    right: @widened_hints.moved_parts(:right),
  }

  if moved.left.is_empty() and moved.right.is_empty() { return groups }
  for clue in clues {
    invariant refines(groups, old groups)

    groups = @follow_field_hints(groups)
    groups = @follow_clue_for_hints(clue.without(clue.marks_held_by(moved)), groups)
  }

  groups
}

fn Matcher.follow_clue_for_hints(self, clue: Clue, groups: [Group]) -> List<Group> {
  proved require clue.is_fair(@sides.left.outline, @sides.right.outline)
  proved require @has_groups(:rows, groups)
  claim refines(result, groups)

  proof each_is_below(groups, @count(:rows, :left), @count(:rows, :right))
  var narrowed = List<Group>()
  for at, rows in groups {
    is_waiting = rows.has_choice() and @widened_hints.is_waiting(@sides, rows)
    parts = if is_waiting { @split(clue, :rows, rows) } else { [rows] }
    proof next_refined(narrowed, parts, groups, at)
    narrowed.append(parts)
  }

  narrowed
}

// If the cases that a hint is waiting on are named like cases further in, the usual clues can't
// pair them, and the names inside overrule the hint. So this tries again, and goes early by the
// weak clue that sees only the choices in fields with no namesake. That clue could spoil a pairing
// that works, which is why it takes a refusal to try it. The refusal stands unless every case is
// then paired.
fn Matcher.pair_outer_cases_first(self, take refusal: BadHint) -> Pairing fails BadHint {
  claim if succeeds and result.ties.is_empty() {
    is_pairing(@sides.left, @sides.right, result.pairs)
  }

  if refusal.problem is :impossible { fail refusal }
  weak = @last_row_clues.filter(clue => for_outer_cases.has(clue.basis))
  row_groups = @group_rows(@row_clues + weak)
  if not row_groups.all(rows => rows.is_pair()) { fail refusal }
  @pair_up(row_groups) catch _ { fail refusal }
}
