// Says in which order basic types, hints and names narrow down the rows.
part of matching

// Returns groups of row numbers. `early_clues` pair the cases that field hints are waiting on.
fn Matcher.group_rows(self, early_clues: [Clue]) -> List<Group> {
  proved require every clue in early_clues {
    clue.is_fair(@sides.left.outline, @sides.right.outline)
  }

  claim if @has_no_hints() { succeeds }
  claim if @has_no_hints() and succeeds { @keeps_twin_rows(result) }
  claim if succeeds {
    has_each_row(result, :left, @sides.left.rows.size)
      and has_each_row(result, :right, @sides.right.rows.size)
  }

  claim if succeeds {
    all_balanced(result) == hold_the_same(@sides.left.shape, @sides.right.shape)
  }

  var groups = @basic_types.group_rows(@sides)
  proof twin_rows_have_one_type(self)
  groups = @follow_case_hints(groups)
  groups = @narrow_waiting_rows(early_clues, groups)
  groups = @follow_row_clues(@row_clues, groups)

  // If this came before names, a hint that was meant for one pair of cases would change which of
  // the others are paired.
  groups = @narrow(:same_hinted_parts, groups)
  groups = @follow_row_clues(@last_row_clues, groups)
  groups
}

fn Matcher.follow_case_hints(self, take groups: List<Group>) -> List<Group> fails BadHint {
  proved require @has_groups(:rows, groups)
  claim if succeeds { refines(result, old groups) }
  claim if @has_no_hints() { succeeds and identical(result, old groups) }

  if @case_hints.is_empty() { return groups }
  proof each_is_below(groups, @count(:rows, :left), @count(:rows, :right))
  if groups.all(group => group.is_balanced()) {
    return partition_by_hints(groups, (side, row) => @case_hints_of(side, row))
  }

  // The types differ whatever the hints say, so they only help to find the cases that are extra.
  @narrow(:same_case_hints, groups)
}

// A field hint can't apply until the cases that its parts are in have been paired. Until then the
// names inside its parts mustn't be used, or they'd overrule it. So this goes by all the others.
fn Matcher.narrow_waiting_rows(self, clues: [Clue], take groups: List<Group>) -> List<Group> {
  proved require every clue in clues { clue.is_fair(@sides.left.outline, @sides.right.outline) }
  proved require @has_groups(:rows, groups)
  claim refines(result, old groups)
  claim if @has_no_hints() { identical(result, old groups) }

  if @widened_hints.is_empty() { return groups }
  inside = Both {
    left: @widened_hints.moved_parts(:left),
    right: @widened_hints.moved_parts(:right),
  }

  if inside.left.is_empty() and inside.right.is_empty() { return groups }
  for clue in clues {
    invariant refines(groups, old groups)

    outside = clue.without(clue.marks_held_by(inside))
    groups = @narrow(:same_hinted_contents, groups)
    groups = @narrow(:clue_for_waiting_rows(outside), groups)
  }

  groups
}

// Field hints go before each clue and after the last, since more of them apply as the groups get
// smaller.
fn Matcher.follow_row_clues(self, clues: [Clue], take groups: List<Group>) -> List<Group> {
  proved require @has_groups(:rows, groups)
  proved require every clue in clues { clue.is_fair(@sides.left.outline, @sides.right.outline) }
  claim refines(result, old groups)
  claim if @has_no_hints() { @keeps_twins(:rows, result, old groups) }

  for clue in clues {
    invariant refines(groups, old groups)
    invariant if @has_no_hints() { @keeps_twins(:rows, groups, old groups) }

    groups = @narrow(:same_hinted_contents, groups)
    groups = @narrow(:row_clue(clue), groups)
  }

  @narrow(:same_hinted_contents, groups)
}

// If the cases that a hint is waiting on are named like cases further in, the usual clues can't
// pair them, and the names inside overrule the hint. So this tries again, and goes early by the
// weak clue that sees only the choices in fields with no namesake. That clue could spoil a pairing
// that works, which is why it takes a refusal to try it. The refusal stands unless every case is
// then paired.
fn Matcher.pair_outer_cases_first(self, take refusal: BadHint) -> Pairing fails BadHint {
  claim if succeeds and result.ties.is_empty() {
    is_pairing(@sides.left, @sides.right, result.pairs)
  }

  if refusal.problem is :impossible { fail refusal }
  weak = @last_row_clues.filter(clue => for_outer_cases.has(clue.basis))
  row_groups = @group_rows(@row_clues + weak)
  if not row_groups.all(rows => rows.is_pair()) { fail refusal }
  @pair_up(row_groups) catch _ { fail refusal }
}
