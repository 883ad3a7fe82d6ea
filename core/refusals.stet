// Decides whether a field hint has to be refused, once the rows have been paired.
part of matching

// Notes a hint that left some field in this pair of rows without a partner.
fn Matcher.note_refusal(self, take bad: BadHint, rows: Group, edit audit: Audit) {
  proved require rows.is_pair() and @has_group(:rows, rows)
  claim audit.has_refusal()

  if @field_hints.holds_alike(bad.index, @sides, rows) {
    audit.refuse(bad)
  } else {
    audit.refuse_unlike(bad.index)
  }
}

// While rows are still tied, a hint that hasn't applied yet may do so later.
fn Matcher.check_field_hints(self, row_groups: [Group], take audit: Audit) fails BadHint {
  claim if (old audit).has_refusal() { fails }
  claim if @has_no_hints() and not (old audit).has_refusal() { succeeds }

  if row_groups.all(rows => rows.is_pair()) { audit.refuse_unapplied(@field_hints) }
  audit.check(() => @possible_hints())
}

// The field hints that basic types and case hints leave room for, whatever the names say.
fn Matcher.possible_hints(self) -> Set<Size> fails BadHint {
  groups = @follow_case_hints(@basic_types.group_rows(@sides))
  proof each_is_below(groups, @count(:rows, :left), @count(:rows, :right))
  @field_hints.possible(@sides, groups)
}
