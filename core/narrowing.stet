// The steps that narrow down which rows or fields go together. row_groups.stet takes those for rows
// in order.
part of matching

// One way to split the groups that still leave a choice.
type Step =
  // Puts together the basic parts of two rows that a clue says the same of.
  | field_clue(read Clue)
  // Puts together the rows that a clue says the same of.
  | row_clue(read Clue)
  // The same, but only in groups where a field hint is waiting to learn which rows have its parts.
  | clue_for_waiting_rows(read Clue)
  // Puts together the rows that come under the same case hints.
  | same_case_hints
  // Where all the rows have a field hint's parts, puts together those that hold the same in them.
  | same_hinted_contents
  // Where only some rows have a field hint's parts, puts those together.
  | same_hinted_parts

spec fn Step.things(self) -> Things {
  if self is :field_clue(_) { :fields } else { :rows }
}

spec fn Step.is_by_names(self) -> Bool {
  self is :field_clue(_) | :row_clue(_) | :clue_for_waiting_rows(_)
}

spec fn Matcher.is_fair(self, step: Step) -> Bool {
  match step {
    :field_clue(clue) | :row_clue(clue) | :clue_for_waiting_rows(clue) =>
      clue.is_fair(@sides.left.outline, @sides.right.outline)
    else => true
  }
}

fn Matcher.narrow(self, step: Step, take groups: List<Group>) -> List<Group> {
  spec things = step.things()

  proved require @is_fair(step) and @has_groups(things, groups)
  claim refines(result, old groups)
  claim if step.is_by_names() { @keeps_twins(things, result, old groups) }
  claim if not step.is_by_names() and @has_no_hints() { identical(result, old groups) }

  if @lacks_hints_for(step) { return groups }
  proof each_is_below(groups, @count(things, :left), @count(things, :right))
  var narrowed = List<Group>()
  for at, group in take groups {
    // Each split only refines its group, and one that goes by names never parts twins.
    invariant refines(narrowed, (old groups)[..at])
    invariant if step.is_by_names() { @keeps_twins(things, narrowed, old groups) }

    parts = if group.has_choice() { @split(step, group) } else { [group] }
    proof next_refined(narrowed, parts, old groups, at)
    narrowed.append(parts)
  }

  narrowed
}

fn Matcher.lacks_hints_for(self, step: Step) -> Bool {
  match step {
    :field_clue(_) | :row_clue(_) => false
    :same_case_hints => @case_hints.is_empty()
    :clue_for_waiting_rows(_) | :same_hinted_contents => @widened_hints.is_empty()
    :same_hinted_parts => @field_hints.is_empty()
  }
}

fn Matcher.split(self, step: Step, group: Group) -> List<Group> {
  proved require @is_fair(step) and @has_group(step.things(), group)
  claim refines(result, [group])
  claim if step.is_by_names() { @keeps_twins(step.things(), result, [group]) }

  match step {
    :field_clue(clue) => @split_by_clue(clue, :fields, group)
    :row_clue(clue) => @split_by_clue(clue, :rows, group)
    :clue_for_waiting_rows(clue) => {
      if @widened_hints.is_waiting(@sides, group) {
        @split_by_clue(clue, :rows, group)
      } else {
        [group]
      }
    }
    :same_case_hints => group.split(:ignore, group.marks((side, row) => @case_hints_of(side, row)))
    :same_hinted_contents => group.split(:ignore, @hinted_contents(group))
    :same_hinted_parts => group.split(:ignore, @hinted_parts(group))
  }
}

// Narrows one group by a clue, except where one of its pitfalls holds things back.
fn Matcher.split_by_clue(self, clue: Clue, things: Things, group: Group) -> List<Group> {
  proved require clue.is_fair(@sides.left.outline, @sides.right.outline)
  proved require @has_group(things, group)
  claim refines(result, [group]) and @keeps_twins(things, result, [group])
  claim never panics

  parts = @split_by_marks(clue, things, group, Set())
  if parts.size == 1 { return parts }
  proof each_is_below([group], @count(things, :left), @count(things, :right))
  proof each_is_below(parts, @count(things, :left), @count(things, :right))
  trial = Trial { basis: clue.basis, things, sides: @sides, shared_names: @shared_names }
  held = held_back(trial, group, parts)
  if held.is_empty() { parts } else { @split_by_marks(clue, things, group, held) }
}

fn Matcher.split_by_marks(
  self,
  clue: Clue,
  things: Things,
  group: Group,
  held: Set<Size>,
) -> List<Group> {
  proved require clue.is_fair(@sides.left.outline, @sides.right.outline)
  proved require @has_group(things, group)
  claim refines(result, [group]) and @keeps_twins(things, result, [group])
  claim never panics

  marks = group.marks((side, thing) => @marks_of(clue, things, side, thing))
  proof twins_look_alike(self, clue, things, group, marks)
  group.split(on_unshared(clue.basis), marks, held)
}

fn Matcher.marks_of(self, clue: Clue, things: Things, side: Side, thing: Size) -> List<Mark> {
  claim result == @clue_marks(clue, things, side, thing)

  match things {
    :rows => clue.marks_of(side, @row(side, thing))
    :fields => clue.marks_of(side, [thing])
  }
}

fn Matcher.case_hints_of(self, side: Side, row: Size) -> List<Mark> {
  @case_hints.met_by(side, @row(side, row))
}

// What each row holds in the parts of the field hints that all these rows have.
fn Matcher.hinted_contents(self, rows: Group) -> Marks {
  proved require @has_group(:rows, rows)
  claim rows.is_marked_by(result)

  hints = @widened_hints.throughout(@sides, rows)
  rows.marks((side, row) => @widened_hints.contents(hints, side, @row(side, row)))
}

// Rows have the same mark if they come under the same hints, out of those that tell these apart.
fn Matcher.hinted_parts(self, rows: Group) -> Marks {
  proved require @has_group(:rows, rows)
  claim rows.is_marked_by(result)

  var clusters = Clusters(@field_hints.telling(@sides, rows))
  rows.marks((side, row) => if clusters.mark(side, @row(side, row)) is some(mark) {
    [mark]
  } else {
    []
  })
}
