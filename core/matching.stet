// Pairs the rows of two expanded types, and then the basic values of each pair of rows. `match_up`
// has the stages in order, and each stage has a file of its own.
part field_groups, matching_proof, mismatches, narrowing, refusals, row_groups, ties, twins_proof

import ./basic_types { BasicTypes }
import ./basis { for_fields, for_outer_cases, for_rows, last_for_rows }
import ./case_hints { CaseHints }
import ./clues { Clue, like_parts_agree, marks_in }
import ./clusters { Clusters }
import ./enums { wandering_enums }
import ./expansion { Case, Expansion }
import ./field_hints { Audit, FieldHints }
import ./groups {
  Both, Fact, Group, Mark, Marker, Marks, Side, Things, agree_on, is_sorted_copy, marks_on,
}
import ./groups_spec {
  Two, all_balanced, are_below, each_is_below, has_each_row, has_same_things, is_apart, is_below,
  is_together, keeps_apart, next_refined, part_of_whole, refines, times_in,
}
import ./hint { BadHint, Hint, partition_by_hints }
import ./names
import ./naming { Naming }
import ./outline { Outline, PartId, is_in_order }
import ./pitfalls { ClueMaker, held_back, on_unshared }
import ./pitfalls/moved_fields { Trial }
import ./plan { RowPair, have_naming, is_pairing, is_shuffle, keeps_types, links_of, plans_for }
import ./terms { hold_the_same }
import ./twins { are_like_rows, has_twin_fields, has_twins, is_like, like_parts_have_one_type }
import ./verdict { Mismatch, Tie, Verdict }
import ./wandering { are_steady, find_wanderers }

type Matcher {
  sides: Both<Expansion>,
  basic_types: BasicTypes,
  shared_names: Set<Text>,
  row_clues: List<Clue>,
  last_row_clues: List<Clue>,
  field_clues: List<Clue>,
  case_hints: CaseHints,
  field_hints: FieldHints,
  widened_hints: FieldHints,
}
  claim @basic_types.is_for(@sides)
  claim every clue in @row_clues { clue.is_fair(@sides.left.outline, @sides.right.outline) }
  claim every clue in @last_row_clues { clue.is_fair(@sides.left.outline, @sides.right.outline) }
  claim every clue in @field_clues { clue.is_fair(@sides.left.outline, @sides.right.outline) }

spec fn Matcher.has_no_hints(self) -> Bool {
  @case_hints.is_empty() and @field_hints.is_empty() and @widened_hints.is_empty()
}

fn Matcher.new(take sides: Both<Expansion>, hints: [Hint]) -> Matcher fails BadHint {
  claim if succeeds { identical(result.sides, old sides) }
  claim if hints.is_empty() { succeeds and result.has_no_hints() }

  outlines = Both { left: sides.left.outline, right: sides.right.outline }
  shared_names = names.shared_names(outlines)
  maker = ClueMaker(sides, outlines, shared_names)
  Matcher {
    row_clues: maker.clues(for_rows),
    last_row_clues: maker.clues(last_for_rows),
    field_clues: maker.clues(for_fields),
    basic_types: BasicTypes(sides),
    sides,
    shared_names,
    case_hints: CaseHints(outlines, hints),
    field_hints: FieldHints(outlines, hints, :exact),
    widened_hints: FieldHints(outlines, hints, :whole_optionals),
  }
}

pub fn match_up(take sides: Both<Expansion>, hints: [Hint], allow_wandering: Bool) -> Verdict
    fails BadHint {
  spec left_shape = old sides.left.shape
  spec right_shape = old sides.right.shape

  claim if hints.is_empty() { succeeds }
  claim if succeeds { result is not :too_large(_) }
  claim if succeeds {
    (result is :different(_)) == not hold_the_same(left_shape, right_shape)
  }

  claim if succeeds and result is :same(plans) {
    plans.forward.goes(left_shape, right_shape) and plans.forward.is_plain()
  }

  claim if hints.is_empty() and succeeds and result is :same(plans) {
    not plans.forward.has_twins() and not plans.backward.has_twins()
  }

  claim every naming: Naming {
    if (old sides).left.outline.has_naming(naming)
        and (old sides).right.outline.has_naming(naming) {
      if succeeds and result is :same(plans) { have_naming(plans, naming) }
    }
  }

  claim if not allow_wandering and succeeds and result is :same(plans) {
    not plans.forward.has_wanderer() and not plans.backward.has_wanderer()
  }

  matcher = Matcher(sides, hints)
  row_groups = matcher.group_rows(matcher.row_clues)

  proof each_is_below(row_groups, matcher.count(:rows, :left), matcher.count(:rows, :right))

  // Only basic types can leave a group unbalanced, since a clue splits off only balanced ones.
  mismatches = matcher.unmatched(row_groups).map(group => {
    Mismatch { left: matcher.cases(:left, group.left), right: matcher.cases(:right, group.right) }
  })

  if not mismatches.is_empty() { return :different(mismatches) }

  pairing = matcher.pair_up(row_groups) catch bad { matcher.pair_outer_cases_first(bad) }
  if not pairing.ties.is_empty() { return :ambiguous(pairing.ties) }
  if not allow_wandering {
    ties = matcher.wandering_ties(pairing.pairs)
    if not ties.is_empty() { return :ambiguous(ties) }
  }

  proof if hints.is_empty() {
    no_twins_are_paired(matcher, row_groups, pairing.pairs, :left)
  }

  proof if hints.is_empty() {
    no_twins_are_paired(matcher, row_groups, pairing.pairs, :right)
  }

  :same(plans_for(take matcher.sides.left, take matcher.sides.right, pairing.pairs))
}

// The pairs of rows whose fields are all settled, and the ties that are left.
data Pairing { pairs: List<RowPair>, ties: List<Tie> }

fn Matcher.pair_up(self, row_groups: [Group]) -> Pairing fails BadHint {
  proved require has_each_row(row_groups, :left, @sides.left.rows.size)
  proved require has_each_row(row_groups, :right, @sides.right.rows.size)
  claim if @has_no_hints() { succeeds }
  claim if @has_no_hints() and succeeds { lack_twins(@sides, result.pairs) }
  claim if succeeds and result.ties.is_empty() {
    are_paired(@sides, row_groups, result.pairs)
      and is_pairing(@sides.left, @sides.right, result.pairs)
  }

  proof each_is_below(row_groups, @count(:rows, :left), @count(:rows, :right))
  var audit = Audit()
  (pairs, tied_fields) = @pair_fields(row_groups, edit audit)
  @check_field_hints(row_groups, audit)
  var ties = @case_ties(row_groups)
  ties.append(@field_ties(tied_fields))
  proof if ties.is_empty() { all_rows_are_paired(@sides, row_groups, pairs) }
  Pairing { pairs, ties }
}

fn Matcher.row(self, side: Side, row: Size) -> [PartId] { @sides.on(side).rows[row] }

fn Matcher.cases(self, side: Side, rows: [Size]) -> List<Case> {
  proved require every row in rows { row < @count(:rows, side) }

  rows.map(row => @sides.on(side).case(row))
}
