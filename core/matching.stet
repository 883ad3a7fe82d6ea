// Pairs the rows of two expanded types, and then the basic values of each pair of rows.
part matching_proof, mismatches, narrowing, row_groups, twins_proof

import ./basic_types { BasicTypes }
import ./basis { for_fields, for_outer_cases, for_rows, last_for_rows }
import ./case_hints { CaseHints }
import ./clues { Clue, like_parts_agree, marks_in }
import ./clusters { Clusters }
import ./enums { wandering_enums }
import ./expansion { Case, Expansion }
import ./field_hints { Audit, FieldHints }
import ./groups {
  Both, Fact, Group, Mark, Marker, Marks, Side, Things, agree_on, is_sorted_copy, marks_on,
}
import ./groups_spec {
  Two, all_balanced, are_below, each_is_below, has_each_row, has_same_things, is_apart, is_below,
  is_together, keeps_apart, next_refined, part_of_whole, refines, times_in,
}
import ./hint { BadHint, Hint, partition_by_hints }
import ./names
import ./naming { Naming }
import ./outline { Outline, PartId, is_in_order }
import ./pitfalls { ClueMaker, held_back, on_unshared }
import ./pitfalls/moved_fields { Trial }
import ./plan { RowPair, have_naming, is_pairing, is_shuffle, keeps_types, links_of, plans_for }
import ./terms { hold_the_same }
import ./twins { are_like_rows, has_twin_fields, has_twins, is_like, like_parts_have_one_type }
import ./verdict { Mismatch, Tie, Verdict }
import ./wandering { are_steady, find_wanderers }

type Matcher {
  sides: Both<Expansion>,
  basic_types: BasicTypes,
  shared_names: Set<Text>,
  row_clues: List<Clue>,
  last_row_clues: List<Clue>,
  field_clues: List<Clue>,
  case_hints: CaseHints,
  field_hints: FieldHints,
  widened_hints: FieldHints,
}
  claim @basic_types.is_for(@sides)
  claim every clue in @row_clues { clue.is_fair(@sides.left.outline, @sides.right.outline) }
  claim every clue in @last_row_clues { clue.is_fair(@sides.left.outline, @sides.right.outline) }
  claim every clue in @field_clues { clue.is_fair(@sides.left.outline, @sides.right.outline) }

spec fn Matcher.has_no_hints(self) -> Bool {
  @case_hints.is_empty() and @field_hints.is_empty() and @widened_hints.is_empty()
}

fn Matcher.new(take sides: Both<Expansion>, hints: [Hint]) -> Matcher fails BadHint {
  claim if succeeds { identical(result.sides, old sides) }
  claim if hints.is_empty() { succeeds and result.has_no_hints() }

  outlines = Both { left: sides.left.outline, right: sides.right.outline }
  shared_names = names.shared_names(outlines)
  maker = ClueMaker(sides, outlines, shared_names)
  Matcher {
    row_clues: maker.clues(for_rows),
    last_row_clues: maker.clues(last_for_rows),
    field_clues: maker.clues(for_fields),
    basic_types: BasicTypes(sides),
    sides,
    shared_names,
    case_hints: CaseHints(outlines, hints),
    field_hints: FieldHints(outlines, hints, :exact),
    widened_hints: FieldHints(outlines, hints, :whole_optionals),
  }
}

pub fn match_up(take sides: Both<Expansion>, hints: [Hint], allow_wandering: Bool) -> Verdict
    fails BadHint {
  spec left_shape = old sides.left.shape
  spec right_shape = old sides.right.shape

  claim if hints.is_empty() { succeeds }
  claim if succeeds { result is not :too_large(_) }
  claim if succeeds {
    (result is :different(_)) == not hold_the_same(left_shape, right_shape)
  }

  claim if succeeds and result is :same(plans) {
    plans.forward.goes(left_shape, right_shape) and plans.forward.is_plain()
  }

  claim if hints.is_empty() and succeeds and result is :same(plans) {
    not plans.forward.has_twins() and not plans.backward.has_twins()
  }

  claim every naming: Naming {
    if (old sides).left.outline.has_naming(naming)
        and (old sides).right.outline.has_naming(naming) {
      if succeeds and result is :same(plans) { have_naming(plans, naming) }
    }
  }

  claim if not allow_wandering and succeeds and result is :same(plans) {
    not plans.forward.has_wanderer() and not plans.backward.has_wanderer()
  }

  matcher = Matcher(sides, hints)
  row_groups = matcher.group_rows(matcher.row_clues)

  proof each_is_below(row_groups, matcher.count(:rows, :left), matcher.count(:rows, :right))

  // Only basic types can leave a group unbalanced, since a clue splits off only balanced ones.
  mismatches = matcher.unmatched(row_groups).map(group => {
    Mismatch { left: matcher.cases(:left, group.left), right: matcher.cases(:right, group.right) }
  })

  if not mismatches.is_empty() { return :different(mismatches) }

  pairing = matcher.pair_up(row_groups) catch bad { matcher.pair_outer_cases_first(bad) }
  if not pairing.ties.is_empty() { return :ambiguous(pairing.ties) }
  if not allow_wandering {
    ties = matcher.wandering_ties(pairing.pairs)
    if not ties.is_empty() { return :ambiguous(ties) }
  }

  proof if hints.is_empty() {
    no_twins_are_paired(matcher, row_groups, pairing.pairs, :left)
  }

  proof if hints.is_empty() {
    no_twins_are_paired(matcher, row_groups, pairing.pairs, :right)
  }

  :same(plans_for(take matcher.sides.left, take matcher.sides.right, pairing.pairs))
}

// The pairs of rows whose fields are all settled, and the ties that are left.
data Pairing { pairs: List<RowPair>, ties: List<Tie> }

fn Matcher.pair_up(self, row_groups: [Group]) -> Pairing fails BadHint {
  proved require has_each_row(row_groups, :left, @sides.left.rows.size)
  proved require has_each_row(row_groups, :right, @sides.right.rows.size)
  claim if @has_no_hints() { succeeds }
  claim if @has_no_hints() and succeeds { lack_twins(@sides, result.pairs) }
  claim if succeeds and result.ties.is_empty() {
    are_paired(@sides, row_groups, result.pairs)
      and is_pairing(@sides.left, @sides.right, result.pairs)
  }

  proof each_is_below(row_groups, @count(:rows, :left), @count(:rows, :right))
  var ties = List<Tie>(), field_ties = Set<Group>(), pairs = List<RowPair>(), audit = Audit()
  for at, rows in row_groups {
    invariant if @has_no_hints() { not audit.has_refusal() and lack_twins(@sides, pairs) }
    invariant every fields in field_ties { @has_group(:fields, fields) }
    invariant ties.size > 0
      or field_ties.size > 0
      or audit.has_refusal()
      or are_paired(@sides, row_groups[..at], pairs)

    if not rows.is_pair() {
      ties.push(:cases(@cases(:left, rows.left), @cases(:right, rows.right)))
      continue
    }

    field_groups = @group_fields(rows, edit audit) catch bad {
      if @field_hints.holds_alike(bad.index, @sides, rows) {
        audit.refuse(bad)
      } else {
        audit.refuse_unlike(bad.index)
      }

      continue
    }

    if field_groups.all(group => group.is_pair()) {
      proof if @has_no_hints() {
        twin_fields_tie(self, field_groups, rows.left[0], rows.right[0])
      }

      pairs.push(@row_pair(rows.left[0], rows.right[0], field_groups))
    } else {
      proof each_is_below(field_groups, @count(:fields, :left), @count(:fields, :right))

      // A shared field has the same tie in many rows, which is reported once.
      field_ties.extend(field_groups.filter(group => not group.is_pair()))
    }
  }

  if row_groups.all(rows => rows.is_pair()) { audit.refuse_unapplied(@field_hints) }
  audit.check(() => @possible_hints())
  ties.append(field_ties.keys().map(fields => @field_tie(fields)))
  proof if ties.is_empty() { all_rows_are_paired(@sides, row_groups, pairs) }
  Pairing { pairs, ties }
}

// The field hints that basic types and case hints leave room for, whatever the names say.
fn Matcher.possible_hints(self) -> Set<Size> fails BadHint {
  groups = @follow_case_hints(@basic_types.group_rows(@sides))
  proof each_is_below(groups, @count(:rows, :left), @count(:rows, :right))
  @field_hints.possible(@sides, groups)
}

fn Matcher.field_tie(self, fields: Group) -> Tie {
  proved require @has_group(:fields, fields)

  left = fields.left.map(id => @sides.left.outline.place(id))
  :fields(left, fields.right.map(id => @sides.right.outline.place(id)))
}

fn Matcher.wandering_ties(self, pairs: [RowPair]) -> List<Tie> {
  proved require is_pairing(@sides.left, @sides.right, pairs)
  claim if result.is_empty() { are_steady(links_of(@sides.left, @sides.right, pairs)) }

  (left, right) = (@sides.left.outline, @sides.right.outline)
  links = pairs.map(pair => pair.links(@sides.left, @sides.right))
  prove links == links_of(@sides.left, @sides.right, pairs)
  basics = find_wanderers(links, Both { left: left.parts.size, right: right.parts.size })
  (basics + wandering_enums(@sides, pairs)).sorted_by(each => each.field).map(each => {
    Tie.wandering(left.place(each.field), each.places.map(id => right.place(id)))
  })
}

// Returns groups of the basic parts of a pair of rows.
fn Matcher.group_fields(self, rows: Group, edit audit: Audit) -> List<Group> fails BadHint {
  proved require rows.is_pair()
    and rows.left[0] < @sides.left.rows.size
    and rows.right[0] < @sides.right.rows.size
  claim if succeeds { @has_groups(:fields, result) }
  claim if @has_no_hints() and succeeds { @keeps_twin_fields(result, rows.left[0], rows.right[0]) }
  claim if (old audit).has_refusal() { audit.has_refusal() }
  claim if @has_no_hints() {
    succeeds and audit.has_refusal() == (old audit).has_refusal()
  }

  claim if succeeds {
    are_field_groups(@sides, result, rows.left[0], rows.right[0])
  }

  all = Group { left: @sides.left.basics(rows.left[0]), right: @sides.right.basics(rows.right[0]) }
  var groups = @basic_types.group_fields(@sides, all)
  spec by_type = groups
  prove @has_groups(:fields, by_type)
  if not @field_hints.is_empty() { groups = @part_fields_by_hints(rows, groups, edit audit) }
  for clue in @field_clues {
    invariant has_same_things(groups, by_type) and keeps_apart(groups, by_type)
    invariant if @has_no_hints() { @keeps_twin_fields(groups, rows.left[0], rows.right[0]) }

    groups = @narrow(:field_clue(clue), groups)
  }

  groups
}

// Parts the basic parts of a pair of rows by the field hints that they come under.
fn Matcher.part_fields_by_hints(
  self,
  rows: Group,
  groups: [Group],
  edit audit: Audit,
) -> List<Group> fails BadHint {
  proved require rows.is_pair() and @has_group(:rows, rows)
  claim if (old audit).has_refusal() { audit.has_refusal() }
  claim if succeeds {
    has_same_things(result, groups) and keeps_apart(result, groups)
  }

  var left_hints = Map<PartId, List<Mark>>(), right_hints = Map<PartId, List<Mark>>()
  for hint in @field_hints.throughout(@sides, rows) {
    left = @field_hints.stretch(hint, :left, @row(:left, rows.left[0]))
    right = @field_hints.stretch(hint, :right, @row(:right, rows.right[0]))
    for id in left { left_hints.get_or_insert(id, []).push(hint) }
    for id in right { right_hints.get_or_insert(id, []).push(hint) }
    audit.note(hint, Both { left, right })
  }

  hints = Both { left: left_hints, right: right_hints }
  partition_by_hints(groups, (side, id) => copy hints.on(side).get(id) else [])
}

fn Matcher.row_pair(self, left: Size, right: Size, field_pairs: [Group]) -> RowPair {
  proved require left < @sides.left.rows.size and right < @sides.right.rows.size
  proved require are_field_groups(@sides, field_pairs, left, right) and are_pairs(field_pairs)
  claim result.left == left and result.right == right and result.is_sound(@sides.left, @sides.right)

  left_basics = @sides.left.basics(left)
  in_order = field_pairs.sorted_by(pair => pair.right[0])
  sources = in_order.map(pair => position(left_basics, pair.left[0]))
  proof sorted_pairs(@sides, field_pairs, in_order, left, right)
  proof sources_are_sound(@sides, in_order, left, right, sources)
  RowPair { left, right, sources }
}

fn position(ids: [PartId], wanted: PartId) -> Size {
  claim every at, id in ids {
    if id == wanted and is_in_order(ids, Int.max_value()) { result == at }
  }

  ids.partition_point(id => id < wanted)
}

fn Matcher.row(self, side: Side, row: Size) -> [PartId] { @sides.on(side).rows[row] }

fn Matcher.cases(self, side: Side, rows: [Size]) -> List<Case> {
  proved require every row in rows { row < @count(:rows, side) }

  rows.map(row => @sides.on(side).case(row))
}
