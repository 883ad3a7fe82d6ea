// Finds the rows that a mismatch lists. The clues leave some over, but they take for granted that
// every row has a counterpart. So an added row may have taken the place of one that's left over.
part of matching

// What a row is like, wherever its parts are: the case hints that it comes under, its basic types
// and the names of its choices.
data Signature { hints: List<Mark>, marks: List<Mark> }

// A rough signature only has the names of cases that both types use. A close one also says whether
// the row has any others, which may be new or renamed, and which field each `some` is in.
type Detail = rough | close

const other_case: Mark = -1  // A Marker never gives this.

// The marks that each part adds to one kind of signature.
type Signing = Both<List<List<Mark>>>

// Each unbalanced group, joined with the balanced ones in which its rows could replace others. That
// takes a loose group, whose two sides aren't closely alike, and a listed row that's roughly like
// one on the opposite side there.
fn Matcher.unmatched(self, groups: [Group]) -> List<Group> {
  proved require every group in groups { @has_group(:rows, group) }
  claim result.is_empty() == all_balanced(groups)
  claim every group in result { @has_group(:rows, group) }

  rests = groups.filter(group => not group.is_balanced())
  if rests.is_empty() or rests.size == groups.size { return rests }

  (rough, close) = (@signing(:rough), @signing(:close))
  var loose = LooseGroups {}
  for at, group in groups {
    invariant @has_loose(loose)

    if not group.is_balanced() or @is_alike(close, group) { continue }
    loose.groups[at] = group
    for (side, signature) in @signatures(rough, group) {
      loose.by_replacement.get_or_insert((side.other(), signature), []).push(at)
    }
  }

  if loose.groups.is_empty() { return rests }
  var widened = List<Group>()
  for at, rest in rests {
    invariant @has_loose(loose) and widened.size == at

    widened.push(@with_replaceable(rest, rough, edit loose))
  }

  widened
}

// The balanced groups whose sides aren't closely alike, and that aren't listed yet.
data LooseGroups {
  groups: Map<Size, Group> = Map(),
  // For a row's side and rough signature, the keys of the groups where it could replace a row.
  by_replacement: Map<(Side, Signature), List<Size>> = Map(),
}

spec fn Matcher.has_loose(self, loose: LooseGroups) -> Bool {
  every _, group in loose.groups { @has_group(:rows, group) }
}

// Once a group is listed, its own rows may replace rows in further ones.
fn Matcher.with_replaceable(self, rest: Group, rough: Signing, edit loose: LooseGroups) -> Group {
  proved require @has_group(:rows, rest) and @is_signing(rough) and @has_loose(loose)
  claim @has_group(:rows, result) and @has_loose(loose)

  var listed = Group {}, unread: List<Group> = [rest]
  while unread.pop() is some(group) {
    invariant @has_group(:rows, listed) and @has_loose(loose)
    invariant every each in unread { @has_group(:rows, each) }

    listed.left.extend(group.left)
    listed.right.extend(group.right)
    for replacement in @signatures(rough, group) {
      keys = loose.by_replacement.swap_remove(replacement) else continue
      for key in keys {
        if loose.groups.swap_remove(key) is some(found) { unread.push(found) }
      }
    }
  }

  Group { left: listed.left.sorted(), right: listed.right.sorted() }
}

spec fn Matcher.is_signing(self, signing: Signing) -> Bool {
  signing.left.size == @count(:fields, :left) and signing.right.size == @count(:fields, :right)
}

fn Matcher.is_alike(self, signing: Signing, group: Group) -> Bool {
  proved require @is_signing(signing) and @has_group(:rows, group)

  left = group.left.map(row => @signature(signing, :left, row).marks)
  left.sorted() == group.right.map(row => @signature(signing, :right, row).marks).sorted()
}

fn Matcher.signatures(self, signing: Signing, group: Group) -> List<(Side, Signature)> {
  proved require @is_signing(signing) and @has_group(:rows, group)

  group.left.map(row => (Side.left, @signature(signing, :left, row)))
    + group.right.map(row => (Side.right, @signature(signing, :right, row)))
}

fn Matcher.signature(self, signing: Signing, side: Side, row: Size) -> Signature {
  proved require @is_signing(signing) and row < @count(:rows, side)
  claim never panics

  all = @row(side, row).flat_map(id => copy signing.on(side)[id])
  var marks = all.filter(mark => mark != other_case).sorted()
  if all.has(other_case) { marks.push(other_case) }
  Signature { hints: @case_hints_of(side, row).sorted(), marks }
}

fn Matcher.signing(self, detail: Detail) -> Signing {
  claim @is_signing(result)

  cases = case_names(@sides.left.outline).intersection(case_names(@sides.right.outline))
  var marker = Marker()
  Both {
    left: @sign_parts(:left, detail, cases, edit marker),
    right: @sign_parts(:right, detail, cases, edit marker),
  }
}

fn case_names(outline: Outline) -> Set<Text> {
  Set.of(outline.parts.filter_map(part => if part.is_choice() { copy part.key } else { none }))
}

// `none` adds no mark, since an added optional gives it to all the old rows.
fn Matcher.sign_parts(
  self,
  side: Side,
  detail: Detail,
  shared_cases: Set<Text>,
  edit marker: Marker,
) -> List<List<Mark>> {
  outline = @sides.on(side).outline
  List.filled_by(outline.parts.size, id => {
    part = outline.parts[id]
    is_named = part.is_choice() and part.key != "none"
    var facts = List<Fact>()
    if part.basic_type() is some(name) { facts.push(Fact { words: ["type", name] }) }
    if is_named and shared_cases.has(part.key) { facts.push(Fact { words: ["case", part.key] }) }
    if is_named and part.key == "some" and detail is :close {
      field = outline.parts[outline.nearest_field(id)].key
      if @shared_names.has(field) { facts.push(Fact { words: ["some in", field] }) }
    }

    var marks = marker.mark_all(facts)
    if is_named and not shared_cases.has(part.key) and detail is :close { marks.push(other_case) }
    marks
  })
}
