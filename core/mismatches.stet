// Finds the rows that a mismatch lists. The clues leave some over, but they take for granted that
// every row has a counterpart. So an added row may have taken the place of one that's left over.
part of matching

// What a row is like, wherever its parts are: the case hints that it comes under, its basic types
// and the names of its choices.
data Signature { hints: List<Mark>, marks: List<Mark> }

// A rough signature only has the names of cases that both types use. A close one also says whether
// the row has any others, which may be new or renamed, and which field each `some` is in.
type Detail = rough | close

const other_case: Mark = -1  // A Marker never gives this.

// The marks that each part adds to one kind of signature.
type Signing = Both<List<List<Mark>>>

// Each unbalanced group, joined with the balanced ones that it puts in doubt. A group is in doubt
// if its two sides aren't closely alike, and a listed row is roughly like one on the opposite side.
fn Matcher.unmatched(self, groups: [Group]) -> List<Group> {
  proved require every group in groups { @has_group(:rows, group) }
  claim result.is_empty() == all_balanced(groups)
  claim every group in result { @has_group(:rows, group) }

  rests = groups.filter(group => not group.is_balanced())
  if rests.is_empty() or rests.size == groups.size { return rests }

  (rough, close) = (@signing(:rough), @signing(:close))
  var open_to = Map<(Side, Signature), List<Size>>()
  for at, group in groups {
    if not group.is_balanced() or @is_alike(close, group) { continue }
    for (side, signature) in @signatures(rough, group) {
      open_to.get_or_insert((side.other(), signature), []).push(at)
    }
  }

  if open_to.is_empty() { return rests }
  var joined = Set<Size>()
  rests.map(rest => {
    var listed = Group {}, unread: List<Group> = [rest]
    while unread.pop() is some(group) {
      listed.left.extend(group.left)
      listed.right.extend(group.right)
      for offered in @signatures(rough, group) {
        for at in open_to.swap_remove(offered) else [] {
          if not joined.has(at) { unread.push(groups[at]) }
          joined.add(at)
        }
      }
    }

    Group { left: listed.left.sorted(), right: listed.right.sorted() }
  })
}

fn Matcher.is_alike(self, signing: Signing, group: Group) -> Bool {
  marks = group.marks((side, row) => @signature(signing, side, row).marks)
  marks.left.sorted() == marks.right.sorted()
}

fn Matcher.signatures(self, signing: Signing, group: Group) -> List<(Side, Signature)> {
  group.left.map(row => (Side.left, @signature(signing, :left, row)))
    + group.right.map(row => (Side.right, @signature(signing, :right, row)))
}

fn Matcher.signature(self, signing: Signing, side: Side, row: Size) -> Signature {
  all = @row(side, row).flat_map(id => copy signing.on(side)[id])
  var marks = all.filter(mark => mark != other_case).sorted()
  if all.has(other_case) { marks.push(other_case) }
  Signature { hints: @case_hints_of(side, row).sorted(), marks }
}

fn Matcher.signing(self, detail: Detail) -> Signing {
  cases = case_names(@sides.left.outline).intersection(case_names(@sides.right.outline))
  var marker = Marker()
  Both {
    left: @sign_parts(:left, detail, cases, edit marker),
    right: @sign_parts(:right, detail, cases, edit marker),
  }
}

fn case_names(outline: Outline) -> Set<Text> {
  Set.of(outline.parts.filter_map(part => if part.is_choice() { copy part.key } else { none }))
}

// `none` adds no mark, since an added optional gives it to all the old rows.
fn Matcher.sign_parts(
  self,
  side: Side,
  detail: Detail,
  shared_cases: Set<Text>,
  edit marker: Marker,
) -> List<List<Mark>> {
  outline = @sides.on(side).outline
  List.filled_by(outline.parts.size, id => {
    part = outline.parts[id]
    is_named = part.is_choice() and part.key != "none"
    var facts = List<Fact>()
    if part.basic_type() is some(name) { facts.push(Fact { words: ["type", name] }) }
    if is_named and shared_cases.has(part.key) { facts.push(Fact { words: ["case", part.key] }) }
    if is_named and part.key == "some" and detail is :close {
      field = outline.parts[outline.nearest_field(id)].key
      if @shared_names.has(field) { facts.push(Fact { words: ["some in", field] }) }
    }

    var marks = marker.mark_all(facts)
    if is_named and not shared_cases.has(part.key) and detail is :close { marks.push(other_case) }
    marks
  })
}
