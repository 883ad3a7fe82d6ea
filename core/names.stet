// The clues that names give, each list with the strongest first. A clue only works on the ties that
// those before it have left.
import ./clues { Clue }
import ./groups { Both, Unshared }
import ./outline { Outline, PartId }

// Clues to which basic value is which, within a pair of rows.
pub fn field_clues(outlines: Both<Outline>) -> List<Clue> {
  [
    Clue(outlines, :ignore, (side, id) => [outlines.on(side).place(id)]),
    Clue(outlines, :ignore, (side, id) => each_name(outlines.on(side), id)),
    // Here a field's own name overrules the names of its groups. If some own names have no match,
    // it's as likely that the groups were kept and the fields renamed, so that's left as a tie.
    // So is a pairing that `changes_groups`.
    Clue(outlines, :give_up, (side, id) => [own_name(outlines.on(side), id)]),
  ]
}

// Clues to which row is which. The first four are about the rows' choices. A choice's name always
// stays joined to its field's, or `a.yes, b.no` would look like `a.no, b.yes`.
pub fn row_clues(outlines: Both<Outline>, shared: Set<Text>) -> List<Clue> {
  [
    choice_clue(outlines, :ignore, (outline, variant) => outline.place(variant)),
    choice_clue(outlines, :ignore, (outline, variant) => field_names(outline, variant, shared)),
    choice_clue(outlines, :give_up, (outline, variant) => own_name(outline, variant)),
    choice_clue(outlines, :ignore, (_, _) => []),
    Clue(outlines, :ignore, (side, id) => {
      outline = outlines.on(side)
      if outline.parts[id].kind is :basic(_) { each_name(outline, id) } else { [] }
    }),
  ]
}

// The names that both types give to a field.
pub fn shared_names(outlines: Both<Outline>) -> Set<Text> {
  all_field_names(outlines.left).intersection(all_field_names(outlines.right))
}

// A part's own name, with the name of one group that it's in.
pub data Membership { name: List<Text>, group: Text }

// Which of the groups that both types name these parts are in.
pub fn memberships(outline: Outline, parts: [PartId], shared: Set<Text>) -> Set<Membership> {
  var all = Set<Membership>()
  for id in parts {
    name = own_name(outline, id)
    for group in field_names(outline, id, shared) {
      if not name.has(group) { all.add(Membership { name: copy name, group }) }
    }
  }

  all
}

// Whether pairing some parts by their own names would take one out of a group and put it in
// another, as from `home.phone` to `work.phone`. Its name and its group's then contradict each
// other.
pub fn changes_groups(left: Set<Membership>, right: Set<Membership>) -> Bool {
  leavers = Set.of(left.difference(right).map(each => copy each.name))
  right.difference(left).any(each => leavers.has(each.name))
}

// Marks each choice with its name, and with what `describe` says of the variant that it's from.
fn choice_clue(
  outlines: Both<Outline>,
  unshared: Unshared,
  describe: fn(Outline, PartId) -> List<Text>,
) -> Clue {
  Clue(outlines, unshared, (side, id) => {
    outline = outlines.on(side)
    part = outline.parts[id]
    if not part.is_choice() { return [] }
    var words = describe(outline, part.parent)
    words.push(part.name)
    [words]
  })
}

// A part's place, without the "some" of an optional, which isn't a name that anyone chose.
fn given_names(outline: Outline, id: PartId) -> List<Text> {
  steps =
    outline.route(id).filter(step => outline.parts[outline.parts[step].parent].kind != :optional)
  steps.map(step => copy outline.parts[step].name)
}

fn own_name(outline: Outline, id: PartId) -> List<Text> {
  copy given_names(outline, id).last_items(1)
}

// A name that's repeated is a new fact each time, which tells `next.x` from `next.next.x`.
fn each_name(outline: Outline, id: PartId) -> List<List<Text>> {
  var seen = Map<Text, Int>(), facts = List<List<Text>>()
  for name in given_names(outline, id) {
    seen.increment(name)
    facts.push([name, "{seen[name]}"])
  }

  facts
}

// The names of the fields on the way to a part that are among `known`, in alphabetical order.
fn field_names(outline: Outline, id: PartId, known: Set<Text>) -> List<Text> {
  fields = outline.route(id).filter(step => outline.parts[step].role is :field)
  fields.map(step => copy outline.parts[step].name).filter(name => known.has(name)).sorted()
}

fn all_field_names(outline: Outline) -> Set<Text> {
  Set.of(outline.parts.filter_map(part => if part.role is :field { copy part.name } else { none }))
}
