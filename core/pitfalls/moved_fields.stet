// Finds the pairings that a field's own name suggests and the names of its groups contradict, as
// from `home.phone` to `work.phone`.
import ../basis { Basis }
import ../expansion { Expansion }
import ../groups { Both, Group, Side, Things }
import ../groups_spec { is_below }
import ../names { field_names, own_name }
import ../outline { PartId }

// What one clue is being tried on. In its methods, `whole` is a group of candidates, and `parts` is
// what the clue would split that into.
pub data Trial {
  basis: Basis,
  things: Things,
  sides: read Both<Expansion>,
  shared_names: read Set<Text>,
}

spec fn Trial.count(self, side: Side) -> Int { @sides.on(side).count(@things) }

pub spec fn Trial.has_group(self, group: Group) -> Bool {
  is_below(group, @count(:left), @count(:right))
}

pub fn Trial.moves_any(self, parts: [Group]) -> Bool {
  proved require every part in parts { @has_group(part) }
  claim never panics

  nothing = Both { left: Set<Membership>(), right: Set<Membership>() }
  parts.any(part => @moves(part, nothing))
}

// The things on the left that would move, if there are any, and those that seem to have been
// renamed. Any of the second kind could as well be the counterpart of one of the first.
pub fn Trial.moved_or_renamed(self, whole: Group, parts: [Group]) -> Set<Size> {
  proved require @has_group(whole) and every part in parts { @has_group(part) }
  claim never panics

  common = Both {
    left: @common_memberships(:left, whole.left),
    right: @common_memberships(:right, whole.right),
  }

  if not parts.any(part => @moves(part, common)) { return Set() }
  var found = Set<Size>()
  for part in parts {
    if @moves(part, common) or @is_renamed(part) { found.extend(part.left) }
  }

  found
}

// Whether pairing these things would take a name out of one group and put it in another.
fn Trial.moves(self, part: Group, ignored: Both<Set<Membership>>) -> Bool {
  proved require @has_group(part)

  left = @memberships(:left, part.left).difference(ignored.left)
  right = @memberships(:right, part.right).difference(ignored.right)
  leavers = Set.of(left.difference(right).map(each => copy each.name))
  right.difference(left).any(each => leavers.has(each.name))
}

fn Trial.is_renamed(self, part: Group) -> Bool {
  proved require @has_group(part)

  @own_names(:left, part.left) != @own_names(:right, part.right)
}

fn Trial.own_names(self, side: Side, members: [Size]) -> Set<List<Text>> {
  proved require every thing in members { thing < @count(side) }

  Set.of(@named_parts(side, members).map(id => own_name(@sides.on(side).outline, id)))
}

// A part's own name, with the name of one group that it's in.
data Membership { name: List<Text>, group: Text }

// What is true of every candidate, and so says nothing about which goes where.
fn Trial.common_memberships(self, side: Side, members: [Size]) -> Set<Membership> {
  proved require every thing in members { thing < @count(side) }

  var common = @memberships(side, members.first_items(1))
  for thing in members {
    if common.is_empty() { break }
    common = common.intersection(@memberships(side, [thing]))
  }

  common
}

// Which of the groups that both types name these things are in.
fn Trial.memberships(self, side: Side, members: [Size]) -> Set<Membership> {
  proved require every thing in members { thing < @count(side) }

  outline = @sides.on(side).outline
  var all = Set<Membership>()
  for id in @named_parts(side, members) {
    name = own_name(outline, id)
    for group in field_names(outline, id, @shared_names) {
      if not name.has(group) { all.add(Membership { name: copy name, group }) }
    }
  }

  all
}

// The parts whose names the clue reads. Where it takes the names in a place one at a time, those
// are the fields that the basic values are in, since the name of a case such as `just` moves
// nothing.
fn Trial.named_parts(self, side: Side, members: [Size]) -> List<PartId> {
  proved require every thing in members { thing < @count(side) }
  claim every id in result { id < @sides.on(side).outline.parts.size }
  claim never panics

  own = @sides.on(side)
  parts: List<PartId> = match @things {
    :fields => copy members
    :rows if @basis.reads is :basics => members.flat_map(row => own.basics(row))
    :rows => members.flat_map(row => {
      own.rows[row].filter(id => own.outline.parts[id].kind is :variant | :optional)
    })
  }

  if @basis.words is :each_name { parts.map(id => own.outline.nearest_field(id)) } else { parts }
}
