// Finds the pairings that a field's own name suggests and the names of its groups contradict, as
// from `home.phone` to `work.phone`.
part of matching

// Given the parts that a clue would split a group into, the things on the left that have to stay
// with the rest.
fn Matcher.in_doubt(self, basis: Basis, things: Things, group: Group, parts: [Group]) -> Set<Size> {
  proved require @has_group(things, group) and every part in parts { @has_group(things, part) }
  claim never panics

  match basis {
    // These go by too little to trust the other pairings that they'd make.
    :own_name | :choice_and_own_name | :choice_and_groups => {
      nothing = Both { left: Set<Membership>(), right: Set<Membership>() }
      is_contradicted = parts.any(part => @changes_groups(basis, things, part, nothing))
      if is_contradicted { Set.of(group.left) } else { Set() }
    }
    :each_name | :held_names => {
      common = Both {
        left: @common_memberships(basis, things, :left, group.left),
        right: @common_memberships(basis, things, :right, group.right),
      }

      if not parts.any(part => @changes_groups(basis, things, part, common)) { return Set() }

      // The field that would move could as well be any that seems to have been renamed.
      var in_doubt = Set<Size>()
      for part in parts {
        if @changes_groups(basis, things, part, common) or @is_renamed(basis, things, part) {
          in_doubt.extend(part.left)
        }
      }

      in_doubt
    }
    else => Set()
  }
}

fn Matcher.changes_groups(
  self,
  basis: Basis,
  things: Things,
  part: Group,
  ignored: Both<Set<Membership>>,
) -> Bool {
  proved require @has_group(things, part)

  names.changes_groups(
    @memberships(basis, things, :left, part.left).difference(ignored.left),
    @memberships(basis, things, :right, part.right).difference(ignored.right),
  )
}

fn Matcher.is_renamed(self, basis: Basis, things: Things, part: Group) -> Bool {
  proved require @has_group(things, part)

  names.own_names(@sides.left.outline, @named_parts(basis, things, :left, part.left))
    != names.own_names(@sides.right.outline, @named_parts(basis, things, :right, part.right))
}

// What is true of every candidate, and so says nothing about which goes where.
fn Matcher.common_memberships(
  self,
  basis: Basis,
  things: Things,
  side: Side,
  members: [Size],
) -> Set<Membership> {
  proved require every thing in members { thing < @count(things, side) }

  var common = @memberships(basis, things, side, members.first_items(1))
  for thing in members {
    if common.is_empty() { break }
    common = common.intersection(@memberships(basis, things, side, [thing]))
  }

  common
}

fn Matcher.memberships(
  self,
  basis: Basis,
  things: Things,
  side: Side,
  members: [Size],
) -> Set<Membership> {
  proved require every thing in members { thing < @count(things, side) }

  parts = @named_parts(basis, things, side, members)
  names.memberships(@sides.on(side).outline, parts, @shared_names)
}

// The parts whose names a clue reads. Where it takes the names in a place one at a time, those are
// the fields that the basic values are in, since the name of a case such as `just` moves nothing.
fn Matcher.named_parts(
  self,
  basis: Basis,
  things: Things,
  side: Side,
  members: [Size],
) -> List<PartId> {
  proved require every thing in members { thing < @count(things, side) }
  claim every id in result { id < @sides.on(side).outline.parts.size }
  claim never panics

  own = @sides.on(side)
  parts: List<PartId> = match things {
    :fields => copy members
    :rows if basis.reads is :basics => members.flat_map(row => own.basics(row))
    :rows => members.flat_map(row => {
      own.rows[row].filter(id => own.outline.parts[id].kind is :variant | :optional)
    })
  }

  if basis.words is :each_name { parts.map(id => own.outline.nearest_field(id)) } else { parts }
}
