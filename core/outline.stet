// Numbers the parts of a type, and expands it into a standard list of cases.
part outline_proof

import ./naming { Naming }
import ./shape { Place, Shape }
import ./size { cases_extent, exact_extent, fields_extent }
import ./terms {
  Term, continued, continued_size, empty_term, entered, terms_of, through_cases, through_fields,
}

// A part's position in its Outline. The type itself is 0, and all that's inside a part comes
// straight after it.
pub type PartId = Size

pub type Kind = basic(Text) | record | variant | optional

// What a part is to the one that holds it. A case has its position there, as a Flat does.
pub type Role = top | field | case(Size)

pub data Part {
  name: Text,  // As the type spells it, which is what hints say and what callers are shown.
  key: Text,   // What's compared when names are used to pair parts.
  role: Role,
  parent: PartId,
  kind: Kind,
  shape: ProofOnly<Shape>,
  children: Map<Text, PartId> = Map(),
  has_values: Bool = true,
  end: PartId = 0,  // One past the last part that's inside this one.
}

pub fn Part.is_choice(self) -> Bool { @role is :case(_) }

pub fn Part.basic_type(self) -> Str? {
  if @kind is :basic(name) { name } else { none }
}

pub type Outline { pub readonly parts: List<Part> }
  claim @parts.size > 0 and @parts[0].role is :top and are_sound(@parts, 0)
  claim every part in @parts { part.parent < @parts.size and part.end <= @parts.size }

// Whether each part's key comes from its name in this way.
pub spec fn Outline.has_naming(self, naming: Naming) -> Bool { have_keys(@parts, naming) }

spec fn have_keys(parts: [Part], naming: Naming) -> Bool {
  every part in parts { part.key == naming.key(part.name) }
}

// The type that this is an outline of.
pub spec fn Outline.shape(self) -> Shape { @parts[0].shape }

pub fn Outline.new(shape: Shape, naming: Naming) -> Outline {
  claim identical(result.shape(), shape) and result.has_naming(naming)

  var parts = List<Part>()
  _ = add(edit parts, shape, "", :top, 0, naming)

  Outline { parts }
}

// Adds a part and all that's inside it.
// allow(may-not-terminate): it goes only as deep as the type does.
fn add(
  edit parts: List<Part>,
  shape: Shape,
  name: Str,
  role: Role,
  parent: PartId,
  naming: Naming,
) -> PartId {
  proved require parts.size == 0 or parent < parts.size
  claim result == old parts.size and result < parts.size and parts[result].end == parts.size
  claim identical(parts[result].shape, shape) and parts[result].role == role
  claim parts[result].name == name and parts[result].parent == parent
  claim every i in 0..result { identical(parts[i], (old parts)[i]) }
  claim are_sound(parts, result)
  claim if have_keys(old parts, naming) { have_keys(parts, naming) }

  id = parts.size
  key = naming.key(name)
  parts.push(Part { name, key, role, parent, kind: kind_of(shape), shape: proof_only(shape) })

  var children = Map<Text, PartId>()
  match shape {
    :basic(_) => {}
    :record(members) | :variant(members) => for at in 0..members.size {
      invariant id < parts.size and children.size == at
      invariant every i in 0..at { children.key_at(i) == members.key_at(i) }
      invariant every i in 0..id { identical(parts[i], (old parts)[i]) }
      invariant identical(parts[id].shape, shape)
        and parts[id].role == role
        and parts[id].name == name
        and parts[id].parent == parent
        and parts[id].kind == kind_of(shape)
      invariant are_sound(parts, id + 1) and are_members(parts, id, children, parts.size)
      invariant if have_keys(old parts, naming) { have_keys(parts, naming) }

      proof key_is_new(members, children)
      inner_role: Role = if shape is :record(_) { :field } else { :case(at) }
      add_member(
        edit parts,
        id,
        edit children,
        members.key_at(at),
        members.value_at(at),
        inner_role,
        naming,
      )
    }
    :optional(content) => {
      add_member(edit parts, id, edit children, "none", Shape.unit(), :case(0), naming)
      add_member(edit parts, id, edit children, "some", content, :case(1), naming)
    }
  }

  spec before = parts
  parts[id].has_values = match shape {
    :basic(_) | :record(_) => children.all((_, child) => parts[child].has_values)
    :variant(_) | :optional(_) => children.any((_, child) => parts[child].has_values)
  }

  parts[id].children = children
  parts[id].end = parts.size
  proof finished(before, parts, id)
  id
}

// allow(may-not-terminate): it goes only as deep as the type does.
fn add_member(
  edit parts: List<Part>,
  id: PartId,
  edit children: Map<Text, PartId>,
  name: Text,
  shape: Shape,
  role: Role,
  naming: Naming,
) {
  proved require id < parts.size and not children.has(name)
  proved require is_member(parts[id].shape, children.size, name, shape, role)
  proved require are_sound(parts, id + 1) and are_members(parts, id, children, parts.size)
  claim parts.size > old parts.size
    and every i in 0..old parts.size { identical(parts[i], (old parts)[i]) }
  claim children.size == old children.size + 1 and children.key_at(old children.size) == name
  claim every i in 0..old children.size { children.key_at(i) == (old children).key_at(i) }
  claim are_sound(parts, id + 1) and are_members(parts, id, children, parts.size)
  claim if have_keys(old parts, naming) { have_keys(parts, naming) }

  children[name] = add(edit parts, shape, name, role, id, naming)
}

fn kind_of(shape: Shape) -> Kind {
  match shape {
    :basic(name) => :basic(name)
    :record(_) => :record
    :variant(_) => :variant
    :optional(_) => :optional
  }
}

// The parts that lead down to this one, including it but not the top.
pub fn Outline.route(self, id: PartId) -> List<PartId> {
  require id < @parts.size
  claim result == @steps(id)

  var route = List<PartId>(), at = id
  while at != 0 {
    invariant at < @parts.size and @steps(at) + route.reversed() == @steps(id)

    route.push(at)
    at = @parts[at].parent
  }

  route.reverse()
  route
}

pub spec fn Outline.steps(self, id: Int) -> List<PartId> {
  claim result.size <= max(id, 0) and every step in result { step < @parts.size }
  decreases max(id, 0)

  if 0 < id < @parts.size and @parts[id].parent < id {
    @steps(@parts[id].parent) + [PartId(id)]
  } else {
    []
  }
}

pub fn Outline.place(self, id: PartId) -> Place {
  require id < @parts.size
  claim never panics

  @route(id).map(step => copy @parts[step].name)
}

// A part's place, with each name's key. Two parts may have the same.
pub fn Outline.keys_to(self, id: PartId) -> List<Text> {
  require id < @parts.size
  claim never panics

  @route(id).map(step => copy @parts[step].key)
}

// The innermost field that a part is, or is in. If there's none, it's the top.
pub fn Outline.nearest_field(self, id: PartId) -> PartId {
  require id < @parts.size
  claim result < @parts.size

  @route(id).last_where(step => @parts[step].role is :field) else 0
}

// Whether a part is the content of an optional.
pub fn Outline.is_some(self, id: PartId) -> Bool {
  @parts[id].role is :case(1) and @parts[@parts[id].parent].kind is :optional
}

pub fn Outline.find(self, place: [Text]) -> PartId? {
  claim if result is some(found) { found < @parts.size }

  var id: PartId = 0
  for name in place { id = try @parts[id].children.get(name) }

  id
}

// One case of the expanded type: the parts that a value has once every choice is made, in order.
pub type Row = List<PartId>

// The case of the type that a row stands for.
pub spec fn Outline.term(self, row: [PartId]) -> Term {
  claim result.parts == row.size

  Term {
    choices: row.flat_map(id => @choice_at(id)),
    types: row.flat_map(id => @type_at(id)),
    parts: row.size,
  }
}

spec fn Outline.choice_at(self, id: PartId) -> List<Size> {
  if id < @parts.size { choice_of(@parts[id].role) } else { [] }
}

pub spec fn Outline.type_at(self, id: PartId) -> List<Text> {
  if id < @parts.size { type_of(@parts[id].kind) } else { [] }
}

pub spec fn Outline.terms(self, rows: [Row]) -> List<Term> { rows.map(row => @term(row)) }

spec fn choice_of(role: Role) -> List<Size> {
  if role is :case(position) { [position] } else { [] }
}

spec fn type_of(kind: Kind) -> List<Text> {
  if kind is :basic(name) { [name] } else { [] }
}

// Whether each row's parts are in order, and come before `end`.
pub spec fn are_in_order(rows: [Row], end: Int) -> Bool {
  every row in rows { is_in_order(row, end) }
}

pub spec fn is_in_order(row: [PartId], end: Int) -> Bool {
  every j in 0..row.size {
    row[j] < end and every i in 0..j { row[i] < row[j] }
  }
}

// Lists the type's cases. Their total size is `expanded_size`, so check that first.
pub fn Outline.expand(self) -> List<Row> {
  claim @terms(result) == terms_of(@shape()) and are_in_order(result, @parts.size)

  proof continued_size([empty_term()], [], @shape())
  if @parts[0].has_values { @extend([[]], 0) } else { [] }
}

// Continues each row in every way that this part allows. Parts with no values are never entered,
// so no row is made only to be thrown away, and nothing on the way is larger than the result.
// allow(may-not-terminate): it goes only as deep as the type does.
fn Outline.extend(self, take rows: List<Row>, id: PartId) -> List<Row> {
  proved require id < @parts.size and @parts[id].has_values and are_in_order(rows, id)
  claim @terms(result) == continued(@terms(old rows), choice_of(@parts[id].role), @parts[id].shape)
  claim are_in_order(result, @parts[id].end)

  prove is_sound(@parts, id)
  part = @parts[id]
  inside = @enter(rows, id)
  if part.kind is :basic(_) | :record {
    @extend_by_fields(inside, id)
  } else {
    @extend_by_cases(inside, id)
  }
}

fn Outline.enter(self, take rows: List<Row>, id: PartId) -> List<Row> {
  proved require id < @parts.size and are_in_order(rows, id)
  claim @terms(result)
    == entered(@terms(old rows), choice_of(@parts[id].role), type_of(@parts[id].kind))
  claim are_in_order(result, id + 1)

  for edit row in rows { row.push(id) }
  rows
}

// allow(may-not-terminate): it goes only as deep as the type does.
fn Outline.extend_by_fields(self, take rows: List<Row>, id: PartId) -> List<Row> {
  proved require id < @parts.size and @parts[id].has_values and are_in_order(rows, id + 1)
  proved require @parts[id].kind is :basic(_) | :record
  claim @terms(result)
    == through_members(@terms(old rows), @parts[id].shape, @parts[id].children.size)
  claim are_in_order(result, @parts[id].end)

  prove is_sound(@parts, id)
  fields = @parts[id].children
  for at in 0..fields.size {
    invariant @terms(rows) == through_members(@terms(old rows), @parts[id].shape, at)
    invariant are_in_order(rows, member_start(@parts, id, fields, at))

    proof member_is_sound(@parts, id, at)
    rows = @extend(rows, fields.value_at(at))
  }

  rows
}

// allow(may-not-terminate): it goes only as deep as the type does.
fn Outline.extend_by_cases(self, take rows: List<Row>, id: PartId) -> List<Row> {
  proved require id < @parts.size and @parts[id].has_values and are_in_order(rows, id + 1)
  proved require @parts[id].kind is :variant | :optional
  claim @terms(result)
    == through_members(@terms(old rows), @parts[id].shape, @parts[id].children.size)
  claim are_in_order(result, @parts[id].end)

  prove is_sound(@parts, id)
  cases = @parts[id].children.values()
  proof some_case_has_values(@parts, id)
  last = cases.find_last_where(child => @parts[child].has_values)
    else panic("a variant with no values was entered")

  var extended = List<Row>()
  for at in 0..last {
    invariant @terms(extended) == through_members(@terms(rows), @parts[id].shape, at)
    invariant are_in_order(extended, @parts[id].end)

    proof next_case(self, @terms(rows), id, at)
    if @parts[cases[at]].has_values { extended.append(@extend(copy rows, cases[at])) }
  }

  proof next_case(self, @terms(rows), id, last)
  proof last_case(self, @terms(rows), id, last, cases.size)
  extended.append(@extend(rows, cases[last]))  // The last case gets the rows themselves.
  extended
}

// The parts of a row that hold a basic value.
pub fn Outline.basics(self, row: [PartId]) -> List<PartId> {
  proved require is_in_order(row, @parts.size)
  claim result == @fields(row)

  row.filter(id => @parts[id].kind is :basic(_))
}

pub spec fn Outline.fields(self, row: [PartId]) -> List<PartId> {
  row.filter(id => @type_at(id).size == 1)
}

// A row's basic parts are in order, and have the types of its term.
pub proof fn fields_of_row(outline: Outline, row: [PartId], end: Int) {
  require is_in_order(row, end)

  claim is_in_order(outline.fields(row), end)
    and outline.have_types(outline.fields(row), outline.term(row).types)

  if row.size > 0 {
    (rest, last) = (row[..row.size - 1], row[row.size - 1])
    fields_of_row(outline, rest, last)
  }
}

pub spec fn Outline.have_types(self, ids: [PartId], types: [Text]) -> Bool {
  ids.size == types.size and every at, id in ids { @type_at(id) == [types[at]] }
}

// The choices that a value in this row makes, as a Flat has them.
pub fn Outline.choices(self, row: [PartId]) -> List<Size> {
  proved require every id in row { id < @parts.size }
  claim result == @term(row).choices

  row.filter_map(id => if @parts[id].role is :case(position) { position } else { none })
}
