// Numbers the parts of a type, and expands it into a standard list of cases.
import ./shape { Place, Shape }

// A part's position in its Outline. The type itself is 0, and all that's inside a part comes
// straight after it.
pub type PartId = Size

pub type Kind = basic(Text) | record | variant | optional

// What a part is to the one that holds it. A case has its position there, as a Flat does.
pub type Role = top | field | case(Size)

pub data Part {
  name: Text,
  role: Role,
  parent: PartId,
  kind: Kind,
  children: Map<Text, PartId> = Map(),
  has_values: Bool = true,
  end: PartId = 0,  // One past the last part that's inside this one.
}

pub fn Part.is_choice(self) -> Bool { @role is :case(_) }

pub fn Part.basic_type(self) -> Str? {
  if @kind is :basic(name) { name } else { none }
}

pub type Outline { pub readonly parts: List<Part> }

pub fn Outline.new(shape: Shape) -> Outline {
  var outline = Outline { parts: [] }
  _ = outline.add(shape, "", :top, 0)
  outline
}

// allow(may-not-terminate): it goes only as deep as the type does.
fn Outline.add(edit self, shape: Shape, name: Str, role: Role, parent: PartId) -> PartId {
  id = @parts.size
  @parts.push(Part { name, role, parent, kind: kind_of(shape) })

  var children = Map<Text, PartId>()
  match shape {
    :basic(_) => {}
    :record(fields) => for key, field in fields { children[key] = @add(field, key, :field, id) }
    :variant(cases) => for key, content in cases {
      children[key] = @add(content, key, :case(children.size), id)
    }
    :optional(content) => {
      children["none"] = @add(Shape.unit(), "none", :case(0), id)
      children["some"] = @add(content, "some", :case(1), id)
    }
  }

  @parts[id].has_values = match shape {
    :basic(_) | :record(_) => children.all((_, child) => @parts[child].has_values)
    :variant(_) | :optional(_) => children.any((_, child) => @parts[child].has_values)
  }

  @parts[id].children = children
  @parts[id].end = @parts.size
  id
}

fn kind_of(shape: Shape) -> Kind {
  match shape {
    :basic(name) => :basic(name)
    :record(_) => :record
    :variant(_) => :variant
    :optional(_) => :optional
  }
}

// The parts that lead down to this one, including it but not the top.
pub fn Outline.route(self, id: PartId) -> List<PartId> {
  var route = List<PartId>(), at = id
  while at != 0 {
    route.push(at)
    at = @parts[at].parent
  }

  route.reverse()
  route
}

pub fn Outline.place(self, id: PartId) -> Place { @route(id).map(step => copy @parts[step].name) }

// Whether a part is the content of an optional.
pub fn Outline.is_some(self, id: PartId) -> Bool {
  @parts[id].role is :case(1) and @parts[@parts[id].parent].kind is :optional
}

pub fn Outline.find(self, place: [Text]) -> PartId? {
  var id: PartId = 0
  for name in place { id = try @parts[id].children.get(name) }
  id
}

// One case of the expanded type: the parts that a value has once every choice is made, in order.
pub type Row = List<PartId>

pub fn row_has(row: [PartId], id: PartId) -> Bool {
  row.get(row.partition_point(each => each < id)) == id
}

// Lists the type's cases. Their total size is `expanded_size`, so check that first.
pub fn Outline.expand(self) -> List<Row> {
  if @parts[0].has_values { @extend([[]], 0) } else { [] }
}

// Continues each row in every way that this part allows. Parts with no values are never entered,
// so no row is made only to be thrown away, and nothing on the way is larger than the result.
// allow(may-not-terminate): it goes only as deep as the type does.
fn Outline.extend(self, take rows: List<Row>, id: PartId) -> List<Row> {
  for edit row in rows { row.push(id) }
  part = @parts[id]
  if part.kind is :basic(_) | :record {
    for _, field in part.children { rows = @extend(rows, field) }
    return rows
  }

  var cases = part.children.values().filter(child => @parts[child].has_values)
  last = cases.pop() else panic("a variant with no values was entered")
  var extended = List<Row>()
  for child in cases { extended.append(@extend(copy rows, child)) }
  extended.append(@extend(rows, last))  // The last case gets the rows themselves, and not a copy.
  extended
}

// The parts of a row that hold a basic value.
pub fn Outline.basics(self, row: [PartId]) -> List<PartId> {
  row.filter(id => @parts[id].kind is :basic(_))
}

// The choices that a value in this row makes, as a Flat has them.
pub fn Outline.choices(self, row: [PartId]) -> List<Size> {
  row.filter_map(id => if @parts[id].role is :case(position) { position } else { none })
}
