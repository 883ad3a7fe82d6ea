// A type together with its list of cases, and how one of those is shown to a caller.
import ./groups { Things }
import ./naming { Naming }
import ./outline { Outline, PartId, Row, are_in_order, fields_of_row, is_in_order }
import ./shape { Place, Shape, place_text }
import ./terms { Term, empty_term, list_size, terms_of }

pub type Expansion {
  pub readonly shape: Shape,
  pub readonly outline: Outline,
  pub readonly rows: List<Row>,
}
  claim identical(@outline.shape(), @shape)
  // The rows are the type's standard list of cases.
  claim @outline.terms(@rows) == terms_of(@shape) and are_in_order(@rows, @outline.parts.size)

pub fn Expansion.new(shape: Shape, naming: Naming) -> Expansion {
  claim identical(result.shape, shape) and result.outline.has_naming(naming)
  claim result.size() == list_size(shape)
  claim never panics except ["deep recursion"]

  outline = Outline(shape, naming)
  Expansion { shape, rows: outline.expand(), outline }
}

pub spec fn Expansion.size(self) -> Int { @rows.sum(row => row.size) }

// How many things of this kind there are.
pub spec fn Expansion.count(self, things: Things) -> Int {
  if things is :rows { @rows.size } else { @outline.parts.size }
}

// The case that a row stands for.
pub spec fn Expansion.term(self, row: Int) -> Term {
  if 0 <= row < terms_of(@shape).size { terms_of(@shape)[row] } else { empty_term() }
}

// The choices that a value in this row makes.
pub fn Expansion.choices(self, row: Size) -> List<Size> {
  proved require row < @rows.size
  claim result == @term(row).choices

  @outline.choices(@rows[row])
}

// One case of an expanded type: the choices that lead to it, and the basic values that it holds.
pub data Case { choices: List<Place>, fields: List<Field> }

pub data Field { place: Place, basic_type: Text }

pub Case is Shown {
  fn text(self) -> Text {
    choices = @choices.map(choice => place_text(choice))
    fields = @fields.map(field => "{place_text(field.place)}: {field.basic_type}")
    "[{(choices + fields).join(", ")}]"
  }
}

pub fn Expansion.case(self, row: Size) -> Case {
  require row < @rows.size

  var case = Case { choices: [], fields: [] }
  for id in @rows[row] {
    part = @outline.parts[id]
    if part.is_choice() { case.choices.push(@outline.place(id)) }
    if part.basic_type() is some(basic_type) {
      case.fields.push(Field { place: @outline.place(id), basic_type })
    }
  }

  case
}

// The parts of a row that hold a basic value.
pub spec fn Expansion.fields(self, row: Int) -> List<PartId> {
  claim is_in_order(result, @outline.parts.size) and @outline.have_types(result, @term(row).types)

  if not (0 <= row < @rows.size) { return [] }
  proof fields_of_row(@outline, @rows[row], @outline.parts.size)
  @outline.fields(@rows[row])
}

pub fn Expansion.basics(self, row: Size) -> List<PartId> {
  proved require row < @rows.size
  claim result == @fields(row)

  @outline.basics(@rows[row])
}
