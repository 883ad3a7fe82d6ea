// Takes a value apart into its choices and its basic values, and puts one together from those.
import ./choices_spec { Reading, fewer_fields_followed, follow, follow_fields }
import ./flat_spec {
  Pieces, fewer_fields_fit, field_pieces, fields_fit, fits, joined, others_are_ignored, pieces,
}
import ./shape { Place, Shape, refused_place_text }
import ./value { Value }

// Both lists are in the order that the type's description is written. A choice is a case's position
// in its variant, or for an optional, 0 for none and 1 for some. The basic values are borrowed, so
// that a conversion copies each just once.
pub data Flat { choices: List<Size> = [], basics: List<read Value> = [] }

pub spec fn Flat.pieces(self) -> Pieces { Pieces { choices: @choices, basics: @basics } }

// Says where a value doesn't fit its type, and how.
pub data Misfit { place: Place, problem: Problem }

pub table Problem | description: Str {
  not_basic       | "should be a basic value"
  not_record      | "should be a record"
  not_case        | "should be a case of a variant"
  not_optional    | "should be an optional"
  missing_field   | "is missing"
  unknown_field   | "isn't a field of the type"
  unknown_case    | "isn't a case of the type"
}

pub Misfit is Shown {
  fn text(self) -> Text { "{refused_place_text(@place)} {@problem.description}" }
}

fn Misfit.inside(self, name: Text) -> Misfit {
  var place: Place = [name]
  place.extend(@place)
  Misfit { place, problem: @problem }
}

// What a value may have in the place of a basic type. Whatever is there is taken whole.
pub type Leaves = basic | anything

pub fn take_apart(shape: Shape, value: Value, leaves: Leaves) -> Flat fails Misfit {
  claim succeeds == fits(shape, value, leaves)
  claim if succeeds { identical(result.pieces(), pieces(shape, value)) }

  var flat = Flat {}
  write(shape, value, leaves, edit flat)
  flat
}

fn write(shape: Shape, value: Value, leaves: Leaves, edit flat: Flat) fails Misfit {
  from value
  claim succeeds == fits(shape, value, leaves)
  claim if succeeds {
    identical(flat.pieces(), joined((old flat).pieces(), pieces(shape, value)))
  }

  match shape {
    :basic(_) => {
      if leaves is :basic and value is not :basic(_) {
        fail Misfit { place: [], problem: :not_basic }
      }

      flat.basics.push(value)
    }
    :record(fields) => {
      :record(members) = value else fail Misfit { place: [], problem: :not_record }
      write_fields(fields, members, leaves, edit flat)
    }
    :variant(cases) => {
      :case(name, content) = value else fail Misfit { place: [], problem: :not_case }
      choice = cases.position(name) else fail Misfit { place: [name], problem: :unknown_case }
      flat.choices.push(choice)
      write(cases.value_at(choice), content, leaves, edit flat) catch misfit {
        fail misfit.inside(name)
      }
    }
    :optional(inner) => {
      :optional(maybe) = value else fail Misfit { place: [], problem: :not_optional }
      content = maybe else return flat.choices.push(0)
      flat.choices.push(1)
      write(inner, content, leaves, edit flat) catch misfit { fail misfit.inside("some") }
    }
  }
}

fn write_fields(
  fields: Map<Text, Shape>,
  members: Map<Text, Value>,
  leaves: Leaves,
  edit flat: Flat,
) fails Misfit {
  from members
  claim succeeds
    == ((every name, _ in members { fields.has(name) })
      and fields_fit(fields, members, fields.size, leaves))
  claim if succeeds {
    identical(
      flat.pieces(),
      joined((old flat).pieces(), field_pieces(fields, members, fields.size)),
    )
  }

  // A field that was let through would be lost in the conversion.
  for name, _ in members {
    if not fields.has(name) { fail Misfit { place: [name], problem: :unknown_field } }
  }

  for at in 0..fields.size {
    invariant identical(
      flat.pieces(),
      joined((old flat).pieces(), field_pieces(fields, members, at)),
    )

    proof fewer_fields_fit(fields, members, at + 1, leaves)
    name = fields.key_at(at)
    member = members.get(name) else fail Misfit { place: [name], problem: :missing_field }
    write(fields.value_at(at), member, leaves, edit flat) catch misfit { fail misfit.inside(name) }
  }
}

// How many choices and basic values have been read.
data Progress { choices: Size = 0, basics: Size = 0 }

spec fn Progress.is_within(self, flat: Flat) -> Bool {
  @choices <= flat.choices.size and @basics <= flat.basics.size
}

// Whether reading from `self` to `end` passed over exactly these pieces.
spec fn Progress.has_read(self, end: Progress, flat: Flat, passed: Pieces) -> Bool {
  end.is_within(flat)
    and @is_within(flat)
    and flat.choices[..end.choices] == flat.choices[..@choices] + passed.choices
    and identical(flat.basics[..end.basics], flat.basics[..@basics] + passed.basics)
}

// Whether a Flat has the choices and the basic values for this reading, after those that are done.
spec fn Progress.can_read(self, flat: Flat, found: Reading?) -> Bool {
  @is_within(flat) and found is some(reading) and @basics + reading.types.size <= flat.basics.size
}

spec fn Progress.is_after(self, start: Progress, found: Reading?) -> Bool {
  found is some(reading)
    and @choices == reading.end
    and @basics == start.basics + reading.types.size
}

// The Flat has to make the choices of one of the type's cases, and have a value for each field.
pub fn put_together(shape: Shape, flat: Flat) -> Value {
  proved require follow(shape, flat.choices, 0) is some(reading)
    and reading.end == flat.choices.size
    and reading.types.size == flat.basics.size
  claim never panics except ["deep recursion"]
  claim fits(shape, result, :anything) and identical(pieces(shape, result), flat.pieces())

  var done = Progress {}
  value = read_value(shape, flat, edit done)
  if done.choices != flat.choices.size or done.basics != flat.basics.size {
    panic("the type has no room for some of the value's parts")
  }

  value
}

fn read_value(shape: Shape, flat: Flat, edit done: Progress) -> Value {
  spec found = follow(shape, flat.choices, old done.choices)

  proved require done.can_read(flat, follow(shape, flat.choices, done.choices))
  claim done.is_after(old done, found)
  claim fits(shape, result, :anything) and (old done).has_read(done, flat, pieces(shape, result))

  match shape {
    :basic(_) => {
      value = flat.basics[done.basics]
      done.basics += 1
      value
    }
    :record(fields) => :record(read_fields(fields, flat, edit done))
    :variant(cases) => {
      choice = read_choice(flat, cases.size, edit done)
      :case(cases.key_at(choice), read_value(cases.value_at(choice), flat, edit done))
    }
    :optional(inner) => {
      if read_choice(flat, 2, edit done) == 0 { return :optional(none) }
      :optional(read_value(inner, flat, edit done))
    }
  }
}

fn read_fields(fields: Map<Text, Shape>, flat: Flat, edit done: Progress) -> Map<Text, Value> {
  spec start = old done.choices

  proved require done.can_read(flat, follow_fields(fields, fields.size, flat.choices, done.choices))
  claim done.is_after(old done, follow_fields(fields, fields.size, flat.choices, start))
  claim every name, _ in result { fields.has(name) }
  claim fields_fit(fields, result, fields.size, :anything)
  claim (old done).has_read(done, flat, field_pieces(fields, result, fields.size))

  var members = Map<Text, Value>()
  for at in 0..fields.size {
    invariant fields_fit(fields, members, at, :anything)
    invariant (old done).has_read(done, flat, field_pieces(fields, members, at))
    invariant done.is_after(old done, follow_fields(fields, at, flat.choices, start))

    proof fewer_fields_followed(fields, at + 1, flat.choices, start)
    spec before = members
    members[fields.key_at(at)] = read_value(fields.value_at(at), flat, edit done)
    proof others_are_ignored(fields, before, members, at)
  }

  members
}

fn read_choice(flat: Flat, case_count: Size, edit done: Progress) -> Size {
  choice = flat.choices[done.choices]
  if choice >= case_count { panic("the variant has no such case") }
  done.choices += 1
  choice
}
