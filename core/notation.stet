// Reads and writes descriptions such as `{ id: Id, note: Text?, paid: <card: Number | cash> }`.
import json
import scan
import ./shape { Shape }

// Each level of nesting takes room on the stack, here and in all that walks a Shape.
const max_nesting = 1_000

const name_characters = ascii_set_where(c => c.is_letter() or c.is_digit() or c == '_')

pub fn parse(text: Str) -> Shape fails scan.ParseError {
  var input = scan.new(text, scan.Comments { line: "//" })
  (shape, _) = read_shape(edit input, max_nesting)
  input.expect_end()
  shape
}

// Returns a shape and the number of levels that it has, which is at most `room`.
fn read_shape(edit input: scan.Scanner, room: Int) -> (Shape, Int) fails scan.ParseError {
  if room <= 0 { fail too_deep(input) }
  var shape = Shape.unit(), levels = 1
  if input.eat_token("\{") {
    shape = :record(read_members(edit input, :fields, room, edit levels))
  } else if input.eat_token("<") {
    shape = :variant(read_members(edit input, :cases, room, edit levels))
  } else {
    shape = :basic(read_name(edit input, "a type"))
  }

  while input.eat_token("?") {
    if levels >= room { fail too_deep(input) }
    shape = :optional(shape)
    levels += 1
  }

  (shape, levels)
}

table Members | separator: Str | end: Str {
  fields      | ","            | "}"
  cases       | "|"            | ">"
}

// Reads up to the closing bracket, and raises `levels` to one more than the deepest member has.
fn read_members(
  edit input: scan.Scanner,
  kind: Members,
  room: Int,
  edit levels: Int,
) -> Map<Text, Shape> fails scan.ParseError {
  var members = Map<Text, Shape>()
  while not input.eat_token(kind.end) {
    name = read_name(edit input, "a name")
    if members.has(name) {
      fail input.error_at(input.offset() - name.size, "the name {name} is used twice")
    }

    if input.eat_token(":") {
      // allow(may-not-terminate): each level has less room, and `read_shape` stops at none.
      (member, depth) = read_shape(edit input, room - 1)
      levels = max(levels, depth + 1)
      members[name] = member
    } else if kind is :cases {
      members[name] = Shape.unit()
    } else {
      fail input.error("expected a colon, and then the type of {name}")
    }

    if not input.eat_token(kind.separator) {
      input.expect_token(kind.end)
      break
    }
  }

  members
}

fn read_name(edit input: scan.Scanner, wanted: Str) -> Text fails scan.ParseError {
  name = input.eat_word(name_characters)
  if name.is_empty() { fail input.error("expected {wanted}") }
  name
}

fn too_deep(input: scan.Scanner) -> scan.ParseError {
  input.error("the type is nested more than {max_nesting} levels deep")
}

// Writes a type with its fields and cases in alphabetical order, so that alike types read the same.
// A name that `parse` wouldn't read is quoted.
pub fn type_text(shape: Shape) -> Text {
  var text = ""
  write_shape(shape, edit text)
  text
}

fn write_shape(shape: Shape, edit text: Text) {
  match shape {
    :basic(name) => write_name(name, edit text)
    :record(fields) if fields.is_empty() => text.add(`{}`)
    :record(fields) => {
      text.add(`{ `)
      write_members(fields, :fields, edit text)
      text.add(` }`)
    }
    :variant(cases) => {
      text.add("<")
      write_members(cases, :cases, edit text)
      text.add(">")
    }
    :optional(inner) => {
      write_shape(inner, edit text)
      text.add("?")
    }
  }
}

fn write_members(members: Map<Text, Shape>, kind: Members, edit text: Text) {
  for at, name in members.keys().sorted() {
    if at > 0 {
      text.add(if kind is :fields { ", " } else { " | " })
    }

    write_name(name, edit text)
    member = members[name]
    if kind is :cases and member is :record(fields) and fields.is_empty() { continue }
    text.add(": ")
    write_shape(member, edit text)
  }
}

fn write_name(name: Str, edit text: Text) {
  is_plain = not name.is_empty() and name.bytes.all(byte => name_characters.has(byte))
  if is_plain { text.add(name) } else { text.add(json.quote(name)) }
}
