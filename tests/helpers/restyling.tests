// Puts the names of types and hints in random styles.
import shapes { Hint, Place, Shape }
import ../models/styles { unstyled }
import ./maker { Maker }
import ./parts { renamed }

fn in_random_style(edit maker: Maker, name: Str) -> Text {
  var styled = ""
  for byte in name.bytes {
    styled.add(["", "", "_", "-"][maker.below(4)])
    styled.push(if 'a' <= byte <= 'z' and maker.below(2) == 0 { byte - 32 } else { byte })
  }

  styled
}

// The same type, with one name in `one_in` put in a random style. Each use of a name gets its own.
pub fn restyled(edit maker: Maker, shape: Shape, one_in: Int = 1) -> Shape {
  match shape {
    :basic(_) => shape
    :optional(inner) => :optional(restyled(edit maker, inner, one_in))
    :record(fields) => :record(restyled_members(edit maker, fields, one_in))
    :variant(cases) => :variant(restyled_members(edit maker, cases, one_in))
  }
}

fn restyled_members(edit maker: Maker, members: Map<Text, Shape>, one_in: Int) -> Map<Text, Shape> {
  var all = Map<Text, Shape>()
  for name, member in members {
    styled = if maker.below(one_in) == 0 { in_random_style(edit maker, name) } else { copy name }
    all[styled] = restyled(edit maker, member, one_in)
  }

  all
}

// A hint as two restyled types spell it.
pub fn restyled_hint(hint: Hint, left: Shape, right: Shape) -> Hint {
  match hint {
    :field(from, to) => :field(as_spelled(left, from), as_spelled(right, to))
    :case(from, to) =>
      :case(from.map(place => as_spelled(left, place)), to.map(place => as_spelled(right, place)))
  }
}

fn as_spelled(shape: Shape, place: [Text]) -> Place {
  [name, ..] = place else return []
  (spelled, inner) = match shape {
    :record(members) | :variant(members) => {
      copy members.into_list().first_where(((each, _)) => unstyled(each) == name)
        else panic("the place should exist")
    }
    :optional(content) => (copy name, copy content)
    :basic(_) => panic("a basic type has no parts")
  }

  var all: Place = [spelled]
  all.append(as_spelled(inner, place[1..]))
  all
}

// The same type, where the model's names c, d and e have become other spellings of a and b.
pub fn with_clashes(shape: Shape) -> Shape {
  renamed(shape, name => match name[..] {
    "c" => "a__"
    "d" => "-b"
    "e" => "-a"
    else => name
  })
}
