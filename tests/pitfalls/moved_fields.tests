// Whichever clue it comes from, a plan mustn't take a field from `home` to `work` by its name while
// it treats another field in those groups as renamed. The first could as well be the renamed one.
import shapes { Place, Shape, Value, compare, parse, same_field }
import ../helpers/answers { has_rule, outcome }
import ../helpers/builders { bare }
import ../helpers/maker { Maker, any_of }
import ../helpers/parts { part_at }

test "names that contradict each other are a tie" {
  field_type = each("T", "T?", "<yes | no>")
  left = `{ home: { phone: X }, work: { number: X } }`.replace("X", field_type)
  right = `{ home: { number: X }, work: { tel: X } }`.replace("X", field_type)
  expect compare(parse(left), parse(right)) is :ambiguous(_)
}

test "a field's own name doesn't take it out of one group and into another" {
  field_type = each("T", "T?", `{}?`, "<yes | no>")
  left = `{ home: { phone: X }, work: { fax: X } }`.replace("X", field_type)
  right = `{ home: { fax: X }, work: { phone: X } }`.replace("X", field_type)
  expect compare(parse(left), parse(right)) is :ambiguous(_)
  hint = same_field("home.phone", each("home.fax", "work.phone"))
  expect compare(parse(left), parse(right), [hint]) is :same(_)
}

test "that contradiction leaves a tie among just the fields that it's about" {
  left = `{ id: T, home: { phone: T }, work: { fax: T } }`
  right = `{ id: T, home: { fax: T }, work: { phone: T } }`
  expect outcome(left, right)
    == "ambiguous: fields home.phone, work.fax could each be any of home.fax, work.phone"

  expect outcome(left, right, [same_field("home.phone", "home.fax")])
    == "[] => [], id -> id, home.phone -> home.fax, work.fax -> work.phone"
}

test "a field's own name doesn't take it to another group when it could be a renamed field" {
  field_type = each("T", "T?", "<yes | no>")
  left = `{ home: { phone: X, pager: X }, work: { id: U } }`.replace("X", field_type)
  right = `{ home: { fax: X }, work: { phone: X, id: U } }`.replace("X", field_type)
  expect compare(parse(left), parse(right)) is :ambiguous(_)
  hint = same_field("home.phone", each("home.fax", "work.phone"))
  expect compare(parse(left), parse(right), [hint]) is :same(_)
}

test "nor does it pair two cases by going to another group" {
  left = `<p: { home: { phone: T } } | q: { home: { pager: T }, work: {} }>`
  right = `<r: { home: { fax: T } } | s: { work: { phone: T } }>`
  expect compare(parse(left), parse(right)) is :ambiguous(_)
}

test "a case's name in several fields doesn't look like a field that changes groups" {
  left = `{ a: { x: <just: T | no> }, b: <just: { y: T } | no>, z: <just: T | no> }`
  right = `{ a: <just: { x: T } | no>, b: { y: <just: T | no> }, w: <just: { z: T } | no> }`
  expect compare(parse(left), parse(right)) is :same(_)
}

test "a field that changes groups in every case doesn't stop names from pairing the cases" {
  left = `{ home: { id: U }, work: {}, k: <p: { x: T } | q: { y: T }> }`
  right = `{ home: {}, work: { id: U }, k: <r: { y: T } | s: { x: T }> }`
  expect has_rule(left, right, "[k.p] => [k.s], home.id -> work.id, k.p.x -> k.s.x")
}

test "a field that changes groups keeps its cases, if their names settle it" {
  left = `{ home: { phone: <y | n> }, work: { fax: <on | off> } }`
  right = `{ home: { fax: <on | off> }, work: { phone: <y | n> } }`
  expect has_rule(left, right, "[home.phone.y, work.fax.off] => [home.fax.off, work.phone.y]")
}

test "a field's own name isn't one of its groups" {
  expect outcome(`{ g: <x: T>, z: T, x: U }`, `{ x: T, g: { z: T }, u: U }`)
    == "[g.x] => [], g.x -> x, z -> g.z, x -> u"
}

// A type for the fields, with two of its values.
data Kind { shape: Shape, on: Value, off: Value }

fn kinds() -> List<Kind> {
  (yes, no) = (bare("yes"), bare("no"))
  [
    Kind { shape: parse("T"), on: :basic("1"), off: :basic("0") },
    Kind { shape: parse("T?"), on: :optional(Value.basic("1")), off: :optional(none) },
    Kind { shape: parse("<yes | no>"), on: yes, off: no },
  ]
}

// Both types have `home` and `work`, and each has one group of its own.
fn places_in_groups(edit maker: Maker, groups: [Text], count: Int) -> List<Place> {
  var places = List<Place>()
  while places.size < count {
    places.push_unique([any_of(edit maker, groups), any_of(edit maker, ["a", "b", "c", "d", "e"])])
  }

  places
}

fn grouped<T: Copy + Owned>(
  groups: [Text],
  places: [Place],
  field_at: fn(Place) -> T,
  make_record: fn(Map<Text, T>) -> T,
) -> T {
  make_record(Map.of_pairs(groups.map(group => {
    inside = places.filter(place => place[0] == group)
    (copy group, make_record(Map.of_pairs(inside.map(place => (copy place[1], field_at(place))))))
  })))
}

fn is_shared(place: Place) -> Bool { place[0] == "home" or place[0] == "work" }

test "no field changes groups by its name while another in those groups is renamed" (seed: u64) {
  var maker = Maker(seed)
  left_groups: List<Text> = ["home", "work", "old"]
  right_groups: List<Text> = ["home", "work", "new"]
  for kind in kinds() {
    for _ in 0..20 {
      count = 2 + maker.below(3)
      from = places_in_groups(edit maker, left_groups, count)
      to = places_in_groups(edit maker, right_groups, count)
      left = grouped(left_groups, from, _ => copy kind.shape, fields => Shape.record(fields))
      right = grouped(right_groups, to, _ => copy kind.shape, fields => Shape.record(fields))
      :same(plans) = compare(left, right, allow_wandering: true) else continue

      // Turning on one field at a time shows where each goes.
      var moves = List<(Place, Place)>()
      for start in from {
        field_at = Map.of(
          from,
          place => (copy place, if place == start { copy kind.on } else { copy kind.off }),
        )
        value =
          grouped(left_groups, from, place => copy field_at[place], fields => Value.record(fields))
        converted = plans.forward.convert(value)
        [end] = to.filter(place => part_at(converted, place) == kind.on) else panic("one is on")
        moves.push((start, end))
      }

      changes_groups =
        moves.any(((a, b)) => a[1] == b[1] and a[0] != b[0] and is_shared(a) and is_shared(b))
      is_renamed = moves.any(((a, b)) => a[1] != b[1] and (is_shared(a) or is_shared(b)))
      expect not (changes_groups and is_renamed)
    }
  }
}
