// Whichever clue it comes from, a plan mustn't take a field from `home` to `work` by its name while
// it treats another field in those groups as renamed. The first could as well be the renamed one.
import shapes { Place, Shape, Value, compare, parse }
import ./helpers/builders { bare }
import ./helpers/maker { Maker, any_of }
import ./helpers/parts { part_at }

// A type for the fields, with two of its values.
data Kind { shape: Shape, on: Value, off: Value }

fn kinds() -> List<Kind> {
  (yes, no) = (bare("yes"), bare("no"))
  [
    Kind { shape: parse("T"), on: :basic("1"), off: :basic("0") },
    Kind { shape: parse("T?"), on: :optional(Value.basic("1")), off: :optional(none) },
    Kind { shape: parse("<yes | no>"), on: yes, off: no },
  ]
}

// Both types have `home` and `work`, and each has one group of its own.
fn random_places(edit maker: Maker, groups: [Text], count: Int) -> List<Place> {
  var places = List<Place>()
  while places.size < count {
    places.push_unique([any_of(edit maker, groups), any_of(edit maker, ["a", "b", "c", "d", "e"])])
  }

  places
}

fn grouped<T: Copy + Owned>(
  groups: [Text],
  places: [Place],
  field_at: fn(Place) -> T,
  make_record: fn(Map<Text, T>) -> T,
) -> T {
  make_record(Map.of_pairs(groups.map(group => {
    inside = places.filter(place => place[0] == group)
    (copy group, make_record(Map.of_pairs(inside.map(place => (copy place[1], field_at(place))))))
  })))
}

fn is_shared(place: Place) -> Bool { place[0] == "home" or place[0] == "work" }

test "no field changes groups by its name while another in those groups is renamed" (seed: u64) {
  var maker = Maker(seed)
  left_groups: List<Text> = ["home", "work", "old"]
  right_groups: List<Text> = ["home", "work", "new"]
  for kind in kinds() {
    for _ in 0..20 {
      count = 2 + maker.below(3)
      from = random_places(edit maker, left_groups, count)
      to = random_places(edit maker, right_groups, count)
      left = grouped(left_groups, from, _ => copy kind.shape, fields => Shape.record(fields))
      right = grouped(right_groups, to, _ => copy kind.shape, fields => Shape.record(fields))
      :same(plans) = compare(left, right, allow_wandering: true) else continue

      // Turning on one field at a time shows where each goes.
      var moves = List<(Place, Place)>()
      for start in from {
        field_at = Map.of(
          from,
          place => (copy place, if place == start { copy kind.on } else { copy kind.off }),
        )
        value =
          grouped(left_groups, from, place => copy field_at[place], fields => Value.record(fields))
        converted = plans.forward.convert(value)
        [end] = to.filter(place => part_at(converted, place) == kind.on) else panic("one is on")
        moves.push((start, end))
      }

      changes_groups =
        moves.any(((a, b)) => a[1] == b[1] and a[0] != b[0] and is_shared(a) and is_shared(b))
      is_renamed = moves.any(((a, b)) => a[1] != b[1] and (is_shared(a) or is_shared(b)))
      expect not (changes_groups and is_renamed)
    }
  }
}
