// Two teams give the same names to some fields that may be absent, but each says so in its own way,
// and at its own depth. Every value has to go to the field of its own name, in every case.
import shapes { Case, Hint, Place, Shape, Tie, compare, parse }
import ./helpers/answers { plans_of }
import ./helpers/builders { absent, record_of }
import ./helpers/checks { expect_names_kept }
import ./helpers/maker { Maker, any_of }

type Spelling = optional | same_cases | optional_or_new_cases

fn maybe(edit maker: Maker, spelling: Spelling, take content: Shape) -> Shape {
  (present, absent) = match spelling {
    :same_cases => (Text("just"), Text("nothing"))
    :optional_or_new_cases if maker.below(2) == 0 => (maker.fresh_name(), maker.fresh_name())
    else => return :optional(content)
  }

  :variant(Map.of_pairs([(present, content), (absent, Shape.unit())]))
}

// A record with a T at each place, which may be absent from some level on.
fn maybes_at(edit maker: Maker, spelling: Spelling, places: [Place]) -> Shape {
  var fields = Map<Text, Shape>()
  for place in places {
    level = maker.below(place.size)
    var shape = Shape.basic("T")
    for at, name in reverse place {
      if at == level { shape = maybe(edit maker, spelling, shape) }
      if at > 0 { shape = record_of([(copy name, shape)]) }
    }

    fields[place[0]] = shape
  }

  :record(fields)
}

// The same places, with some of them in a group that the other team doesn't have.
fn regrouped(edit maker: Maker, places: [Place]) -> List<Place> {
  places.map(place => {
    var longer = copy place
    if maker.below(2) == 0 { longer.insert(maker.below(place.size), maker.fresh_name()) }
    longer
  })
}

test "a value keeps its names however absence is spelled, and wherever groups are added" (
  seed: u64,
) {
  var maker = Maker(seed)
  all: List<Place> = [["a", "x"], ["b", "y"], ["c", "z"]]
  for spelling in Spelling.all {
    for _ in 0..5 {
      places = all[..2 + maker.below(2)].map(place => copy place[maker.below(2)..])
      (from, to) = (regrouped(edit maker, places), regrouped(edit maker, places))
      left = maybes_at(edit maker, spelling, from)
      right = maybes_at(edit maker, spelling, to)
      expect_names_kept(plans_of(compare(left, right)).forward, left)
    }
  }
}

test "a value keeps its place when optionals move, even if groups and fields share names" (
  seed: u64,
) {
  var maker = Maker(seed)
  names: List<Text> = ["a", "b", "c"]
  for _ in 0..10 {
    places: List<Place> =
      names[..2 + maker.below(2)].map(group => [copy group, any_of(edit maker, names)])
    left = maybes_at(edit maker, :optional, places)
    right = maybes_at(edit maker, :optional, places)
    expect_names_kept(plans_of(compare(left, right)).forward, left)
  }
}

const maybes: List<Text> = ["T?", "<known: T | unknown>", "<given: T | missing>"]

fn random_maybes(edit maker: Maker, names: [Text]) -> Shape {
  parse("\{ {names.map(name => "{name}: {any_of(edit maker, maybes)}").join(", ")} }")
}

fn held_names(case: Case) -> List<Text> { case.fields.map(field => copy field.place[0]).sorted() }

// What a user would answer who wants each field to keep its name, in the tie's own words.
fn hint_for(tie: Tie) -> Hint {
  match tie {
    :fields(left, right) => {
      to = right.first_where(place => place[0] == left[0][0]) else panic("its namesake is taken")
      :field(left[0], to)
    }
    :cases(left, right) => {
      to = right.first_where(case => held_names(case) == held_names(left[0]))
        else panic("its counterpart is taken")

      :case(left[0].choices, to.choices)
    }
    :wandering(_, _) => panic("a field that keeps its name has just one place")
  }
}

test "a value keeps its name if each tie is answered that way, whatever its cases are called" (
  seed: u64,
) {
  var maker = Maker(seed), hints = List<Hint>()
  all: List<Text> = ["a", "b", "c"]
  names = all[..2 + maker.below(2)]
  (left, right) = (random_maybes(edit maker, names), random_maybes(edit maker, names))
  for _ in 0..20 {
    :ambiguous(ties) = compare(left, right, hints) else break
    hints.push(hint_for(any_of(edit maker, ties)))
  }

  expect_names_kept(plans_of(compare(left, right, hints)).forward, left)
}
