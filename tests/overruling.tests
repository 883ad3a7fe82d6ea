// Hints come before names. So hints that send shared fields to other fields of their own type have
// to be followed in every case, however the names point.
import shapes { Hint, Shape, Value, compare, parse }
import ./helpers/maker { Maker, any_of }
import ./helpers/parts { part_at }
import ./models/values { samples }

const field_types: List<Text> = [
  "T",
  "T?",
  `{}?`,
  "T??",
  "<yes | no>",
  "<just: T | nothing>",
  `{ x: T?, y: U }`,
]

fn all_of_type(names: [Text], field: Shape) -> Map<Text, Shape> {
  Map.of(names, name => (copy name, copy field))
}

// The field that each one goes to.
fn random_targets(edit maker: Maker, names: [Text]) -> Map<Text, Text> {
  var unused = copy names
  Map.of(names, name => (copy name, unused.swap_remove(maker.below(unused.size))))
}

fn expect_reordering_followed(seed: u64, all_cases: [Text], types: [Text]) {
  var maker = Maker(seed)
  all_names: List<Text> = ["a", "b", "c"]
  (names, cases) = (all_names[..2 + maker.below(2)], all_cases[..2 + maker.below(2)])
  field_type = any_of(edit maker, types)
  field = parse(field_type)
  var shared = all_of_type(names, field)
  shared["k"] = :variant(all_of_type(cases, Shape.unit()))
  beside = maker.shuffled(:record(shared))
  inside = maker.shuffled(:variant(all_of_type(cases, :record(all_of_type(names, field)))))

  // A tie would list an optional by its content.
  content: List<Text> = if field_type == "T?" and maker.below(2) == 0 { ["some"] } else { [] }
  targets = Map.of(cases, case => (copy case, random_targets(edit maker, names)))
  var there = List<Hint>(), back = List<Hint>()
  for case, target_of in targets {
    for name, target in target_of {
      (from, to): (List<Text>, List<Text>) = ([name] + content, [case, target] + content)
      there.push(:field(from, to))
      back.push(:field(to, from))
    }
  }

  :same(plans) = compare(beside, inside, there) else panic("the hints leave no choice")
  :same(swapped) = compare(inside, beside, back) else panic("the hints leave no choice")
  for value in samples(beside) {
    some(:case(case, _)) = part_at(value, ["k"]) else panic("k is a variant")
    expected = Value.case(case, Value.of_fields(targets[case].map((name, target) => {
      (copy target, part_at(value, [name]) else panic("it's a field"))
    })))

    expect plans.forward.convert(value) == expected
    expect swapped.backward.convert(value) == expected
  }
}

test "hints that reorder shared fields, differently in each case, are followed" (seed: u64) {
  expect_reordering_followed(seed, ["p", "q", "r"], field_types)
}

test "they're followed too if the cases are named like those inside the fields" (seed: u64) {
  results: List<Text> = ["<ok | err>", "<ok: T | err>", "<ok: T | err: T>", "<ok: T? | late>"]
  expect_reordering_followed(seed, ["ok", "err", "late"], results)
}
