import ./notation { parse }

// The three fields are rotated, so the permutation isn't its own inverse.
fn sample_plans() -> Plans {
  left = Expansion(parse(`{ a: T, b: T, c: T }?`), :exact)
  right = Expansion(parse(`<full: { c: T, a: T, b: T } | empty>`), :exact)
  plans_for(left, right, [
    RowPair { left: 0, right: 1, sources: [] },
    RowPair { left: 1, right: 0, sources: [2, 0, 1] },
  ])
}

test "each plan converts, and undoes the other" {
  plans = sample_plans()
  fields = Value.of_fields([("a", :basic("1")), ("b", :basic("2")), ("c", :basic("3"))])
  expect plans.forward.convert(:optional(fields)) == :case("full", fields)
  expect plans.backward.convert(:case("full", fields)) == :optional(fields)
  expect plans.forward.convert(:optional(none)) == :case("empty", Value.unit())
  expect plans.backward.convert(:optional(none)) fails Misfit { problem: :not_case, .. }
}

test "a plan can be read as rules" {
  expect sample_plans().backward.rules().map(rule => "{rule}") == [
    "[empty] => [none]",
    "[full] => [some]\n  full.a -> some.a\n  full.b -> some.b\n  full.c -> some.c",
  ]
}

fn routes(from: Size, to: Size, sources: [Size]) -> Map<List<Size>, Route> {
  route = Route { from_row: 0, to_row: 0, choices: [to], sources }
  Map<List<Size>, Route>.of_pairs([([from], route)])
}

test "the check refuses a way back that is missing, or mixes up or drops anything" {
  there = routes(0, 1, [2, 0, 1])
  expect undoes(routes(1, 0, [1, 2, 0]), there)
  expect not undoes(routes(2, 0, [1, 2, 0]), there)
  expect not undoes(routes(1, 2, [1, 2, 0]), there)
  expect not undoes(routes(1, 0, [2, 0, 1]), there)
  expect not undoes(routes(1, 0, [1, 2]), there)
}
