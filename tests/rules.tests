// People review `rules()` and generate code from it, so it has to say what `convert` does.
import shapes { Case, Place, Plan, Rule, Shape, Value, compare }
import ./helpers/maker { Maker }
import ./helpers/parts { choices, contents, dotted }
import ./helpers/trials { is_small, random_hints, related_pair }
import ./models/values { samples }

// What generated code would do: build the value that a rule describes, from the rule alone.
fn built_by(rule: Rule, value: Value, shape: Shape, place: Place = []) -> Value {
  match shape {
    :basic(_) => {
      [move] = rule.moves.filter(move => move.to == place) else panic("one move fills each field")
      [(text, _)] = contents(value).filter(((_, at)) => at == dotted(move.from))
        else panic("a move starts at a field of the value")

      :basic(text)
    }
    :record(fields) => Value.of_fields(fields.map((name, field) => {
      (copy name, built_by(rule, value, field, place + [name]))
    }))
    :variant(cases) => {
      name = chosen(rule, place)
      :case(name, built_by(rule, value, cases[name], place + [name]))
    }
    :optional(_) if chosen(rule, place) == "none" => :optional(none)
    :optional(inner) => :optional(built_by(rule, value, inner, place + ["some"]))
  }
}

fn chosen(rule: Rule, place: Place) -> Text {
  [choice] = rule.to.choices.filter(choice => choice[..choice.size - 1] == place)
    else panic("a rule makes one choice in each variant")

  choice[choice.size - 1]
}

fn makes_choices(value: Value, case: Case) -> Bool {
  case.choices.map(place => dotted(place)).sorted() == choices(value).sorted()
}

// A sample's basic values start with their type, so they show what a case's fields should be.
fn has_fields(value: Value, case: Case) -> Bool {
  listed = case.fields.map(field => "{dotted(field.place)}: {field.basic_type}")
  listed.sorted() == contents(value).map(((text, place)) => "{place}: {text.cut('@').0}").sorted()
}

fn expect_rules_say_it(plan: Plan, from: Shape, to: Shape) {
  (rules, values) = (plan.rules(), samples(from))
  expect rules.size == values.size
  for value in values {
    [rule] = rules.filter(rule => makes_choices(value, rule.from))
      else panic("each value meets exactly one rule")

    converted = plan.convert(value)
    expect built_by(rule, value, to) == converted
    expect has_fields(value, rule.from)
    expect makes_choices(converted, rule.to) and has_fields(converted, rule.to)
    expect rule.moves.size == rule.to.fields.size
  }
}

test "each value meets one rule, and following that rule gives what convert does" (seed: u64) {
  var maker = Maker(seed)
  (left, right) = related_pair(edit maker)
  if not is_small(left) { return }

  // Hints give plans that names alone never would, such as ones that rotate three fields.
  hints = random_hints(edit maker, left, right)
  for count in 0..=hints.size {
    verdict = compare(left, right, hints[..count], allow_wandering: true) catch _ { return }
    :same(plans) = verdict else continue
    expect_rules_say_it(plans.forward, left, right)
    expect_rules_say_it(plans.backward, right, left)
  }
}
