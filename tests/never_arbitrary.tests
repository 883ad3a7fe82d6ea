// A pairing is arbitrary if it depends on something that means nothing, such as the order that
// fields are written in. So each test changes such a thing, and expects the same outcome.
import shapes { Case, Hint, Place, Shape, Tie, compare }
import ./model { Maker, choices, contents, samples }
import ./trials { is_small, random_hints, related_pair }

// Two types, which mostly hold the same information.
fn random_pair(edit maker: Maker) -> (Shape, Shape) {
  (left, related) = related_pair(edit maker)
  (left, if maker.below(4) == 0 { maker.shape() } else { related })
}

// All that a comparison says, in a form that doesn't depend on the order of anything.
fn meaning(left: Shape, right: Shape, hints: [Hint]) -> List<Text> {
  verdict = compare(left, right, hints) catch bad { return ["{bad}"] }
  lines: List<Text> = match verdict {
    :same(plans) => samples(left).map(value => {
      converted = plans.forward.convert(value) catch misfit { panic("{misfit}") }
      "{choices(value).sorted()} {choices(converted).sorted()} {contents(converted).sorted()}"
    })
    :ambiguous(ties) => ties.map(tie => tie_text(tie))
    :different(mismatches) =>
      mismatches.map(each => "different: {cases_text(each.left)} {cases_text(each.right)}")
    :too_large(sizes) => ["too large: {sizes}"]
  }

  lines.sorted()
}

fn tie_text(tie: Tie) -> Text {
  match tie {
    :cases(left, right) => "tied cases: {cases_text(left)} {cases_text(right)}"
    :fields(left, right) => "tied fields: {places_text(left)} {places_text(right)}"
  }
}

fn cases_text(cases: [Case]) -> Text {
  texts = cases.map(case => {
    "{places_text(case.choices)} {places_text(case.fields.map(field => copy field.place))}"
  })

  "{texts.sorted()}"
}

fn places_text(places: [Place]) -> Text { "{places.map(place => place.join(".")).sorted()}" }

test "the order of fields and cases has no effect on the verdict, or on a refusal" (seed: u64) {
  var maker = Maker(seed)
  (left, right) = random_pair(edit maker)
  if not is_small(left) { return }
  (other_left, other_right) = (maker.shuffled(left), maker.shuffled(right))
  expect meaning(other_left, other_right, []) == meaning(left, right, [])
  for _ in 0..3 {
    hints = random_hints(edit maker, left, right)
    expect meaning(other_left, other_right, hints) == meaning(left, right, hints)
  }
}
