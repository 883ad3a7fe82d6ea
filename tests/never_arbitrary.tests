// A pairing is arbitrary if it depends on something that means nothing, such as the order that
// fields are written in. So each test changes such a thing, and expects the same outcome.
import shapes { Case, Hint, Place, Shape, Tie, Value, compare }
import ./helpers/answers { Options, compare_with }
import ./helpers/builders { record_of }
import ./helpers/maker { Maker, any_of }
import ./helpers/parts { choices, contents, renamed }
import ./helpers/restyling { with_clashes }
import ./helpers/trials { is_small, pair_with_alike_fields, random_hints, random_pair }
import ./models/values { polynomial, samples }

// All that a comparison says, in a form that doesn't depend on the order of anything. Respelled
// names are given as they were.
fn meaning(left: Shape, right: Shape, hints: [Hint], options: Options = Options {}) -> List<Text> {
  verdict = compare_with(left, right, hints, options) catch bad { return ["{bad}"] }
  lines: List<Text> = match verdict {
    :same(plans) => samples(left).map(value => {
      converted = plans.forward.convert(value) catch misfit { panic("{misfit}") }
      moves = contents(converted).map(((text, place)) => "{text} -> {place}")
      "{as_set(choices(value))} => {as_set(choices(converted))} {as_set(moves)}"
    })
    :ambiguous(ties) if not options.allow_wandering and ties[0] is :wandering(_, _) => {
      allowed = Options { ..options, allow_wandering: true }
      ties.map(tie => tie_text(tie)) + meaning(left, right, hints, allowed)
    }
    :ambiguous(ties) => ties.map(tie => tie_text(tie))
    :different(mismatches) =>
      mismatches.map(each => "different: {cases_text(each.left)} {cases_text(each.right)}")
    :too_large(sizes) => ["too large: {sizes}"]
  }

  lines.sorted()
}

fn tie_text(tie: Tie) -> Text {
  match tie {
    :cases(left, right) => "tied cases: {cases_text(left)} {cases_text(right)}"
    :fields(left, right) => "tied fields: {places_text(left)} {places_text(right)}"
    :wandering(field, places) => "wandering: {places_text([field])} {places_text(places)}"
  }
}

fn cases_text(cases: [Case]) -> Text {
  texts = cases.map(case => {
    "{places_text(case.choices)} {places_text(case.fields.map(field => copy field.place))}"
  })

  as_set(texts)
}

fn places_text(places: [Place]) -> Text { as_set(places.map(place => place.join("."))) }

fn as_set(texts: [Text]) -> Text { "{texts.map(text => as_it_was(text)).sorted()}" }

// Gives each name a random prefix of capitals, which changes their alphabetical order, their order
// by length and their hashes. The model's own names have no capitals, and its basic types are T and
// U.
fn respelled(name: Str, seed: u64) -> Text {
  var mixed = seed
  for byte in name.bytes { mixed = mixed *% 257 +% u64(byte) }
  var maker = Maker(mixed), prefix = ""
  for _ in 0..1 + maker.below(3) { prefix.push(u8('A' + maker.below(16))) }
  prefix + name
}

fn as_it_was(text: Str) -> Text {
  text.bytes.filter(byte => byte is not 'A'..='P').utf8_lossy()
}

fn respelled_hint(hint: Hint, seed: u64) -> Hint {
  match hint {
    :field(left, right) => :field(respelled_place(left, seed), respelled_place(right, seed))
    :case(left, right) => :case(
      left.map(place => respelled_place(place, seed)),
      right.map(place => respelled_place(place, seed)),
    )
  }
}

fn respelled_place(place: Place, seed: u64) -> Place {
  place.map(name => if name == "none" or name == "some" {
    copy name
  } else {
    respelled(name, seed)
  })
}

test "the order of fields and cases has no effect on the verdict, or on a refusal" (seed: u64) {
  var maker = Maker(seed)
  (left, right) = random_pair(edit maker)
  if not is_small(left) { return }
  (other_left, other_right) = (maker.shuffled(left), maker.shuffled(right))
  expect meaning(other_left, other_right, []) == meaning(left, right, [])
  for _ in 0..3 {
    hints = random_hints(edit maker, left, right)
    expect meaning(other_left, other_right, hints) == meaning(left, right, hints)
  }
}

test "respelling every name on both sides has no effect" (seed: u64) {
  var maker = Maker(seed)
  (left, right) = random_pair(edit maker)
  if not is_small(left) { return }
  other_left = renamed(left, name => respelled(name, seed))
  other_right = renamed(right, name => respelled(name, seed))
  expect meaning(other_left, other_right, []) == meaning(left, right, [])
  for _ in 0..3 {
    hints = random_hints(edit maker, left, right)
    other_hints = hints.map(hint => respelled_hint(hint, seed))
    expect meaning(other_left, other_right, other_hints) == meaning(left, right, hints)
  }
}

test "neither order nor spelling has any effect with fields kept" (seed: u64) {
  var maker = Maker(seed)
  (left, right) = pair_with_alike_fields(edit maker)
  if not is_small(left) { return }
  other_left = renamed(maker.shuffled(left), name => respelled(name, seed))
  other_right = renamed(maker.shuffled(right), name => respelled(name, seed))
  hints = random_hints(edit maker, left, right)
  for count in 0..=hints.size {
    other_hints = hints[..count].map(hint => respelled_hint(hint, seed))
    expect meaning(other_left, other_right, other_hints, Options { keep_whole: true })
      == meaning(left, right, hints[..count], Options { keep_whole: true })
  }
}

test "order has no effect where one type has several spellings of a name" (seed: u64) {
  var maker = Maker(seed)
  pair = random_pair(edit maker)
  (left, right) = (with_clashes(pair.0), with_clashes(pair.1))
  if not is_small(left) { return }
  (other_left, other_right) = (maker.shuffled(left), maker.shuffled(right))
  hints = random_hints(edit maker, left, right)
  options = Options { keep_whole: each(false, true), ignore_style: true }
  for count in 0..=hints.size {
    expect meaning(other_left, other_right, hints[..count], options)
      == meaning(left, right, hints[..count], options)
  }
}

test "the order of the hints only affects which is blamed" (seed: u64) {
  var maker = Maker(seed)
  (left, right) = random_pair(edit maker)
  if not is_small(left) { return }
  hints = random_hints(edit maker, left, right)
  if is_refused(left, right, hints) {
    expect is_refused(left, right, hints.reversed())
  } else {
    expect meaning(left, right, hints.reversed()) == meaning(left, right, hints)
  }
}

fn is_refused(left: Shape, right: Shape, hints: [Hint]) -> Bool {
  _ = compare(left, right, hints) catch _ { return true }
  false
}

// The same type, with two more members called v and w, somewhere at any depth.
fn with_twins(edit maker: Maker, shape: Shape, twin: Shape) -> Shape {
  match shape {
    :optional(inner) => :optional(with_twins(edit maker, inner, twin))
    :record(fields) => :record(with_twin_members(edit maker, fields, twin))
    :variant(cases) => :variant(with_twin_members(edit maker, cases, twin))
    :basic(_) => with_twins(edit maker, record_of([("a", shape)]), twin)
  }
}

fn with_twin_members(
  edit maker: Maker,
  take members: Map<Text, Shape>,
  twin: Shape,
) -> Map<Text, Shape> {
  if members.is_empty() or maker.below(3) == 0 {
    members["v"] = twin
    members["w"] = twin
  } else {
    name = any_of(edit maker, members.keys())
    members[name] = with_twins(edit maker, members[name], twin)
  }

  members
}

// Whether exchanging the twins would change a value, so that there's a choice to make.
fn is_changed_by_exchange(value: Value) -> Bool {
  chosen = choices(value)
  contents(value).any(((_, place)) => place.contains(".v"))
    or chosen.any(place => place.contains(".v") and not chosen.has(place.replace(".v", ".w")))
}

test "twin fields or cases at any depth are a tie, if the other type lacks their names" (
  seed: u64,
) {
  var maker = Maker(seed)
  (base, twin) = (maker.shape(), maker.shape(1))
  left = with_twins(edit maker, base, twin)
  if not is_small(left) { return }

  right =
    maker.reshaped(renamed(left, name => if name == "v" or name == "w" { "{name}_" } else { name }))

  if samples(left).any(value => is_changed_by_exchange(value)) {
    expect compare(left, right, allow_wandering: true) is :ambiguous(_)
    expect compare(right, left, allow_wandering: true) is :ambiguous(_)
  }
}

test "twin fields with new names are a tie, unless they hold nothing" (seed: u64) {
  var maker = Maker(seed)
  (twin, other) = (maker.shape(), maker.shape(1))
  left = record_of([("v", twin), ("w", twin), ("a", other)])
  right = record_of([("x", twin), ("y", twin), ("a", other)])
  if not is_small(left) { return }
  holds_nothing = polynomial(left).is_empty() or polynomial(twin) == [[]]
  expect (compare(left, maker.reshaped(right), allow_wandering: true) is :ambiguous(_))
    == not holds_nothing
}
