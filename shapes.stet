// Decides whether two nonrecursive types hold the same information, and builds converters in both
// directions. README.md is the guide.

pub module

import scan
import ./core/expansion { Expansion }
import ./core/field_hints
import ./core/flat
import ./core/groups { Both }
import ./core/hint
import ./core/matching
import ./core/notation
import ./core/plan
import ./core/shape
import ./core/size { capped, expanded_size }
import ./core/terms { hold_the_same, list_size }
import ./core/value
import ./core/verdict

// What goes in.
pub type Shape = shape.Shape
pub type Place = shape.Place
pub type Value = value.Value
pub type Hint = hint.Hint

// What a comparison finds.
pub type Verdict = verdict.Verdict
pub type Tie = verdict.Tie
pub type Mismatch = verdict.Mismatch
pub type Sizes = verdict.Sizes
pub type Case = expansion.Case
pub type Field = expansion.Field
pub type BadHint = hint.BadHint
pub type HintProblem = hint.HintProblem
pub type Side = groups.Side

// Converting.
pub type Plans = plan.Plans
pub type Plan = plan.Plan
pub type Rule = plan.Rule
pub type Move = plan.Move
pub type Misfit = flat.Misfit
pub type Problem = flat.Problem

// Enough for a record of 14 optional fields. Each further one doubles the size.
pub const default_size_limit: Size = 1_000_000

// Reads a description such as `{ id: Id, note: Text?, paid: <card: Number | cash> }`.
pub fn parse(text: Str) -> Shape fails scan.ParseError { notation.parse(text) }

// Says that two fields or groups are the same, as in `same_field("billing.zip", "postcode")`.
pub fn same_field(left: Str, right: Str) -> Hint { :field(dotted(left), dotted(right)) }

// Says which cases go together, as in `same_case("paid.card", "credit")`. To name a combination of
// choices, put spaces between them.
pub fn same_case(left: Str, right: Str) -> Hint {
  :case(left.words().map(dotted), right.words().map(dotted))
}

fn dotted(place: Str) -> Place { place.split('.').map(name => copy name) }

// Compares two types. `size_limit` is the most parts that all of one type's cases may have
// together, where a part is the type itself, a field or a chosen case. Plans in which a field's
// place depends on the value are a tie, unless `allow_wandering` is set.
pub fn compare(
  left: Shape,
  right: Shape,
  hints: [Hint] = [],
  size_limit: Size = default_size_limit,
  allow_wandering: Bool = false,
) -> Verdict fails BadHint {
  // Over the limit, the verdict is always that nothing was decided. Within it, it never is.
  spec is_over = list_size(left) > size_limit or list_size(right) > size_limit

  claim is_over == (succeeds and result is :too_large(_))
  claim if succeeds and result is :too_large(sizes) {
    sizes.left == capped(list_size(left)) and sizes.right == capped(list_size(right))
  }

  // No list of cases that's made is over the limit.
  claim every Expansion.new(_) returned expanded { expanded.size() <= size_limit }

  // Only a hint can make it fail.
  claim if hints.is_empty() { succeeds }

  // That the helpers for hints in this list never panic is only tested.
  claim never panics except [
    "deep recursion",
    hint.first_to_unbalance,
    field_hints.describe,
    field_hints.FieldHints.contents,
    field_hints.FieldHints.reaching,
    field_hints.FieldHints.stretch,
  ]

  // Within the limit, types are called different exactly when they are, whatever the hints say
  // and whether or not wandering is allowed.
  claim if succeeds and not is_over { (result is :different(_)) == not hold_the_same(left, right) }

  // Without hints, there are no plans if two fields of a case, or two cases, only differ in names
  // that the other type doesn't use. Any pairing of those would be arbitrary.
  claim if hints.is_empty() and succeeds and result is :same(plans) {
    not plans.forward.has_twins() and not plans.backward.has_twins()
  }

  // Unless it's allowed, no field wanders in either direction.
  claim if not allow_wandering and succeeds and result is :same(plans) {
    not plans.forward.has_wanderer() and not plans.backward.has_wanderer()
  }

  // The plans are between these two types. core/plan.stet has the claims about converting.
  claim if succeeds and result is :same(plans) {
    plans.forward.goes(left, right) and plans.backward.goes(right, left)
  }

  sizes = Sizes { limit: size_limit, left: expanded_size(left), right: expanded_size(right) }
  if sizes.left > size_limit or sizes.right > size_limit { return :too_large(sizes) }
  matching.match_up(Both { left: Expansion(left), right: Expansion(right) }, hints, allow_wandering)
}
