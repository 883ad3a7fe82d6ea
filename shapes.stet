// Decides whether two nonrecursive types hold the same information, and builds converters in both
// directions. README.md is the guide.

pub module

import scan
import ./core/comparison
import ./core/expansion { Expansion }
import ./core/field_hints
import ./core/flat
import ./core/groups
import ./core/hint
import ./core/naming { Naming }
import ./core/notation
import ./core/plan
import ./core/shape
import ./core/size { capped }
import ./core/terms { hold_the_same, list_size }
import ./core/value
import ./core/verdict

// What goes in.
pub type Shape = shape.Shape
pub type Place = shape.Place
pub type Value = value.Value
pub type Hint = hint.Hint

// What a comparison finds.
pub type Verdict = verdict.Verdict
pub type Tie = verdict.Tie
pub type Mismatch = verdict.Mismatch
pub type Sizes = verdict.Sizes
pub type Case = expansion.Case
pub type Field = expansion.Field
pub type BadHint = hint.BadHint
pub type HintProblem = hint.HintProblem
pub type Side = groups.Side

// Converting.
pub type Plans = plan.Plans
pub type Plan = plan.Plan
pub type Rule = plan.Rule
pub type Move = plan.Move
pub type Misfit = flat.Misfit
pub type Problem = flat.Problem

// Enough for a record of 14 optional fields. Each further one doubles the size.
pub const default_size_limit: Size = 1_000_000

// Reads a description such as `{ id: Id, note: Text?, paid: <card: Number | cash> }`.
pub fn parse(text: Str) -> Shape fails scan.ParseError { notation.parse(text) }

// Says that two fields or groups are the same, as in `same_field("billing.zip", "postcode")`.
pub fn same_field(left: Str, right: Str) -> Hint { :field(dotted(left), dotted(right)) }

// Says which cases go together, as in `same_case("paid.card", "credit")`. To name a combination of
// choices, put spaces between them.
pub fn same_case(left: Str, right: Str) -> Hint {
  :case(left.words().map(dotted), right.words().map(dotted))
}

fn dotted(place: Str) -> Place { place.split('.').map(name => copy name) }

// Compares two types. `size_limit` is the most parts that all of one type's cases may have
// together, where a part is the type itself, a field or a chosen case. Plans in which a field's
// place depends on the value are a tie, unless `allow_wandering` is set. With `keep_whole`, an
// optional or a variant that both types have as a field is moved as it is, and counts as one part.
// With `ignore_style`, `created_at`, `createdAt` and `CREATED-AT` count as the same name.
pub fn compare(
  left: Shape,
  right: Shape,
  hints: [Hint] = [],
  size_limit: Size = default_size_limit,
  allow_wandering: Bool = false,
  keep_whole: Bool = false,
  ignore_style: Bool = false,
) -> Verdict fails BadHint {
  spec is_over = list_size(left) > size_limit or list_size(right) > size_limit

  // Within the limit, the verdict is never that nothing was decided. Over it, it always is, unless
  // fields are kept.
  claim if succeeds and result is :too_large(sizes) {
    is_over and sizes.limit == size_limit and max(sizes.left, sizes.right) > size_limit
  }

  claim if is_over and not keep_whole { succeeds and result is :too_large(_) }
  claim if not keep_whole and succeeds and result is :too_large(sizes) {
    sizes.left == capped(list_size(left)) and sizes.right == capped(list_size(right))
  }

  // No list of cases that's made is over the limit.
  claim every Expansion.new(_, _) returned expanded { expanded.size() <= size_limit }

  // Only a hint can make it fail.
  claim if hints.is_empty() { succeeds }

  // That the helpers for hints in this list never panic is only tested.
  claim never panics except [
    "deep recursion",
    hint.first_to_unbalance,
    field_hints.FieldHints.contents,
    field_hints.FieldHints.reaching,
    field_hints.FieldHints.stretch,
  ]

  // Types are only called different if they are, whatever the hints and the options say.
  claim if succeeds and result is :different(_) { not hold_the_same(left, right) }

  // Within the limit, they then always are. With `keep_whole`, that's only tested.
  claim if succeeds and not is_over and not keep_whole and not hold_the_same(left, right) {
    result is :different(_)
  }

  // Without hints, there are no plans if two fields of a case, or two cases, only differ in names
  // that the other type doesn't use. Any pairing of those would be arbitrary.
  claim if hints.is_empty() and succeeds and result is :same(plans) {
    not plans.forward.has_twins() and not plans.backward.has_twins()
  }

  // For that, names are compared exactly, unless `ignore_style` is set.
  claim if succeeds and result is :same(plans) {
    plan.have_naming(plans, if ignore_style { :any_style } else { :exact })
  }

  // Unless it's allowed, no basic field wanders in either direction. For enums, that's only tested.
  claim if not allow_wandering and succeeds and result is :same(plans) {
    not plans.forward.has_wanderer() and not plans.backward.has_wanderer()
  }

  // The plans are between these two types. core/plan.stet has the claims about converting.
  claim if succeeds and result is :same(plans) {
    plans.forward.goes(left, right) and plans.backward.goes(right, left)
  }

  naming: Naming = if ignore_style { :any_style } else { :exact }
  settings = comparison.Settings { hints, limit: size_limit, allow_wandering, naming }
  if keep_whole {
    comparison.with_fields_kept(left, right, settings)
  } else {
    comparison.in_full(left, right, settings)
  }
}
