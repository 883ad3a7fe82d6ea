# Notes

## Open questions
- Should a group's name be able to exchange basic fields? `{ g: { k: T }, k: T }` against that type
  in a group called `g` sends `g.k` to `g.k`, and `k` to `g.g.k`, since whole places come first.
  With `<yes | no>` for T, it's a tie.

## Rules that must always hold
1. Converting there and back returns the original value, in either direction.
2. Two fields of the same type are never paired arbitrarily when names and hints leave a choice.
   Nor are two cases.
3. Reaching the size limit is never reported as proof that the types differ.
4. Types are called different only if they really are, so never after mere regrouping, reordering
   or factoring.
5. A plan accepts exactly the values of its source type, and gives a value of its target type, with
   each basic value in a field of its own basic type.
6. A hint is followed or refused. It's never ignored.
7. The order of fields and cases has no effect on a verdict, or on which hint is refused and why.
8. `rules()` says what `convert` does.
9. Unless the caller allows it, no plan has a field or an enum that wanders, in either direction. A
   basic field wanders if it goes to some place in one pair of cases, but goes elsewhere in another
   pair that has both that field and that place. An enum wanders if it goes to an enum in one pair,
   but not in another pair that has both.
10. Wandering never makes two types different, and allowing it never changes whether they hold the
    same information.
11. A kept field's value arrives unchanged, in a field of an alike type.
12. `keep_whole` never changes whether two types hold the same information, and never leaves
    undecided what's decided without it.
13. Rules 1 to 10 also hold with `keep_whole`, where a kept field counts as a basic field.
14. With `keep_whole`, a real difference that comes from one field or case being added, removed or
    given another basic type is found, if the types fit the limit with fields kept.
15. A plan takes only values that are spelled as its source type is, and gives values that are
    spelled as its target type is.
16. `ignore_style` never changes whether two types hold the same information.
17. Rules 1 to 14 also hold with `ignore_style`.

## Other rules
- Over the size limit, no hint is refused, and even types that plainly differ are undecided. With
  `keep_whole`, that goes by the size with fields kept.
- With `keep_whole`, a hint that names no part doesn't stop any field from being kept. So a
  misspelled hint is refused, and can't push the types over the limit.
- Which fields are kept is settled from the outside in. A name inside a kept field still counts as
  the name of a field in that type when it's asked whether another looks renamed, but is no clue to
  a pairing.
- A kept field's type is given as text, with its fields and cases in alphabetical order, and with
  quotes around a name that `parse` wouldn't read. If a real basic type has that text as its name,
  the kept type is put in parentheses.
- Hints never change whether two types are the same. If they differ, a hint is refused only for
  naming no part, and otherwise just helps to single out the extra cases.
- A mismatch also lists cases that names had paired, if the two don't have the same names of
  choices, and a listed case has the same shared ones as either. `none` isn't counted there, and
  cases that come under different case hints never stand in for each other.
- While cases are still tied, a field hint that hasn't applied yet isn't refused. So rule 6 is about
  a result that has plans.
- Wandering is only looked for once there would be plans, so other ties and refusals come first.
  There's then a tie for each wandering field or enum of the left type, with all the places that it
  would go to. An enum's tie may have just one place, if it goes to no enum in the other pairs. No
  other pairing is tried in its place.
- A field hint holds in every pair of cases that has both its parts, and can't be limited to one
  pair. So hints that answer different ties may contradict each other, and the later one is refused.
- If several hints are wrong, one that names no part is blamed first, then a case hint, and then the
  earliest field hint. But if that one could be followed alone, and fails on basic types, a later
  one that's impossible is blamed in its place.
- A field hint is only called impossible if basic types and case hints leave no pairing of the cases
  that follows it, or if it and an earlier hint put one basic value in two places. Otherwise the
  refusal says that a case hint may mend it.
- A field hint has to apply in at least one pair of cases. It doesn't overrule the names of the
  cases that its parts are in, which takes a case hint.
- The two parts of a field hint have to hold the same information, in the pairs of cases that have
  both. To pair two cases when shared fields move into one of them, use a case hint.
- If the cases that a field hint's parts are in have the same names as other cases, and the hint
  would be refused, the cases of fields with no namesake are paired by name first. If that leaves a
  tie between cases, or any hint is still refused, the first refusal stands, and takes a case hint.
- Names are compared exactly, with their capitals, unless `ignore_style` is set. Then two names of
  fields or cases count as the same if they're equal once `_` and `-` are dropped and A to Z are
  made small. So `_`, `--` and the empty name are one name. Basic types, hints, values and all
  that's shown keep their own spelling.
- `ignore_style` can change which fields are kept, and so whether the types fit the limit with
  `keep_whole`.
- Where an outer case has an inner namesake, a clue that has the field's name or place finds both in
  the other type if as many of its expanded cases make that choice, with as many levels of namesakes
  inside. A case's name alone only has to be chosen as often. The names of the fields that the outer
  case holds go the same way. None of this applies if one type has more cases than the other.
- A weaker clue never undoes a stronger one, so where variants share case names and some of those
  are renamed too, the names that are left can mislead.
- The refusal of a hint or of a value shows an empty name as `""`.
- A value with a field that its type lacks is refused, since converting would lose that field.
- In text, a name is ASCII letters, digits and underscores, `//` starts a comment, a last `,` or `|`
  is allowed, and a name that's used twice in one record or variant is refused.
- `parse` refuses a type that's nested more than 1,000 levels deep. A Shape that's built directly is
  limited only by the stack and memory.
