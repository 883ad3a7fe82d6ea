# Notes

## Rules that must always hold
These hold under every option. With `keep_whole`, a kept field counts as a basic field.

1. Converting there and back returns the original value, in either direction.
2. Two fields of the same type are never paired arbitrarily when names and hints leave a choice.
   Nor are two cases. So the order of fields and cases has no effect on a verdict, or on which hint
   is refused and why.
3. Reaching the size limit is never reported as proof that the types differ.
4. Types are called different only if they really are, so never after mere regrouping, reordering
   or factoring, and never because a field wanders. No hint or option changes whether two types hold
   the same information.
5. A plan accepts exactly the values of its source type, and gives a value of its target type, with
   every name spelled as that type spells it. Each basic value arrives in a field of its own basic
   type, and a kept field's value arrives unchanged in a field of an alike type.
6. If there are plans, they follow every hint. A hint is followed or refused, and never ignored.
7. `rules()` says what `convert` does.
8. Unless the caller allows it, no plan has a basic field or an enum that wanders, in either
   direction. README.md defines wandering.
9. `keep_whole` never leaves undecided what's decided without it. It finds a real difference that
   comes from one field or case being added, removed or given another basic type, if the types fit
   the limit with fields kept.

## Other rules

### The size limit
- Over the size limit, no hint is refused, and even types that plainly differ are undecided. With
  `keep_whole`, that goes by the size with fields kept.
- `ignore_style` can change which fields are kept, and so whether the types fit the limit with
  `keep_whole`.

### Names
- Where an outer case has an inner namesake, a clue that has the field's name or place finds both in
  the other type if as many of its expanded cases make that choice, with as many levels of namesakes
  inside. A case's name alone only has to be chosen as often. The names of the fields that the outer
  case holds go the same way. None of this applies if one type has more cases than the other.
- With `ignore_style`, `_`, `--` and the empty name are one name.

### Hints
- A field hint can't be limited to one pair of cases. So hints that answer different ties may
  contradict each other, and the later one is refused.
- A field hint has to apply in at least one pair of cases, but while cases are still tied, one that
  hasn't applied yet isn't refused.
- A field hint doesn't overrule the names of the cases that its parts are in, which takes a case
  hint.
- The two parts of a field hint have to hold the same information, in the pairs of cases that have
  both. To pair two cases when shared fields move into one of them, use a case hint.
- If the cases that a field hint's parts are in have the same names as other cases, and the hint
  would be refused, the cases of fields with no namesake are paired by name first. If that leaves a
  tie between cases, or any hint is still refused, the first refusal stands, and takes a case hint.
- If several hints are wrong, one that names no part is blamed first, then a case hint, and then the
  earliest field hint. But if that one could be followed alone, and fails on basic types, a later
  one that's impossible is blamed in its place.
- A field hint is only called impossible if basic types and case hints leave no pairing of the cases
  that follows it, or if it and an earlier hint put one basic value in two places. Otherwise the
  refusal says that a case hint may mend it.
- If the types differ, a hint is refused only for naming no part, and otherwise just helps to single
  out the extra cases.

### Mismatches and ties
- A mismatch also lists cases that names had paired, if the two don't have the same names of
  choices, and a listed case has the same shared ones as either. `none` isn't counted there, and
  cases that come under different case hints never replace each other.
- Wandering is only looked for once there would be plans, so refusals come first too. No other
  pairing is tried in its place. An enum's tie may have just one place, if it goes to no enum in the
  other pairs.

### Kept fields
- Which fields are kept is settled from the outside in. A name inside a kept field still counts as
  the name of a field in that type when it's asked whether another looks renamed, but is no clue to
  a pairing.
- A hint that names no part doesn't stop any field from being kept. So a misspelled hint is refused,
  and can't push the types over the limit.
- The text of a kept field's type has its fields and cases in alphabetical order, and quotes around
  a name that `parse` wouldn't read. If a real basic type has that text as its name, the kept type
  is put in parentheses.

### Text and values
- In text, a name is ASCII letters, digits and underscores, `//` starts a comment, a last `,` or `|`
  is allowed, and a name that's used twice in one record or variant is refused.
- `parse` refuses a type that's nested more than 1,000 levels deep. A Shape that's built directly is
  limited only by the stack and memory.
- A value with a field that its type lacks is refused, since converting would lose that field.
- The refusal of a hint or of a value shows an empty name as `""`.
