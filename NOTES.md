# Notes

## Open questions
- **How far do names go in settling a tie?** The spec doesn't say. Names are compared exactly, in
  the order that README.md gives, and a weaker clue never undoes a stronger one. So a case's name
  wins over the names of its fields, and a field's own name can move it into a group or out of one.
  Where it would do both, as from `home.phone` to `work.phone`, the names contradict each other, and
  the package asks for a hint, unless basic types or the names of that field's own cases settle it.
  One pairing is made without a name: if just one candidate is left on each side, there's no choice
  to make.
- **What does the size limit count?** The parts of all of a type's cases, since that is what takes
  time and memory. A limit on the number of cases alone would let a wide record use any amount.

## Rules that must always hold
1. Converting there and back returns the original value, in either direction.
2. Two fields of the same type are never paired arbitrarily when names and hints leave a choice.
   Nor are two cases.
3. Reaching the size limit is never reported as proof that the types differ.
4. Types are called different only if they really are, so never after mere regrouping, reordering
   or factoring.
5. A plan accepts exactly the values of its source type, and gives a value of its target type, with
   each basic value in a field of its own basic type.
6. A hint is followed or refused. It's never ignored.
7. The order of fields and cases has no effect on a verdict, or on which hint is refused and why.
8. `rules()` says what `convert` does.

## Other rules
- Over the size limit, the hints aren't looked at, and even types that plainly differ are undecided.
- Hints never change whether two types are the same. If they differ, a hint is refused only for
  naming no part, and otherwise just helps to single out the extra cases.
- While cases are still tied, a field hint that hasn't applied yet isn't refused. So rule 6 is about
  a result that has plans.
- A field hint holds in every pair of cases that has both its parts, and can't be limited to one
  pair. So hints that answer different ties may contradict each other, and the later one is refused.
- If several hints are wrong, one that names no part is blamed first, then a case hint, and then the
  earliest field hint. One that's impossible in any pair of cases is given that reason.
- A field hint has to apply in at least one pair of cases. It doesn't overrule the names of the cases
  that its parts are in, which takes a case hint.
- The two parts of a field hint have to hold the same information. To pair two cases when shared
  fields move into one of them, use a case hint.
- Names are compared exactly, with their capitals.
- A value with a field that its type lacks is refused, since converting would lose that field.
- In text, a name is ASCII letters, digits and underscores, `//` starts a comment, a last `,` or `|`
  is allowed, and a name that's used twice in one record or variant is refused.
- `parse` refuses a type that's nested more than 1,000 levels deep. A Shape that's built directly is
  limited only by the stack and memory.
