# Notes

## Open questions
- **Should the size limit count depth too?** It counts the parts of all of a type's cases. But each
  part is named by its whole place, so memory grows with size times depth, and the limit doesn't
  bound it. Comparing `T` followed by 999 `?` with `T` is 1 KB of text and within the default limit,
  and takes 8 s and 6.6 GB to list the mismatches. 20,000 fields at a depth of 990 take 1 GB, even
  in a case that has no values, which counts for nothing. Counting the length of each part's place,
  in every case as written, would bound it. That would change `Sizes` and the default, and leave
  some types undecided that are now decided. Until then, don't compare types from an untrusted
  source.
- **Should a field hint overrule the names of the cases that its parts are in?** It doesn't, since a
  hint may be meant for just one pair of cases. So with `{ a: <x: T | y>, b: <x: T | y> }` on both
  sides, `same_field("a.x", "b.x")` sends `a` to `b` when both hold a T, and to `a` otherwise. The
  answer to a tie can do the same, if one case name is in different renamed fields on each side.
  Naming the whole fields avoids it. The alternative is to refuse such a hint, and ask for a case
  hint.
- **How far do names go in settling a tie?** The spec doesn't say. Names are compared exactly, in
  the order that README.md gives, and a weaker clue never undoes a stronger one. So a case's name
  wins over the names of the fields that it holds, and a field's own name can move it into a group
  or out of one. Where it would do both, as from `home.phone` to `work.phone`, the names contradict
  each other, and the package asks for a hint, unless basic types or the names of that field's own
  cases settle it. One pairing is made without a name: if just one candidate is left on each side,
  there's no choice to make. Where variants share case names and some of those are renamed too, the
  names that are left can mislead. The alternative is to ask whenever any two clues disagree, which
  means many more hints.

## Rules that must always hold
1. Converting there and back returns the original value, in either direction.
2. Two fields of the same type are never paired arbitrarily when names and hints leave a choice.
   Nor are two cases.
3. Reaching the size limit is never reported as proof that the types differ.
4. Types are called different only if they really are, so never after mere regrouping, reordering
   or factoring.
5. A plan accepts exactly the values of its source type, and gives a value of its target type, with
   each basic value in a field of its own basic type.
6. A hint is followed or refused. It's never ignored.
7. The order of fields and cases has no effect on a verdict, or on which hint is refused and why.
8. `rules()` says what `convert` does.

## Other rules
- Over the size limit, the hints aren't looked at, and even types that plainly differ are undecided.
- Hints never change whether two types are the same. If they differ, a hint is refused only for
  naming no part, and otherwise just helps to single out the extra cases.
- While cases are still tied, a field hint that hasn't applied yet isn't refused. So rule 6 is about
  a result that has plans.
- A field hint holds in every pair of cases that has both its parts, and can't be limited to one
  pair. So hints that answer different ties may contradict each other, and the later one is refused.
- If several hints are wrong, one that names no part is blamed first, then a case hint, and then the
  earliest field hint. One that's impossible in any pair of cases is given that reason.
- A field hint has to apply in at least one pair of cases. It doesn't overrule the names of the
  cases that its parts are in, which takes a case hint.
- The two parts of a field hint have to hold the same information, in the pairs of cases that have
  both. To pair two cases when shared fields move into one of them, use a case hint.
- If the cases that a field hint's parts are in have the same names as the cases inside those parts,
  a hint that overrules a name may be refused, even as impossible, until a case hint pairs the outer
  ones.
- Names are compared exactly, with their capitals.
- A value with a field that its type lacks is refused, since converting would lose that field.
- In text, a name is ASCII letters, digits and underscores, `//` starts a comment, a last `,` or `|`
  is allowed, and a name that's used twice in one record or variant is refused.
- `parse` refuses a type that's nested more than 1,000 levels deep. A Shape that's built directly is
  limited only by the stack and memory.
