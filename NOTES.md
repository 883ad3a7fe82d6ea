# Notes

## Open questions
- **How far do names go in settling a tie?** The spec doesn't say. Names are compared exactly, and
  where they contradict each other the package asks for a hint and doesn't guess. One pairing is
  made without a name: if just one candidate is left on each side, there's no choice to make.
- **What does the size limit count?** The parts of all of a type's cases, since that is what takes
  time and memory. A limit on the number of cases alone would let a wide record use any amount.

## Rules that must always hold
1. Converting there and back returns the original value, in either direction.
2. Two fields of the same type are never paired arbitrarily when names and hints leave a choice.
   Nor are two cases.
3. Reaching the size limit is never reported as proof that the types differ.
4. Types are called different only if they really are, so never after mere regrouping, reordering
   or factoring.
5. A plan accepts exactly the values of its source type, and gives a value of its target type.
6. A hint is followed or refused. It's never ignored.
