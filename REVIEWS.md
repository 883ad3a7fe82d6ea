# Reviews

## 2027-01-09, of 650220b

I called the library from a program of my own, with examples by hand and several hundred thousand
random pairs of types whose right pairing was known: regrouped, factored, renamed, restyled, or with
one case added. I also tried each type against itself, the two types exchanged, true hints and
random ones, bad text for `parse`, nesting 999 deep, 160,000 hints and 999,000 kept fields. Nothing
panicked, no plan broke a hint, and time grew about in step with the number of fields, cases and
hints. Exchanging the types changed no answer, and nor did restyling names under `ignore_style`
alone.

### Bugs, worst first

**1. The two kinds of "none" in a double optional are exchanged, with no tie.** No hints or options.

- Input: `{ id: Id, opt_in: <true | false>?? }` against
  `<none: { id: Id } | some: { id: Id, opt_in: <true | false>? }>`. That's the same type with its
  outer optional factored out, and no name has changed.
- Right: `{ id: "7", opt_in: none }` becomes `none({ id: "7" })`, or else there's a tie. README.md
  says that "factoring doesn't exchange outer and inner cases of one name", and that the field's
  name is no clue to either case.
- Seen: the verdict is `:same`. That value becomes `some({ id: "7", opt_in: none })`, and
  `{ id: "7", opt_in: some(none) }` becomes `none({ id: "7" })`. So in an update, "leave it alone"
  and "clear it" change places. With `Email??` for the Boolean, the plan is right.

The same happens in these:

- The same left type against `{ id: Id, opt_in: <unchanged | set: <true | false>?> }`. `none`
  becomes `set(none)`, and `some(none)` becomes `unchanged`. With `Email??`, it's a tie.
- `{ bio: Text??, name: Text? }` against
  `<none: { name: Text? } | some: { bio: Text?, name: Text? }>`. `{ bio: none, name: none }` rightly
  goes to the case `none`, but `{ bio: none, name: some("Ann") }` goes to `some`.
- `{ id: Id, opt_in: <None | Some: <None | Some: <true | false>>> }` against
  `<None: { id: Id } | Some: { id: Id, opt_in: <None | Some: <true | false>> }>`, but only with
  `ignore_style`. Then `{ id: "7", opt_in: None }` becomes `Some({ id: "7", opt_in: None })`.

**2. An absent value takes the place of a case that's called `NONE`, with no tie.**

- Input: `{ level: <NONE | LOW | HIGH>? }` against `{ level: <UNSET | NONE | LOW | HIGH> }`, with
  `ignore_style`. Or the same types in small letters, with no option.
- Right: `some(NONE)` becomes `NONE` and an absent level becomes `UNSET`, as they do in capitals
  without the option, or else there's a tie. Both types have `NONE` beside `LOW` and `HIGH`. An
  optional's `none` may match `NONE`, but README.md says that being optional only pairs the cases
  that all names and hints have left.
- Seen: the verdict is `:same`. `some(NONE)` becomes `UNSET`, and an absent level becomes `NONE`.

**3. A mismatch blames cases that have a counterpart, and leaves out the ones that were added.**

- Input: `{ paid: <card | cash>, size: <small | large> }` against
  `<card: { size: <small | large> } | cash: <small | large> | voucher: { size: <small | large> }>`.
- Right: the two `voucher` cases are listed, alone or among others. SPEC.md asks for the cases that
  have no counterpart. Both types have `cash`, and without `voucher` they're the same, with no tie.
- Seen: `only on the right: [cash, cash.small] [cash, cash.large]`, and no mention of `voucher`.

### Known gaps that could hurt a user, for the owner to decide

Each of these follows a ticket or a rule that's written down.

- **`keep_whole` can exchange two groups' fields, with no tie.** Take
  `{ billing: { zip: Z? }, shipping: { zip: Z }? }` against
  `{ billing: { zip: Z }?, shipping: { zip: Z? } }`. Without the option, each zip stays in its
  group. With it, the billing zip goes to shipping and the shipping zip to billing, since the two
  `zip: Z?` are partners. Should groups that contradict a pairing stop the fields from being kept?
- **So can `keep_whole` with `ignore_style`, through style alone.** Take
  `{ order: { status: <open | closed> }, ticket: { status: <OPEN | CLOSED> } }` against the same
  with the two styles exchanged. The order's status goes to the ticket, and the ticket's to the
  order. With `ignore_style` alone, each stays where it is. See NOTES.md's second question.
- **Booleans wander, with no tie.** With B for `<true | false>`, take `{ admin: B?, active: B }`
  against `{ admin: B, active: B? }`. The plan turns `{ admin: none, active: true }` into
  `{ admin: true, active: none }`, with `keep_whole` or without.
- **`keep_whole` doesn't help with variants in another style.** Ten fields of
  `<on_hold | done | open>` against ten of `<ON_HOLD | DONE | OPEN>` are undecided with both
  options.
- **With `keep_whole`, a mismatch can list only cases that have counterparts.**
  `<a: { n: T? } | b: { n: <none | some: T> }>` against `<a: { n: T? } | b: { n: T? } | c>` lists
  `b` on each side, and never `c`. Without the option it lists just `c`.
