# Reviews

## 2027-01-09, of 650220b

I called the library from a program of my own, with examples by hand and several hundred thousand
random pairs of types whose right pairing was known: regrouped, factored, renamed, restyled, or with
one case added. I also tried each type against itself, the two types exchanged, true hints and
random ones, bad text for `parse`, nesting 999 deep, 160,000 hints and 999,000 kept fields. Nothing
panicked, no plan broke a hint, and time grew about in step with the number of fields, cases and
hints. Exchanging the types changed no answer, and nor did restyling names under `ignore_style`
alone.

### Bugs, worst first

**1. The two kinds of "none" in a double optional are exchanged, with no tie.** No hints or options.

- Input: `{ id: Id, opt_in: <true | false>?? }` against
  `<none: { id: Id } | some: { id: Id, opt_in: <true | false>? }>`. That's the same type with its
  outer optional factored out, and no name has changed.
- Right: `{ id: "7", opt_in: none }` becomes `none({ id: "7" })`, or else there's a tie. README.md
  says that "factoring doesn't exchange outer and inner cases of one name", and that the field's
  name is no clue to either case.
- Seen: the verdict is `:same`. That value becomes `some({ id: "7", opt_in: none })`, and
  `{ id: "7", opt_in: some(none) }` becomes `none({ id: "7" })`. So in an update, "leave it alone"
  and "clear it" change places. With `Email??` for the Boolean, the plan is right.

The same happens in these:

- The same left type against `{ id: Id, opt_in: <unchanged | set: <true | false>?> }`. `none`
  becomes `set(none)`, and `some(none)` becomes `unchanged`. With `Email??`, it's a tie.
- `{ bio: Text??, name: Text? }` against
  `<none: { name: Text? } | some: { bio: Text?, name: Text? }>`. `{ bio: none, name: none }` rightly
  goes to the case `none`, but `{ bio: none, name: some("Ann") }` goes to `some`.
- `{ id: Id, opt_in: <None | Some: <None | Some: <true | false>>> }` against
  `<None: { id: Id } | Some: { id: Id, opt_in: <None | Some: <true | false>> }>`, but only with
  `ignore_style`. Then `{ id: "7", opt_in: None }` becomes `Some({ id: "7", opt_in: None })`.

**2. An absent value takes the place of a case that's called `NONE`, with no tie.**

- Input: `{ level: <NONE | LOW | HIGH>? }` against `{ level: <UNSET | NONE | LOW | HIGH> }`, with
  `ignore_style`. Or the same types in small letters, with no option.
- Right: `some(NONE)` becomes `NONE` and an absent level becomes `UNSET`, as they do in capitals
  without the option, or else there's a tie. Both types have `NONE` beside `LOW` and `HIGH`. An
  optional's `none` may match `NONE`, but README.md says that being optional only pairs the cases
  that all names and hints have left.
- Seen: the verdict is `:same`. `some(NONE)` becomes `UNSET`, and an absent level becomes `NONE`.

**3. A mismatch blames cases that have a counterpart, and leaves out the ones that were added.**

- Input: `{ paid: <card | cash>, size: <small | large> }` against
  `<card: { size: <small | large> } | cash: <small | large> | voucher: { size: <small | large> }>`.
- Right: the two `voucher` cases are listed, alone or among others. SPEC.md asks for the cases that
  have no counterpart. Both types have `cash`, and without `voucher` they're the same, with no tie.
- Seen: `only on the right: [cash, cash.small] [cash, cash.large]`, and no mention of `voucher`.

### Known gaps that could hurt a user, for the owner to decide

Each of these follows a ticket or a rule that's written down.

- **`keep_whole` can exchange two groups' fields, with no tie.** Take
  `{ billing: { zip: Z? }, shipping: { zip: Z }? }` against
  `{ billing: { zip: Z }?, shipping: { zip: Z? } }`. Without the option, each zip stays in its
  group. With it, the billing zip goes to shipping and the shipping zip to billing, since the two
  `zip: Z?` are partners. Should groups that contradict a pairing stop the fields from being kept?
- **So can `keep_whole` with `ignore_style`, through style alone.** Take
  `{ order: { status: <open | closed> }, ticket: { status: <OPEN | CLOSED> } }` against the same
  with the two styles exchanged. The order's status goes to the ticket, and the ticket's to the
  order. With `ignore_style` alone, each stays where it is. See NOTES.md's second question.
- **Booleans wander, with no tie.** With B for `<true | false>`, take `{ admin: B?, active: B }`
  against `{ admin: B, active: B? }`. The plan turns `{ admin: none, active: true }` into
  `{ admin: true, active: none }`, with `keep_whole` or without.
- **`keep_whole` doesn't help with variants in another style.** Ten fields of
  `<on_hold | done | open>` against ten of `<ON_HOLD | DONE | OPEN>` are undecided with both
  options.
- **With `keep_whole`, a mismatch can list only cases that have counterparts.**
  `<a: { n: T? } | b: { n: <none | some: T> }>` against `<a: { n: T? } | b: { n: T? } | c>` lists
  `b` on each side, and never `c`. Without the option it lists just `c`.

## 2027-01-09, a second review, of 0fd188c

The code is as it was for the review above, so its bugs still stand. I called the library from a
program of my own, and looked where that review didn't:

- Several hundred thousand random pairs with a known right pairing, including ones that use a
  field's name again at another level, or that flatten, nest or spell out variants.
- The same pair inside a field, an optional or a case, beside an unrelated field, and with
  `keep_whole` or without. Hints that are true of the known pairing, alone and all together.
- One added field or case, against what the mismatch lists.
- Hints that name a large variant, large kept fields in types that differ, values that don't fit,
  and values nested 999 deep.

Nothing panicked, no true hint was called impossible, and no reshaped type was called different.
The bugs below need no option.

### Bugs, worst first

**4. Putting a type in a group can exchange its cases, with no tie.** No hints.

- Input: `{ paid: <card: { billing: Address? } | bank: Iban?> }` against
  `{ billing: { paid: <card: { billing: Address? } | bank: Iban?> } }`. That's the same type inside
  a group whose name is also used further in.
- Right: a card stays a card, as it does if the group is called `invoice`. Both types have
  `paid.card` and `paid.bank`. All of the right type is in `billing`, and README.md says that a name
  that all the candidates on one side have says nothing.
- Seen: the verdict is `:same`. `card({ billing: none })` becomes `bank(none)`, and `bank(none)`
  becomes `card({ billing: none })`. Values with an address or an IBAN are converted rightly, so a
  full sample doesn't show it.

With `<yes | no>` for both `Address?` and `Iban?`, every card becomes a bank and every bank a card.

**5. Factoring exchanges outer and inner cases of one name, if their fields share a name too.** No
hints. Unlike bug 1, this needs no optional.

- Input: `{ id: Id, status: <shipped: { status: <on_way | canceled> } | canceled> }` against
  `<shipped: { id: Id, status: <on_way | canceled> } | canceled: { id: Id }>`.
- Right: `{ id: "7", status: canceled }` becomes `canceled({ id: "7" })`, as it does if the inner
  field is called `parcel`, or else there's a tie. README.md says that "factoring doesn't exchange
  outer and inner cases of one name".
- Seen: the verdict is `:same`. That value becomes `shipped({ id: "7", status: canceled })`, and an
  order that was canceled after shipping becomes `canceled({ id: "7" })`.

Renaming the outer field does the like. With `{ email: { email: Email? }? }` against
`{ contact: { email: Email? }? }`, `{ email: none }` becomes `{ contact: some({ email: none }) }`,
and not `{ contact: none }`.

**6. A hint for each case takes time and memory that grow with the square of the number of cases,
if the hints name the variant.**

- Input: `{ id: T, event: <c0: { a: T } | c1: { a: T } | …> }` against
  `<c0: { key: T, data: { b: T } } | c1: … >`, with N cases. The hints are
  `same_field("event", "c0.data")` and so on, one for each case.
- Right: time and memory grow about in step with N, as an earlier ticket asked of many hints. With
  `"event.c0"` for `"event"` and so on, 4,000 cases take 0.05 s and 30 MB.
- Seen: the verdict is `:same`, after 0.9 s and 330 MB for 1,000 cases, 4 s and 1.3 GB for 2,000,
  and 18 s and 5.2 GB for 4,000. The last are just a fiftieth of the size limit, and neither
  deep nor long-named.

**Another input for bug 3, with no factoring.** Compare `{ k: <yes: T? | no: T>, b: T? }` with the
same record plus `extra: <true | false>?`. Every case with `extra.some` is new, but the two that
have `k.no`, `b.none` and `extra.some` aren't listed. The left's `[k.no, b.none]` is listed, though
it's unchanged.

### Known gaps that could hurt a user, for the owner to decide

Each of these follows a ticket or a rule that's written down.

- **With `keep_whole`, an unrelated field can make names and nicknames change places.**
  `{ nickname: Text?, name: Text }` against `{ nickname: Text, name: Text? }` is a tie, as its
  ticket asks. Add `pet: { nickname: Text?, name: Text? }` to both, and there are plans, which store
  the customer's name as the nickname and the nickname as the name. The pet's fields count as
  partners for the customer's. Should a partner serve for more than one field?
- **`keep_whole` can exchange cases, as it can groups.** Take
  `<buy: { coupon: { code: T }? } | sell: { coupon: T? }>` against
  `<buy: { coupon: T? } | sell: { coupon: { code: T }? }>`. Without the option, each case keeps its
  name. With it, every `buy` becomes a `sell`, with no tie.
- **A shared field can change places with a case's own field of that name, with no tie.** Take
  `{ id: Id, paid: <card: { id: Id } | cash> }` against
  `{ paid: <card: { id: Id, card_id: Id } | cash: { id: Id }> }`. For cash, the order's id goes to
  `id`. For a card, it goes to `card_id`, and the card's id goes to `id`. Whole places come first,
  and this doesn't count as wandering.
- **A case hint that says nothing is accepted, and has no effect.** For `{ k: <a | b | c> }` against
  itself, `same_case("k.a k.b", "k.b k.c")` names combinations that no value has. For two Booleans
  `x` and `y`, `same_case("x", "y")` names fields that every value has. Either is an easy slip, and
  gets the plans that there'd be with no hint. A field hint that never applies is refused. Should
  these be too, given that a hint is "never ignored"?
