# shapes

Decides whether two nonrecursive types hold the same information under regrouping, reordering and
factoring of variants, and builds converters in both directions.

Add it to a program with `stet add DIR team/shapes`, where DIR is this folder.

```stet
import team/shapes { Value, compare, parse }

fn main() {
  beside = parse(`{ id: Id, paid: <card: { number: Text } | cash> }`)
  inside = parse(`<card: { id: Id, number: Text } | cash: { id: Id }>`)

  match compare(beside, inside) {
    :same(plans) => {
      order = Value.of_fields([("id", :basic("7")), ("paid", :case("cash", Value.unit()))])
      converted = plans.forward.convert(order)
      Console.print("{converted}")  // cash({ id: "7" })
      Console.print("{plans.backward.convert(converted)}")  // { id: "7", paid: cash }
    }
    :ambiguous(ties) => Console.print("The same, but hints are needed: {ties}")
    :different(mismatches) => Console.print("These cases have no counterpart: {mismatches}")
    :too_large(sizes) => Console.print("Nothing was decided within a size of {sizes.limit}")
  }
}
```

demo/main.stet goes on to use hints and print a plan.

## Types and values

Write a type as text for `parse`, or build a `Shape` yourself, which allows any text as a name.

| Text | Shape | Its Value |
|-|-|-|
| `Email` | `:basic(name)` | `:basic(text)`, which is moved and never looked into |
| `{ a: T, b: U }` | `:record(fields)` | `:record(fields)`, or `Value.of_fields([…])` |
| `<a: T \| b>` | `:variant(cases)` | `:case(name, content)`. A bare case holds `Value.unit()` |
| `T?` | `:optional(inner)` | `:optional(none)` or `:optional(content)` |

Basic types match only by name, so write a Boolean as `<true | false>` if it should match other
variants. `{}` has one value and `<>` has none.

## What `compare(left, right, hints, size_limit, allow_wandering, keep_whole, ignore_style)` returns

| Verdict | Meaning |
|-|-|
| `:same(plans)` | `plans.forward` and `plans.backward` each have `convert(value)`, which fails with a `Misfit` if the value is of another type, and `rules()`, which is the plan as data. |
| `:ambiguous(ties)` | The types hold the same information, but names and hints leave a choice among these cases or fields. Settling a tie between cases may bring up ties between their fields. Once those are settled, a field that would wander is a tie too. |
| `:different(mismatches)` | These cases have no counterpart. If names leave doubt about which of several are the extra ones, they're all listed. |
| `:too_large(sizes)` | Nothing was decided. `sizes` has the limit that each type needs. For records with many optional fields, try `keep_whole`. |

A type's size is the number of parts in all its expanded cases, where a part is the type itself, a
field or a chosen case. It's worked out before anything is expanded. The default limit is 1,000,000,
which allows a record of 14 optional fields. That takes 0.1 s, and a record of 999,000 fields takes
5 s and 2.3 GB. Time and memory also grow with depth and with the length of names, which the limit
doesn't count: an optional that's nested 999 deep can take 6.6 GB. So the limit isn't enough to make
it safe to compare types from an untrusted source.

## How ties are settled

Only cases and fields with the same basic types can be paired. Among those, hints come first, and
then names. If one candidate is left on each side, they're paired. A name that all the candidates on
one side have says nothing, and the order of fields and cases never counts.

- **Fields** go by their whole place, such as `billing.city`, then by the names in it that both
  sides use, and then by their own name alone, if every field that's left has a namesake.
- **Cases** go by the whole places of their choices, and then of their fields. Next come the names
  of their choices and of the fields that those are made in, and then the names of the fields that
  they hold.
- **An outer and an inner case of one name,** in one field or in fields of one name, could be taken
  for each other. So a clue only goes by the outer one if it finds both in the other type too.
  `{ level: <none | low>? }` against `{ level: <unset | none | low> }` is a tie, since either `none`
  could be the one that's left. It stays one if a field hint just pairs the two fields. The limit is
  that cases in fields of different names are told apart by those names. So
  `{ a: <x | y: { b: <x | z> }> }` against `<x | y: { a: <x | z> }>`, where the inner field has
  taken the outer one's name, exchanges the two cases called `x`.
- **A field's name that one type repeats more often** on the way to a choice is no clue to cases,
  except as the name of the field that they're in. So if P has a field called `billing`, each case
  of P stays itself in `{ billing: P }`, or there's a tie. A whole place can still mislead if the
  group is named like a case, and basic fields still go by their whole place.
- **A case's name** doesn't take it from one field to another if both types have both fields, as
  variants or optionals. Other names or a hint have to settle it.
- **Being optional isn't a name,** and nor is being in a field that the other type doesn't name.
  Those only pair the cases that all names and hints have left.
- **A field's own name** can move it into a group or out of one. But if it would do both, and both
  types name both groups, the names contradict each other. They then settle neither that field nor
  any that seems renamed. So `home.phone` doesn't go to `work.phone` when it could as well go to
  `home.fax`.

A hint names places, with the left type's first. An optional's cases are `none` and `some`.

- `same_field("billing", "payer")` says that wherever two paired cases have both parts, all that's
  in one goes to the other. A part may be a basic field, a group, a variant or an optional. A shared
  field takes a hint for each case that repeats it, as in the demo. If a tie is between what two
  variants hold, such as `home.known` and `work.known`, name the variants, so that the hint holds in
  all their cases.
- `same_case("paid.card", "credit")` says that a value makes the first choice exactly when its
  counterpart makes the second. `same_case("a.yes b.no", "north")` names a combination.

`Hint.field` and `Hint.case` take places as lists of names, which is how a tie gives them. If a hint
names no part or can't be followed, `compare` fails with a `BadHint` that says which. If outer and
inner cases share names, a good field hint may still be refused, and the refusal then says that a
case hint may mend it.

## Names in different styles

Names are compared exactly, so two records that differ only in style come back as ties. With
`ignore_style: true`, two names of fields or cases count as the same if they're equal once
underscores and hyphens are dropped and the capitals A to Z are made small:

```stet
import team/shapes { Value, compare, parse }

fn main() {
  snake = parse(`{ user_id: Id, order_id: Id }`)
  camel = parse(`{ orderId: Id, userId: Id }`)
  Console.print("{compare(snake, camel)}")  // ambiguous: fields user_id, order_id could each be …

  :same(plans) = compare(snake, camel, ignore_style: true) else return
  order = Value.of_fields([("user_id", :basic("1")), ("order_id", :basic("2"))])
  Console.print("{plans.forward.convert(order)}")  // { orderId: "2", userId: "1" }
}
```

That holds wherever names pair fields and cases, or single out the extra cases in a mismatch. It
covers the names of groups, and an optional's `none` and `some`.

- Every other character still counts, and a name isn't split into words, so `billing_city` says
  nothing about `billing.city`. The names of basic types are compared exactly.
- Hints, values, rules, ties, mismatches and refusals all spell each name as its own type does. A
  hint still comes before names.
- If a type has both `user_id` and `userId` in one record, they're one name, and an exact spelling
  breaks no tie between them. A hint does, and that type needs one even against itself.
- With `keep_whole`, style is also ignored in whether a field and its partner have the same name,
  in whether two fields are in the same place, and in whether a field looks renamed. But alike types
  still have to be spelled the same. So `<on_hold | done>` against `<ON_HOLD | DONE>` is expanded,
  and its values are respelled.

## Fields that wander

Take `{ nickname: Text?, name: Text }` and `{ nickname: Text, name: Text? }`. Going by names, a
customer's name would be stored as the name if there's a nickname, and as the nickname if there's
none. Such plans look right on a full sample, and then scramble real data.

A basic field *wanders* if it goes to some place in one pair of cases, but goes elsewhere in another
pair that has both that field and that place. So a shared field that's repeated in each case of a
variant doesn't wander. Whether names or hints led there, the verdict is `:ambiguous`, with a
`:wandering(field, places)` tie for each such field of the left type:

```text
field name would go to nickname and to name.some, so its place would depend on the value, which
other hints or allow_wandering may settle
```

Here `same_field("name", "nickname")` settles it, by sending the required field to the required one
in every case.

Some types can't be converted any other way. `{ home: T?, work: T? }` is the same as
`{ first: T, kind: <home | work | both: T> }?`, where a work number goes to `first` only if there's
no home number. To get such plans, call `compare(left, right, hints, allow_wandering: true)`.

Booleans and the like are checked too. An *enum* is a variant with two or more cases, all bare. In a
pair of cases, it *goes to* an enum with as many cases if changing its choice alone always changes
just that one's choice. It wanders if it goes to an enum in one pair, but not in another pair that
has both, and it then gets the same kind of tie. So with B for `<true | false>`, `active` wanders
between `{ admin: B?, active: B }` and `{ admin: B, active: B? }`.

**Other choices aren't checked for wandering,** unless they're kept whole. Those are whether an
optional is there, even in `{}?`, the choice in a variant where some case holds something, and an
enum that never goes to another, as when two Booleans become one variant of four cases. A plan may
store such a choice in one field or another depending on the value, with no tie, so read its
`rules()`.

## Keeping fields whole

Each optional field doubles a record's cases, so an ordinary order is undecided even against itself.
Yet most such fields are the same on both sides, and only have to be moved. `keep_whole: true` does
that:

```stet
import team/shapes { compare, parse }

const details = `
  id: Id, email: Email?, phone: Phone?, company: Text?, vat_number: Text?, coupon: Code?,
  note: Text?, gift_message: Text?, referrer: Url?, tracking: Code?, paid_at: Time?,
  shipped_at: Time?, canceled_at: Time?, is_gift: <true | false>, status: <open | shipped | closed>
  `

const shop_order = `{ DETAILS, paid: <card: { number: Text } | bank: { iban: Text } | cash> }`

const ledger_entry = `
  <card: { DETAILS, number: Text } | bank: { DETAILS, iban: Text } | cash: { DETAILS }>
  `

fn main() {
  shop = parse(shop_order.replace("DETAILS", details))
  ledger = parse(ledger_entry.replace("DETAILS", details))

  Console.print("{compare(shop, ledger)}")  // undecided: size_limit is 1000000, and has to be …
  Console.print("{compare(shop, ledger, keep_whole: true)}")  // the same
}
```

Those plans have three rules, one for each way to pay.

Two types are *alike* if they're written the same, apart from the order of fields and cases. A
record's field is kept if it's an optional or a variant, has at least one value, and has a partner.
That's a field of an alike type, anywhere in the other type, where one of these holds:

- The two have the same name.
- A field hint pairs them.
- Neither one's name is the name of any field in the opposite type, so it looks renamed.

A field is neither kept nor a partner if it's inside a kept field, if a hint names a place inside
it, or if a field hint pairs it with anything but an alike field. Nor is it if the other type has a
field in the same place, but no alike one there, unless a field hint pairs it with an alike field.
For that, places leave out every optional's `some`. Fields inside one that isn't kept may still be.

So `order.state` isn't sent to an alike `ticket.state` while the other type has an `order.state` of
its own. The limit is that fields which were also renamed or moved can still be paired by their
types alone, so read the plan's `rules()`.

A kept field is treated as a basic one, of a type that only alike fields have. So it counts as one
part, hints and names pair it, it can be in a tie, it mustn't wander, and a rule moves it in one
move. Its `basic_type` is the text of its type, such as `Time?` or `<false | true>`, which costs
time and memory as a long name does. Plans take and give the same values as ever, and a wrong value
inside a kept field is refused with its full place.

**If the types don't match with fields kept,** one may just spell out as cases what the other keeps.
So they're only called different once that's ruled out, by counting their values exactly, with a
different number for each basic type. That needs no expanding, and it finds any real difference that
comes from one field or case being added, removed or given another basic type. If the counts are
equal, the answer is the one without the option, which may be undecided. A hint that's refused with
fields kept also gives that answer if the full types fit the limit, and otherwise stays refused.

**If the answer is still undecided,** `sizes` has the sizes that went over the limit, and a hint may
help:

- If a field is spelled out somewhere, name a place inside it, so that it's expanded while the
  others are kept. With forty more optional fields on each side, `{ a: T?, k: <x | y> }` against
  `{ v: <x: { a: T? } | y: <none | some: T>> }` is undecided, and
  `same_case("a.some k.x", "v.x.a.some")` gives plans.
- If a field was renamed, but isn't kept because the other type uses its name for something else,
  pair it with `same_field`. Name the field, and not its `some`, which is a place inside it.

## What's proved

The proofs show that a plan loses nothing, but not that it pairs the fields and cases that you
meant. How names and hints pair them, which hints are refused, when there's a tie and what a
mismatch lists are only tested, except as said below. So read a plan's `rules()` before you rely on
it.

These rules hold with `ignore_style` or without. Unless they say otherwise, they also hold with
`keep_whole`, where a kept field counts as a basic one. They suppose that memory doesn't run out,
and that a Shape built by hand isn't too deep for the stack.

- **Converting there and back returns the original value,** in either direction.
- **A plan converts every value of its source type, and refuses all others.** It never panics. The
  result is of the target type, and each basic value is in a field of its own basic type. The source
  and the target are the two types that were compared, with each name spelled just as it is there.
- **A kept field's value arrives unchanged, in a field of an alike type.** Which fields are kept is
  only tested.
- **Types are only called different if they are,** so reaching the limit is never reported as a
  difference. Types differ if they have unequal numbers of cases that hold the same basic types, as
  when one has two cases that hold just an `Email`, and the other has one.
- **Within the limit, types that differ are always called different,** unless a hint is refused.
  With `keep_whole`, that's only tested.
- **Types that fit the limit when fully expanded are never `:too_large`.** Without `keep_whole`,
  those that don't fit always are. So `keep_whole` never leaves undecided what's decided without it.
  That it decides larger types too is only tested.
- **No list of cases that's made is larger than the limit.**
- **Unless you allow it, no basic field wanders,** in either direction, with hints or without. For
  an enum that isn't kept whole, that's only tested.
- **Without hints, a type that has twins gets no plans,** since pairing them would be arbitrary.
  Twins are two fields of one case that have the same basic type and are nested in just the same
  way, and whose places differ only in names that the other type doesn't use anywhere. So `a` and
  `b` are twins in `{ a: T, b: T }` if the other type has neither name. Two cases are twins if
  their parts, in order, differ only in such names. With `ignore_style`, all the spellings of a name
  count as one, so `user_id: Id` and `userId: Id` in one record are twins. Other ties are only
  tested, such as the one between the fields of `{ a: T, b: T? }` or of `{ a: T, g: { b: T } }`.
- **Without hints, `compare` never fails.** It never panics either, with hints or without, though
  that's only tested for four helpers for hints, which its claim lists.

The claims are on `compare` in shapes.stet, on `Plan`, `Plan.convert` and `there_and_back` in
core/plan.stet, and on `Naming.key` in core/naming.stet.

## What's only tested

With examples, and with random types against a plain model:

- No other pairing is arbitrary. With hints or without, it makes no difference to the verdict, or to
  which hint is refused and why, if fields and cases are reordered, or if every name is respelled in
  step on both sides.
- Names settle what they should. Fields of random records are paired just as the rules above say,
  and reshaping a type with unique names needs no hints. A value keeps its field's name whichever
  other fields are absent, and an outer and an inner case of one name aren't exchanged when they're
  factored or flattened, or the outer ones are renamed. Nor does a group that's named like a field
  inside it exchange any cases. The order of the clues for cases has examples.
- Every hint is followed or refused. Hints that pair cases, or a record's fields, in any way that
  the basic types allow are accepted, and so are those that say where each shared field goes in each
  case, even if the cases are named like those inside the fields.
- A field hint that some pairing of the cases would follow is never called impossible, when it's the
  only hint.
- The mismatches account for the whole difference, and list every case that comes from one added
  case or optional field, even in a reshaped type. They may miss some if cases were also renamed, or
  if the field is a `{}?` and another optional was factored out. With wandering allowed, answering
  ties ends in plans.
- Unless you allow it, no enum wanders, in either direction. The ties for wandering list just the
  basic fields and enums that would wander, with all their places, and `allow_wandering` changes no
  other answer.
- `keep_whole` keeps just the fields that are described above, and answers as if they were basic,
  apart from the two ways of falling back. A field that both types have in one place stays there,
  however each says that it may be absent. It gives no plans or ties for types that differ, and
  finds one changed field or case in types that are far too large in full.
- With `ignore_style`, types in any mix of styles get the answer that they'd get in one style, shown
  in their own spelling. With `keep_whole` too, it keeps just the fields that are described above.
- Each value meets exactly one of `rules()`, and following that rule gives what `convert` does.
- `rules()` and `parse` don't panic. `Value.of_fields` does if it's given a name twice.

`parse` and the messages are tested with examples. test/large.stet runs the largest types, and
test/many_hints.stet times a hint for each of 30,000 cases, with types that are the same and types
that differ. test/keep_whole.stet runs up to 999,000 kept fields, and checks that 10,000 are
compared and converted within 2 s. test/ignore_style.stet runs up to 999,000 fields in two styles,
and checks that 10,000 kept ones are compared within 2 s.
