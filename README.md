# shapes

Two teams often describe the same data in different ways. One puts an order's `id` beside the way it
was paid, while the other repeats it inside each kind of payment. This package decides whether two
such types hold the same information. If they do, it builds plans that convert values in both
directions, and if they don't, it lists the cases that have no counterpart.

A type is made of records, variants, optionals and named basic types, and can't be recursive.

## Comparing two types and converting a value

Add the package to a program with `stet add DIR team/shapes`, where DIR is this folder.

```stet
import team/shapes { Value, compare, parse }

fn main() {
  beside = parse(`{ id: Id, paid: <card: { number: Text } | cash> }`)
  inside = parse(`<card: { id: Id, number: Text } | cash: { id: Id }>`)

  match compare(beside, inside) {
    :same(plans) => {
      order = Value.of_fields([("id", :basic("7")), ("paid", :case("cash", Value.unit()))])
      converted = plans.forward.convert(order)
      Console.print("{converted}")  // cash({ id: "7" })
      Console.print("{plans.backward.convert(converted)}")  // { id: "7", paid: cash }
    }
    :ambiguous(ties) => Console.print("The same, but hints are needed: {ties}")
    :different(mismatches) => Console.print("These cases have no counterpart: {mismatches}")
    :too_large(sizes) => Console.print("Nothing was decided within a size of {sizes.limit}")
  }
}
```

`compare` expands each type into a list of its cases, and pairs those by their basic types and
names. A plan's `convert` fails with a `Misfit` if the value is of another type, and its `rules()`
gives the plan as data. Names can mislead, so read those rules before you rely on a plan.

Write a type as text for `parse`, or build a `Shape` yourself, which allows any text as a name.

| Text | Shape | Its Value |
|-|-|-|
| `Email` | `:basic(name)` | `:basic(text)`, which is moved and never looked into |
| `{ a: T, b: U }` | `:record(fields)` | `:record(fields)`, or `Value.of_fields([…])` |
| `<a: T \| b>` | `:variant(cases)` | `:case(name, content)`. A bare case holds `Value.unit()` |
| `T?` | `:optional(inner)` | `:optional(none)` or `:optional(content)` |

Basic types match only by name, so write a Boolean as `<true | false>` if it should match other
variants. The type `{}` has one value, and `<>` has none.

`compare` takes a list of hints after the two types, and then these options.

| Option | When to use it |
|-|-|
| `size_limit` | Raise it if the verdict is `:too_large`. The default allows 14 optional fields. |
| `allow_wandering` | Set it if a field's place may depend on the value. |
| `keep_whole` | Set it for records with many optional fields, which are then moved as they are. |
| `ignore_style` | Set it if `user_id` and `userId` should count as one name. |

## Answering a tie

If names leave a choice, the package doesn't guess. The verdict is `:ambiguous`, and each tie lists
the candidates. Answer with a hint, and compare again.

```stet
import team/shapes { Value, compare, parse, same_field }

fn main() {
  shop = parse(`{ buyer: Email, recipient: Email }`)
  ledger = parse(`{ payer: Email, contact: Email }`)
  Console.print("{compare(shop, ledger)}")
  // ambiguous:
  //   fields buyer, recipient could each be any of payer, contact

  :same(plans) = compare(shop, ledger, [same_field("buyer", "payer")]) else return
  order = Value.of_fields([("buyer", :basic("ann")), ("recipient", :basic("bo"))])
  Console.print("{plans.forward.convert(order)}")  // { payer: "ann", contact: "bo" }
}
```

A hint names a place in the left type, and then one in the right. A place is a path such as
`billing.city`, in which an optional's cases are called `none` and `some`.

- `same_field("billing", "payer")` says that wherever two paired cases have both parts, all that's
  in one goes to the other. A part may be a basic field, a group, a variant or an optional. A shared
  field takes a hint for each case that repeats it, as demo/main.stet shows. If a tie is between
  what two variants hold, such as `home.known` and `work.known`, name the variants, so that the hint
  holds in all their cases.
- `same_case("paid.card", "credit")` says that a value makes the first choice exactly when its
  counterpart makes the second. `same_case("a.yes b.no", "north")` names a combination of choices.

`Hint.field` and `Hint.case` take places as lists of names, which is how a tie gives them. If a hint
names no part or can't be followed, `compare` fails with a `BadHint` that says which.

Settling a tie between cases may bring up ties between their fields. Once those are settled, a field
that would [wander](#fields-that-wander) is a tie too.

## What's proved and what's only tested

It's proved that a plan loses nothing, but not that it pairs the fields and cases that you meant.
These proofs hold under every option unless they say otherwise, and a kept field counts as a basic
one. They suppose that neither memory nor the stack runs out.

- Converting there and back returns the original value, in either direction.
- A plan converts every value of its source type, refuses all others, and never panics. The result
  is of the target type, with each name spelled as it is there, and each basic value in a field of
  its own basic type. A kept field's value arrives unchanged, in a field of an alike type.
- Types are only called different if they are, so reaching the limit is never reported as a
  difference. Types differ if they have unequal numbers of cases that hold the same basic types.
- Without `keep_whole`, types within the limit that differ are always called different, unless a
  hint is refused.
- Types that fit the limit when fully expanded are never `:too_large`, and without `keep_whole`, all
  others are. No list of cases that's made is larger than the limit.
- Unless you allow it, no basic field wanders in either direction.
- Without hints, a type that has twins gets no plans. Twins are two fields of one case that have the
  same basic type, are nested in just the same way, and whose places differ only in names that the
  other type doesn't use anywhere. Two cases are twins if their parts, in order, differ only in such
  names. With `ignore_style`, all the spellings of a name count as one.
- Without hints, `compare` never fails. It never panics either, with hints or without, though that's
  only tested for four helpers for hints, which its claim lists.

The claims are on `compare` in shapes.stet, on `Plan`, `Plan.convert` and `there_and_back` in
core/plan.stet, and on `Naming.key` in core/naming.stet.

Everything else is only tested, with examples and mostly with random types too.

- Names pair fields and cases as the rules below say, and reshaping a type with unique names needs
  no hints. The order of the clues for cases has only examples.
- Other ties are reported too, such as the one between the fields of `{ a: T, b: T? }`. It makes no
  difference to a verdict or a refusal if fields and cases are reordered, or if every name is
  respelled in step on both sides.
- Every hint is followed or refused, and hints that pair cases or a record's fields in any way that
  the basic types allow are accepted. A lone field hint is never called impossible if some pairing
  would follow it. With wandering allowed, answering ties ends in plans.
- The mismatches account for the whole difference, and list every case that comes from one added
  case or optional field.
- Unless you allow it, no enum wanders. The ties list just what would wander, and `allow_wandering`
  changes no other answer.
- `keep_whole` keeps the fields that are described below, decides types that are too large in full,
  and gives no plans or ties for types that differ.
- With `ignore_style`, types in any mix of styles get the answer that they'd get in one style.
- Each value meets exactly one of `rules()`, and following that rule gives what `convert` does.
- `rules()` and `parse` don't panic. `parse` and the messages have only examples.

The scripts in test/ run the largest types and up to 50,000 hints. They also check that 10,000 kept
fields are compared within 2 s.

## Limits

### Names can give a plan that you didn't mean

None of these is reported as a tie, so look for them in `rules()`.

- **A group's name can exchange basic fields,** since whole places come first. If
  `{ g: { k: T }, k: T }` is put in a group called `g`, then `g.k` stays at `g.k`, and `k` goes to
  `g.g.k`. Give a field hint, such as `same_field("k", "g.k")`. A group that's named like a case can
  mislead in the same way, which takes a case hint.
- **A shared field can change places with a case's own field of that name.** Between
  `{ id: Id, paid: <card: { id: Id } | cash> }` and
  `{ paid: <card: { id: Id, card_id: Id } | cash: { id: Id }> }`, the order's `id` goes to `card_id`
  for a card. Give a field hint for that case, such as `same_field("id", "paid.card.id")`.
- **An inner field that takes an outer one's name can exchange their cases.** Between
  `{ a: <x | y: { b: <x | z> }> }` and `<x | y: { a: <x | z> }>`, the value `{ a: x }` becomes
  `y({ a: x })`. Give a case hint, such as `same_case("a.x", "x")`.
- **Where variants share case names and some are renamed, the names that are left can mislead,**
  since a weaker clue never undoes a stronger one. Give case hints for the renamed ones.
- **Kept fields that were renamed or moved can be paired by their types alone.** Pair them with
  `same_field`.
- **Some choices aren't checked for wandering,** unless they're kept whole. Those are whether an
  optional is there, even in `{}?`, the choice in a variant where some case holds something, and an
  enum that never goes to another, as when two Booleans become one variant of four cases. If a plan
  stores one in different fields depending on the value, give hints that keep it in one.

### Hints and mismatches

- **A case hint that's true of every value, or of none, is accepted and has no effect.** That's so
  of `same_case("x", "y")` for two Boolean fields, and of `same_case("k.a k.b", "k.b k.c")`, since
  no value has two cases of `k`. Name choices that a value can make together, such as `x.true`, and
  use `same_field` to pair two fields.
- **A good field hint may be refused if outer and inner cases share names.** The refusal then says
  that a case hint may mend it, so add one that pairs the outer cases.
- **A mismatch may leave out some added cases,** if cases were also renamed, or if the added field
  is a `{}?` and another optional was factored out. Give case hints for the cases that do
  correspond.

### Time, memory and size

- **The size limit doesn't make it safe to compare types from an untrusted source.** A record of 14
  optional fields takes 0.1 s, but one of 999,000 fields takes 5 s and 2.3 GB. The limit doesn't
  count depth, the length of names or the text of a kept field's type, and an optional that's nested
  999 deep can take 6.6 GB. Lower the limit for such types, and check their depth and length
  yourself.
- **A hint for each case is slow if the hints name the variant,** as
  `same_field("event", "c0.data")` does. For 2,000 cases, that took 6 s and 1.3 GB. Name each case
  instead, as in `same_field("event.c0", "c0.data")`, which took 0.05 s.
- **`keep_whole` may leave types undecided if one spells out a field that's kept elsewhere.** Name a
  place inside that field, so that it's expanded while the others are kept. With forty more optional
  fields on each side, `{ a: T?, k: <x | y> }` against
  `{ v: <x: { a: T? } | y: <none | some: T>> }` gets plans with
  `same_case("a.some k.x", "v.x.a.some")`.
- **A renamed field isn't kept if the other type uses its name for something else.** Pair it with
  `same_field`. Name the field, and not its `some`, which is a place inside it.
- **A variant in another style isn't kept,** even with `ignore_style`. So `<on_hold | done>` against
  `<ON_HOLD | DONE>` is expanded, and its values are respelled. If many such fields exceed the
  limit, raise it or spell their cases alike.
- **`Value.of_fields` panics if it's given a name twice.** Check names that come from outside.

## The exact rules

### Size and mismatches

A type's size is the number of parts in all its expanded cases, where a part is the type itself, a
field or a chosen case. It's worked out before anything is expanded, and the default limit is
1,000,000. A `:too_large` verdict has the limit that each type needs.

If names don't say which of several cases are the extra ones, a mismatch lists them all.

### How names pair fields and cases

Only cases and fields with the same basic types can be paired. Among those, hints come first, and
then names. If one candidate is left on each side, they're paired. A name that all the candidates on
one side have says nothing, and the order of fields and cases never counts.

Fields go by their whole place, then by the names in it that both sides use, and then by their own
name alone, if every field that's left has a namesake.

Cases go by the whole places of their choices, and then of their fields. Next come the names of
their choices and of the fields that those are made in, and then the names of the fields that they
hold. Being optional isn't a name, and nor is being in a field that the other type doesn't name, so
those only pair the cases that all names and hints have left.

Each of those is a *clue*, and core/basis.stet lists them. A clue is set aside in these situations.

- A field's own name can move it into a group or out of one. But if it would do both, and both types
  name both groups, names settle neither that field nor any that seems renamed. So `home.phone`
  doesn't go to `work.phone` when it could as well go to `home.fax`.
- A case's name doesn't take it from one field to another if both types have both fields, as
  variants or optionals.
- If an outer and an inner case have one name, in one field or in fields of one name, a clue only
  goes by the outer one if it finds both in the other type too. So `{ level: <none | low>? }`
  against `{ level: <unset | none | low> }` is a tie, even if a field hint pairs the two fields.
- A field's name that one type repeats more often on the way to a choice is no clue to cases, except
  as the name of the field that they're in. So if P has a field called `billing`, each case of P
  stays itself in `{ billing: P }`, or there's a tie.

### Fields that wander

Take `{ nickname: Text?, name: Text }` and `{ nickname: Text, name: Text? }`. Going by names, a
customer's name would be stored as the name if there's a nickname, and as the nickname if there's
none. Such plans look right on a full sample, and then scramble real data.

A basic field *wanders* if it goes to some place in one pair of cases, but goes elsewhere in another
pair that has both that field and that place. So a shared field that's repeated in each case of a
variant doesn't wander. Whether names or hints led there, each wandering field of the left type is a
`:wandering(field, places)` tie, with all the places that it would go to. Here
`same_field("name", "nickname")` settles it, by sending the required field to the required one.

An *enum* is a variant with two or more cases, all bare. In a pair of cases, it *goes to* an enum
with as many cases if changing its choice alone always changes just that one's choice. It wanders,
and gets the same kind of tie, if it goes to an enum in one pair but not in another that has both.
So with B for `<true | false>`, `active` wanders between `{ admin: B?, active: B }` and
`{ admin: B, active: B? }`.

Some types can only be converted with `allow_wandering: true`. `{ home: T?, work: T? }` is the same
as `{ first: T, kind: <home | work | both: T> }?`, where a work number goes to `first` only if
there's no home number.

### Keeping fields whole

Each optional field doubles a record's cases, so an ordinary order is undecided even against itself.
With `keep_whole: true`, a field that's the same on both sides is treated as a basic one. It counts
as one part, hints and names pair it, it can be in a tie, it mustn't wander, and a rule moves it in
one move. Its `basic_type` is the text of its type, such as `Time?`. Plans take and give the same
values as ever, and a wrong value inside a kept field is refused with its full place.

Two types are *alike* if they're written the same, apart from the order of fields and cases. A
record's field is kept if it's an optional or a variant, has at least one value, and has a partner.
That's a field of an alike type, anywhere in the other type, where one of these holds:

- The two have the same name.
- A field hint pairs them.
- Neither one's name is the name of any field in the opposite type, so it looks renamed.

A field is neither kept nor a partner if it's inside a kept field, if a hint names a place inside
it, or if a field hint pairs it with anything but an alike field. Nor is it if the other type has a
field in the same place, but no alike one there, unless a field hint pairs it with an alike field.
For that, places leave out every optional's `some`. Fields inside one that isn't kept may still be.

If the types don't match with fields kept, one may just spell out as cases what the other keeps. So
their values are counted exactly, with a different number for each basic type, and they're only
called different if the counts differ. That finds any real difference that comes from one field or
case being added, removed or given another basic type. If the counts are equal, the answer is the
one without the option, which may be undecided. A hint that's refused with fields kept also gives
that answer if the full types fit the limit, and otherwise stays refused. An undecided answer has
the sizes that went over the limit.

### Names in different styles

Names are compared exactly, so `{ user_id: Id, order_id: Id }` against `{ orderId: Id, userId: Id }`
is a tie. With `ignore_style: true`, two names of fields or cases count as the same if they're equal
once underscores and hyphens are dropped and the capitals A to Z are made small. That holds wherever
names pair fields and cases or single out the extra ones, and it covers the names of groups and an
optional's `none` and `some`.

- Every other character still counts, and a name isn't split into words, so `billing_city` says
  nothing about `billing.city`. The names of basic types are compared exactly.
- Hints, values, rules, ties, mismatches and refusals all spell each name as its own type does.
- If one record has both `user_id` and `userId`, an exact spelling breaks no tie between them. So
  that type needs a hint even against itself.
- With `keep_whole`, style is also ignored in whether two fields have the same name or place, and in
  whether a field looks renamed. But alike types still have to be spelled the same.
