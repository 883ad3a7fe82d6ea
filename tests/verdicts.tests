// When types are the same, tied, different or over the size limit.
import shapes { Sizes, Value, compare, parse }
import ./helpers/answers { impossible, outcome }
import ./helpers/builders { wide }
import ./helpers/maker { Maker }
import ./helpers/trials { types_of }
import ./models/values { polynomial }

test "a field beside a variant is the same as one inside each case" {
  beside = parse(`{ id: Id, paid: <card: { number: Text } | cash> }`)
  inside = parse(`<cash: { id: Id } | card: { number: Text, id: Id }>`)
  :same(plans) = compare(beside, inside) else panic("they should be the same")

  card = Value.case("card", Value.of_fields([("number", :basic("4242"))]))
  before = Value.of_fields([("id", :basic("7")), ("paid", card)])
  after = Value.case("card", Value.of_fields([("id", :basic("7")), ("number", :basic("4242"))]))
  expect plans.forward.convert(before) == after
  expect plans.backward.convert(after) == before
}

test "names aren't needed where basic types leave no choice" {
  expect outcome(`{ a: T, g: { b: U, nothing: {} } }`, `{ y: U, x: T }`)
    == "[] => [], g.b -> y, a -> x"

  expect outcome("T?", "<just: T | nothing>")
    == "[none] => [nothing]; [some] => [just], some -> just"
  expect outcome("T", "<only: T | impossible: <>>") == "[] => [only], (top) -> only"
}

test "types with no values are all the same" {
  expect compare(parse("<>"), parse(`{ a: T, b: <> }`)) is :same(_)
  expect outcome("<>", `{}`) == "different: only on the right: []"
}

test "cases with no counterpart are listed" {
  expect outcome("<a: T | b: U>", "<a: T | b: V>")
    == "different: only on the left: [b, b: U] only on the right: [b, b: V]"

  expect outcome(`{ a: T, b: T }`, `{ a: T }`)
    == "different: only on the left: [a: T, b: T] only on the right: [a: T]"

  expect outcome("<a | b>", "<x | y | z>")
    == "different: 2 on the left, [a] [b], but 3 on the right, [x] [y] [z]"
}

test "a difference is reported even if there's a tie as well" {
  expect outcome("<a | b | c: T>", "<x | y>") == "different: only on the left: [c, c: T]"
}

test "fields and cases that nothing tells apart are a tie" {
  expect outcome(`{ a: T, b: T, c: U? }`, `{ x: T, y: T, z: U? }`)
    == "ambiguous: fields a, b could each be any of x, y"

  expect outcome("<yes | no>", "<on | off>")
    == "ambiguous: cases [yes] [no] could each be any of [on] [off]"
}

test "the limit applies to each side, and a size equal to it is allowed" {
  (small, large) = (parse("T"), parse("T?"))
  expect compare(small, large, size_limit: 4) is :different(_)
  expect compare(small, large, size_limit: 3) is :too_large(Sizes { limit: 3, left: 1, right: 4 })
  expect compare(large, small, size_limit: 3) is :too_large(Sizes { limit: 3, left: 4, right: 1 })
  expect compare(small, small, size_limit: 0) is :too_large(_)
}

test "types over the limit are undecided, whether or not they differ" {
  expect outcome(wide(15, "T?"), each("T", wide(15, "T?")[..], wide(15, "U?")[..]))
    == "undecided: size_limit is 1000000, and has to be at least 1015808"

  expect compare(parse(wide(500, "T?")), parse("T"), size_limit: 1 << 56) is :too_large(_)
}

test "types that are the same are undecided one part below their size" {
  (beside, inside) = (parse(`{ id: T, k: <a | b> }`), parse(`<a: { id: T } | b: { id: T }>`))
  expect compare(beside, inside, size_limit: 7) is :too_large(Sizes { limit: 7, left: 8, right: 6 })
  expect "{compare(beside, inside, size_limit: 8)}" == "the same"
}

test "types are called different exactly when the model says so" (seed: u64) {
  var maker = Maker(seed)
  for _ in 0..10 {
    (left, right) = (maker.shape(1 + maker.below(2)), maker.shape(1 + maker.below(2)))
    (left_terms, right_terms) = (polynomial(left), polynomial(right))
    verdict = compare(left, right)
    expect (verdict is :different(_)) == (left_terms != right_terms)

    // Each mismatch has the whole surplus of one kind of case, and none is left out.
    :different(mismatches) = verdict else continue
    var surplus = Map<List<Text>, Int>()
    for term in left_terms { surplus.get_or_insert(term, 0) += 1 }
    for term in right_terms { surplus.get_or_insert(term, 0) -= 1 }
    for mismatch in mismatches {
      for case in mismatch.left { surplus[types_of(case)] -= 1 }
      for case in mismatch.right { surplus[types_of(case)] += 1 }
    }

    expect surplus.all((_, count) => count == 0)
  }
}
