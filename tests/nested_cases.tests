// Factoring out a variant changes no name, so each value has just one right counterpart, however
// often the names of the cases are used again further in. A plan has to give that one.
import shapes { Shape, Value, compare }
import ./model { Maker, samples }

fn nested_variant(edit maker: Maker, depth: Int) -> Map<Text, Shape> {
  names: List<Text> = ["ok", "err", "late"]
  Map.of(names[..2 + maker.below(2)], name => {
    content: Shape = match maker.below(if depth == 0 { 3 } else { 5 }) {
      0 => Shape.unit()
      1 => :basic("T")
      2 => :basic("U")
      else => :variant(nested_variant(edit maker, depth - 1))
    }

    (copy name, content)
  })
}

fn beside_id(take r: Shape) -> Shape {
  :record(Map.of_pairs([("id", Shape.basic("Id")), ("r", r)]))
}

fn factored(value: Value) -> Value {
  :record(fields) = value else panic("it's a record")
  :case(name, content) = fields["r"] else panic("r is a variant")
  :case(name, Value.of_fields([("id", fields["id"]), ("r", content)]))
}

test "factoring out a variant never exchanges outer and inner cases" (seed: u64) {
  var maker = Maker(seed), decided = 0
  for _ in 0..20 {
    cases = nested_variant(edit maker, 1 + maker.below(2))
    left = beside_id(:variant(copy cases))
    right =
      Shape.variant(Map.of_pairs(cases.map((name, content) => (copy name, beside_id(content)))))

    // Names may well leave a tie between `ok.err` and `err.ok`.
    :same(plans) = compare(left, maker.shuffled(right), allow_wandering: true) else continue
    decided += 1
    for value in samples(left) { expect plans.forward.convert(value) == factored(value) }
  }

  expect decided > 0
}
