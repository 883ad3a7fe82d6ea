// A mismatch has to list the cases that were added, even if it lists other candidates too.
import shapes { Case, Place, Shape, compare, parse }

// The cases on the right that the mismatches list.
fn listed(left: Shape, right: Shape) -> List<Case> {
  :different(mismatches) = compare(left, right) else panic("they should differ")
  mismatches.flat_map(each => copy each.right)
}

fn count_listed(left: Str, right: Str, choice: Place) -> Int {
  listed(parse(left), parse(right)).count(case => case.choices.has(choice))
}

test "an added case is listed, though it looks more like an old one than the old one does" {
  left = `{ paid: <card | cash>, size: <small | large> }`
  right = `
    < card: { size: <small | large> }
    | cash: <small | large>
    | voucher: { size: <small | large> } >
    `

  expect count_listed(left, right, ["voucher"]) == 2
}

test "every case with an added optional is listed" {
  fields = "k: <yes: T? | no: T>, b: T?"
  right = "\{ {fields}, extra: <true | false>? }"
  expect count_listed("\{ {fields} }", right, ["extra", "some"]) == 12
}
