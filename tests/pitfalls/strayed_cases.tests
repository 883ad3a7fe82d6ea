// A case's name mustn't take it from one field to another if both types make a choice in both.
import shapes { compare, parse, same_field }
import ../helpers/answers { has_rule }

test "a case's name doesn't send one field to another when both types have choices in both" {
  left = `{ home: T?, work: <known: T | unknown> }`
  right = `{ home: <known: T | unknown>, work: T? }`
  rule = "[home.some, work.unknown] => [home.known, work.none], home.some -> home.known"
  expect has_rule(left, right, rule, [same_field("home.some", "home.known")])

  expect compare(parse(`{ a: <y | n>, b: <on | off> }`), parse(`{ a: <on | off>, b: <y | n> }`))
    is :ambiguous(_)
}
