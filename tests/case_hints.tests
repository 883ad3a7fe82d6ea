// A case hint pairs cases, and comes before names. refusals.tests has the wrong ones.
import shapes { same_case }
import ./helpers/answers { outcome }

test "a hint settles a tie between cases" {
  expect outcome("<yes | no>", "<on | off>", [same_case("yes", "on")])
    == "[no] => [off]; [yes] => [on]"
}

test "a hint overrules names" {
  expect outcome("<a | b>", "<a | b>", [same_case("a", "b")]) == "[a] => [b]; [b] => [a]"
}

test "one hint covers every row that makes the choice" {
  left = `{ k: <yes | no>, c: <r | g> }`
  expect outcome(left, "<on: <r | g> | off: <r | g>>", [same_case("k.no", "off")])
    .starts_with("[k.no, c.g] => [off, off.g]; [k.no, c.r] => [off, off.r]; [k.yes, c.g] => [on,")
}

test "a hint can name a combination of choices" {
  flags = `{ a: <y | n>, b: <y | n> }`
  hints = [same_case("a.y b.y", "p"), same_case("a.y b.n", "q"), same_case("a.n b.y", "r")]
  expect outcome(flags, "<p | q | r | s>", hints)
    == "[a.n, b.n] => [s]; [a.n, b.y] => [r]; [a.y, b.n] => [q]; [a.y, b.y] => [p]"

  expect outcome(flags, "<p | q | r | s>", hints[..2])
    == "ambiguous: cases [a.n, b.y] [a.n, b.n] could each be any of [r] [s]"
}

test "hints single out the case that has no counterpart" {
  expect outcome("<a | b>", "<x | y | z>", [same_case("a", "z"), same_case("b", "x")])
    == "different: only on the right: [y]"
}
