// Each thing is a word, and its marks are the word's letters.
fn narrowed(left: Str, right: Str, unshared: Unshared = :ignore) -> Text {
  words = Both {
    left: left.words().map(word => "{word}"),
    right: right.words().map(word => "{word}"),
  }

  all = Group {
    left: List.filled_by(words.left.size, at => Size(at)),
    right: List.filled_by(words.right.size, at => Size(at)),
  }

  marks = all.marks((side, at) => words.on(side)[at].bytes.map(byte => Int(byte)))
  shown = all.split(unshared, marks).map(group => {
    lefts = group.left.map(at => copy words.left[at])
    rights = group.right.map(at => copy words.right[at])
    "{lefts.join("+")}={rights.join("+")}"
  })

  shown.join(" ")
}

test "a shared mark pairs two things, and the last two are left to each other" {
  expect narrowed("a b", "b a") == "a=a b=b"
  expect narrowed("ap b", "c qa") == "ap=qa b=c"
}

test "things that marks don't tell apart stay together" {
  expect narrowed("a b", "x y") == "a+b=x+y"
  expect narrowed("ap aq b", "ar as c") == "ap+aq=ar+as b=c"
  expect narrowed("ap aq", "ar s") == "ap+aq=ar+s"
}

test "marks that contradict each other settle nothing" {
  expect narrowed("ax by", "ay bx") == "ax+by=ay+bx"
}

test "a mark that a whole side has doesn't get in the way" {
  expect narrowed("ga gb", "ga b") == "ga=ga gb=b"
}

test "a surplus stays in the rest" {
  expect narrowed("a", "a b") == "a=a =b"
  expect narrowed("a b", "a x y") == "a=a b=x+y"
}

test "a clue can be held to accounting for everything" {
  expect narrowed("a b", "b a", :give_up) == "a=a b=b"
  expect narrowed("a b", "c a", :give_up) == "a+b=c+a"
}
