import ./samples { term, topic_of }

fn repeat_in(first: Str, last: Str) -> Term? {
  first_repeat([
    topic_of("audit", [("None", 0)]),
    topic_of("payment", [(first, 0), ("None", 1), (last, 2)]),
  ])
}

test "wording is repeated whatever its spacing or the way its accents were typed" {
  expect repeat_in("Net 30", each("Net 30", "Net 3 0", " Net\n 30", "Net\u{a0}30")) == term(1, 2)
  expect repeat_in("D\u{e9}lai", "De\u{301}lai") == term(1, 2)
}

test "other wording isn't a repeat, and nor is the same on another topic" {
  expect repeat_in("Net 30", each("Net 300", "NET 30", "Net 10")) is none
}
