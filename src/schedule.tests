expect parse(" A  kill-B\n", 2) == [Step { who: 0 }, Step { who: 1, action: :kill }]
expect parse("wait-B", 2) == [Step { who: 1, action: :long_wait }]

test "a printed schedule reads back" (steps: List<Step>) {
  expect parse(format(steps), 26) == steps
}

test "a bad step is named" {
  word =
    each("C", "a", "AB", "kill-", "kill-C", "kill-kill-A", "wait-", "wait-C", "wait-kill-A", "é")
  expect parse("A {word} B", 2) fails BadStep { word: word }
}
