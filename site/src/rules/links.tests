import ./drawn { links_of }

test "a search follows references forward, and goes round a circle once" {
  links = links_of(5, [(0, 1), (1, 2), (2, 1), (3, 0)])
  expect links.reach([true, false, false, false, false]) == [true, true, true, false, false]
  expect links.sources[1] == [0, 2]
}

test "nothing is reached from no starts" {
  expect links_of(2, [(0, 1), (1, 0)]).reach([false, false]) == [false, false]
  expect links_of(0, []).reach([]).is_empty()
}
