import ./drawn { SomeFile, closure, drawn_links, file_count, links_of, no_sidecars }

test "a file comes after the ones that refer to it, and a circle shares a rank" {
  links = links_of(4, [(3, 1), (1, 2), (2, 1), (2, 0), (0, 0)])
  order = Order(links, no_sidecars(4))
  expect order.files == [3, 2, 1, 0]
  expect order.ranks[1] == order.ranks[2]
  expect order.files.filter(file => order.is_in_circle(links, no_sidecars(4), file)) == [2, 1]
  expect order.select([true, false, false, true]) == [3, 0]
}

test "two files share a rank only if each leads to the other" (pairs: List<(SomeFile, SomeFile)>) {
  (ranks, leads) = (Order(drawn_links(pairs), no_sidecars(file_count)).ranks, closure(pairs))
  for a in 0..file_count {
    for b in 0..file_count {
      expect (ranks[a] == ranks[b]) == (leads[a][b] and leads[b][a])
    }
  }
}
