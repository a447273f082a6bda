test "names of one shape share a node" {
  links = link(["abc", "a-b-c", "bac", "acb", "abc"])
  expect links.node_of == [0, 0, 1, 2, 0]
  expect links.neighbors == [[0, 1, 2], [1, 0], [2, 0]]
}

test "a chain of lookalikes is one tangle, but only if its middle is there" {
  expect tangles(["acb", "vue", "bac", "abc", "vu.e"]) == [["acb", "bac", "abc"], ["vue", "vu.e"]]
  expect tangles(["acb", "bac"]) == [["acb"], ["bac"]]
  expect tangles([]).is_empty()
}
