test "each node's successors are in the order that its edges were given" {
  pairs: List<(Size, Size)> = [(2, 1), (0, 2), (2, 0), (2, 1)]
  successors = Successors.new(4, pairs.map(((from, to)) => Ends { from, to }))
  expect successors.of(0) == [2] and successors.of(2) == [1, 0, 1]
  expect successors.of(each(1, 3)).is_empty()
}
