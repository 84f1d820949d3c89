import ./folding { Folding }
import ./forest { Forest }

test "an added edge is found once the index has caught up, unless it was removed first" {
  leaves = Folding.new(Forest.new([none, none]), [:leaf, :leaf])
  lifting = Lifting.new(leaves, [Ends { from: 0, to: 1 }])
  var index = EdgeIndex.of(lifting)
  expect index.edges_at(1) == [0] and index.edges_at(2) == []

  index.catch_up([Ends { from: 0, to: 1 }, none, Ends { from: 1, to: 2 }])
  expect index.edges_at(0) == [0] and index.edges_at(1) == [0, 2] and index.edges_at(2) == [2]
}
