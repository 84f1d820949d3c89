import graph

type Node = Int where 0 <= it < 12

test "the components are those that std finds" (pairs: List<(Node, Node)>) {
  edges = pairs.map(((from, to)) => Ends { from, to })
  whole = graph.Graph.from_edges(12, pairs.map(((from, to)) => (Int(from), Int(to))))
    else panic("it's small")
  labels = whole.strongly_connected_components().labels
  components = match each(0..3) {
    0 => components_of(12, edges)
    1 => sparse_components_of(edges)
    else =>
      sparse_components_of(edges.map(ends => Ends { from: ends.from << 40, to: ends.to << 40 }))
  }

  for i, a in edges {
    expect (components[i] is not none) == (labels[a.from] == labels[a.to])
    for j, b in edges {
      if components[i] is not none and components[j] is not none {
        expect (components[i] == components[j]) == (labels[a.from] == labels[b.from])
      }
    }
  }
}

test "a loop within a loop is one component, and an edge between two loops is in none" {
  pairs: List<(Size, Size)> = [(0, 1), (1, 2), (2, 1), (2, 0), (2, 3), (3, 3)]
  components = components_of(4, pairs.map(((from, to)) => Ends { from, to }))
  expect components == [1, 1, 1, 1, none, 0]
}
