import ./forest { Forest }

// The open group 0 holds leaves 1 and 2, beside leaf 3 and the empty closed group 4.
fn sample(edges: [(Size, Size)]) -> Lifting {
  folding = Folding.new(Forest.new([none, 0, 0, none, none]), [:open, :leaf, :leaf, :leaf, :closed])
  Lifting.new(folding, edges.map(((from, to)) => Ends { from, to }))
}

test "closing a group bundles the edges that leave it, and swallows those within it" {
  var lifting = sample([(1, 3), (2, 3), (1, 2), (3, 4)])
  touched = lifting.set_kind(0, :closed)
  expect lifting.ledger.places == [:bundle(0, 3), :bundle(0, 3), :inside(0), :bundle(3, 4)]
  expect touched.places.size == 5 and not touched.places.has(:bundle(3, 4))
}

test "edges follow a node that moves" {
  var lifting = sample([(1, 3), (3, 4)])
  _ = lifting.move(3, 4)
  expect lifting.ledger.places == [:bundle(1, 4), :inside(4)]
}

test "an edge from a node to itself is a bundle until a closed group covers it" {
  var lifting = sample([(1, 1), (0, 0)])
  expect lifting.ledger.places == [:bundle(1, 1), :bundle(0, 0)]
  _ = lifting.set_kind(0, :closed)
  expect lifting.ledger.places == [:inside(0), :inside(0)]
}
