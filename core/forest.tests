test "a move takes a group's members with it" {
  var forest = Forest.new([none, 0, 1, none])
  forest.move(1, 3)
  expect forest.parents == [none, 3, 1, none]
  expect forest.holds(3, 2) and not forest.holds(0, 2)
}

test "a group can't move into itself or anything that it holds" {
  var forest = Forest.new([none, 0, 1])
  expect forest.move(0, each(0, 1, 2)) fails InsideItself { group: 0 }
  expect forest.parents == [none, 0, 1]
}

test "a group can move into one that has left it" {
  var forest = Forest.new([none, 0])
  forest.move(1, none)
  forest.move(0, 1)
  expect forest.parents == [1, none]
}

test "a new node is within each group around it" {
  var forest = Forest.new([none, 0, none])
  forest.push(1)
  forest.push(none)
  expect forest.all_within(0) == Set.of([0, 1, 3]) and forest.all_within(4) == Set.of([4])
}

// Whether the walk up from a node comes back to it.
fn comes_back(parents: [Size?], node: Size) -> Bool {
  var at = node
  for _ in parents {
    at = parents[at] else return false
    if at == node { return true }
  }

  false
}

test "of all groupings of four nodes, just those with a circle are refused" {
  choices: List<Size?> = [none, 0, 1, 2, 3]
  for code in 0..625 {
    parents = [1, 5, 25, 125].map(unit => choices[code / unit % 5])
    _ = Forest.new(parents) catch e {
      expect comes_back(parents, e.group)
      continue
    }

    expect not [0, 1, 2, 3].any(node => comes_back(parents, node))
  }
}
