import random

test "it refuses the same moves as a plain forest, however deep that gets" (seed: Int) {
  var rng = random.new(seed)
  var plain = Forest.new(List<Size?>.filled_by(20, node => Size.of(node - 1)))
  var quick = LinkCut.new(plain)
  for _ in 0..300 {
    node = rng.below(plain.parents.size)
    into: Size? = if rng.chance(0.98) { rng.below(plain.parents.size) } else { none }
    if rng.chance(0.1) {
      plain.push(into)
      quick.push(into)
    } else if into is some(group) and plain.all_within(node).has(group) {
      expect quick.move(node, into) fails InsideItself { .. }
      quick.move(node, plain.parents[node])
    } else {
      plain.move(node, into)
      quick.move(node, into)
    }

    expect quick.forest.parents == plain.parents
  }
}

test "ungrouping moves just the direct members, and later moves see that" {
  var forest = LinkCut.new(Forest.new([none, 0, 1, 1, 2]))
  forest.ungroup(1)
  expect forest.forest.parents == [none, none, 0, 0, 2]
  forest.move(1, 4)
  expect forest.move(0, 1) fails InsideItself { group: 0 }
  forest.ungroup(0)
  expect forest.forest.parents == [none, 4, none, none, 2]
}
