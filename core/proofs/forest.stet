// Lemmas about walks up through a forest's parents.

part of forest

proof fn has_depth(forest: Forest, depths: [Size?], node: Size) {
  require are_depths(depths, forest.parents), node < depths.size
  decreases forest.rank(node)
  claim depths[node] is not none

  if forest.parents[node] is some(group) { has_depth(forest, depths, group) }
}

proof fn depths_fall_outward(forest: Forest, depths: [Size?], node: Size, group: Size) {
  require are_depths(depths, forest.parents), node < depths.size, group < depths.size
  decreases forest.rank(node)
  claim if forest.is_inside(node, group) {
    depths[group] is some(outer) and depths[node] is some(inner) and outer < inner
  }

  has_depth(forest, depths, node)
  if forest.parents[node] is some(parent) { depths_fall_outward(forest, depths, parent, group) }
}

proof fn steps_add_up(parents: [Size?], node: Size, first: Int, middle: Size, more: Int) {
  require first >= 0, more >= 0, above(parents, node, first) == middle
  decreases more
  claim above(parents, node, first + more) == above(parents, middle, more)

  if more > 0 { steps_add_up(parents, node, first, middle, more - 1) }
}

// The walk has more stops than there are nodes, so it repeats one, and then goes round and round.
proof fn long_walk_ends_on_circle(parents: [Size?], start: Size, end: Size) {
  spec n = parents.size

  require above(parents, start, n) == end
  require every steps in 0..n + 1 { above(parents, start, steps) is some(node) and node < n }

  claim is_on_circle(parents, end)

  prove every j in 0..n + 1 {
    every i in 0..j {
      if above(parents, start, i) == above(parents, start, j) { is_on_circle(parents, end) }
    }
  } by {
    if above(parents, start, i) is some(twice) {
      steps_add_up(parents, start, i, twice, n - i)
      steps_add_up(parents, start, j, twice, n - i)
      steps_add_up(parents, start, n, end, j - i)
    }
  }

  stops = range_list(0, n + 1).map(steps => Int(above(parents, start, steps) else 0))
  if not is_on_circle(parents, end) { pigeonhole_in_range(stops, node => node, 0, n) }
}

pub proof fn ranks_fall_with_each_step(forest: Forest, node: Size, steps: Int) {
  require steps >= 0
  decreases steps
  claim if above(forest.parents, node, steps) is some(group) {
    forest.rank(group) + steps <= forest.rank(node)
  }

  if steps > 0 { ranks_fall_with_each_step(forest, node, steps - 1) }
}

// A set that has the members of each of its groups has all that's within them.
proof fn members_spread(forest: Forest, found: Set<Size>, node: Size, group: Size) {
  require every member, parent in forest.parents {
    if parent is some(outer) and found.has(outer) { found.has(member) }
  }

  decreases forest.rank(node)
  claim if found.has(group) and forest.is_within(node, group) { found.has(node) }

  if forest.parents.get(node) is some(some(parent)) { members_spread(forest, found, parent, group) }
}

pub proof fn cutting_keeps_what_is_within(before: Forest, after: Forest, node: Size, group: Size) {
  require group < before.parents.size, after.parents == before.parents.with_item_at(group, none)
  decreases before.rank(node)
  claim after.is_within(node, group) == before.is_within(node, group)

  if before.parents.get(node) is some(some(parent)) {
    cutting_keeps_what_is_within(before, after, parent, group)
  }
}

pub proof fn walk_stays_within(forest: Forest, node: Size, steps: Int) {
  decreases steps
  claim if above(forest.parents, node, steps) is some(group) { forest.is_within(node, group) }

  if steps > 0 {
    walk_stays_within(forest, node, steps - 1)
    if above(forest.parents, node, steps - 1) is some(via)
        and above(forest.parents, node, steps) is some(group) {
      within_by_way_of(forest, node, via, group)
    }
  }
}

pub spec fn Forest.steps_between(self, node: Size, group: Size) -> Int {
  decreases @rank(node)
  claim result >= 0

  if node != group and @parents.get(node) is some(some(parent)) {
    1 + @steps_between(parent, group)
  } else {
    0
  }
}

pub proof fn walk_reaches_group(forest: Forest, node: Size, group: Size) {
  require forest.is_within(node, group)
  decreases forest.rank(node)
  claim above(forest.parents, node, forest.steps_between(node, group)) == group

  if node != group and forest.parents.get(node) is some(some(parent)) {
    walk_reaches_group(forest, parent, group)
    steps_add_up(forest.parents, node, 1, parent, forest.steps_between(parent, group))
  }
}

pub proof fn within_by_way_of(forest: Forest, node: Size, via: Size, group: Size) {
  decreases forest.rank(node)
  claim if forest.is_within(node, via) and forest.is_within(via, group) {
    forest.is_within(node, group)
  }

  if forest.parents.get(node) is some(some(parent)) { within_by_way_of(forest, parent, via, group) }
}
