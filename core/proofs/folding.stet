// Why `settle` changes no cover twice, and so ends and reports only real changes.

part of folding

spec fn true_cover(forest: Forest, kinds: [Kind], node: Size) -> Size? {
  decreases forest.rank(node)

  if forest.parents.get(node) is some(some(group))
      and true_cover(forest, kinds, group) is some(cover) {
    cover
  } else if kinds.get(node) is some(:closed) {
    node
  } else {
    none
  }
}

spec fn wrong_count(forest: Forest, kinds: [Kind], covers: [Size?]) -> Int {
  range_list(0, covers.size).count(
    node => covers.get(node) is some(cover)
      and cover != true_cover(forest, kinds, Size.of(node) else 0)
  )
}

// Each unsettled group around a pending node comes later, and so is taken first.
spec fn goes_outside_in(forest: Forest, kinds: [Kind], covers: [Size?], pending: [Size]) -> Bool {
  kinds.size == covers.size and forest.parents.size == covers.size and every at, node in pending {
    every outer in 0..covers.size {
      if forest.is_inside(node, outer) and not is_settled(forest.parents, kinds, covers, outer) {
        any later in at + 1..pending.size { pending[later] == outer }
      }
    }
  }
}

proof fn is_not_inside_itself(forest: Forest, node: Size) {
  claim not forest.is_inside(node, node)

  if forest.parents.get(node) is some(some(group)) { ranks_fall_outward(forest, group, node) }
}

proof fn settled_cover_is_true(forest: Forest, kinds: [Kind], covers: [Size?], node: Size) {
  require kinds.size == covers.size, forest.parents.size == covers.size, node < covers.size
  require every outer in 0..covers.size {
    if forest.is_within(node, outer) { is_settled(forest.parents, kinds, covers, outer) }
  }

  decreases forest.rank(node)
  claim covers[node] == true_cover(forest, kinds, node)

  if forest.parents[node] is some(group) { settled_cover_is_true(forest, kinds, covers, group) }
}

proof fn one_fewer_is_wrong(
  forest: Forest,
  kinds: [Kind],
  before: [Size?],
  after: [Size?],
  node: Size,
) {
  require node < before.size, before[node] != true_cover(forest, kinds, node)
  require after == before.with_item_at(node, true_cover(forest, kinds, node))
  claim wrong_count(forest, kinds, after) < wrong_count(forest, kinds, before)

  count_differs_at(
    range_list(0, before.size),
    node,
    each => before.get(each) is some(cover)
      and cover != true_cover(forest, kinds, Size.of(each) else 0),
    each => after.get(each) is some(cover)
      and cover != true_cover(forest, kinds, Size.of(each) else 0),
  )
}

// Settling a node unsettles only its members, which then come last.
proof fn still_goes_outside_in(
  forest: Forest,
  kinds: [Kind],
  before: [Size?],
  after: [Size?],
  waiting: [Size],
  pending: [Size],
  node: Size,
) {
  require node < before.size, goes_outside_in(forest, kinds, before, waiting + [node])
  require after.size == before.size,
    every each in 0..after.size { each == node or after[each] == before[each] }
  require is_settled(forest.parents, kinds, after, node)
  require waiting.is_prefix_of(pending)
  require every at in waiting.size..pending.size {
    forest.parents.get(pending[at]) is some(some(group)) and group == node
  }

  require every member, parent in forest.parents {
    if parent == node {
      any at in waiting.size..pending.size { pending[at] == member }
    }
  }

  claim goes_outside_in(forest, kinds, after, pending)

  prove every at, each in pending {
    every outer in 0..after.size {
      if forest.is_inside(each, outer) and not is_settled(forest.parents, kinds, after, outer) {
        any later in at + 1..pending.size { pending[later] == outer }
      }
    }
  } by {
    if at >= waiting.size { ranks_fall_outward(forest, node, outer) }
  }
}
