// Which groups are closed, and so what each node is shown as.

part proofs/folding

import ./forest { Forest, InsideItself, ranks_fall_outward }

pub type Kind = leaf | open | closed

pub type Folding {
  pub readonly forest: Forest,
  pub readonly kinds: List<Kind>,
  // For each node, the outermost closed group that it's within, counting itself.
  pub readonly covers: List<Size?>,
}
  claim @kinds.size == @forest.parents.size and @covers.size == @kinds.size
  claim every node in 0..@covers.size { is_settled(@forest.parents, @kinds, @covers, node) }

pub fn Folding.new(take forest: Forest, take kinds: List<Kind>) -> Folding {
  require kinds.size == forest.parents.size
  claim result.forest.parents == old forest.parents and result.kinds == old kinds

  var covers = List<Size?>.filled(kinds.size, none)
  _ = settle(forest, kinds, edit covers, forest.deepest_first())
  Folding { forest, kinds, covers }
}

// The visible node that stands for this one, which is itself if it's visible.
pub fn Folding.shown_as(self, node: Size) -> Size {
  require node < @covers.size
  claim result < @covers.size and @forest.is_within(node, result) and not @is_hidden(result)
  claim result == node or @kinds[result] is :closed

  proof cover_is_outermost(self, node)
  @covers[node] else node
}

// Whether there's such a node, and no closed group hides it.
pub fn Folding.is_visible(self, node: Size) -> Bool {
  claim result == (node < @covers.size and not @is_hidden(node))

  node < @covers.size and @shown_as(node) == node
}

// The visible nodes, in rising order.
pub fn Folding.visible(self) -> List<Size> {
  claim every node: Size {
    result.count_of(node) == Int(node < @covers.size and not @is_hidden(node))
  }

  claim result.strictly_sorted((a, b) => a < b)

  List<Size>.filled_by(@covers.size, node => node).filter(node => @is_visible(node))
}

// Opens or closes a group, and returns the nodes whose cover changed.
pub fn Folding.set_kind(edit self, group: Size, kind: Kind) -> List<Size> {
  require group < @kinds.size
  claim @kinds == (old @kinds).with_item_at(group, kind) and @forest.parents == old @forest.parents
  claim lists_changes(result, old @covers, @covers)

  @kinds[group] = kind
  proof is_not_inside_itself(@forest, group)
  settle(@forest, @kinds, edit @covers, [group])
}

// Opens and closes any groups at once, and returns the nodes whose cover changed.
pub fn Folding.set_kinds(edit self, take kinds: List<Kind>) -> List<Size> {
  require kinds.size == @kinds.size
  claim @kinds == old kinds and @forest.parents == old @forest.parents
  claim lists_changes(result, old @covers, @covers)

  @kinds = kinds
  settle(@forest, @kinds, edit @covers, @forest.deepest_first())
}

// Moves a node, and returns the nodes whose cover changed.
pub fn Folding.move(edit self, node: Size, into: Size?) -> List<Size> fails InsideItself {
  require node < @kinds.size, into is not some(group) or group < @kinds.size
  claim fails == (into is some(group) and (old @forest).is_within(group, node))
  claim if fails { identical(self, old self) }
  claim @kinds == old @kinds
  claim if succeeds {
    @forest.parents == (old @forest.parents).with_item_at(node, into)
  }

  claim if succeeds { lists_changes(result, old @covers, @covers) }

  @forest.move(node, into)
  settle(@forest, @kinds, edit @covers, [node])
}

// Brings the covers up to date, given every node whose cover may disagree with its parent's. It
// goes no further down than covers change. So that none changes twice, give outer nodes last.
fn settle(
  forest: Forest,
  kinds: [Kind],
  edit covers: [Size?],
  take pending: List<Size>,
) -> List<Size> {
  require kinds.size == forest.parents.size, covers.size == kinds.size
  proved require every node in 0..covers.size {
    pending.has(node) or is_settled(forest.parents, kinds, covers, node)
  }

  proved require (every node in pending { node < covers.size })
    and goes_outside_in(forest, kinds, covers, pending)

  claim every node in 0..covers.size { is_settled(forest.parents, kinds, covers, node) }
  claim lists_changes(result, old covers, covers)
  claim never panics
  claim terminates

  var changed = List<Size>()
  while pending.pop() is some(node) {
    invariant every each in 0..covers.size {
      pending.has(each) or is_settled(forest.parents, kinds, covers, each)
    }

    invariant every each in pending { each < covers.size }
    invariant goes_outside_in(forest, kinds, covers, pending)
    invariant lists_changes(changed, old covers, covers)
    invariant every each in changed { covers[each] == true_cover(forest, kinds, each) }
    decreases (wrong_count(forest, kinds, covers), pending.size)

    inherited = if forest.parents[node] is some(group) { covers[group] } else { none }
    cover: Size? = if inherited is none and kinds[node] is :closed { node } else { inherited }
    prove every outer in 0..covers.size {
      if forest.is_inside(node, outer) { is_settled(forest.parents, kinds, covers, outer) }
    }

    prove cover == true_cover(forest, kinds, node) by {
      if forest.parents[node] is some(group) { settled_cover_is_true(forest, kinds, covers, group) }
    }

    if cover == covers[node] { continue }
    spec before = covers
    spec waiting = pending
    covers[node] = cover
    changed.push(node)
    pending.append(forest.children[node].items.keys())
    proof one_fewer_is_wrong(forest, kinds, before, covers, node)
    proof still_goes_outside_in(forest, kinds, before, covers, waiting, pending, node)
  }

  changed
}

// Whether a closed group is around a node. This doesn't rely on the covers.
pub spec fn Folding.is_hidden(self, node: Int) -> Bool {
  decreases @forest.rank(node)

  @forest.parents.get(node) is some(some(group)) and (@kinds[group] is :closed or @is_hidden(group))
}

// A node has its parent's cover. If there's none, then a closed group covers itself.
pub spec fn is_settled(parents: [Size?], kinds: [Kind], covers: [Size?], node: Int) -> Bool {
  if parents[node] is some(group) and covers.get(group) is some(some(cover)) {
    covers[node] == cover
  } else if kinds[node] is :closed {
    covers[node] is some(own) and own == node
  } else {
    covers[node] is none
  }
}

// Whether these are just the nodes that have another cover.
pub spec fn lists_changes(changed: [Size], before: [Size?], after: [Size?]) -> Bool {
  before.size == after.size
    and (every node in changed { node < after.size })
    and every node in 0..after.size { changed.has(node) == (after[node] != before[node]) }
}

pub proof fn cover_is_outermost(folding: Folding, node: Size) {
  require node < folding.covers.size
  decreases folding.forest.rank(node)
  claim folding.is_hidden(node) == (folding.covers[node] is some(cover) and cover != node)
  claim if folding.covers[node] is some(cover) {
    cover < folding.covers.size
      and folding.covers[cover] == cover
      and folding.kinds[cover] is :closed
      and folding.forest.is_within(node, cover)
      and not folding.is_hidden(cover)
  }

  if folding.forest.parents[node] is some(group) { cover_is_outermost(folding, group) }
}

// A visible closed group covers all that's within it, so only one node fits what `shown_as` claims.
pub proof fn visible_group_covers(folding: Folding, node: Size, group: Size) {
  require node < folding.covers.size, group < folding.covers.size
  decreases folding.forest.rank(node)
  claim (folding.covers[node] == group)
    == (folding.kinds[group] is :closed
      and not folding.is_hidden(group)
      and folding.forest.is_within(node, group))

  cover_is_outermost(folding, node)
  if folding.forest.parents[node] is some(parent) { visible_group_covers(folding, parent, group) }
}

pub proof fn cover_ignores_history(a: Folding, b: Folding, node: Size) {
  require a.forest.parents == b.forest.parents, a.kinds == b.kinds, node < a.covers.size
  decreases a.forest.rank(node)
  claim a.covers[node] == b.covers[node]

  if a.forest.parents[node] is some(group) { cover_ignores_history(a, b, group) }
}
