// How the links fit the forest, and why the top of an exposed path is the outermost group.

part of link_cut

spec fn are_in_range(links: [Link]) -> Bool {
  every link in links {
    link.top < links.size
      and link.bottom < links.size
      and (link.up is not some(up) or up < links.size)
      and (link.left is not some(left) or (left < links.size and link.right != left))
      and (link.right is not some(right) or right < links.size)
  }
}

// The stretch of path on a node's left ends at the node's group.
spec fn fits_left(links: [Link], parents: [Size?], node: Size) -> Bool {
  if links[node].left is some(left) {
    links[left].up == node
      and links[node].top == links[left].top
      and parents[node] == Size(links[left].bottom)
  } else {
    links[node].top == node
  }
}

// The one on its right begins with one of its members.
spec fn fits_right(links: [Link], parents: [Size?], node: Size) -> Bool {
  if links[node].right is some(right) {
    links[right].up == node
      and links[node].bottom == links[right].bottom
      and parents[links[right].top] == node
  } else {
    links[node].bottom == node
  }
}

spec fn fits_up(links: [Link], parents: [Size?], node: Size) -> Bool {
  has_splay_parent(links, node) or links[node].up == parents[links[node].top]
}

spec fn has_splay_parent(links: [Link], node: Size) -> Bool {
  links[node].up is some(up) and (links[up].left == node or links[up].right == node)
}

// Values that fall with each step up, which show that the links don't go round in a circle.
spec data Depths { of: List<Int>, limit: Int }

spec fn Depths.fall_along(self, links: [Link]) -> Bool {
  @of.size == links.size and @limit >= 0 and every node, link in links {
    0 <= @of[node] < @limit and (link.up is not some(up) or @of[up] < @of[node])
  }
}

spec fn LinkCut.depth(self, node: Size) -> Int { @depths.of.get(node) else 0 }

spec fn depths_from(forest: Forest) -> Depths {
  claim result.of.size == forest.parents.size and result.limit >= 0
  claim every node, depth in result.of { depth == forest.rank(node) and depth < result.limit }

  ranks = range_list(0, forest.parents.size).map(node => forest.rank(node))
  Depths { of: ranks, limit: ranks.sum() + 1 }
}

// Gives a node a smaller depth, and moves all else at or below that down to make room.
spec fn Depths.raised(self, node: Size, depth: Int) -> Depths {
  Depths {
    of: range_list(0, @of.size)
      .map(each => if each == node { depth } else { @of[each] + Int(@of[each] >= depth) }),
    limit: @limit + 1,
  }
}

// Whether a node's splay tree hangs from nothing, and its path starts at `top`.
pub spec fn LinkCut.heads(self, node: Size, top: Size) -> Bool {
  @links.get(node) is some(link) and link.up is none and link.top == top
}

// Each such tree keeps its root, unless this node has taken its place.
spec fn LinkCut.keeps_heads(self, before: LinkCut, node: Size) -> Bool {
  every each, link in before.links {
    if link.up is none { @heads(each, link.top) or @heads(node, link.top) }
  }
}

// Each path that hung from this node still does.
spec fn LinkCut.keeps_hanging(self, before: LinkCut, node: Size) -> Bool {
  @links.size == before.links.size and every each, link in before.links {
    if link.up == node and not has_splay_parent(before.links, each) {
      @links[each].up == node and not has_splay_parent(@links, each)
    }
  }
}

spec fn LinkCut.is_rotation_of(self, before: LinkCut, node: Size) -> Bool {
  before.links[node].up is some(parent)
    and @links.size == before.links.size
    and @depths.of[node] == before.depths.of[parent]
    and @links[node].up == before.links[parent].up
    and @links[node].top == before.links[parent].top
    and has_splay_parent(@links, node) == has_splay_parent(before.links, parent)
    and (if before.links[parent].left == node {
      @links[node].left == before.links[node].left
    } else {
      @links[node].right == before.links[node].right
    })
    and every each, link in before.links {
      if each != parent and not has_splay_parent(before.links, each) {
        @links[each].up == link.up
          and @links[each].top == link.top
          and not has_splay_parent(@links, each)
      }
    }
}

proof fn LinkCut.subtree_is_a_path(self, node: Size) {
  require node < @links.size
  decreases @depths.limit - @depths.of[node]
  claim @forest.is_within(node, @links[node].top) and @forest.is_within(@links[node].bottom, node)

  if @links[node].left is some(left) {
    @subtree_is_a_path(left)
    within_by_way_of(@forest, @links[left].bottom, left, @links[left].top)
  }

  if @links[node].right is some(right) {
    @subtree_is_a_path(right)
    within_by_way_of(@forest, right, @links[right].top, node)
  }
}

// A node that has nothing up from it is in no other's subtree.
proof fn LinkCut.is_only_its_own_top(self, node: Size) {
  require node < @links.size
  claim if @links[node].up is none {
    every each, link in @links { link.top != node or each == node }
  }

  prove every each, link in @links { link.top == each or @links[link.top].up is not none } by {
    @top_is_in_subtree(each)
  }
}

proof fn LinkCut.top_is_in_subtree(self, node: Size) {
  require node < @links.size
  decreases @depths.limit - @depths.of[node]
  claim @links[node].top == node or @links[@links[node].top].up is not none

  if @links[node].left is some(left) { @top_is_in_subtree(left) }
}

proof fn has_one_outermost(forest: Forest, node: Size, a: Size, b: Size) {
  require forest.parents.get(a) is some(none), forest.parents.get(b) is some(none)
  decreases forest.rank(node)
  claim if forest.is_within(node, a) and forest.is_within(node, b) { a == b }

  if forest.parents.get(node) is some(some(parent)) { has_one_outermost(forest, parent, a, b) }
}
