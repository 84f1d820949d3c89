// A forest for many moves in a row. A plain one walks up from a move's target to see that no group
// ends up inside itself, which is slow if groups nest deeply. This is Sleator and Tarjan's link-cut
// tree, where that takes a logarithmic time on average.
//
// The forest is divided into paths, each of which runs down from a group through one member at each
// level. A path is kept as a splay tree, with its outer nodes on the left.

part proofs/link_cut

import ./forest {
  Forest, InsideItself, cutting_keeps_what_is_within, ranks_fall_outward, within_by_way_of,
}

pub type LinkCut { pub readonly forest: Forest, links: List<Link>, depths: ProofOnly<Depths> }
  claim @links.size == @forest.parents.size and are_in_range(@links)
  claim every node in 0..@links.size { fits_left(@links, @forest.parents, node) }
  claim every node in 0..@links.size { fits_right(@links, @forest.parents, node) }
  claim every node in 0..@links.size { fits_up(@links, @forest.parents, node) }
  claim @depths.fall_along(@links)

// A node's place in its splay tree. At the root of one, `up` is the group that the whole path is
// in. `top` and `bottom` are the outermost and innermost nodes in this subtree.
type Link { up: Size?, left: Size? = none, right: Size? = none, top: Size, bottom: ProofOnly<Size> }

// Each node starts as a path of its own.
pub fn LinkCut.new(take forest: Forest) -> LinkCut {
  claim identical(result.forest, old forest)

  links = List.filled_by(forest.parents.size, node => alone(node, forest.parents[node]))
  LinkCut { depths: proof_only(depths_from(forest)), forest, links }
}

// Adds the next node, directly inside a group or at the top.
pub fn LinkCut.push(edit self, parent: Size?) {
  require parent is not some(group) or group < @forest.parents.size
  claim @forest.parents == old @forest.parents + [parent]

  @depths = proof_only(Depths { of: @depths.of + [@depths.limit], limit: @depths.limit + 1 })
  @links.push(alone(@links.size, parent))
  @forest.push(parent)
}

// Moves a node to the top.
pub fn LinkCut.cut(edit self, node: Size) {
  require node < @forest.parents.size
  claim @forest.parents == (old @forest.parents).with_item_at(node, none)
  claim @heads(node, node)
  claim never panics
  claim terminates

  @expose(node)
  proof @is_only_its_own_top(node)
  if @links[node].left is some(outer) { @links[outer].up = none }
  @links[node].left = none
  @links[node].top = node
  @forest.set_parent(node, none)
}

// Like a plain forest's move, except that a refused one leaves the node at the top.
pub fn LinkCut.move(edit self, node: Size, into: Size?) fails InsideItself {
  require node < @forest.parents.size, into is not some(group) or group < @forest.parents.size
  claim fails == (into is some(group) and (old @forest).is_within(group, node))
  claim @forest.parents
    == (old @forest.parents).with_item_at(node, if succeeds { into } else { none })
  claim never panics
  claim terminates

  spec before = @forest
  @cut(node)
  group = into else return
  @expose(group)

  // Now that the node is at the top, the group was within it just if its path starts there.
  proof {
    cutting_keeps_what_is_within(before, @forest, group, node)
    @subtree_is_a_path(group)
    @is_only_its_own_top(node)
    has_one_outermost(@forest, group, node, @links[group].top)
  }

  if @links[group].top == node { fail InsideItself { group: node } }
  @depths = proof_only(@depths.raised(group, 0))
  @links[node].up = group
  @forest.set_parent(node, group)
}

// Moves a group's members to where it is, and leaves it at the top, empty.
pub fn LinkCut.ungroup(edit self, group: Size) {
  require group < @forest.parents.size
  claim @forest.parents == ungrouped(old @forest.parents, group)
  claim never panics
  claim terminates

  outer = @forest.parents[group]
  members = @forest.children[group].items.keys()
  for at, member in members {
    invariant every node, parent in old @forest.parents {
      @forest.parents[node] == if members[..at].has(node) { outer } else { parent }
    }

    proof if outer is some(around) { ranks_fall_outward(@forest, around, member) }
    @move(member, outer) catch _ { never }
  }

  @cut(group)
}

pub spec fn ungrouped(parents: [Size?], group: Size) -> [Size?] {
  parents
    .map(parent => if parent == group { parents[group] } else { parent })
    .with_item_at(group, none)
}

// Puts a node on one path with all the groups around it, as the root of that path's splay tree.
fn LinkCut.expose(edit self, node: Size) {
  proved require node < @links.size
  claim identical(@forest, old @forest) and @links[node].up is none
  claim @keeps_heads(old self, node)
  claim never panics
  claim terminates

  @splay(node)
  while @links[node].up is some(group) {
    invariant identical(@forest, old @forest) and not has_splay_parent(@links, node)
    decreases @depth(node)

    @splay(group)
    @hang(node, group)
    @rotate(node)
  }
}

// Makes the path below a group go on through one that hangs from it.
fn LinkCut.hang(edit self, node: Size, group: Size) {
  proved require node < @links.size and @links[node].up == group
  proved require not has_splay_parent(@links, node) and not has_splay_parent(@links, group)
  claim identical(@forest, old @forest) and identical(@depths, old @depths)
  claim has_splay_parent(@links, node) and not has_splay_parent(@links, group)
  claim every each, link in old @links {
    @links[each].up == link.up and @links[each].top == link.top
  }

  claim never panics

  @links[group].right = node
  @links[group].bottom = @links[node].bottom
}

// Makes a node the root of its splay tree.
fn LinkCut.splay(edit self, node: Size) {
  proved require node < @links.size
  claim identical(@forest, old @forest) and not has_splay_parent(@links, node)
  claim @keeps_heads(old self, node) and @keeps_hanging(old self, node)
  claim @depths.of[node] <= (old @depths).of[node]
  claim never panics
  claim terminates

  while @splay_parent(node) is some(parent) {
    invariant identical(@forest, old @forest) and @depths.of[node] <= (old @depths).of[node]
    invariant @keeps_heads(old self, node) and @keeps_hanging(old self, node)
    decreases @depth(node)

    if @splay_parent(parent) is some(grandparent) {
      is_in_line = (@links[grandparent].left == parent) == (@links[parent].left == node)
      if is_in_line { @rotate(parent) } else { @rotate(node) }
    }

    @rotate(node)
  }
}

// Puts a node in its splay parent's place, and keeps the order of their path.
fn LinkCut.rotate(edit self, node: Size) {
  proved require node < @links.size and has_splay_parent(@links, node)
  claim identical(@forest, old @forest) and @is_rotation_of(old self, node)
  claim never panics

  own = @links[node]
  parent = own.up else never
  former = @links[parent]
  @depths = proof_only(@depths.raised(node, @depths.of[parent]))
  if former.up is some(above) {
    if @links[above].left == parent { @links[above].left = node }
    if @links[above].right == parent { @links[above].right = node }
  }

  if former.left == node {
    if own.right is some(between) { @links[between].up = parent }
    top = if own.right is some(between) { @links[between].top } else { parent }
    @links[parent] = Link { ..former, up: node, left: own.right, top }
    @links[node] = Link { ..former, left: own.left, right: parent }
  } else {
    if own.left is some(between) { @links[between].up = parent }
    bottom = if own.left is some(between) { @links[between].bottom } else { proof_only(parent) }
    @links[parent] = Link { ..former, up: node, right: own.left, bottom }
    @links[node] = Link { ..former, left: parent, right: own.right }
  }
}

fn LinkCut.splay_parent(self, node: Size) -> Size? {
  require node < @links.size
  claim result == if has_splay_parent(@links, node) { @links[node].up } else { none }

  up = try @links[node].up
  if @links[up].left == node or @links[up].right == node { up } else { none }
}

fn alone(node: Size, parent: Size?) -> Link {
  Link { up: parent, top: node, bottom: proof_only(node) }
}
