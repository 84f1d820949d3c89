// A forest for many moves in a row. A plain one walks up from a move's target to see that no group
// ends up inside itself, which is slow if groups nest deeply. This is Sleator and Tarjan's link-cut
// tree, where that takes a logarithmic time on average.
//
// The forest is divided into paths, each of which runs down from a group through one member at each
// level. A path is kept as a splay tree, with its outer nodes on the left.

import ./forest { Forest, InsideItself }

pub type LinkCut { pub readonly forest: Forest, links: List<Link> }

// A node's place in its splay tree. At the root of one, `up` is the group that the whole path is
// in. `top` is the outermost node in this subtree.
type Link { up: Size?, left: Size? = none, right: Size? = none, top: Size }

// Each node starts as a path of its own.
pub fn LinkCut.new(take forest: Forest) -> LinkCut {
  links = List.filled_by(forest.parents.size, node => Link { up: forest.parents[node], top: node })
  LinkCut { forest, links }
}

// Adds the next node, directly inside a group or at the top.
pub fn LinkCut.push(edit self, parent: Size?) {
  @links.push(Link { up: parent, top: @links.size })
  @forest.push(parent)
}

// Moves a node to the top.
pub fn LinkCut.cut(edit self, node: Size) {
  @expose(node)
  if @links[node].left is some(outer) { @links[outer].up = none }
  @links[node].left = none
  @links[node].top = node
  @forest.set_parent(node, none)
}

// Like a plain forest's move, except that a refused one leaves the node at the top.
pub fn LinkCut.move(edit self, node: Size, into: Size?) fails InsideItself {
  @cut(node)
  group = into else return
  @expose(group)
  if @links[group].top == node { fail InsideItself { group: node } }
  @links[node].up = group
  @forest.set_parent(node, group)
}

// Puts a node on one path with all the groups around it, as the root of that path's splay tree.
fn LinkCut.expose(edit self, node: Size) {
  @splay(node)
  while @links[node].up is some(group) {
    @splay(group)
    @links[group].right = node
    @rotate(node)
  }
}

// Makes a node the root of its splay tree.
fn LinkCut.splay(edit self, node: Size) {
  while @splay_parent(node) is some(parent) {
    if @splay_parent(parent) is some(grandparent) {
      is_in_line = (@links[grandparent].left == parent) == (@links[parent].left == node)
      @rotate(if is_in_line { parent } else { node })
    }

    @rotate(node)
  }
}

// Puts a node in its splay parent's place, and keeps the order of their path.
fn LinkCut.rotate(edit self, node: Size) {
  own = @links[node]
  parent = own.up else never
  former = @links[parent]
  if former.up is some(above) {
    if @links[above].left == parent { @links[above].left = node }
    if @links[above].right == parent { @links[above].right = node }
  }

  if former.left == node {
    if own.right is some(between) { @links[between].up = parent }
    top = if own.right is some(between) { @links[between].top } else { parent }
    @links[parent] = Link { ..former, up: node, left: own.right, top }
    @links[node] = Link { ..former, left: own.left, right: parent }
  } else {
    if own.left is some(between) { @links[between].up = parent }
    @links[parent] = Link { ..former, up: node, right: own.left }
    @links[node] = Link { ..former, left: parent, right: own.right }
  }
}

fn LinkCut.splay_parent(self, node: Size) -> Size? {
  up = try @links[node].up
  if @links[up].left == node or @links[up].right == node { up } else { none }
}
