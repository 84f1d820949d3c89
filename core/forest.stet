// Which group holds which node. A node is known by its position, and no group is ever inside
// itself.

part proofs/forest

import ./lean { LeanSet }

pub type Forest {
  pub readonly parents: List<Size?>,
  pub readonly children: List<LeanSet>,
  ranks: ProofOnly<List<Rank>>,
}
  claim @children.size == @parents.size and @ranks.size == @parents.size
  claim every rank in @ranks { rank.value >= 0 }
  // Ranks fall on the way up, so a walk through parents can't come back to where it began.
  claim every node, parent in @parents {
    if parent is some(group) {
      group < @parents.size and @ranks[group].value < @ranks[node].value
    }
  }
  // The children are the parents turned round.
  claim every node, parent in @parents {
    if parent is some(group) { @children[group].items.has(node) }
  }
  claim every group, members in @children {
    every node in members.items { node < @parents.size and @parents[node] == group }
  }

spec data Rank { value: Int }

pub data InsideItself { group: Size }

// Fails if the parents go round in a circle, and names a group that's on it.
pub fn Forest.new(take parents: List<Size?>) -> Forest fails InsideItself {
  proved require every parent in parents { parent is not some(group) or group < parents.size }
  claim if succeeds { result.parents == old parents }
  claim if fails e {
    e.group < (old parents).size and is_on_circle(old parents, e.group)
  }

  claim never panics
  claim terminates

  children = children_of(parents)
  depths = depths_of(parents, children)
  if depths.find(none) is some(stray) {
    fail InsideItself { group: circle_above(parents, proof_only(depths), stray) }
  }

  Forest { parents, children, ranks: proof_only(depths.map(depth => Rank { value: depth else 0 })) }
}

// The group that's some steps up from a node, unless the top comes first.
pub spec fn above(parents: [Size?], node: Size, steps: Int) -> Size? {
  if steps <= 0 { return node }
  parents.get(try above(parents, node, steps - 1)) else none
}

pub spec fn is_on_circle(parents: [Size?], node: Size) -> Bool {
  any steps in 1..parents.size + 1 { above(parents, node, steps) == node }
}

// Whether node is group, or is inside it at any depth.
pub spec fn Forest.is_within(self, node: Int, group: Int) -> Bool {
  decreases @rank(node)

  node == group or (@parents.get(node) is some(some(parent)) and @is_within(parent, group))
}

// Whether a node is inside a group, at any depth. No node is inside itself.
pub spec fn Forest.is_inside(self, node: Int, group: Int) -> Bool {
  @parents.get(node) is some(some(parent)) and @is_within(parent, group)
}

// A value that's larger for a node than for its parent, for proofs by induction.
pub spec fn Forest.rank(self, node: Int) -> Int {
  claim result >= 0
  claim if @parents.get(node) is some(some(parent)) { @rank(parent) < result }

  @ranks.get(node)?.value else 0
}

// Adds the next node, directly inside a group or at the top.
pub fn Forest.push(edit self, parent: Size?) {
  require parent is not some(group) or group < @parents.size
  claim @parents == old @parents + [parent]

  spec rank = if parent is some(group) { @rank(group) + 1 } else { 0 }
  @ranks = proof_only(@ranks + [Rank { value: rank }])
  if parent is some(group) { @children[group].add(@parents.size) }
  @children.push(LeanSet.new())
  @parents.push(parent)
}

// Puts node, with all that it holds, directly inside a group, or at the top if there's none.
pub fn Forest.move(edit self, node: Size, into: Size?) fails InsideItself {
  require node < @parents.size, into is not some(group) or group < @parents.size
  claim fails == (into is some(group) and (old self).is_within(group, node))
  claim if fails { identical(self, old self) }
  claim if succeeds { @parents == (old @parents).with_item_at(node, into) }

  if into is some(group) and @holds(node, group) { fail InsideItself { group: node } }
  @set_parent(node, into)
}

// The same, for a caller who knows that the group isn't within the node.
pub fn Forest.set_parent(edit self, node: Size, into: Size?) {
  require node < @parents.size, into is not some(group) or group < @parents.size
  proved require into is not some(group) or not @is_within(group, node)
  claim @parents == (old @parents).with_item_at(node, into)

  // All that moves is ranked below its new group.
  spec shift = if into is some(group) { @rank(group) + 1 } else { 0 }
  @ranks = proof_only(
    range_list(0, @parents.size)
      .map(each => Rank { value: @rank(each) + if @is_within(each, node) { shift } else { 0 } })
  )

  if @parents[node] is some(group) { @children[group].remove(node) }
  if into is some(group) { @children[group].add(node) }
  @parents[node] = into
}

// A node and all that's inside it, at any depth.
pub fn Forest.all_within(self, group: Size) -> Set<Size> {
  require group < @parents.size
  claim every node: Size { result.has(node) == @is_within(node, group) }
  claim every node in result { node < @parents.size }
  claim never panics
  claim terminates

  var found = Set<Size>(), pending: List<Size> = [group]
  while pending.pop() is some(node) {
    invariant found.has(group) or pending.has(group)
    invariant every each in found { each < @parents.size and @is_within(each, group) }
    invariant every each in pending { each < @parents.size and @is_within(each, group) }
    invariant every each, parent in @parents {
      if parent is some(outer) and found.has(outer) { found.has(each) or pending.has(each) }
    }

    decreases ((1 << 48) - found.size, pending.size)

    if found.add(node) { pending.append(@children[node].items.keys()) }
  }

  prove every node: Size {
    if @is_within(node, group) { found.has(node) }
  } by {
    members_spread(self, found, node, group)
  }

  found
}

// All the nodes, each before the groups that it's inside.
pub fn Forest.deepest_first(self) -> List<Size> {
  claim every node: Size { result.has(node) == (node < @parents.size) }
  claim every j in 0..result.size {
    every i in 0..j { not @is_inside(result[j], result[i]) }
  }

  claim never panics

  depths = depths_of(@parents, @children)
  prove every node in 0..depths.size { depths[node] is not none } by {
    has_depth(self, depths, node)
  }

  var ranked = List<(Size, Size)>.filled_by(@parents.size, node => (node, depths[node] else never))
  ranked.sort_by_int(((_, depth)) => -depth)
  nodes = ranked.map(((node, _)) => node)
  prove every j in 0..nodes.size {
    every i in 0..j { not @is_inside(nodes[j], nodes[i]) }
  } by {
    depths_fall_outward(self, depths, nodes[j], nodes[i])
  }

  nodes
}

// Reorders some nodes, by bringing each one's parent forward if it's later among them.
pub fn parents_first(parents: [Size?], nodes: [Size]) -> List<Size> {
  proved require every node in nodes { node < parents.size }
  claim every node: Size { result.count_of(node) == Int(nodes.has(node)) }
  claim never panics
  claim terminates

  var waiting = Set.of(nodes), ordered = List<Size>()
  for done, node in nodes {
    start = ordered.size
    var next: Size? = node
    while next is some(at) and waiting.swap_remove(at) {
      invariant every each: Size {
        ordered.count_of(each) + Int(waiting.has(each)) == Int(nodes.has(each))
      }

      invariant every each in nodes[..done] { not waiting.has(each) }
      invariant next == node or not waiting.has(node)
      decreases waiting.size

      ordered.push(at)
      next = parents[at]
    }

    ordered[start..].reverse()
  }

  ordered
}

fn Forest.holds(self, group: Size, node: Size) -> Bool {
  require node < @parents.size
  claim result == @is_within(node, group)

  var at = node
  while at != group {
    // A step up doesn't change the answer.
    invariant at < @parents.size and @is_within(at, group) == @is_within(node, group)
    decreases @rank(at)

    at = @parents[at] else return false
  }

  true
}

fn children_of(parents: [Size?]) -> List<LeanSet> {
  proved require every parent in parents { parent is not some(group) or group < parents.size }
  claim result.size == parents.size
  claim every node, parent in parents {
    if parent is some(group) { result[group].items.has(node) }
  }

  claim every group, members in result {
    every node in members.items { node < parents.size and parents[node] == group }
  }

  var children = List.filled(parents.size, LeanSet.new())
  for node, parent in parents {
    if parent is some(group) { children[group].add(node) }
  }

  children
}

// How many groups are around each node. It's none for a node that's on or under a circle.
fn depths_of(parents: [Size?], children: [LeanSet]) -> List<Size?> {
  proved require children.size == parents.size
  proved require every node, parent in parents {
    if parent is some(group) { group < parents.size and children[group].items.has(node) }
  }

  proved require every group, members in children {
    every node in members.items { node < parents.size and parents[node] == group }
  }

  claim are_depths(result, parents)
  claim never panics
  claim terminates

  var depths = List<Size?>.filled(parents.size, none), pending = List<Size>()
  for node, parent in parents {
    invariant every each: Size { pending.has(each) == (each < node and parents[each] is none) }

    if parent is none { pending.push(node) }
  }

  while pending.pop() is some(node) {
    spec missing = depths.count(depth => depth is none)

    invariant depths.size == parents.size
    invariant every each in pending {
      each < parents.size and (parents[each] is not some(group) or depths[group] is not none)
    }

    invariant every each, depth in depths {
      if depth is some(own) {
        own + missing < parents.size
          and (parents[each] is not some(group) or (depths[group] is some(outer) and outer < own))
      } else {
        pending.has(each) or (parents[each] is some(group) and depths[group] is none)
      }
    }

    decreases (depths.count(depth => depth is none), pending.size)

    if depths[node] is not none { continue }
    depths[node] = if parents[node] is some(group) { 1 + (depths[group] else never) } else { 0 }

    pending.append(children[node].items.keys())
  }

  depths
}

// A node is deeper than its parent, and lacks a depth only if its parent does.
spec fn are_depths(depths: [Size?], parents: [Size?]) -> Bool {
  depths.size == parents.size and every node, depth in depths {
    if depth is some(own) {
      parents[node] is not some(group) or (depths.get(group) is some(some(outer)) and outer < own)
    } else {
      parents[node] is some(group) and depths.get(group) is some(none)
    }
  }
}

// A walk up from a node that's on or under a circle is on it after as many steps as there are
// nodes.
fn circle_above(parents: [Size?], depths: ProofOnly<List<Size?>>, stray: Size) -> Size {
  proved require are_depths(depths, parents) and depths.get(stray) is some(none)
  claim result < parents.size and is_on_circle(parents, result)
  claim never panics

  var at = stray
  for steps in 0..parents.size {
    invariant at < parents.size and depths[at] is none and above(parents, stray, steps) == at

    at = parents[at] else never
  }

  proof long_walk_ends_on_circle(parents, stray, at)

  at
}

pub proof fn ranks_fall_outward(forest: Forest, node: Size, group: Size) {
  decreases forest.rank(node)
  claim if forest.is_within(node, group) { forest.rank(group) <= forest.rank(node) }

  if forest.parents.get(node) is some(some(parent)) { ranks_fall_outward(forest, parent, group) }
}

pub proof fn nothing_is_on_a_circle(forest: Forest, node: Size) {
  claim not is_on_circle(forest.parents, node)

  prove every steps in 1..forest.parents.size + 1 {
    above(forest.parents, node, steps) != node
  } by {
    ranks_fall_with_each_step(forest, node, steps)
  }
}
