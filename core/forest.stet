// Which group holds which node. Nodes are numbered from 0, and no group is ever inside itself.

pub type Forest {
  pub readonly parents: List<Size?>,
  pub readonly children: List<Set<Size>>,
  ranks: ProofOnly<List<Rank>>,
}
  claim @children.size == @parents.size and @ranks.size == @parents.size
  claim every rank in @ranks { rank.value >= 0 }
  // Ranks fall on the way up, so a walk through parents can't come back to where it began.
  claim every node, parent in @parents {
    if parent is some(group) {
      group < @parents.size and @ranks[group].value < @ranks[node].value
    }
  }
  // The children are the parents turned round.
  claim every node, parent in @parents {
    if parent is some(group) { @children[group].has(node) }
  }
  claim every group, members in @children {
    every node in members { node < @parents.size and @parents[node] == group }
  }

spec data Rank { value: Int }

pub data InsideItself { group: Size }

// Fails if the parents go round in a circle, and names a group that's on it.
pub fn Forest.new(take parents: List<Size?>) -> Forest fails InsideItself {
  require parents.all(parent => parent is not some(group) or group < parents.size)
  claim if succeeds { result.parents == old parents }

  children = children_of(parents)
  depths = depths_of(parents, children)
  if depths.find(none) is some(stray) { fail InsideItself { group: circle_above(parents, stray) } }
  Forest { parents, children, ranks: proof_only(depths.map(depth => Rank { value: depth else 0 })) }
}

// Whether node is group, or is inside it at any depth.
pub spec fn Forest.is_within(self, node: Int, group: Int) -> Bool {
  decreases @rank(node)

  node == group or (@parents.get(node) is some(some(parent)) and @is_within(parent, group))
}

// A number that's larger for a node than for its parent, for proofs by induction.
pub spec fn Forest.rank(self, node: Int) -> Int {
  claim result >= 0
  claim if @parents.get(node) is some(some(parent)) { @rank(parent) < result }

  @ranks.get(node)?.value else 0
}

// Puts node, with all that it holds, directly inside a group, or at the top if there's none.
pub fn Forest.move(edit self, node: Size, into: Size?) fails InsideItself {
  require node < @parents.size, into is not some(group) or group < @parents.size
  claim fails == (into is some(group) and (old self).is_within(group, node))
  claim if fails { identical(self, old self) }
  claim if succeeds { @parents == (old @parents).with_item_at(node, into) }

  if into is some(group) and @holds(node, group) { fail InsideItself { group: node } }

  // All that moves is ranked below its new group.
  spec shift = if into is some(group) { @rank(group) + 1 } else { 0 }
  @ranks = proof_only(
    range_list(0, @parents.size)
      .map(each => Rank { value: @rank(each) + if @is_within(each, node) { shift } else { 0 } })
  )

  if @parents[node] is some(group) { @children[group].swap_remove(node) }
  if into is some(group) { @children[group].add(node) }
  @parents[node] = into
}

// All the nodes, each before the groups that it's inside.
pub fn Forest.deepest_first(self) -> List<Size> {
  claim every node in 0..@parents.size { result.has(node) }

  depths = depths_of(@parents, @children)
  var nodes = List<Size>.filled_by(@parents.size, node => node)
  nodes.sort_by_int(node => -(depths[node] else panic("a forest has no circle")))
  nodes
}

// Reorders some nodes, by bringing each one's parent forward if it's later among them.
pub fn Forest.parents_first(self, nodes: [Size]) -> List<Size> {
  claim every node: Size { result.count_of(node) == Int(nodes.has(node)) }

  var waiting = Set.of(nodes), ordered = List<Size>()
  for done, node in nodes {
    start = ordered.size
    var next: Size? = node
    while next is some(at) and waiting.swap_remove(at) {
      invariant every each: Size {
        ordered.count_of(each) + Int(waiting.has(each)) == Int(nodes.has(each))
      }

      invariant every each in nodes[..done] { not waiting.has(each) }
      invariant next == node or not waiting.has(node)
      decreases waiting.size

      ordered.push(at)
      next = @parents[at]
    }

    ordered[start..].reverse()
  }

  ordered
}

fn Forest.holds(self, group: Size, node: Size) -> Bool {
  require node < @parents.size
  claim result == @is_within(node, group)

  var at = node
  while at != group {
    // A step up doesn't change the answer.
    invariant at < @parents.size and @is_within(at, group) == @is_within(node, group)
    decreases @rank(at)

    at = @parents[at] else return false
  }

  true
}

fn children_of(parents: [Size?]) -> List<Set<Size>> {
  require parents.all(parent => parent is not some(group) or group < parents.size)
  claim result.size == parents.size
  claim every node, parent in parents {
    if parent is some(group) { result[group].has(node) }
  }

  claim every group, members in result {
    every node in members { node < parents.size and parents[node] == group }
  }

  var children = List.filled(parents.size, Set<Size>())
  for node, parent in parents {
    if parent is some(group) { children[group].add(node) }
  }

  children
}

// How many groups are around each node. It's none for a node that's on or under a circle.
fn depths_of(parents: [Size?], children: [Set<Size>]) -> List<Size?> {
  claim result.size == parents.size
  claim every node, depth in result {
    if depth is some(own) and parents[node] is some(group) {
      result.get(group) is some(some(above)) and above < own
    }
  }

  var depths = List<Size?>.filled(parents.size, none), pending = List<Size>()
  for node, parent in parents {
    if parent is none { pending.push(node) }
  }

  while pending.pop() is some(node) {
    if depths[node] is not none { continue }
    depths[node] = if parents[node] is some(group) {
      1 + (depths[group] else panic("a node is queued after its parent"))
    } else {
      0
    }

    for child in children[node] { pending.push(child) }
  }

  depths
}

// A walk up from a node that's on or under a circle is on it after as many steps as there are
// nodes.
fn circle_above(parents: [Size?], stray: Size) -> Size {
  var at = stray
  for _ in 0..parents.size {
    at = parents[at] else panic("no top is above a node without a depth")
  }

  at
}

pub proof fn ranks_fall_outward(forest: Forest, node: Size, group: Size) {
  decreases forest.rank(node)
  claim if forest.is_within(node, group) { forest.rank(group) <= forest.rank(node) }

  if forest.parents.get(node) is some(some(parent)) { ranks_fall_outward(forest, parent, group) }
}
