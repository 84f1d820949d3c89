// Finds the edges at a node during a batch, without looking at all the others. It borrows the
// graph's own lists, and takes in added edges only when asked, so edits that don't need it don't
// pay.

import ./lifting { Ends, Lifting }

pub type EdgeIndex {
  original: [List<Size>],
  added: Map<Size, List<Size>>,
  // The edges before this position have been taken in.
  pub readonly edge_count: Size,
}
  claim every edges in @original {
    every edge in edges { edge < @edge_count }
  }
  claim every _, edges in @added {
    every edge in edges { edge < @edge_count }
  }

pub fn EdgeIndex.of(lifting: Lifting) -> EdgeIndex {
  claim result.edge_count == lifting.edges.size
  claim every edge, ends in lifting.edges {
    result.lists(edge, ends.from) and result.lists(edge, ends.to)
  }

  EdgeIndex { original: lifting.incident, added: Map(), edge_count: lifting.edges.size }
}

// Takes in the edges that have been added since the last time. A removed edge is none.
pub fn EdgeIndex.catch_up(edit self, edges: [Ends?]) {
  proved require @is_right_for(edges)
  claim @is_right_for(edges) and @edge_count == edges.size
  claim never panics

  for edge in @edge_count..edges.size {
    invariant @edge_count == edge and @is_right_for(edges)

    @edge_count += 1
    Ends { from, to } = edges[edge] else continue
    @added.get_or_insert(from, []).push(edge)
    @added.get_or_insert(to, []).push(edge)
  }
}

// The positions of the edges that started or ended at a node when they were taken in. Some may have
// been removed since, and one from the node to itself is there twice.
pub fn EdgeIndex.edges_at(self, node: Size) -> List<Size> {
  claim every edge: Size { result.has(edge) == @lists(edge, node) }
  claim every edge in result { edge < @edge_count }
  claim never panics

  var edges = List<Size>()
  if @original.get(node) is some(original) { edges.extend(original) }
  if @added.get(node) is some(added) { edges.extend(added) }
  edges
}

pub spec fn EdgeIndex.lists(self, edge: Size, node: Size) -> Bool {
  (@original.get(node) is some(original) and original.has(edge))
    or (@added.get(node) is some(added) and added.has(edge))
}

// Whether each of these edges that has been taken in is listed at both its ends.
pub spec fn EdgeIndex.is_right_for(self, edges: [Ends?]) -> Bool {
  @edge_count <= edges.size and every edge in 0..@edge_count {
    edges[edge] is not some(ends) or (@lists(edge, ends.from) and @lists(edge, ends.to))
  }
}
