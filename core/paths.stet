// What it means for edges to lead from one node to another. This module is only for proofs.

import ./lifting { Ends }

pub spec data Steps { count: Int }

// Whether you can get from one node to another along the edges. A node reaches itself.
pub spec fn reaches(edges: [Ends], from: Size, to: Size) -> Bool {
  opaque
  any steps: Steps { reaches_in(edges, from, to, steps.count) }
}

pub spec fn reaches_in(edges: [Ends], from: Size, to: Size, steps: Int) -> Bool {
  decreases steps

  if steps <= 0 { return from == to }
  any edge in edges {
    edge.to == to and reaches_in(edges, from, edge.from, steps - 1)
  }
}

// Whether one round trip along the edges can take in both of these. An edge shares one with itself
// just if it's on a loop.
pub spec fn share_a_trip(edges: [Ends], a: Ends, b: Ends) -> Bool {
  reaches(edges, a.to, b.from) and reaches(edges, b.to, a.from)
}

pub proof fn reaches_itself(edges: [Ends], node: Size) { claim reaches(edges, node, node) }

pub proof fn reaches_further(edges: [Ends], from: Size, edge: Ends) {
  require edges.has(edge), reaches(edges, from, edge.from)
  claim reaches(edges, from, edge.to)

  prove every steps: Steps {
    if reaches_in(edges, from, edge.from, steps.count) { reaches(edges, from, edge.to) }
  } by {
    some_steps_reach(edges, from, edge.to, Steps { count: max(steps.count, 0) + 1 })
  }

  unfold reaches(edges, from, edge.from)
}

// What holds at the start, and is passed along every edge, holds wherever the start reaches.
pub proof fn spreads(edges: [Ends], holds: fn(Size) -> Bool, from: Size, to: Size) {
  require every edge in edges {
    if holds(edge.from) { holds(edge.to) }
  }

  claim if holds(from) and reaches(edges, from, to) { holds(to) }

  prove every steps: Steps {
    if holds(from) and reaches_in(edges, from, to, steps.count) { holds(to) }
  } by {
    spreads_in(edges, holds, from, to, steps.count)
  }
}

pub proof fn edge_reaches(edges: [Ends], edge: Ends) {
  require edges.has(edge)
  claim reaches(edges, edge.from, edge.to)

  reaches_further(edges, edge.from, edge)
}

pub proof fn reaches_by_way_of(edges: [Ends], from: Size, via: Size, to: Size) {
  claim if reaches(edges, from, via) and reaches(edges, via, to) { reaches(edges, from, to) }

  prove every edge in edges {
    if reaches(edges, from, edge.from) { reaches(edges, from, edge.to) }
  } by {
    reaches_further(edges, from, edge)
  }

  spreads(edges, node => reaches(edges, from, node), via, to)
}

pub proof fn more_edges_reach(few: [Ends], all: [Ends], from: Size, to: Size) {
  require every edge in few { all.has(edge) }
  claim if reaches(few, from, to) { reaches(all, from, to) }

  reaches_itself(all, from)
  prove every edge in all {
    if reaches(all, from, edge.from) { reaches(all, from, edge.to) }
  } by {
    reaches_further(all, from, edge)
  }

  spreads(few, node => reaches(all, from, node), from, to)
}

// Whether these are the same edges, with each end replaced by its position in `nodes`.
pub spec fn is_packing(packed: [Ends], edges: [Ends], nodes: [Size]) -> Bool {
  packed.size == edges.size and every at, edge in packed {
    edge.from < nodes.size
      and nodes[edge.from] == edges[at].from
      and edge.to < nodes.size
      and nodes[edge.to] == edges[at].to
  }
}

pub proof fn packing_keeps_paths(packed: [Ends], edges: [Ends], nodes: [Size], a: Size, b: Size) {
  require is_packing(packed, edges, nodes), a < nodes.size, b < nodes.size
  require every j in 0..nodes.size {
    every i in 0..j { nodes[i] != nodes[j] }
  }

  claim reaches(packed, a, b) == reaches(edges, nodes[a], nodes[b])

  start = nodes[a]
  reaches_itself(packed, a)
  prove every at, edge in edges {
    (if reaches(edges, start, edge.from) { reaches(edges, start, edge.to) })
      and if reaches(packed, a, packed[at].from) { reaches(packed, a, packed[at].to) }
  } by {
    if reaches(edges, start, edge.from) { reaches_further(edges, start, edge) }
  }

  spreads(packed, at => nodes.get(at) is some(node) and reaches(edges, start, node), a, b)
  spreads(
    edges,
    node => nodes.find(node) is some(at)
      and Size.of(at) is some(position)
      and reaches(packed, a, position),
    start,
    nodes[b],
  )
}

proof fn some_steps_reach(edges: [Ends], from: Size, to: Size, steps: Steps) {
  require reaches_in(edges, from, to, steps.count)
  claim reaches(edges, from, to)
}

proof fn spreads_in(edges: [Ends], holds: fn(Size) -> Bool, from: Size, to: Size, steps: Int) {
  require every edge in edges {
    if holds(edge.from) { holds(edge.to) }
  }

  decreases steps
  claim if holds(from) and reaches_in(edges, from, to, steps) { holds(to) }

  if steps > 0 {
    prove every edge in edges {
      if holds(from) and reaches_in(edges, from, edge.from, steps - 1) { holds(edge.from) }
    } by {
      spreads_in(edges, holds, from, edge.from, steps - 1)
    }
  }
}
