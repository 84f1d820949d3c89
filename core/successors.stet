// The nodes that each node has an edge to. They're all in one list, which is much quicker to build
// than a list for each node.

import ./lifting { Ends }

pub type Successors {
  pub readonly edges: ProofOnly<List<Ends>>,
  pub readonly node_count: Size,
  // A node's successors are those from its start to the next node's.
  starts: List<Size>,
  targets: List<Size>,
}
  claim @starts.size == @node_count + 1
    and are_starts(@starts, @edges)
    and @starts[@node_count] == @targets.size
  claim is_filled(@targets, @starts, @starts[1..], @edges)
  claim every edge in @edges { edge.from < @node_count and edge.to < @node_count }

pub fn Successors.new(node_count: Size, edges: [Ends]) -> Successors {
  proved require node_count <= 1 << 48
  proved require every edge in edges { edge.from < node_count and edge.to < node_count }
  claim result.edges == edges and result.node_count == node_count
  claim never panics

  starts = starts_of(node_count, edges)
  var targets = List<Size>.filled(edges.size, 0), ends = copy starts[..node_count]
  for at, edge in edges {
    invariant every node, end in ends {
      end == starts[node] + edges[..at].count(each => each.from == node)
    }

    invariant every node, end in ends { starts[node] <= end <= starts[node + 1] }
    invariant is_filled(targets, starts, ends, edges[..at])

    prove edges[..at].count(each => each.from == edge.from)
      < edges.count(each => each.from == edge.from)
    targets[ends[edge.from]] = edge.to
    ends[edge.from] += 1
  }

  Successors { edges: proof_only(edges), node_count, starts, targets }
}

pub fn Successors.of(self, node: Size) -> [Size] {
  proved require node < @node_count
  claim every to: Size { result.has(to) == @edges.has(Ends { from: node, to }) }
  claim never panics

  @targets[@starts[node]..@starts[node + 1]]
}

fn starts_of(node_count: Size, edges: [Ends]) -> List<Size> {
  proved require node_count <= 1 << 48
  proved require every edge in edges { edge.from < node_count }
  claim result.size == node_count + 1
    and are_starts(result, edges)
    and result[node_count] == edges.size
  claim never panics

  var counts = List<Size>.filled(node_count, 0)
  for at, edge in edges {
    invariant every node, count in counts { count == edges[..at].count(each => each.from == node) }

    counts[edge.from] += 1
  }

  var starts: List<Size> = [0]
  for node, count in counts {
    invariant starts.size == node + 1 and are_starts(starts, edges)
    invariant starts[node] == edges.count(edge => edge.from < node)

    starts.push(starts[node] + count)
  }

  starts
}

// Each node has room for just its own edges.
spec fn are_starts(starts: [Size], edges: [Ends]) -> Bool {
  (every j in 0..starts.size {
    every i in 0..j { starts[i] <= starts[j] }
  })
    and every node in 0..starts.size - 1 {
      starts[node + 1] == starts[node] + edges.count(edge => edge.from == node)
    }
}

// Each node's targets, from its start to its end, are just those of its edges.
spec fn is_filled(targets: [Size], starts: [Size], ends: [Size], edges: [Ends]) -> Bool {
  ends.size < starts.size
    and (every from, end in ends {
      end <= targets.size and every at in starts[from]..end {
        any edge in edges { edge.from == from and edge.to == targets[at] }
      }
    })
    and every edge in edges {
      edge.from < ends.size
        and any at in starts[edge.from]..ends[edge.from] { targets[at] == edge.to }
    }
}
