// Makes a graph afresh from what's left in a draft, whose nodes and edges close up into new
// positions.

part of foldgraph

fn Draft.finish(self) -> Graph<Id> {
  claim result.contents() == @contents()
  claim never panics
  claim terminates

  kept_nodes = positions_where(@ids.list.size, node => not @is_removed[node])
  proof same_members_sorted(kept_nodes, unmarked(@is_removed), (a, b) => a < b)
  outline = @outline_of(kept_nodes)

  kept_edges = positions_where(@edges.size, at => @ends_at(at) is not none)
  edges = @ends_among(kept_nodes, kept_edges)
  graph = outline.with_edges(edges, kept_edges.map(at => @edge_numbers[at]), @next_edge_number)
  proof @edges_are_kept(graph, kept_edges)
  prove graph.nodes() == @nodes()
  graph
}

fn Draft.outline_of(self, kept_nodes: [Size]) -> Outline<Id> {
  proved require kept_nodes == unmarked(@is_removed)
  claim result.nodes() == @nodes()
  claim result.ids.list.size == kept_nodes.size
    and every position, node in kept_nodes { result.ids.list[position] == @ids.list[node] }
  claim never panics
  claim terminates

  nodes = kept_nodes.map(node => @node_at(node))
  prove nodes == @nodes()
  Outline.of(nodes) catch problem {
    proof @has_no_problem([], problem)
    never
  }
}

// The ends of the kept edges, as positions among the kept nodes. They go straight from the old
// positions to the new ones, so that no id is copied for each edge.
fn Draft.ends_among(self, kept_nodes: [Size], kept_edges: [Size]) -> List<Ends> {
  proved require kept_nodes == unmarked(@is_removed), @are_kept(kept_edges)
  claim result.size == kept_edges.size and every i, ends in result {
    @edges.get(kept_edges[i]) is some(some(was))
      and kept_nodes.get(ends.from) == was.from
      and kept_nodes.get(ends.to) == was.to
  }

  claim never panics

  var new_positions = List<Size>.filled(@ids.list.size, 0)
  for position, node in kept_nodes {
    invariant new_positions.size == @ids.list.size
    invariant every done in 0..position { new_positions[kept_nodes[done]] == done }

    new_positions[node] = position
  }

  prove every node, is_removed in @is_removed {
    is_removed or kept_nodes.get(new_positions[node]) == node
  }

  kept_edges.map(at => {
    Ends { from, to } = @ends_at(at) else never
    Ends { from: new_positions[from], to: new_positions[to] }
  })
}

fn Draft.node_at(self, node: Size) -> Node<Id> {
  require node < @ids.list.size
  claim result == @stored_node(node)

  Node {
    id: @ids.list[node],
    parent: @grouping.forest.parents[node].map(group => @ids.list[group]),
    kind: @kinds[node],
  }
}

fn Draft.removed_edges(self) -> List<Size> {
  claim is_rising(result)
  claim every number: Size {
    result.has(number) == (@edge_numbers.has(number) and @edge_numbered(number) is none)
  }

  claim never panics

  positions_where(@edges.size, at => @ends_at(at) is none).map(at => @edge_numbers[at])
}

fn positions_where(count: Size, is_wanted: fn(Size) -> Bool) -> List<Size> {
  List<Size>.filled_by(count, at => at).filter(is_wanted)
}
