// Reads what a graph stores, and puts it in the caller's terms.

part of foldgraph

// The positions of the view's nodes, in its order.
fn Graph.listed_nodes(self) -> List<Size> {
  parents_first(@lifting.folding.forest.parents, @lifting.folding.visible())
}

// The positions of the ends of the view's bundles, in its order.
fn Graph.listed_bundles(self) -> List<(Size, Size)> { @lifting.ledger.bundles().sorted() }

fn Graph.node_at(self, node: Size) -> Node<Id> {
  // Most claims read the graph through this function, so it can't be taken on trust.
  claim @ids.positions.get(result.id) == node and result.kind == @lifting.folding.kinds[node]
  claim result.parent.map(group => @ids.positions[group]) == @lifting.folding.forest.parents[node]

  Node {
    id: @ids.list[node],
    parent: @lifting.folding.forest.parents[node].map(group => @ids.list[group]),
    kind: @lifting.folding.kinds[node],
  }
}

fn Graph.visible_node(self, node: Size) -> VisibleNode<Id> {
  require node < @ids.list.size
  claim @is_stored_node(result, node)

  Node { id, parent, kind } = take @node_at(node)
  VisibleNode { id, parent, kind, inner_edge_count: @lifting.ledger.count(:inside(node)) }
}

fn Graph.bundle(self, from: Size, to: Size) -> Bundle<Id> {
  require from < @ids.list.size, to < @ids.list.size
  claim @is_stored_bundle(result, from, to)
  claim if @lifting.ledger.places.has(:bundle(from, to)) {
    result.loops == @loops_through(result.from, result.to)
  }

  proof if @lifting.ledger.places.has(:bundle(from, to)) { @flag_is_right(from, to) }
  Bundle {
    from: @ids.list[from],
    to: @ids.list[to],
    edge_count: @lifting.ledger.count(:bundle(from, to)),
    loops: @reporter.loops.flag(from, to),
  }
}

// The numbers of the edges that are filed in a place, rising.
fn Graph.edges_in(self, place: ledger.Place) -> List<Size> {
  claim never panics
  claim is_rising(result) and result.size == @lifting.ledger.places.count_of(place)
  claim every number: Size { result.has(number) == @is_filed_in(number, place) }

  var edges = @lifting.ledger.edges_in(place)
  spec positions = edges
  prove is_rising(positions)

  // Until an edge is removed, each one's number is its position, and looking it up is wasted time.
  if @next_edge_number > @edge_numbers.size {
    for edit edge in edges { edge = @edge_numbers[edge] }
  } else {
    prove every at, number in @edge_numbers { number == at } by {
      rises_by_at_least_one(@edge_numbers, 0, at)
      rises_by_at_least_one(@edge_numbers, at, @edge_numbers.size - 1)
    }
  }

  prove every at, edge in edges { edge == @edge_numbers[positions[at]] }
  edges
}
