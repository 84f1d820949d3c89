// Lemmas that show that the lists in a view have just what they should.

part of foldgraph

proof fn Graph.nodes_are_right(self, positions: [Size], nodes: [VisibleNode<Id>]) {
  require every node: Size {
    positions.count_of(node) == Int(node < @ids.list.size and not @lifting.folding.is_hidden(node))
  }

  require nodes.size == positions.size
  require every i, node in positions {
    node < @ids.list.size
      and nodes[i].id == @ids.list[node]
      and nodes[i].inner_edge_count == @lifting.ledger.places.count_of(:inside(node))
  }

  claim every id in @ids.list { nodes.count(node => node.id == id) == Int(@is_visible(id)) }
  claim every node in nodes {
    node.inner_edge_count == @real_edges().count(edge => @is_inside(edge, node.id))
  }

  claim every at, edge in @real_edges() {
    nodes.count(node => @is_inside(edge, node.id)) == Int(@lifting.ledger.places[at] is :inside(_))
  }

  @ledger_is_right()
  prove every position, id in @ids.list {
    nodes.count(node => node.id == id) == Int(@is_visible(id))
  } by {
    counts_match(nodes, node => node.id == id, positions, position)
  }

  prove every i, node in nodes {
    node.inner_edge_count == @real_edges().count(edge => @is_inside(edge, node.id))
  } by {
    counts_match(
      @real_edges(),
      edge => @is_inside(edge, node.id),
      @lifting.ledger.places,
      :inside(positions[i]),
    )
  }

  prove every at, edge in @real_edges() {
    nodes.count(node => @is_inside(edge, node.id)) == Int(@lifting.ledger.places[at] is :inside(_))
  }
}

proof fn Graph.bundles_are_right(self, pairs: [(Size, Size)], bundles: [Bundle<Id>]) {
  require every from: Size {
    every to: Size {
      pairs.count_of((from, to)) == Int(@lifting.ledger.places.has(:bundle(from, to)))
    }
  }

  require bundles.size == pairs.size
  require every i, pair in pairs {
    pair.0 < @ids.list.size
      and pair.1 < @ids.list.size
      and bundles[i].from == @ids.list[pair.0]
      and bundles[i].to == @ids.list[pair.1]
      and bundles[i].edge_count == @lifting.ledger.places.count_of(:bundle(pair.0, pair.1))
  }

  claim every bundle in bundles {
    0 < bundle.edge_count
      and bundle.edge_count
        == @real_edges().count(edge => @is_in_bundle(edge, bundle.from, bundle.to))
  }

  claim every at, edge in @real_edges() {
    bundles.count(bundle => @is_in_bundle(edge, bundle.from, bundle.to))
      == Int(@lifting.ledger.places[at] is not :inside(_))
  }

  @ledger_is_right()
  prove every i, bundle in bundles {
    0 < bundle.edge_count
      and bundle.edge_count
        == @real_edges().count(edge => @is_in_bundle(edge, bundle.from, bundle.to))
  } by {
    (from, to) = pairs[i]
    count_of_positive(pairs, (from, to))
  }

  prove every at, edge in @real_edges() {
    bundles.count(bundle => @is_in_bundle(edge, bundle.from, bundle.to))
      == Int(@lifting.ledger.places[at] is not :inside(_))
  } by {
    if @lifting.ledger.places[at] is :bundle(from, to) {
      counts_match(
        bundles,
        bundle => @is_in_bundle(edge, bundle.from, bundle.to),
        pairs,
        (from, to),
      )
    }
  }
}

spec fn Graph.lists_nodes(self, nodes: [VisibleNode<Id>], positions: [Size]) -> Bool {
  nodes.size == positions.size and every at, node in nodes { @is_stored_node(node, positions[at]) }
}

spec fn Graph.pairs_of(self, bundles: [Bundle<Id>]) -> [(Size, Size)] {
  bundles.map(
    bundle => (@ids.positions.get(bundle.from) else 0, @ids.positions.get(bundle.to) else 0)
  )
}

spec fn Graph.lists_bundles(self, bundles: [Bundle<Id>]) -> Bool {
  pairs = @pairs_of(bundles)
  pairs.strictly_sorted((a, b) => a < b)
    and (every at, bundle in bundles { @is_stored_bundle(bundle, pairs[at].0, pairs[at].1) })
    and every from: Size {
      every to: Size {
        pairs.has((from, to)) == @lifting.ledger.places.has(:bundle(from, to))
      }
    }
}

proof fn Graph.pairs_are_listed(self, pairs: [(Size, Size)], bundles: [Bundle<Id>]) {
  require every from: Size {
    every to: Size {
      pairs.count_of((from, to)) == Int(@lifting.ledger.places.has(:bundle(from, to)))
    }
  }

  require every j in 0..pairs.size {
    every i in 0..j { pairs[i] <= pairs[j] }
  }

  require bundles.size == pairs.size,
    every at, bundle in bundles { @is_stored_bundle(bundle, pairs[at].0, pairs[at].1) }
  claim @lists_bundles(bundles)

  prove @pairs_of(bundles) == pairs
  prove every j in 0..pairs.size {
    every i in 0..j { pairs[i] != pairs[j] }
  }
}

spec fn Graph.has_the_shown_nodes(self, nodes: [VisibleNode<Id>]) -> Bool {
  (every node: VisibleNode<Id> { nodes.has(node) == @shows_node(node) }) and every id: Id {
    if @is_visible(id) {
      any node in nodes { node.id == id }
    }
  }
}

spec fn Graph.has_the_shown_bundles(self, bundles: [Bundle<Id>]) -> Bool {
  (every bundle: Bundle<Id> { bundles.has(bundle) == @shows_bundle(bundle) }) and every from: Id {
    every to: Id {
      if @has_bundle(from, to) {
        any bundle in bundles { bundle.from == from and bundle.to == to }
      }
    }
  }
}

proof fn Graph.listed_is_shown(
  self,
  nodes: [VisibleNode<Id>],
  positions: [Size],
  bundles: [Bundle<Id>],
) {
  require every node: Size { positions.has(node) == shows(@lifting, node) }
  require @lists_nodes(nodes, positions), @lists_bundles(bundles)
  claim @has_the_shown_nodes(nodes) and @has_the_shown_bundles(bundles)

  prove every node: VisibleNode<Id> { nodes.has(node) == @shows_node(node) } by {
    @shown_node_is_stored(node)
    if @ids.positions.get(node.id) is some(position) and positions.find(position) is some(at) {
      prove @is_stored_node(nodes[at], position)
    }
  }

  prove every from: Id {
    every to: Id {
      if @has_bundle(from, to) {
        any bundle in bundles { bundle.from == from and bundle.to == to }
      }
    }
  } by {
    @bundle_is_filed(from, to)
    prove @pairs_of(bundles).has((@ids.positions[from], @ids.positions[to]))
  }

  prove every bundle: Bundle<Id> { bundles.has(bundle) == @shows_bundle(bundle) } by {
    @shown_bundle_is_stored(bundle)
  }
}
