// Lemmas that tie what a Graph stores to the terms that its claims use.

part of foldgraph

// The covers agree with the definitions above.
proof fn Graph.covers_are_right(self) {
  claim every node in 0..@ids.size {
    every shown in 0..@ids.size {
      @is_shown_as(@ids[node], @ids[shown]) == ((@lifting.folding.covers[node] else node) == shown)
    }
  }

  claim every node, cover in @lifting.folding.covers {
    if cover is some(group) {
      group < @ids.size and @lifting.folding.kinds[group] is :closed
    } else {
      @lifting.folding.kinds[node] is not :closed
    }
  }

  prove every node in 0..@ids.size {
    every shown in 0..@ids.size {
      @is_shown_as(@ids[node], @ids[shown]) == ((@lifting.folding.covers[node] else node) == shown)
    }
  } by {
    cover_is_outermost(@lifting.folding, node)
    visible_group_covers(@lifting.folding, node, shown)
  }

  prove every node, cover in @lifting.folding.covers {
    if cover is some(group) {
      group < @ids.size and @lifting.folding.kinds[group] is :closed
    } else {
      @lifting.folding.kinds[node] is not :closed
    }
  } by {
    cover_is_outermost(@lifting.folding, node)
  }
}

// The ledger files each edge where the definitions say that it belongs.
proof fn Graph.ledger_is_right(self) {
  claim every at, edge in @real_edges() {
    every group in 0..@ids.size {
      @is_inside(edge, @ids[group]) == (@lifting.ledger.places[at] == :inside(group))
    }
  }

  claim every at, edge in @real_edges() {
    every from in 0..@ids.size {
      every to in 0..@ids.size {
        @is_in_bundle(edge, @ids[from], @ids[to])
          == (@lifting.ledger.places[at] == :bundle(from, to))
      }
    }
  }

  claim every place in @lifting.ledger.places {
    match place {
      :inside(group) => group < @ids.size and not @lifting.folding.is_hidden(group)
      :bundle(from, to) => from < @ids.size and to < @ids.size
    }
  }

  @covers_are_right()
}

proof fn Graph.nodes_are_right(self, numbers: [Size], nodes: [VisibleNode<Id>]) {
  require every node: Size {
    numbers.count_of(node) == Int(node < @ids.size and not @lifting.folding.is_hidden(node))
  }

  require nodes.size == numbers.size
  require every i, node in numbers {
    node < @ids.size
      and nodes[i].id == @ids[node]
      and nodes[i].inner_edge_count == @lifting.ledger.places.count_of(:inside(node))
  }

  claim every id in @ids { nodes.count(node => node.id == id) == Int(@is_visible(id)) }
  claim every node in nodes {
    node.inner_edge_count == @real_edges().count(edge => @is_inside(edge, node.id))
  }

  claim every at, edge in @real_edges() {
    nodes.count(node => @is_inside(edge, node.id)) == Int(@lifting.ledger.places[at] is :inside(_))
  }

  @ledger_is_right()
  prove every number, id in @ids { nodes.count(node => node.id == id) == Int(@is_visible(id)) } by {
    counts_match(nodes, node => node.id == id, numbers, number)
  }

  prove every i, node in nodes {
    node.inner_edge_count == @real_edges().count(edge => @is_inside(edge, node.id))
  } by {
    counts_match(
      @real_edges(),
      edge => @is_inside(edge, node.id),
      @lifting.ledger.places,
      :inside(numbers[i]),
    )
  }

  prove every at, edge in @real_edges() {
    nodes.count(node => @is_inside(edge, node.id)) == Int(@lifting.ledger.places[at] is :inside(_))
  } by {
    if @lifting.ledger.places[at] is :inside(group) {
      counts_match(nodes, node => @is_inside(edge, node.id), numbers, group)
    } else {
      prove every node in nodes { not @is_inside(edge, node.id) }
    }
  }
}

proof fn Graph.bundles_are_right(self, pairs: [(Size, Size)], bundles: [Bundle<Id>]) {
  require every from: Size {
    every to: Size {
      pairs.count_of((from, to)) == Int(@lifting.ledger.places.has(:bundle(from, to)))
    }
  }

  require bundles.size == pairs.size
  require every i, pair in pairs {
    pair.0 < @ids.size
      and pair.1 < @ids.size
      and bundles[i].from == @ids[pair.0]
      and bundles[i].to == @ids[pair.1]
      and bundles[i].edge_count == @lifting.ledger.places.count_of(:bundle(pair.0, pair.1))
  }

  claim every bundle in bundles {
    0 < bundle.edge_count
      and bundle.edge_count
        == @real_edges().count(edge => @is_in_bundle(edge, bundle.from, bundle.to))
  }

  claim every at, edge in @real_edges() {
    bundles.count(bundle => @is_in_bundle(edge, bundle.from, bundle.to))
      == Int(@lifting.ledger.places[at] is not :inside(_))
  }

  @ledger_is_right()
  prove every i, bundle in bundles {
    0 < bundle.edge_count
      and bundle.edge_count
        == @real_edges().count(edge => @is_in_bundle(edge, bundle.from, bundle.to))
  } by {
    (from, to) = pairs[i]
    count_of_positive(pairs, (from, to))
    count_of_positive(@lifting.ledger.places, :bundle(from, to))
    counts_match(
      @real_edges(),
      edge => @is_in_bundle(edge, bundle.from, bundle.to),
      @lifting.ledger.places,
      :bundle(from, to),
    )
  }

  prove every at, edge in @real_edges() {
    bundles.count(bundle => @is_in_bundle(edge, bundle.from, bundle.to))
      == Int(@lifting.ledger.places[at] is not :inside(_))
  } by {
    if @lifting.ledger.places[at] is :bundle(from, to) {
      counts_match(
        bundles,
        bundle => @is_in_bundle(edge, bundle.from, bundle.to),
        pairs,
        (from, to),
      )
    } else {
      prove every bundle in bundles { not @is_in_bundle(edge, bundle.from, bundle.to) }
    }
  }
}

// If the items that match are just where another list has some key, there are as many of them.
proof fn counts_match<T: Exact, K: Exact + Equal>(
  items: [T],
  matches: fn(T) -> Bool,
  keys: [K],
  key: K,
) {
  require items.size == keys.size, every i, item in items { matches(item) == (keys[i] == key) }
  claim items.count(matches) == keys.count_of(key)

  if items.size > 0 {
    counts_match(items[..items.size - 1], matches, keys[..keys.size - 1], key)
  }
}
