// Lemmas that tie what a Graph stores to the terms that its claims use.

part of foldgraph

// The covers agree with the definitions above.
proof fn Graph.covers_are_right(self) {
  claim every node in 0..@ids.size {
    every shown in 0..@ids.size {
      @is_shown_as(@ids[node], @ids[shown]) == ((@lifting.folding.covers[node] else node) == shown)
    }
  }

  claim every node, cover in @lifting.folding.covers {
    if cover is some(group) {
      group < @ids.size and @lifting.folding.kinds[group] is :closed
    } else {
      @lifting.folding.kinds[node] is not :closed
    }
  }

  prove every node in 0..@ids.size {
    every shown in 0..@ids.size {
      @is_shown_as(@ids[node], @ids[shown]) == ((@lifting.folding.covers[node] else node) == shown)
    }
  } by {
    cover_is_outermost(@lifting.folding, node)
    visible_group_covers(@lifting.folding, node, shown)
  }

  prove every node, cover in @lifting.folding.covers {
    if cover is some(group) {
      group < @ids.size and @lifting.folding.kinds[group] is :closed
    } else {
      @lifting.folding.kinds[node] is not :closed
    }
  } by {
    cover_is_outermost(@lifting.folding, node)
  }
}

// The ledger files each edge where the definitions say that it belongs.
proof fn Graph.ledger_is_right(self) {
  claim every at, edge in @real_edges() {
    every group in 0..@ids.size {
      @is_inside(edge, @ids[group]) == (@lifting.ledger.places[at] == :inside(group))
    }
  }

  claim every at, edge in @real_edges() {
    every from in 0..@ids.size {
      every to in 0..@ids.size {
        @is_in_bundle(edge, @ids[from], @ids[to])
          == (@lifting.ledger.places[at] == :bundle(from, to))
      }
    }
  }

  claim every place in @lifting.ledger.places {
    match place {
      :inside(group) => group < @ids.size and not @lifting.folding.is_hidden(group)
      :bundle(from, to) => from < @ids.size and to < @ids.size
    }
  }

  @covers_are_right()
}

proof fn Graph.nodes_are_right(self, numbers: [Size], nodes: [VisibleNode<Id>]) {
  require every node: Size {
    numbers.count_of(node) == Int(node < @ids.size and not @lifting.folding.is_hidden(node))
  }

  require nodes.size == numbers.size
  require every i, node in numbers {
    node < @ids.size
      and nodes[i].id == @ids[node]
      and nodes[i].inner_edge_count == @lifting.ledger.places.count_of(:inside(node))
  }

  claim every id in @ids { nodes.count(node => node.id == id) == Int(@is_visible(id)) }
  claim every node in nodes {
    node.inner_edge_count == @real_edges().count(edge => @is_inside(edge, node.id))
  }

  claim every at, edge in @real_edges() {
    nodes.count(node => @is_inside(edge, node.id)) == Int(@lifting.ledger.places[at] is :inside(_))
  }

  @ledger_is_right()
  prove every number, id in @ids { nodes.count(node => node.id == id) == Int(@is_visible(id)) } by {
    counts_match(nodes, node => node.id == id, numbers, number)
  }

  prove every i, node in nodes {
    node.inner_edge_count == @real_edges().count(edge => @is_inside(edge, node.id))
  } by {
    counts_match(
      @real_edges(),
      edge => @is_inside(edge, node.id),
      @lifting.ledger.places,
      :inside(numbers[i]),
    )
  }

  prove every at, edge in @real_edges() {
    nodes.count(node => @is_inside(edge, node.id)) == Int(@lifting.ledger.places[at] is :inside(_))
  }
}

proof fn Graph.bundles_are_right(self, pairs: [(Size, Size)], bundles: [Bundle<Id>]) {
  require every from: Size {
    every to: Size {
      pairs.count_of((from, to)) == Int(@lifting.ledger.places.has(:bundle(from, to)))
    }
  }

  require bundles.size == pairs.size
  require every i, pair in pairs {
    pair.0 < @ids.size
      and pair.1 < @ids.size
      and bundles[i].from == @ids[pair.0]
      and bundles[i].to == @ids[pair.1]
      and bundles[i].edge_count == @lifting.ledger.places.count_of(:bundle(pair.0, pair.1))
  }

  claim every bundle in bundles {
    0 < bundle.edge_count
      and bundle.edge_count
        == @real_edges().count(edge => @is_in_bundle(edge, bundle.from, bundle.to))
  }

  claim every at, edge in @real_edges() {
    bundles.count(bundle => @is_in_bundle(edge, bundle.from, bundle.to))
      == Int(@lifting.ledger.places[at] is not :inside(_))
  }

  claim @lists_bundles(bundles)

  @ledger_is_right()
  prove every place in @lifting.ledger.places {
    if place is :bundle(from, to) {
      any bundle in bundles {
        @numbers.get(bundle.from) == from and @numbers.get(bundle.to) == to
      }
    }
  } by {
    if place is :bundle(from, to) { count_of_positive(pairs, (from, to)) }
  }

  prove every i, bundle in bundles {
    0 < bundle.edge_count
      and bundle.edge_count
        == @real_edges().count(edge => @is_in_bundle(edge, bundle.from, bundle.to))
  } by {
    (from, to) = pairs[i]
    count_of_positive(pairs, (from, to))
  }

  prove every at, edge in @real_edges() {
    bundles.count(bundle => @is_in_bundle(edge, bundle.from, bundle.to))
      == Int(@lifting.ledger.places[at] is not :inside(_))
  } by {
    if @lifting.ledger.places[at] is :bundle(from, to) {
      counts_match(
        bundles,
        bundle => @is_in_bundle(edge, bundle.from, bundle.to),
        pairs,
        (from, to),
      )
    }
  }
}

proof fn Graph.stores_the_same(self, other: Graph<Id>) {
  require @nodes() == other.nodes(), @real_edges() == other.real_edges()
  claim @ids == other.ids and @numbers == other.numbers
  claim @lifting.folding.kinds == other.lifting.folding.kinds
  claim @lifting.folding.forest.parents == other.lifting.folding.forest.parents
  claim @lifting.folding.covers == other.lifting.folding.covers
  claim @lifting.ledger.places == other.lifting.ledger.places

  prove every node in 0..@ids.size {
    @nodes()[node] == other.nodes()[node] and @ids[node] == other.ids[node]
  }

  places_ignore_history(@lifting, other.lifting)
}

// These two take what `view` claims of each graph's view.
proof fn Graph.shows_the_same_nodes(
  self,
  other: Graph<Id>,
  mine: [VisibleNode<Id>],
  theirs: [VisibleNode<Id>],
) {
  require @nodes() == other.nodes(), @real_edges() == other.real_edges()
  require @lists_nodes(mine), other.lists_nodes(theirs)
  claim every node in mine { theirs.has(node) }

  @stores_the_same(other)
  prove every node in mine { theirs.has(node) } by {
    number = @numbers[node.id]
    count_range(mine, each => each.id == node.id)
    count_range(theirs, each => each.id == node.id)
    cover_is_outermost(@lifting.folding, number)
    cover_is_outermost(other.lifting.folding, number)
    count_same(
      @real_edges(),
      edge => @is_inside(edge, node.id),
      edge => other.is_inside(edge, node.id),
    )
    if theirs.first_where(each => each.id == node.id) is some(twin) { prove twin == node }
  }
}

spec fn Graph.lists_nodes(self, nodes: [VisibleNode<Id>]) -> Bool {
  (every id in @ids { nodes.count(node => node.id == id) == Int(@is_visible(id)) })
    and every node in nodes {
      @numbers.get(node.id) is some(number)
        and node.kind == @lifting.folding.kinds[number]
        and node.parent == @lifting.folding.forest.parents[number].map(group => @ids[group])
        and node.inner_edge_count == @real_edges().count(edge => @is_inside(edge, node.id))
    }
}

proof fn Graph.shows_the_same_bundles(
  self,
  other: Graph<Id>,
  mine: [Bundle<Id>],
  theirs: [Bundle<Id>],
) {
  require @nodes() == other.nodes(), @real_edges() == other.real_edges()
  require @lists_bundles(mine), other.lists_bundles(theirs)
  claim every bundle in mine {
    any twin in theirs { is_twin(twin, bundle) }
  }

  @stores_the_same(other)
  prove every bundle in mine {
    any twin in theirs { is_twin(twin, bundle) }
  }
}

spec fn Graph.lists_bundles(self, bundles: [Bundle<Id>]) -> Bool {
  (every bundle in bundles {
    @numbers.get(bundle.from) is some(from)
      and @numbers.get(bundle.to) is some(to)
      and @lifting.ledger.places.has(:bundle(from, to))
      and bundle.edge_count == @lifting.ledger.places.count_of(:bundle(from, to))
  })
    and every place in @lifting.ledger.places {
      if place is :bundle(from, to) {
        any bundle in bundles {
          @numbers.get(bundle.from) == from and @numbers.get(bundle.to) == to
        }
      }
    }
}

// If the items that match are just where another list has some key, there are as many of them.
proof fn counts_match<T: Exact, K: Exact + Equal>(
  items: [T],
  matches: fn(T) -> Bool,
  keys: [K],
  key: K,
) {
  require items.size == keys.size, every i, item in items { matches(item) == (keys[i] == key) }
  claim items.count(matches) == keys.count_of(key)

  if items.size > 0 {
    counts_match(items[..items.size - 1], matches, keys[..keys.size - 1], key)
  }
}
