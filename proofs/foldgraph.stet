// Lemmas that tie what a Graph stores to the terms that its claims use.

part of foldgraph

// The covers agree with claims/definitions.stet.
proof fn Graph.covers_are_right(self) {
  claim every node in 0..@ids.size {
    every shown in 0..@ids.size {
      @is_shown_as(@ids[node], @ids[shown]) == ((@lifting.folding.covers[node] else node) == shown)
    }
  }

  claim every node, cover in @lifting.folding.covers {
    if cover is some(group) {
      group < @ids.size and @lifting.folding.kinds[group] is :closed
    } else {
      @lifting.folding.kinds[node] is not :closed
    }
  }

  prove every node in 0..@ids.size {
    every shown in 0..@ids.size {
      @is_shown_as(@ids[node], @ids[shown]) == ((@lifting.folding.covers[node] else node) == shown)
    }
  } by {
    cover_is_outermost(@lifting.folding, node)
    visible_group_covers(@lifting.folding, node, shown)
  }

  prove every node, cover in @lifting.folding.covers {
    if cover is some(group) {
      group < @ids.size and @lifting.folding.kinds[group] is :closed
    } else {
      @lifting.folding.kinds[node] is not :closed
    }
  } by {
    cover_is_outermost(@lifting.folding, node)
  }
}

// The ledger files each edge where the definitions say that it belongs.
proof fn Graph.ledger_is_right(self) {
  claim every at, edge in @real_edges() {
    every group in 0..@ids.size {
      @is_inside(edge, @ids[group]) == (@lifting.ledger.places[at] == :inside(group))
    }
  }

  claim every at, edge in @real_edges() {
    every from in 0..@ids.size {
      every to in 0..@ids.size {
        @is_in_bundle(edge, @ids[from], @ids[to])
          == (@lifting.ledger.places[at] == :bundle(from, to))
      }
    }
  }

  claim every place in @lifting.ledger.places {
    match place {
      :inside(group) => group < @ids.size and not @lifting.folding.is_hidden(group)
      :bundle(from, to) => from < @ids.size and to < @ids.size
    }
  }

  @covers_are_right()
}

spec fn Graph.is_filed_in(self, number: Size, place: ledger.Place) -> Bool {
  any at, own in @lifting.ledger.places { @edge_numbers[at] == number and own == place }
}

// The same, for edges that are known by number.
proof fn Graph.numbers_are_filed(self) {
  claim every number: Size {
    every group in 0..@ids.size {
      @is_behind_group(number, @ids[group]) == @is_filed_in(number, :inside(group))
    }
  }

  claim every number: Size {
    every from in 0..@ids.size {
      every to in 0..@ids.size {
        @is_behind_bundle(number, @ids[from], @ids[to]) == @is_filed_in(number, :bundle(from, to))
      }
    }
  }

  @ledger_is_right()
}

proof fn Graph.nodes_are_right(self, numbers: [Size], nodes: [VisibleNode<Id>]) {
  require every node: Size {
    numbers.count_of(node) == Int(node < @ids.size and not @lifting.folding.is_hidden(node))
  }

  require nodes.size == numbers.size
  require every i, node in numbers {
    node < @ids.size
      and nodes[i].id == @ids[node]
      and nodes[i].inner_edge_count == @lifting.ledger.places.count_of(:inside(node))
  }

  claim every id in @ids { nodes.count(node => node.id == id) == Int(@is_visible(id)) }
  claim every node in nodes {
    node.inner_edge_count == @real_edges().count(edge => @is_inside(edge, node.id))
  }

  claim every at, edge in @real_edges() {
    nodes.count(node => @is_inside(edge, node.id)) == Int(@lifting.ledger.places[at] is :inside(_))
  }

  @ledger_is_right()
  prove every number, id in @ids { nodes.count(node => node.id == id) == Int(@is_visible(id)) } by {
    counts_match(nodes, node => node.id == id, numbers, number)
  }

  prove every i, node in nodes {
    node.inner_edge_count == @real_edges().count(edge => @is_inside(edge, node.id))
  } by {
    counts_match(
      @real_edges(),
      edge => @is_inside(edge, node.id),
      @lifting.ledger.places,
      :inside(numbers[i]),
    )
  }

  prove every at, edge in @real_edges() {
    nodes.count(node => @is_inside(edge, node.id)) == Int(@lifting.ledger.places[at] is :inside(_))
  }
}

proof fn Graph.bundles_are_right(self, pairs: [(Size, Size)], bundles: [Bundle<Id>]) {
  require every from: Size {
    every to: Size {
      pairs.count_of((from, to)) == Int(@lifting.ledger.places.has(:bundle(from, to)))
    }
  }

  require bundles.size == pairs.size
  require every i, pair in pairs {
    pair.0 < @ids.size
      and pair.1 < @ids.size
      and bundles[i].from == @ids[pair.0]
      and bundles[i].to == @ids[pair.1]
      and bundles[i].edge_count == @lifting.ledger.places.count_of(:bundle(pair.0, pair.1))
  }

  claim every bundle in bundles {
    0 < bundle.edge_count
      and bundle.edge_count
        == @real_edges().count(edge => @is_in_bundle(edge, bundle.from, bundle.to))
  }

  claim every at, edge in @real_edges() {
    bundles.count(bundle => @is_in_bundle(edge, bundle.from, bundle.to))
      == Int(@lifting.ledger.places[at] is not :inside(_))
  }

  @ledger_is_right()
  prove every i, bundle in bundles {
    0 < bundle.edge_count
      and bundle.edge_count
        == @real_edges().count(edge => @is_in_bundle(edge, bundle.from, bundle.to))
  } by {
    (from, to) = pairs[i]
    count_of_positive(pairs, (from, to))
  }

  prove every at, edge in @real_edges() {
    bundles.count(bundle => @is_in_bundle(edge, bundle.from, bundle.to))
      == Int(@lifting.ledger.places[at] is not :inside(_))
  } by {
    if @lifting.ledger.places[at] is :bundle(from, to) {
      counts_match(
        bundles,
        bundle => @is_in_bundle(edge, bundle.from, bundle.to),
        pairs,
        (from, to),
      )
    }
  }
}

proof fn Graph.stores_the_same(self, other: Graph<Id>) {
  require @nodes() == other.nodes(), @real_edges() == other.real_edges()
  claim @ids == other.ids and @numbers == other.numbers and @lifting.edges == other.lifting.edges
  claim @lifting.folding.kinds == other.lifting.folding.kinds
  claim @lifting.folding.forest.parents == other.lifting.folding.forest.parents
  claim @lifting.folding.covers == other.lifting.folding.covers
  claim @lifting.ledger.places == other.lifting.ledger.places

  prove every node in 0..@ids.size {
    @nodes()[node] == other.nodes()[node] and @ids[node] == other.ids[node]
  }

  places_ignore_history(@lifting, other.lifting)
}

spec fn Graph.lists_nodes(self, nodes: [VisibleNode<Id>], numbers: [Size]) -> Bool {
  nodes.size == numbers.size and every at, node in nodes { @is_stored_node(node, numbers[at]) }
}

spec fn Graph.pairs_of(self, bundles: [Bundle<Id>]) -> [(Size, Size)] {
  bundles.map(bundle => (@numbers.get(bundle.from) else 0, @numbers.get(bundle.to) else 0))
}

spec fn Graph.lists_bundles(self, bundles: [Bundle<Id>]) -> Bool {
  pairs = @pairs_of(bundles)
  pairs.strictly_sorted((a, b) => a < b)
    and (every at, bundle in bundles { @is_stored_bundle(bundle, pairs[at].0, pairs[at].1) })
    and every from: Size {
      every to: Size {
        pairs.has((from, to)) == @lifting.ledger.places.has(:bundle(from, to))
      }
    }
}

proof fn Graph.pairs_are_listed(self, pairs: [(Size, Size)], bundles: [Bundle<Id>]) {
  require every from: Size {
    every to: Size {
      pairs.count_of((from, to)) == Int(@lifting.ledger.places.has(:bundle(from, to)))
    }
  }

  require every j in 0..pairs.size {
    every i in 0..j { pairs[i] <= pairs[j] }
  }

  require bundles.size == pairs.size,
    every at, bundle in bundles { @is_stored_bundle(bundle, pairs[at].0, pairs[at].1) }
  claim @lists_bundles(bundles)

  prove @pairs_of(bundles) == pairs
  prove every j in 0..pairs.size {
    every i in 0..j { pairs[i] != pairs[j] }
  }
}

proof fn Graph.has_the_same_visible_nodes(self, other: Graph<Id>, mine: [Size], theirs: [Size]) {
  require @lifting.folding.covers == other.lifting.folding.covers
  require mine.strictly_sorted((a, b) => a < b), theirs.strictly_sorted((a, b) => a < b)
  require every node: Size {
    mine.has(node) == shows(@lifting, node) and theirs.has(node) == shows(other.lifting, node)
  }

  claim mine == theirs

  prove every node in 0..@ids.size { shows(@lifting, node) == shows(other.lifting, node) } by {
    cover_is_outermost(@lifting.folding, node)
    cover_is_outermost(other.lifting.folding, node)
  }

  same_members_sorted(mine, theirs, (a, b) => a < b)
}

proof fn Graph.shows_the_same_bundles(
  self,
  other: Graph<Id>,
  mine: [Bundle<Id>],
  theirs: [Bundle<Id>],
) {
  require @ids == other.ids,
    @lifting.edges == other.lifting.edges,
    @lifting.ledger.places == other.lifting.ledger.places
  require @lists_bundles(mine), other.lists_bundles(theirs)
  claim mine == theirs

  same_members_sorted(@pairs_of(mine), other.pairs_of(theirs), (a, b) => a < b)
  prove every at, bundle in mine {
    @pairs_of(mine)[at] == other.pairs_of(theirs)[at] and bundle == theirs[at]
  }
}

// If the items that match are just where another list has some key, there are as many of them.
proof fn counts_match<T: Exact, K: Exact + Equal>(
  items: [T],
  matches: fn(T) -> Bool,
  keys: [K],
  key: K,
) {
  require items.size == keys.size, every i, item in items { matches(item) == (keys[i] == key) }
  claim items.count(matches) == keys.count_of(key)

  if items.size > 0 {
    counts_match(items[..items.size - 1], matches, keys[..keys.size - 1], key)
  }
}

proof fn rises_by_at_least_one(numbers: [Size], first: Int, last: Int) {
  require is_rising(numbers), 0 <= first <= last < numbers.size
  decreases last
  claim numbers[last] - numbers[first] >= last - first

  if first < last { rises_by_at_least_one(numbers, first, last - 1) }
}
