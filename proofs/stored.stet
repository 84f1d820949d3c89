// Lemmas that tie what a graph shows, in the words of claims/definitions.stet, to what it stores.

part of foldgraph

// The covers agree with the definitions.
proof fn Graph.covers_are_right(self) {
  claim every node in 0..@ids.list.size {
    every shown in 0..@ids.list.size {
      @is_shown_as(@ids.list[node], @ids.list[shown])
        == ((@lifting.folding.covers[node] else node) == shown)
    }
  }

  claim every node, cover in @lifting.folding.covers {
    if cover is some(group) {
      group < @ids.list.size and @lifting.folding.kinds[group] is :closed
    } else {
      @lifting.folding.kinds[node] is not :closed
    }
  }

  prove every node in 0..@ids.list.size {
    every shown in 0..@ids.list.size {
      @is_shown_as(@ids.list[node], @ids.list[shown])
        == ((@lifting.folding.covers[node] else node) == shown)
    }
  } by {
    cover_is_outermost(@lifting.folding, node)
    visible_group_covers(@lifting.folding, node, shown)
  }

  prove every node, cover in @lifting.folding.covers {
    if cover is some(group) {
      group < @ids.list.size and @lifting.folding.kinds[group] is :closed
    } else {
      @lifting.folding.kinds[node] is not :closed
    }
  } by {
    cover_is_outermost(@lifting.folding, node)
  }
}

// The ledger files each edge where the definitions say that it belongs.
proof fn Graph.ledger_is_right(self) {
  claim every at, edge in @real_edges() {
    every group in 0..@ids.list.size {
      @is_inside(edge, @ids.list[group]) == (@lifting.ledger.places[at] == :inside(group))
    }
  }

  claim every at, edge in @real_edges() {
    every from in 0..@ids.list.size {
      every to in 0..@ids.list.size {
        @is_in_bundle(edge, @ids.list[from], @ids.list[to])
          == (@lifting.ledger.places[at] == :bundle(from, to))
      }
    }
  }

  claim every place in @lifting.ledger.places {
    match place {
      :inside(group) => group < @ids.list.size and not @lifting.folding.is_hidden(group)
      :bundle(from, to) => from < @ids.list.size and to < @ids.list.size
    }
  }

  @covers_are_right()
}

spec fn Graph.is_filed_in(self, number: Size, place: ledger.Place) -> Bool {
  any at, own in @lifting.ledger.places { @edge_numbers[at] == number and own == place }
}

// The ledger has the right place for each edge when that is known by its number, too.
proof fn Graph.edge_numbers_are_filed(self) {
  claim every number: Size {
    every group in 0..@ids.list.size {
      @is_behind_group(number, @ids.list[group]) == @is_filed_in(number, :inside(group))
    }
  }

  claim every number: Size {
    every from in 0..@ids.list.size {
      every to in 0..@ids.list.size {
        @is_behind_bundle(number, @ids.list[from], @ids.list[to])
          == @is_filed_in(number, :bundle(from, to))
      }
    }
  }

  @ledger_is_right()
}

spec fn Graph.is_stored_node(self, node: VisibleNode<Id>, position: Size) -> Bool {
  position < @ids.list.size
    and node.id == @ids.list[position]
    and node.kind == @lifting.folding.kinds[position]
    and node.parent == @lifting.folding.forest.parents[position].map(group => @ids.list[group])
    and node.inner_edge_count == @lifting.ledger.places.count_of(:inside(position))
}

proof fn Graph.shown_node_is_stored(self, node: VisibleNode<Id>) {
  claim @shows_node(node)
    == (@ids.positions.get(node.id) is some(position)
      and shows(@lifting, position)
      and @is_stored_node(node, position))

  @ledger_is_right()
}

// Looking up an id finds all that the view has of it: its node, and the edges inside it.
proof fn Graph.lookup_is_complete(self, id: Id) {
  claim every node: VisibleNode<Id> {
    if node.id == id {
      @shows_node(node) == (@is_visible(id) and @is_stored_node(node, @ids.positions[id]))
    }
  }

  claim if @ids.positions.get(id) is some(group) {
    every number: Size {
      @is_behind_group(number, id) == @is_filed_in(number, :inside(group))
    }
  }

  @edge_numbers_are_filed()
  prove every node: VisibleNode<Id> {
    if node.id == id {
      @shows_node(node) == (@is_visible(id) and @is_stored_node(node, @ids.positions[id]))
    }
  } by {
    @shown_node_is_stored(node)
  }
}

spec fn Graph.is_stored_bundle(self, bundle: Bundle<Id>, from: Size, to: Size) -> Bool {
  from < @ids.list.size
    and to < @ids.list.size
    and bundle.from == @ids.list[from]
    and bundle.to == @ids.list[to]
    and bundle.edge_count == @lifting.ledger.places.count_of(:bundle(from, to))
    and bundle.loops
      == if @lifting.ledger.places.has(:bundle(from, to)) {
        true_flag(@lifting.edges, @lifted(), Ends { from, to })
      } else {
        LoopFlag.no_loop
      }
}

proof fn Graph.bundle_is_filed(self, from: Id, to: Id) {
  claim @has_bundle(from, to)
    == (@ids.positions.get(from) is some(start)
      and @ids.positions.get(to) is some(end)
      and @lifting.ledger.places.has(:bundle(start, end)))

  @ledger_is_right()
}

proof fn Graph.shown_bundle_is_stored(self, bundle: Bundle<Id>) {
  claim @shows_bundle(bundle)
    == (@ids.positions.get(bundle.from) is some(from)
      and @ids.positions.get(bundle.to) is some(to)
      and @lifting.ledger.places.has(:bundle(from, to))
      and @is_stored_bundle(bundle, from, to))

  @bundle_is_filed(bundle.from, bundle.to)
  if @ids.positions.get(bundle.from) is some(from)
      and @ids.positions.get(bundle.to) is some(to)
      and @lifting.ledger.places.has(:bundle(from, to)) {
    @ledger_is_right()
    @flag_is_right(from, to)
    counts_match(
      @real_edges(),
      edge => @is_in_bundle(edge, bundle.from, bundle.to),
      @lifting.ledger.places,
      :bundle(from, to),
    )
  }
}

spec fn Graph.pair_of(self, from: Id, to: Id) -> (Size, Size)? {
  (try @ids.positions.get(from), try @ids.positions.get(to))
}

proof fn Graph.pairs_are_the_bundles(self, pairs: [(Size, Size)]) {
  require every from: Size {
    every to: Size {
      pairs.count_of((from, to)) == Int(@lifting.ledger.places.has(:bundle(from, to)))
    }
  }

  claim every (from, to) in pairs {
    from < @ids.list.size and to < @ids.list.size and @lifting.ledger.places.has(:bundle(from, to))
  }

  claim every from: Id {
    every to: Id {
      times(pairs, @pair_of(from, to)) == Int(@has_bundle(from, to))
    }
  }

  @ledger_is_right()
  prove every (from, to) in pairs { @lifting.ledger.places.has(:bundle(from, to)) }

  prove every from: Id {
    every to: Id {
      times(pairs, @pair_of(from, to)) == Int(@has_bundle(from, to))
    }
  } by {
    @bundle_is_filed(from, to)
  }
}
