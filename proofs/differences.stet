// Lemmas for comparing the views of two graphs.

part of foldgraph

// The node that a change is about, if it's about one.
spec fn node_in<Id: Copy + Owned>(change: Change<Id>) -> Id? {
  match change {
    :node_removed(id) => id
    :node_updated(node) | :node_added(node) => node.id
    else => none
  }
}

// The bundle that a change draws, if it draws one.
spec fn bundle_in<Id: Copy + Owned>(change: Change<Id>) -> Bundle<Id>? {
  if change is :bundle_updated(bundle) | :bundle_added(bundle) { bundle } else { none }
}

spec fn Graph.pair_of(self, from: Id, to: Id) -> (Size, Size)? {
  (try @numbers.get(from), try @numbers.get(to))
}

proof fn Graph.pairs_are_the_bundles(self, pairs: [(Size, Size)]) {
  require every from: Size {
    every to: Size {
      pairs.count_of((from, to)) == Int(@lifting.ledger.places.has(:bundle(from, to)))
    }
  }

  claim every (from, to) in pairs {
    from < @ids.size and to < @ids.size and @lifting.ledger.places.has(:bundle(from, to))
  }

  claim every from: Id {
    every to: Id {
      times(pairs, @pair_of(from, to)) == Int(@has_bundle(from, to))
    }
  }

  @ledger_is_right()
  prove every (from, to) in pairs { @lifting.ledger.places.has(:bundle(from, to)) }

  prove every from: Id {
    every to: Id {
      times(pairs, @pair_of(from, to)) == Int(@has_bundle(from, to))
    }
  } by {
    @bundle_is_filed(from, to)
  }
}

proof fn Graph.nodes_are_stored(self, id: Id) {
  claim every node: VisibleNode<Id> {
    if node.id == id {
      @shows_node(node) == (@is_visible(id) and @is_stored_node(node, @numbers[id]))
    }
  }

  claim if @numbers.get(id) is some(group) {
    every number: Size {
      @is_behind_group(number, id) == @is_filed_in(number, :inside(group))
    }
  }

  @numbers_are_filed()
  prove every node: VisibleNode<Id> {
    if node.id == id {
      @shows_node(node) == (@is_visible(id) and @is_stored_node(node, @numbers[id]))
    }
  } by {
    @shown_node_is_stored(node)
  }
}
