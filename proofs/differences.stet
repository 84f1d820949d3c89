// Lemmas for comparing the views of two graphs.

part of foldgraph

// The node that a change is about, if it's about one.
spec fn node_in<Id: Copy + Owned>(change: Change<Id>) -> Id? {
  match change {
    :node_removed(id) => id
    :node_updated(node) | :node_added(node) => node.id
    else => none
  }
}

// The bundle that a change draws, if it draws one.
spec fn bundle_in<Id: Copy + Owned>(change: Change<Id>) -> Bundle<Id>? {
  if change is :bundle_updated(bundle) | :bundle_added(bundle) { bundle } else { none }
}

spec fn have_distinct_ends<Id: Equal>(bundles: [Bundle<Id>]) -> Bool {
  every j in 0..bundles.size {
    every i in 0..j {
      bundles[i].from != bundles[j].from or bundles[i].to != bundles[j].to
    }
  }
}

proof fn Graph.bundles_are_distinct(self, bundles: [Bundle<Id>]) {
  require @lists_bundles(bundles)
  claim have_distinct_ends(bundles)
}

spec fn Graph.has_each_visible_id_once(self, nodes: [VisibleNode<Id>]) -> Bool {
  every id: Id {
    nodes.map(node => node.id).count_of(id) == Int(@is_visible(id))
  }
}

proof fn Graph.visible_ids_are_listed(self, nodes: [VisibleNode<Id>]) {
  require @has_the_shown_nodes(nodes)
  require every id in @ids { nodes.count(node => node.id == id) == Int(@is_visible(id)) }
  claim @has_each_visible_id_once(nodes)

  ids = nodes.map(node => node.id)
  prove every id: Id { ids.count_of(id) == Int(@is_visible(id)) } by {
    counts_match(nodes, node => node.id == id, ids, id)
  }
}

proof fn Graph.nodes_are_stored(self, id: Id) {
  claim every node: VisibleNode<Id> {
    if node.id == id {
      @shows_node(node) == (@is_visible(id) and @is_stored_node(node, @numbers[id]))
    }
  }

  claim if @numbers.get(id) is some(group) {
    every number: Size {
      @is_behind_group(number, id) == @is_filed_in(number, :inside(group))
    }
  }

  @numbers_are_filed()
  prove every node: VisibleNode<Id> {
    if node.id == id {
      @shows_node(node) == (@is_visible(id) and @is_stored_node(node, @numbers[id]))
    }
  } by {
    @shown_node_is_stored(node)
  }
}
