// Lemmas that tie a report, which has the nodes' positions, to the changes that the caller gets.

part of foldgraph

spec type Fate = removed | updated | added

// The position of the node that a change tells this fate of, if it tells of the node as it is now.
spec fn Graph.node_told(self, change: Change<Id>, fate: Fate) -> Size? {
  match (change, fate) {
    (:node_removed(id), :removed) => @ids.positions.get(id)
    (:node_updated(node), :updated) | (:node_added(node), :added) => {
      if @ids.positions.get(node.id) is some(position) and @is_stored_node(node, position) {
        position
      } else {
        none
      }
    }
    else => none
  }
}

spec fn Graph.bundle_told(self, change: Change<Id>, fate: Fate) -> (Size, Size)? {
  match (change, fate) {
    (:bundle_removed(from, to), :removed) =>
      (try @ids.positions.get(from), try @ids.positions.get(to))
    (:bundle_updated(bundle), :updated) | (:bundle_added(bundle), :added) => {
      from = try @ids.positions.get(bundle.from)
      to = try @ids.positions.get(bundle.to)
      if @is_stored_bundle(bundle, from, to) { (from, to) } else { none }
    }
    else => none
  }
}

spec fn Graph.times_reported(self, report: Report, change: Change<Id>) -> Int {
  times(report.bundles.removed, @bundle_told(change, :removed))
    + times(report.nodes.removed, @node_told(change, :removed))
    + times(report.nodes.updated, @node_told(change, :updated))
    + times(report.nodes.added, @node_told(change, :added))
    + times(report.bundles.updated, @bundle_told(change, :updated))
    + times(report.bundles.added, @bundle_told(change, :added))
}

// Whether a report names only nodes that there are, and removes and adds none twice.
spec fn Graph.is_in_range(self, report: Report) -> Bool {
  Report { nodes, bundles } = report
  (every node: Size {
    nodes.removed.count_of(node) <= 1 and nodes.added.count_of(node) <= 1
  })
    and (every node in nodes.removed { node < @ids.list.size })
    and (every node in nodes.updated { node < @ids.list.size })
    and (every node in nodes.added { node < @ids.list.size })
    and every from: Size {
      every to: Size {
        (from < @ids.list.size and to < @ids.list.size)
          or bundles.sorts((from, to), false, false, false)
      }
    }
}

proof fn Graph.node_changes_count(self, changes: [Change<Id>], nodes: [Size], fate: Fate) {
  require changes.size == nodes.size,
    every i, change in changes { @node_told(change, fate) == nodes[i] }
  claim every change: Change<Id> {
    changes.count_of(change) == times(nodes, @node_told(change, fate))
  }

  prove every change: Change<Id> {
    changes.count_of(change) == times(nodes, @node_told(change, fate))
  } by {
    counts_match(changes, each => each == change, nodes, @node_told(change, fate))
  }
}

proof fn Graph.bundle_changes_count(
  self,
  changes: [Change<Id>],
  pairs: [(Size, Size)],
  fate: Fate,
) {
  require changes.size == pairs.size,
    every i, change in changes { @bundle_told(change, fate) == pairs[i] }
  claim every change: Change<Id> {
    changes.count_of(change) == times(pairs, @bundle_told(change, fate))
  }

  prove every change: Change<Id> {
    changes.count_of(change) == times(pairs, @bundle_told(change, fate))
  } by {
    counts_match(changes, each => each == change, pairs, @bundle_told(change, fate))
  }
}

spec fn Graph.follows(self, before: Graph<Id>) -> Bool {
  @ids.list == before.ids.list
    and identical(@ids.positions, before.ids.positions)
    and @lifting.edges == before.lifting.edges
    and @edge_numbers == before.edge_numbers
}

proof fn Graph.other_edges_match(self, before: Graph<Id>, place: ledger.Place) {
  require @follows(before)

  spec differs = has_other_edges(before.lifting.ledger.places, @lifting.ledger.places, place)
  claim differs == any number: Size {
    before.is_filed_in(number, place) != @is_filed_in(number, place)
  }

  claim differs
    or before.lifting.ledger.places.count_of(place) == @lifting.ledger.places.count_of(place)

  prove every at, number in @edge_numbers {
    @is_filed_in(number, place) == (@lifting.ledger.places[at] == place)
      and before.is_filed_in(number, place) == (before.lifting.ledger.places[at] == place)
  }

  if not differs {
    counts_match(before.lifting.ledger.places, each => each == place, @lifting.ledger.places, place)
  }
}

proof fn Graph.change_is_due(self, report: Report, before: Graph<Id>, change: Change<Id>) {
  require @follows(before), report.is_between(before.lifting, @lifting)
  claim @times_reported(report, change) == Int(@is_change_since(change, before))

  @edge_numbers_are_filed()
  before.edge_numbers_are_filed()
  if change is :bundle_removed(from, to) {
    @bundle_is_filed(from, to)
    before.bundle_is_filed(from, to)
    prove @times_reported(report, change) == Int(@is_change_since(change, before))
  } else if change is :node_updated(node) | :node_added(node) {
    @shown_node_is_stored(node)
    before.shown_node_is_stored(node)
    if @ids.positions.get(node.id) is some(position) {
      @other_edges_match(before, :inside(position))
    }

    prove @times_reported(report, change) == Int(@is_change_since(change, before))
  } else if change is :bundle_updated(bundle) | :bundle_added(bundle) {
    @shown_bundle_is_stored(bundle)
    before.shown_bundle_is_stored(bundle)
    before.bundle_is_filed(bundle.from, bundle.to)
    if @ids.positions.get(bundle.from) is some(from) and @ids.positions.get(bundle.to) is some(to) {
      @other_edges_match(before, :bundle(from, to))
    }

    prove @times_reported(report, change) == Int(@is_change_since(change, before))
  }
}

proof fn Graph.report_is_due(self, report: Report, before: Graph<Id>) {
  require @follows(before), report.is_between(before.lifting, @lifting)
  claim @is_in_range(report)
  claim every change: Change<Id> {
    @times_reported(report, change) == Int(@is_change_since(change, before))
  }

  prove every change: Change<Id> {
    @times_reported(report, change) == Int(@is_change_since(change, before))
  } by {
    @change_is_due(report, before, change)
  }

  @ledger_is_right()
  before.ledger_is_right()
}
