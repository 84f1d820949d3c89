// Lists what an action or a batch changed in the view, in an order that's safe to apply: on the
// way, nothing refers to a node that isn't there, and no group is inside itself.
//
// Each has an order of its own. An action only opens and closes groups, or moves one node, so no
// node that stays in the view leaves a group that goes, or enters one that comes. Its changes can
// be sorted by kind, as `Change` promises, and that takes a look at just the nodes that it touched.
// A batch can do both of those, and can have two groups change places, so no order by kind is safe.
// Its order comes from walking both views, which it can afford since it makes the graph afresh.

part of foldgraph

// Puts an action's report in the caller's terms.
fn Graph.action_changes(self, report: Report) -> List<Change<Id>> {
  proved require @is_in_range(report)
  claim never panics
  claim every change: Change<Id> { result.count_of(change) == @times_reported(report, change) }

  Report { nodes, bundles } = report
  prove every (from, to) in bundles.removed { from < @ids.list.size and to < @ids.list.size } by {
    count_of_positive(bundles.removed, (from, to))
  }

  prove every (from, to) in bundles.updated { from < @ids.list.size and to < @ids.list.size } by {
    count_of_positive(bundles.updated, (from, to))
  }

  prove every (from, to) in bundles.added { from < @ids.list.size and to < @ids.list.size } by {
    count_of_positive(bundles.added, (from, to))
  }

  gone = parents_first(@lifting.folding.forest.parents, nodes.removed).reversed()
  come = parents_first(@lifting.folding.forest.parents, nodes.added)
  prove every node in gone { node < @ids.list.size } by { count_of_positive(gone, node) }
  prove every node in come { node < @ids.list.size } by { count_of_positive(come, node) }
  bundles_removed =
    bundles.removed.map(((from, to)) => Change.bundle_removed(@ids.list[from], @ids.list[to]))
  nodes_removed = gone.map(node => Change.node_removed(@ids.list[node]))
  nodes_updated = nodes.updated.map(node => Change.node_updated(@visible_node(node)))
  nodes_added = come.map(node => Change.node_added(@visible_node(node)))
  bundles_updated = bundles.updated.map(((from, to)) => Change.bundle_updated(@bundle(from, to)))
  bundles_added = bundles.added.map(((from, to)) => Change.bundle_added(@bundle(from, to)))
  proof {
    @bundle_changes_count(bundles_removed, bundles.removed, :removed)
    @node_changes_count(nodes_removed, gone, :removed)
    @node_changes_count(nodes_updated, nodes.updated, :updated)
    @node_changes_count(nodes_added, come, :added)
    @bundle_changes_count(bundles_updated, bundles.updated, :updated)
    @bundle_changes_count(bundles_added, bundles.added, :added)
  }

  bundles_removed + nodes_removed + nodes_updated + nodes_added + bundles_updated + bundles_added
}

// The changes that take the view before a batch to this one, after it.
fn Graph.batch_changes(self, before: Graph<Id>) -> List<Change<Id>> {
  claim @are_changes_since(result, before)
  claim never panics
  claim terminates

  @bundles_removed(before) + @nodes_changed(before, @batch_order(before)) + @bundles_drawn(before)
}

// The ids of the nodes of both views, in the order to change them in.
// - Groups that are open now are put in place from the outside in, so each goes into one that's
//   there, and whose own groups won't change again. New nodes come along with them.
// - The other old nodes are then taken from the inside out, so each has lost its members before it
//   closes, becomes a leaf or goes.
fn Graph.batch_order(self, before: Graph<Id>) -> List<Id> {
  claim every id: Id {
    result.count_of(id) == Int(before.is_visible(id) or @is_visible(id))
  }

  claim never panics
  claim terminates

  outside_in = @visible_ids().filter(id => @changes_early(before, id))
  inside_out = before.visible_ids().filter(id => not @changes_early(before, id)).reversed()
  outside_in + inside_out
}

// Whether a node is one of those that `batch_order` puts in place from the outside in.
fn Graph.changes_early(self, before: Graph<Id>, id: read Id) -> Bool {
  @visible_position(id) is some(node)
    and (@lifting.folding.kinds[node] is :open or before.visible_position(id) is none)
}
