// Compares the views of two graphs, which may have other nodes and edges. Nodes are matched by id,
// and real edges by number.

part of foldgraph

// The changes that take an earlier graph's view to this one's, in an order that's safe to apply.
// - Groups that are open now are put in place from the outside in, so each goes into one that's
//   there, and whose own groups won't change again. New nodes come along with them.
// - The other old nodes are then taken from the inside out, so each has lost its members before it
//   closes, becomes a leaf or goes.
fn Graph.changes_since(self, before: Graph<Id>) -> List<Change<Id>> {
  was = before.view()
  now = @view()
  outside_in = now.nodes.map(node => node.id).filter(id => @changes_early(before, id))
  inside_out =
    was.nodes.map(node => node.id).filter(id => not @changes_early(before, id)).reversed()
  was.bundles.filter_map(bundle => @bundle_removal(bundle))
    + (outside_in + inside_out).filter_map(id => @node_change(before, id))
    + now.bundles.filter_map(bundle => @bundle_change(before, bundle))
}

fn Graph.changes_early(self, before: Graph<Id>, id: read Id) -> Bool {
  @visible_number(id) is some(node)
    and (@lifting.folding.kinds[node] is :open or before.visible_number(id) is none)
}

fn Graph.node_change(self, before: Graph<Id>, id: read Id) -> Change<Id>? {
  match (before.visible_number(id), @visible_number(id)) {
    (none, none) => none
    (some(_), none) => :node_removed(id)
    (none, some(now)) => :node_added(@visible_node(now))
    (some(was), some(now)) => {
      node = @visible_node(now)
      is_same = node == before.visible_node(was)
        and @edges_in(:inside(now)) == before.edges_in(:inside(was))
      if is_same { none } else { :node_updated(node) }
    }
  }
}

// What has become of a bundle of the earlier view, if it has gone.
fn Graph.bundle_removal(self, bundle: Bundle<Id>) -> Change<Id>? {
  if @bundle_ends(bundle) is none { :bundle_removed(bundle.from, bundle.to) } else { none }
}

// How a bundle of this view differs from what the earlier one had between the same ids.
fn Graph.bundle_change(self, before: Graph<Id>, bundle: Bundle<Id>) -> Change<Id>? {
  Ends { from, to } = before.bundle_ends(bundle) else return :bundle_added(bundle)
  is_same = before.reporter.loops.flag(from, to) == bundle.loops
    and before.edges_in(:bundle(from, to))
      == @edges_in(:bundle(@numbers[bundle.from], @numbers[bundle.to]))
  if is_same { none } else { :bundle_updated(bundle) }
}

fn Graph.visible_number(self, id: read Id) -> Size? {
  number = try @numbers.get(id)
  if @lifting.folding.is_visible(number) { number } else { none }
}

// The numbers of a bundle's ends, if this graph has a bundle between them.
fn Graph.bundle_ends(self, bundle: Bundle<Id>) -> Ends? {
  from = try @numbers.get(bundle.from)
  to = try @numbers.get(bundle.to)
  if @lifting.ledger.count(:bundle(from, to)) > 0 { Ends { from, to } } else { none }
}
