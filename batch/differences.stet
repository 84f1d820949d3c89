// Compares the views of two graphs, which may have other nodes and edges. Nodes are matched by id,
// and real edges by number. Neither view is built, since it would hold two ids for each bundle.

part of foldgraph

// The ids of the view's nodes, in its order.
fn Graph.visible_ids(self) -> List<Id> {
  claim every id: Id { result.count_of(id) == Int(@is_visible(id)) }
  claim never panics
  claim terminates

  positions = @listed_nodes()
  prove every node in positions { node < @ids.list.size } by { count_of_positive(positions, node) }
  ids = positions.map(node => @ids.list[node])
  prove every id: Id { ids.count_of(id) == Int(@is_visible(id)) } by {
    counts_match(ids, each => each == id, positions, @ids.positions.get(id))
  }

  ids
}

fn Graph.nodes_changed(self, before: Graph<Id>, ids: [Id]) -> List<Change<Id>> {
  proved require every id: Id {
    ids.count_of(id) == Int(before.is_visible(id) or @is_visible(id))
  }

  claim every change: Change<Id> {
    result.count_of(change) == Int(node_in(change) is not none and @is_change_since(change, before))
  }

  claim never panics

  var changes = List<Change<Id>>()
  for at, id in ids {
    invariant every change: Change<Id> {
      changes.count_of(change)
        == if node_in(change) is some(own) and @is_change_since(change, before) {
          ids[..at].count_of(own)
        } else {
          0
        }
    }

    if @node_change(before, id) is some(change) { changes.push(change) }
  }

  changes
}

fn Graph.bundles_removed(self, before: Graph<Id>) -> List<Change<Id>> {
  claim every change: Change<Id> {
    result.count_of(change)
      == Int(change is :bundle_removed(_, _) and @is_change_since(change, before))
  }

  claim never panics

  pairs = before.listed_bundles()
  proof before.pairs_are_the_bundles(pairs)
  var changes = List<Change<Id>>()
  for at, (from, to) in pairs {
    invariant every change: Change<Id> {
      changes.count_of(change)
        == if change is :bundle_removed(start, end) and not @has_bundle(start, end) {
          times(pairs[..at], before.pair_of(start, end))
        } else {
          0
        }
    }

    if @bundle_ends(before.ids.list[from], before.ids.list[to]) is none {
      changes.push(:bundle_removed(before.ids.list[from], before.ids.list[to]))
    }
  }

  changes
}

// The bundles that are updated or added.
fn Graph.bundles_drawn(self, before: Graph<Id>) -> List<Change<Id>> {
  claim every change: Change<Id> {
    result.count_of(change)
      == Int(bundle_in(change) is not none and @is_change_since(change, before))
  }

  claim never panics

  pairs = @listed_bundles()
  proof @pairs_are_the_bundles(pairs)
  var changes = List<Change<Id>>()
  for at, (from, to) in pairs {
    invariant every change: Change<Id> {
      changes.count_of(change)
        == if bundle_in(change) is some(own) and @is_change_since(change, before) {
          times(pairs[..at], @pair_of(own.from, own.to))
        } else {
          0
        }
    }

    bundle = @bundle(from, to)
    proof @shown_bundle_is_stored(bundle)
    if @bundle_change(before, bundle) is some(change) { changes.push(change) }
  }

  changes
}

fn Graph.node_change(self, before: Graph<Id>, id: read Id) -> Change<Id>? {
  claim every change: Change<Id> {
    (result == change) == (node_in(change) == id and @is_change_since(change, before))
  }

  claim never panics

  proof @lookup_is_complete(id)
  proof before.lookup_is_complete(id)
  match (before.visible_position(id), @visible_position(id)) {
    (none, none) => none
    (some(_), none) => :node_removed(id)
    (none, some(now)) => :node_added(@visible_node(now))
    (some(was), some(now)) => {
      node = @visible_node(now)
      is_same =
        node == before.visible_node(was) and @has_the_same_edges(:inside(now), before, :inside(was))
      if is_same { none } else { :node_updated(node) }
    }
  }
}

// How a bundle of this view differs from what the earlier one had between the same ids.
fn Graph.bundle_change(self, before: Graph<Id>, bundle: Bundle<Id>) -> Change<Id>? {
  proved require @shows_bundle(bundle)
  claim every change: Change<Id> {
    (result == change) == (bundle_in(change) == bundle and @is_change_since(change, before))
  }

  claim never panics

  proof {
    @shown_bundle_is_stored(bundle)
    before.shown_bundle_is_stored(bundle)
    @edge_numbers_are_filed()
    before.edge_numbers_are_filed()
  }

  Ends { from, to } = before.bundle_ends(bundle.from, bundle.to) else return :bundle_added(bundle)
  place = ledger.Place.bundle(@ids.positions[bundle.from], @ids.positions[bundle.to])
  is_same =
    before.bundle(from, to) == bundle and @has_the_same_edges(place, before, :bundle(from, to))
  if is_same { none } else { :bundle_updated(bundle) }
}

fn Graph.has_the_same_edges(
  self,
  place: ledger.Place,
  before: Graph<Id>,
  former_place: ledger.Place,
) -> Bool {
  claim result == every number: Size {
    @is_filed_in(number, place) == before.is_filed_in(number, former_place)
  }

  claim never panics

  now = @edges_in(place)
  was = before.edges_in(former_place)
  proof if every number: Size { now.has(number) == was.has(number) } {
    same_members_sorted(now, was, (a, b) => a < b)
  }

  now == was
}

fn Graph.visible_position(self, id: read Id) -> Size? {
  claim result == if @is_visible(id) { @ids.positions.get(id) } else { none }

  position = try @ids.positions.get(id)
  if @lifting.folding.is_visible(position) { position } else { none }
}

// The positions of two nodes, if this graph has a bundle between them.
fn Graph.bundle_ends(self, from: read Id, to: read Id) -> Ends? {
  claim (result is not none) == @has_bundle(from, to)
  claim if result is some(ends) {
    @ids.positions.get(from) == ends.from and @ids.positions.get(to) == ends.to
  }

  proof @bundle_is_filed(from, to)
  ends = Ends { from: try @ids.positions.get(from), to: try @ids.positions.get(to) }
  if @lifting.ledger.count(:bundle(ends.from, ends.to)) > 0 { ends } else { none }
}

// The node that a change is about, if it's about one.
spec fn node_in<Id: Copy + Owned>(change: Change<Id>) -> Id? {
  match change {
    :node_removed(id) => id
    :node_updated(node) | :node_added(node) => node.id
    else => none
  }
}

// The bundle that a change draws, if it draws one.
spec fn bundle_in<Id: Copy + Owned>(change: Change<Id>) -> Bundle<Id>? {
  if change is :bundle_updated(bundle) | :bundle_added(bundle) { bundle } else { none }
}
