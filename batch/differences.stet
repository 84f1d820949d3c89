// Compares the views of two graphs, which may have other nodes and edges. Nodes are matched by id,
// and real edges by number.

part of foldgraph

// The changes that take an earlier graph's view to this one's, in an order that's safe to apply.
fn Graph.changes_since(self, before: Graph<Id>) -> List<Change<Id>> {
  claim @are_changes_since(result, before)
  claim never panics
  claim terminates

  was = before.view()
  now = @view()
  proof before.visible_ids_are_listed(was.nodes)
  proof @visible_ids_are_listed(now.nodes)
  ids = @in_safe_order(before, was.nodes, now.nodes)
  proof before.bundles_are_distinct(was.bundles)
  proof @bundles_are_distinct(now.bundles)
  @bundles_removed(before, was.bundles)
    + @nodes_changed(before, ids)
    + @bundles_drawn(before, now.bundles)
}

// The ids of the nodes of both views, in the order to change them in.
// - Groups that are open now are put in place from the outside in, so each goes into one that's
//   there, and whose own groups won't change again. New nodes come along with them.
// - The other old nodes are then taken from the inside out, so each has lost its members before it
//   closes, becomes a leaf or goes.
fn Graph.in_safe_order(
  self,
  before: Graph<Id>,
  was: [VisibleNode<Id>],
  now: [VisibleNode<Id>],
) -> List<Id> {
  proved require before.has_each_visible_id_once(was) and @has_each_visible_id_once(now)
  claim every id: Id {
    result.count_of(id) == Int(before.is_visible(id) or @is_visible(id))
  }

  claim never panics

  outside_in = now.map(node => node.id).filter(id => @changes_early(before, id))
  inside_out = was.map(node => node.id).filter(id => not @changes_early(before, id)).reversed()
  outside_in + inside_out
}

fn Graph.nodes_changed(self, before: Graph<Id>, ids: [Id]) -> List<Change<Id>> {
  proved require every id: Id {
    ids.count_of(id) == Int(before.is_visible(id) or @is_visible(id))
  }

  claim every change: Change<Id> {
    result.count_of(change) == Int(node_in(change) is not none and @is_change_since(change, before))
  }

  claim never panics

  var changes = List<Change<Id>>()
  for at, id in ids {
    invariant every change: Change<Id> {
      changes.count_of(change)
        == if node_in(change) is some(own) and @is_change_since(change, before) {
          ids[..at].count_of(own)
        } else {
          0
        }
    }

    if @node_change(before, id) is some(change) { changes.push(change) }
  }

  changes
}

fn Graph.bundles_removed(self, before: Graph<Id>, bundles: [Bundle<Id>]) -> List<Change<Id>> {
  proved require before.has_the_shown_bundles(bundles) and have_distinct_ends(bundles)
  claim every change: Change<Id> {
    result.count_of(change)
      == Int(change is :bundle_removed(_, _) and @is_change_since(change, before))
  }

  claim never panics

  var changes = List<Change<Id>>()
  for at, bundle in bundles {
    invariant every change: Change<Id> {
      changes.count_of(change) == Int(
        change is :bundle_removed(from, to)
          and not @has_bundle(from, to)
          and any i in 0..at { bundles[i].from == from and bundles[i].to == to }
      )
    }

    if @bundle_ends(bundle) is none { changes.push(:bundle_removed(bundle.from, bundle.to)) }
  }

  changes
}

// The bundles that are updated or added.
fn Graph.bundles_drawn(self, before: Graph<Id>, bundles: [Bundle<Id>]) -> List<Change<Id>> {
  proved require @has_the_shown_bundles(bundles) and have_distinct_ends(bundles)
  claim every change: Change<Id> {
    result.count_of(change)
      == Int(bundle_in(change) is not none and @is_change_since(change, before))
  }

  claim never panics

  var changes = List<Change<Id>>()
  for at, bundle in bundles {
    invariant every change: Change<Id> {
      changes.count_of(change) == Int(
        bundle_in(change) is some(own)
          and @is_change_since(change, before)
          and any i in 0..at { bundles[i] == own }
      )
    }

    if @bundle_change(before, bundle) is some(change) { changes.push(change) }
  }

  changes
}

fn Graph.changes_early(self, before: Graph<Id>, id: read Id) -> Bool {
  @visible_number(id) is some(node)
    and (@lifting.folding.kinds[node] is :open or before.visible_number(id) is none)
}

fn Graph.node_change(self, before: Graph<Id>, id: read Id) -> Change<Id>? {
  claim every change: Change<Id> {
    (result == change) == (node_in(change) == id and @is_change_since(change, before))
  }

  claim never panics

  proof @nodes_are_stored(id)
  proof before.nodes_are_stored(id)
  match (before.visible_number(id), @visible_number(id)) {
    (none, none) => none
    (some(_), none) => :node_removed(id)
    (none, some(now)) => :node_added(@visible_node(now))
    (some(was), some(now)) => {
      node = @visible_node(now)
      is_same =
        node == before.visible_node(was) and @has_the_same_edges(:inside(now), before, :inside(was))
      if is_same { none } else { :node_updated(node) }
    }
  }
}

// How a bundle of this view differs from what the earlier one had between the same ids.
fn Graph.bundle_change(self, before: Graph<Id>, bundle: Bundle<Id>) -> Change<Id>? {
  proved require @shows_bundle(bundle)
  claim every change: Change<Id> {
    (result == change) == (bundle_in(change) == bundle and @is_change_since(change, before))
  }

  claim never panics

  proof {
    @shown_bundle_is_stored(bundle)
    before.shown_bundle_is_stored(bundle)
    @numbers_are_filed()
    before.numbers_are_filed()
  }

  Ends { from, to } = before.bundle_ends(bundle) else return :bundle_added(bundle)
  place = ledger.Place.bundle(@numbers[bundle.from], @numbers[bundle.to])
  is_same =
    before.bundle(from, to) == bundle and @has_the_same_edges(place, before, :bundle(from, to))
  if is_same { none } else { :bundle_updated(bundle) }
}

fn Graph.has_the_same_edges(
  self,
  place: ledger.Place,
  before: Graph<Id>,
  former_place: ledger.Place,
) -> Bool {
  claim result == every number: Size {
    @is_filed_in(number, place) == before.is_filed_in(number, former_place)
  }

  claim never panics

  now = @edges_in(place)
  was = before.edges_in(former_place)
  proof if every number: Size { now.has(number) == was.has(number) } {
    same_members_sorted(now, was, (a, b) => a < b)
  }

  now == was
}

fn Graph.visible_number(self, id: read Id) -> Size? {
  claim result == if @is_visible(id) { @numbers.get(id) } else { none }

  number = try @numbers.get(id)
  if @lifting.folding.is_visible(number) { number } else { none }
}

// The numbers of a bundle's ends, if this graph has a bundle between them.
fn Graph.bundle_ends(self, bundle: Bundle<Id>) -> Ends? {
  claim (result is not none) == @has_bundle(bundle.from, bundle.to)
  claim if result is some(ends) {
    @numbers.get(bundle.from) == ends.from and @numbers.get(bundle.to) == ends.to
  }

  proof @bundle_is_filed(bundle.from, bundle.to)
  from = try @numbers.get(bundle.from)
  to = try @numbers.get(bundle.to)
  if @lifting.ledger.count(:bundle(from, to)) > 0 { Ends { from, to } } else { none }
}
