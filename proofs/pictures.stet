// Lemmas that follow a caller's picture through an action's changes.

part of foldgraph

spec fn names_node<Id: Equal>(change: Change<Id>, node: VisibleNode<Id>) -> Bool {
  match change {
    :node_removed(id) => id == node.id
    :node_updated(named) | :node_added(named) => named.id == node.id
    else => false
  }
}

// Partway through the changes, what they have named is new, and all else is old.
proof fn Graph.named_nodes_are_drawn(
  self,
  changes: [Change<Id>],
  before: Graph<Id>,
  was: [VisibleNode<Id>],
) {
  require before.has_the_shown_nodes(was),
    every change in changes { @is_change_since(change, before) }
  decreases changes.size
  claim every node: VisibleNode<Id> {
    nodes_after(was, changes).has(node)
      == if changes.any(change => names_node(change, node)) {
        @shows_node(node)
      } else {
        before.shows_node(node)
      }
  }

  if changes.last() is some(last) {
    earlier = changes[..changes.size - 1]
    @named_nodes_are_drawn(earlier, before, was)
    prove @is_change_since(last, before)
    prove every node: VisibleNode<Id> {
      changes.any(change => names_node(change, node))
        == (names_node(last, node) or earlier.any(change => names_node(change, node)))
    }

    if last is :node_updated(node) {
      prove any each in nodes_after(was, earlier) { names_node(last, each) } by {
        if earlier.any(change => names_node(change, node)) {
          prove nodes_after(was, earlier).has(node)
        } else if was.first_where(each => names_node(last, each)) is some(former) {
          prove nodes_after(was, earlier).has(former)
        }
      }

      prove nodes_after(was, changes).has(node)
    }
  }
}

proof fn Graph.all_nodes_are_drawn(
  self,
  changes: [Change<Id>],
  before: Graph<Id>,
  was: [VisibleNode<Id>],
  now: [VisibleNode<Id>],
) {
  require @are_changes_since(changes, before),
    before.has_the_shown_nodes(was),
    @has_the_shown_nodes(now)
  claim every node: VisibleNode<Id> { nodes_after(was, changes).has(node) == now.has(node) }

  @named_nodes_are_drawn(changes, before, was)
  prove every node: VisibleNode<Id> {
    if @shows_node(node) != before.shows_node(node) {
      changes.any(change => names_node(change, node))
    }
  } by {
    if now.first_where(each => names_node(:node_added(node), each)) is some(latest) {
      prove changes.has(:node_added(latest)) or changes.has(:node_updated(latest))
    } else {
      prove changes.has(:node_removed(node.id))
    }
  }
}

spec fn names_bundle<Id: Equal>(change: Change<Id>, bundle: Bundle<Id>) -> Bool {
  match change {
    :bundle_removed(from, to) => from == bundle.from and to == bundle.to
    :bundle_updated(named) | :bundle_added(named) =>
      named.from == bundle.from and named.to == bundle.to
    else => false
  }
}

// Partway through the changes, what they have named is new, and all else is old.
proof fn Graph.named_bundles_are_drawn(
  self,
  changes: [Change<Id>],
  before: Graph<Id>,
  was: [Bundle<Id>],
) {
  require before.has_the_shown_bundles(was),
    every change in changes { @is_change_since(change, before) }
  decreases changes.size
  claim every bundle: Bundle<Id> {
    bundles_after(was, changes).has(bundle)
      == if changes.any(change => names_bundle(change, bundle)) {
        @shows_bundle(bundle)
      } else {
        before.shows_bundle(bundle)
      }
  }

  if changes.last() is some(last) {
    earlier = changes[..changes.size - 1]
    @named_bundles_are_drawn(earlier, before, was)
    prove @is_change_since(last, before)
    prove every bundle: Bundle<Id> {
      changes.any(change => names_bundle(change, bundle))
        == (names_bundle(last, bundle) or earlier.any(change => names_bundle(change, bundle)))
    }

    if last is :bundle_updated(bundle) {
      prove every each: Bundle<Id> {
        if names_bundle(last, each) {
          earlier.any(change => names_bundle(change, each))
            == earlier.any(change => names_bundle(change, bundle))
        }
      }

      prove any each in bundles_after(was, earlier) { names_bundle(last, each) } by {
        if earlier.any(change => names_bundle(change, bundle)) {
          prove bundles_after(was, earlier).has(bundle)
        } else if was.first_where(each => names_bundle(last, each)) is some(former) {
          prove bundles_after(was, earlier).has(former)
        }
      }

      prove bundles_after(was, changes).has(bundle)
    }
  }
}

proof fn Graph.all_bundles_are_drawn(
  self,
  changes: [Change<Id>],
  before: Graph<Id>,
  was: [Bundle<Id>],
  now: [Bundle<Id>],
) {
  require @are_changes_since(changes, before),
    before.has_the_shown_bundles(was),
    @has_the_shown_bundles(now)
  claim every bundle: Bundle<Id> { bundles_after(was, changes).has(bundle) == now.has(bundle) }

  @named_bundles_are_drawn(changes, before, was)
  prove every bundle: Bundle<Id> {
    if @shows_bundle(bundle) != before.shows_bundle(bundle) {
      changes.any(change => names_bundle(change, bundle))
    }
  } by {
    if now.first_where(each => names_bundle(:bundle_added(bundle), each)) is some(latest) {
      prove changes.has(:bundle_added(latest)) or changes.has(:bundle_updated(latest))
    } else {
      prove changes.has(:bundle_removed(bundle.from, bundle.to))
    }
  }
}
