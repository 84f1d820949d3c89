// A caller's picture, which is kept up only by applying changes. It objects to any change that
// doesn't fit what it has, or that would leave something dangling or inside itself even for a
// moment.

import foldgraph { Bundle, Change, VisibleNode }

pub data Picture<Id: Key + Copy + Owned> {
  nodes: Map<Id, VisibleNode<Id>>,
  bundles: Map<(Id, Id), Bundle<Id>>,
}

pub fn Picture.apply(edit self, change: Change<Id>) {
  match change {
    :bundle_removed(from, to) => expect @bundles.swap_remove((from, to)) is not none
    :node_removed(id) => expect @nodes.swap_remove(id) is not none
    :node_updated(node) => expect @nodes.put(node.id, node) is not none
    :node_added(node) => expect @nodes.put(node.id, node) is none
    :bundle_updated(bundle) => expect @bundles.put((bundle.from, bundle.to), bundle) is not none
    :bundle_added(bundle) => expect @bundles.put((bundle.from, bundle.to), bundle) is none
  }

  expect @nodes.all((_, node) => node.parent is not some(group) or @nodes.get(group)?.kind == :open)
  expect @bundles.all((_, bundle) => @nodes.has(bundle.from) and @nodes.has(bundle.to))
  if change is :node_updated(node) | :node_added(node) {
    var around = node.parent
    while around is some(group) {
      expect group != node.id
      around = @nodes[group].parent
    }
  }
}
