// Lemmas for two graphs that have the same nodes and edges, however each got there.

part of foldgraph

proof fn Graph.stores_the_same(self, other: Graph<Id>) {
  require @nodes() == other.nodes(), @real_edges() == other.real_edges()
  claim @ids.list == other.ids.list
    and @ids.positions == other.ids.positions
    and @lifting.edges == other.lifting.edges
  claim @lifting.folding.kinds == other.lifting.folding.kinds
  claim @lifting.folding.forest.parents == other.lifting.folding.forest.parents
  claim @lifting.folding.covers == other.lifting.folding.covers
  claim @lifting.ledger.places == other.lifting.ledger.places

  prove every node in 0..@ids.list.size {
    @nodes()[node] == other.nodes()[node] and @ids.list[node] == other.ids.list[node]
  }

  places_ignore_history(@lifting, other.lifting)
}

proof fn Graph.has_the_same_visible_nodes(self, other: Graph<Id>, mine: [Size], theirs: [Size]) {
  require @lifting.folding.covers == other.lifting.folding.covers
  require mine.strictly_sorted((a, b) => a < b), theirs.strictly_sorted((a, b) => a < b)
  require every node: Size {
    mine.has(node) == shows(@lifting, node) and theirs.has(node) == shows(other.lifting, node)
  }

  claim mine == theirs

  prove every node in 0..@ids.list.size { shows(@lifting, node) == shows(other.lifting, node) } by {
    cover_is_outermost(@lifting.folding, node)
    cover_is_outermost(other.lifting.folding, node)
  }

  same_members_sorted(mine, theirs, (a, b) => a < b)
}

proof fn Graph.shows_the_same_bundles(
  self,
  other: Graph<Id>,
  mine: [Bundle<Id>],
  theirs: [Bundle<Id>],
) {
  require @ids.list == other.ids.list,
    @lifting.edges == other.lifting.edges,
    @lifting.ledger.places == other.lifting.ledger.places
  require @lists_bundles(mine), other.lists_bundles(theirs)
  claim mine == theirs

  same_members_sorted(@pairs_of(mine), other.pairs_of(theirs), (a, b) => a < b)
  prove every at, bundle in mine {
    @pairs_of(mine)[at] == other.pairs_of(theirs)[at] and bundle == theirs[at]
  }
}
