// Lemmas that tie what a Draft stores to the nodes and edges that it stands for.

part of foldgraph

proof fn Draft.is_removed_with_its_group(self, node: Size, group: Size) {
  require node < @ids.size, group < @ids.size
  decreases @grouping.forest.rank(node)
  claim if @grouping.forest.is_within(node, group) { @is_removed[node] == @is_removed[group] }

  if @grouping.forest.parents[node] is some(parent) { @is_removed_with_its_group(parent, group) }
}
