#!/bin/sh
# Checks README.md's promise that a program can prove that its calls don't panic. This takes a real
# program that adds the package, since a proof can pass in the package and fail in its caller.
# It takes about three minutes. Run it from the package's folder.
set -eu

package=$PWD
program=$(mktemp -d)
trap 'rm -rf "$program"' EXIT
cd "$program"
stet new . tool empty
stet add "$package" local/foldgraph

cat > src/main.stet <<'END'
import local/foldgraph { Edge, Edit, Graph, Node, NumberedEdge }

// The package's own proofs have never seen this type of id.
pub data Module { path: Text, version: Int }

pub fn restore(nodes: [Node<Module>], edges: [NumberedEdge<Module>], next: Size) -> Graph<Module>? {
  claim never panics

  Graph.restore(nodes, edges, next) catch _ { return none }
}

pub fn save_and_restore(graph: Graph<Module>) -> Graph<Module>? {
  claim never panics

  restore(graph.nodes(), graph.edges(), graph.next_edge_number())
}

// Returns the edges that were in the way of an ungroup, if any.
pub fn send(edit graph: Graph<Module>, batch: [Edit<Module>]) -> List<Size> {
  claim never panics except [foldgraph.edge_numbers_ran_out]

  _ = graph.apply(batch) catch refusal {
    if refusal.problem is :has_edges(_, numbers) { return numbers }
  }

  []
}

fn main() {
  id = Module { path: "web", version: 1 }
  edge = NumberedEdge { number: 5, edge: Edge { from: id, to: id } }
  saved = restore([Node { id, kind: :open }], [edge], 9) else return
  var graph = save_and_restore(saved) else return
  Console.print("{send(edit graph, [:add_edge(edge.edge), :ungroup(id)])}")
}
END

stet prove --thorough
test "$(stet run)" = "[5, 9]"
