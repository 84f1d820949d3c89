// This file is only here for its proofs. A generic call's claims are proved for the types that it's
// used with, so this uses every call with Int, Text and record ids.

import ./foldgraph { Edge, Graph, Node }

pub data Symbol { path: List<Text>, line: Int? }

pub fn with_ints(nodes: [Node<Int>], edges: [Edge<Int>], ids: [Int]) {
  use_every_call(nodes, edges, ids)
}

pub fn with_texts(nodes: [Node<Text>], edges: [Edge<Text>], ids: [Text]) {
  use_every_call(nodes, edges, ids)
}

pub fn with_records(nodes: [Node<Symbol>], edges: [Edge<Symbol>], ids: [Symbol]) {
  use_every_call(nodes, edges, ids)
}

fn use_every_call<Id: Key + Copy + Owned>(nodes: [Node<Id>], edges: [Edge<Id>], ids: [Id]) {
  // This is the claim that README.md tells callers to write. slow/caller.sh tries it from outside.
  claim never panics except [foldgraph.edge_numbers_ran_out]

  [id, other, ..] = ids else return
  var graph = Graph.new(nodes, edges)
  spec before = graph
  changes = graph.open(id)

  // Citing these has them proved for each type of id.
  proof {
    graph.changes_lead_to_the_view(changes, before)
    graph.nothing_is_inside_itself()
    graph.view_ignores_history(graph)
    graph.traces_ignore_history(graph)
    graph.restoring_gives_the_same_graph()
    if graph.is_loop(ids) { graph.no_loop_is_mistaken(ids) }
    if graph.contents().problem_with(:ungroup(id)) is some(:has_edges(_, numbers)) {
      graph.listed_edges_are_all_that_stop_an_ungroup([], id, numbers)
    }
  }

  graph.close(id)
  graph.open_only(ids)
  graph.move(id, other)
  graph.apply([:add_edge(Edge { from: id, to: other })])
  _ = (graph.view(), graph.nodes(), graph.edges(), graph.node(id), graph.shown_as(id))
  _ = (graph.trace(id, other), graph.trace_inside(id), graph.judge_loop(ids))
  _ = Graph.restore(graph.nodes(), graph.edges(), graph.next_edge_number())
}
