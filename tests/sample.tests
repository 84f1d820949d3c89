// Small architectures for the examples, and a short way to write their views.

import foldgraph { Bundle, Change, Edge, Edit, Graph, Node, Outcome, VisibleNode }

pub fn edges(pairs: [(Str, Str)]) -> List<Edge<Text>> {
  pairs.map(((from, to)) => Edge<Text> { from, to })
}

// ui { page, menu } and core { logic, store { disk } }, with every group closed.
pub fn sample() -> Graph<Text> {
  nodes: List<Node<Text>> = [
    Node { id: "ui", kind: :closed },
    Node { id: "page", parent: "ui" },
    Node { id: "menu", parent: "ui" },
    Node { id: "core", kind: :closed },
    Node { id: "logic", parent: "core" },
    Node { id: "store", parent: "core", kind: :closed },
    Node { id: "disk", parent: "store" },
  ]

  Graph.new(nodes, edges([
    ("page", "logic"),
    ("menu", "disk"),
    ("logic", "disk"),
    ("page", "menu"),
  ]))
}

pub fn shop() -> Graph<Text> {
  nodes: List<Node<Text>> = [
    Node { id: "web", kind: :closed },
    Node { id: "cart", parent: "web" },
    Node { id: "receipt", parent: "web" },
    Node { id: "orders" },
  ]

  Graph.new(nodes, edges([("cart", "orders"), ("orders", "receipt")]))
}

pub fn link(from: Str, to: Str) -> Edit<Text> { :add_edge(Edge { from, to }) }

// Saves a graph and restores it, as README.md shows.
pub fn restored<Id: Key + Copy + Owned>(graph: Graph<Id>) -> Graph<Id> {
  Graph.restore(graph.nodes(), graph.edges(), graph.next_edge_number())
}

pub fn node_text(node: VisibleNode<Text>) -> Text {
  if node.kind is :closed { "{node.id}[{node.inner_edge_count}]" } else { node.id }
}

pub fn bundle_text(bundle: Bundle<Text>) -> Text {
  flag = if bundle.loops is :no_loop { "" } else { "({bundle.loops})" }
  "{bundle.from}>{bundle.to}:{bundle.edge_count}{flag}"
}

pub fn view_text(graph: Graph<Text>) -> Text {
  view = graph.view()
  (view.nodes.map(node_text) + view.bundles.map(bundle_text)).join(" ")
}

pub fn edge_list(graph: Graph<Text>) -> Text {
  graph.edges().map(each => "{each.number}:{each.edge.from}>{each.edge.to}").join(" ")
}

pub fn summary(changes: [Change<Text>]) -> Text {
  changes
    .map(change => match change {
      :bundle_removed(from, to) => "-{from}>{to}"
      :node_removed(id) => "-{id}"
      :node_updated(node) => "~{node_text(node)}"
      :node_added(node) => "+{node_text(node)}"
      :bundle_updated(bundle) => "~{bundle_text(bundle)}"
      :bundle_added(bundle) => "+{bundle_text(bundle)}"
    })
    .join(" ")
}

// A batch's changes, and then the edges that it added and removed.
pub fn told(outcome: Outcome<Text>) -> Text {
  "{summary(outcome.changes)} {outcome.added_edges} {outcome.removed_edges}".trim()
}
