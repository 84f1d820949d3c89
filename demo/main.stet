// Browses a small shop's architecture. Folded up, its two halves seem to depend on each other.

import foldgraph { Bundle, Change, Edge, Graph, Node, VisibleNode }

const modules: List<Node<Text>> = [
  Node { id: "web", kind: :closed },
  Node { id: "cart", parent: "web" },
  Node { id: "checkout", parent: "web" },
  Node { id: "templates", parent: "web", kind: :closed },
  Node { id: "receipt", parent: "templates" },
  Node { id: "services", kind: :closed },
  Node { id: "orders", parent: "services" },
  Node { id: "stock", parent: "services" },
  Node { id: "mail", parent: "services" },
]

const imports: List<Edge<Text>> = [
  Edge { from: "checkout", to: "cart" },
  Edge { from: "checkout", to: "orders" },
  Edge { from: "cart", to: "stock" },
  Edge { from: "orders", to: "stock" },
  Edge { from: "stock", to: "orders" },
  Edge { from: "orders", to: "mail" },
  Edge { from: "mail", to: "receipt" },
]

fn main() {
  var graph = Graph.new(modules, imports)
  view = graph.view()
  Console.print("At first:")
  for node in view.nodes { Console.print("  {node_text(node)}") }
  for bundle in view.bundles { Console.print("  {bundle_text(bundle)}") }

  Console.print("Behind services -> web:")
  for at in graph.trace("services", "web") {
    Console.print("  {imports[at].from} imports {imports[at].to}")
  }

  print_changes("Moving templates to the top:", graph.move("templates", none))
  print_changes("Opening services:", graph.open("services"))

  Console.print("Moving web into itself:")
  _ = graph.move("web", "web") catch problem { Console.print("  refused: {problem}") }
}

fn print_changes(title: Str, changes: [Change<Text>]) {
  Console.print(title)
  for change in changes {
    Console.print(match change {
      :bundle_removed(from, to) => "  - {from} -> {to}"
      :node_removed(id) => "  - {id}"
      :node_updated(node) => "  ~ {node_text(node)}"
      :node_added(node) => "  + {node_text(node)}"
      :bundle_updated(bundle) => "  ~ {bundle_text(bundle)}"
      :bundle_added(bundle) => "  + {bundle_text(bundle)}"
    })
  }
}

fn node_text(node: VisibleNode<Text>) -> Text {
  match node.kind {
    :leaf => node.id
    :open => "{node.id} (open)"
    :closed => "{node.id} (closed, {node.inner_edge_count.with_noun("edge", "edges")} inside)"
  }
}

fn bundle_text(bundle: Bundle<Text>) -> Text {
  remark = match bundle.loops {
    :no_loop => ""
    :real => ", on a real loop"
    :mixed => ", on both real and false loops"
    :folding_only => ", on a loop only because of folding"
  }

  "{bundle.from} -> {bundle.to} ({bundle.edge_count.with_noun("edge", "edges")}{remark})"
}
