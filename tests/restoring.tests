import foldgraph { Edge, Graph, Node, NumberProblem, NumberedEdge, Problem, Refusal }
import json { Json }
import runtime
import sim
import tasks
import ./sample { edge_list, link, restored, shop, summary, told, view_text }

test "a restored graph's edges keep their numbers" {
  var graph = shop()
  graph.apply([:remove_edge(0)])
  expect graph.next_edge_number() == 2
  graph = restored(graph)
  expect edge_list(graph) == "1:orders>receipt"
  expect graph.trace("orders", "web") == [1]
  expect graph.apply([:remove_edge(0)]) fails Refusal { position: 0, problem: :unknown_edge(0) }
  expect told(graph.apply([link("cart", "orders")]))
    == "+web>orders:1(folding_only) ~orders>web:1(folding_only) [2] []"
}

test "a restored graph doesn't use a number again, even if it has no edges left" {
  var graph = shop()
  graph.apply([:remove_edge(1)])
  graph = restored(graph)
  expect graph.apply([link("orders", "cart")]).added_edges == [2]
  graph.apply([:remove_edge(0), :remove_edge(2)])
  expect graph.edges() == []
  graph = restored(graph)
  expect graph.apply([link("orders", "cart")]).added_edges == [3]
}

test "a hidden group that was added before saving appears when its own group opens" {
  var graph = shop()
  expect told(graph.apply([
    :add_node(Node { id: "ui", parent: "web", kind: :open }),
    :move("cart", "ui"),
  ])) == "[] []"

  graph = restored(graph)
  expect summary(graph.open("web"))
    == "-web>orders -orders>web ~web +ui +cart +receipt +cart>orders:1 +orders>receipt:1"
}

test "an empty graph can be restored, and goes on from its next unused number" {
  var graph = Graph<Text>.restore([], [], 7)
  expect view_text(graph) == ""
  expect told(graph.apply([:add_node(Node { id: "a" }), link("a", "a")]))
    == "+a +a>a:1(real) [7] []"
}

// Restores the shop, with these numbers for its two edges.
fn renumbered_shop(first: Size, second: Size, next: Size) -> Graph<Text> {
  edges: List<NumberedEdge<Text>> = [
    NumberedEdge { number: first, edge: Edge { from: "cart", to: "orders" } },
    NumberedEdge { number: second, edge: Edge { from: "orders", to: "receipt" } },
  ]

  Graph.restore(shop().nodes(), edges, next)
}

test "the numbers that a restore skips belong to no edge" {
  var graph = renumbered_shop(0, 1, next: 5)
  expect graph.trace("web", "orders") == [0]
  expect graph.apply([link("cart", "orders")]).added_edges == [5]
  expect graph.trace("web", "orders") == [0, 5]
  expect graph.apply([:remove_edge(3)]) fails Refusal { position: 0, problem: :unknown_edge(3) }
}

test "a refused ungroup lists a restored graph's edges by their numbers" {
  edges: List<NumberedEdge<Text>> = [
    NumberedEdge { number: 5, edge: Edge { from: "cart", to: "web" } },
    NumberedEdge { number: 9, edge: Edge { from: "orders", to: "receipt" } },
    NumberedEdge { number: 12, edge: Edge { from: "web", to: "orders" } },
  ]

  var graph = Graph.restore(shop().nodes(), edges, 20)
  expect graph.apply([link("web", "web"), :ungroup("web")]) fails refusal
    and refusal == Refusal { position: 1, problem: :has_edges("web", [5, 12, 20]) }
  expect graph.next_edge_number() == 20

  outcome = graph.apply([
    link("web", "web"),
    :remove_edge(5),
    :remove_edge(12),
    :remove_edge(20),
    :ungroup("web"),
  ])

  expect outcome.added_edges == [20] and outcome.removed_edges == [5, 12, 20]
  expect edge_list(graph) == "9:orders>receipt" and graph.next_edge_number() == 21
}

test "a graph can be restored with very large numbers" {
  var graph = renumbered_shop(5, 1_000_000_000_000, next: 1_000_000_000_007)
  expect graph.view() == shop().view()
  expect graph.trace("orders", "web") == [1_000_000_000_000]
  expect told(graph.apply([link("receipt", "cart")]))
    == "~web[1] ~web>orders:1(real) ~orders>web:1(real) [1000000000007] []"
  expect graph.trace_inside("web") == [1_000_000_000_007]
}

test "a graph that has used the last edge number can be restored, and edited in other ways" {
  last: Size = (1 << 56) - 1
  var graph = renumbered_shop(0, 1, next: last)
  expect graph.apply([link("receipt", "cart")]).added_edges == [last]
  graph = restored(graph)
  expect graph.apply([:remove_edge(last)]).removed_edges == [last]
  expect graph.next_edge_number() == last + 1
}

test "adding an edge after the last number panics, unless the edge is refused anyway" {
  var graph = renumbered_shop(0, 1, next: 1 << 56)
  expect graph.apply([link("cart", "pay")]) fails Refusal {
    position: 0,
    problem: :node(:unknown("pay")),
  }

  sim.allow_panics(1)
  expect tasks.isolated(() => {
    var edited = copy graph
    edited.apply([link("cart", "orders")])
  }) fails tasks.StopReport(stop) and stop.reason == :panic

  expect runtime.last_stop()?.message == "this graph has used every edge number"
}

test "a restore is refused at the first number that doesn't rise, or is too high" {
  expect renumbered_shop(1, 1, next: 2) fails NumberProblem(:not_rising(1))
  expect renumbered_shop(3, 2, next: 4) fails NumberProblem(:not_rising(2))
  expect renumbered_shop(0, 2, next: 2) fails NumberProblem(:too_high(2))
  expect renumbered_shop(7, 3, next: 2) fails NumberProblem(:too_high(7))
  expect renumbered_shop(0, 1, next: 0) fails NumberProblem(:too_high(0))
}

test "a restore is refused for bad nodes and ends, as making a graph is" {
  nodes = shop().nodes()
  stray = NumberedEdge<Text> { number: 0, edge: Edge { from: "cart", to: "pay" } }
  expect Graph.restore(nodes, [stray], 1) fails Problem(:unknown("pay"))
  expect Graph.restore(nodes + nodes, [], 0) fails Problem(:duplicate("web"))
}

test "a refused restore has a message" {
  expect "{NumberProblem.not_rising(1)}" == "edge number 1 isn't above the one before it"
  expect "{NumberProblem.too_high(2)}" == "edge number 2 isn't below the next unused number"
}

data Saved { nodes: List<Node<Text>>, edges: List<NumberedEdge<Text>>, next: Size }

Saved is Json

test "what's saved is plain data, which can be stored as JSON" {
  graph = renumbered_shop(5, (1 << 56) - 3, next: (1 << 56) - 1)
  text = json.encode(Saved {
    nodes: graph.nodes(),
    edges: graph.edges(),
    next: graph.next_edge_number(),
  })

  saved = json.decode<Saved>(text)
  again = Graph.restore(saved.nodes, saved.edges, saved.next)
  expect again.nodes() == graph.nodes() and again.edges() == graph.edges()
  expect again.next_edge_number() == graph.next_edge_number()
}
