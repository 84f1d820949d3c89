import foldgraph { Graph, Node }
import ./sample { edges, summary, view_text }

// The closed groups A, B and C, which hold a1 and a2, b1 and b2, and c1 and c2.
fn three_groups(pairs: [(Str, Str)]) -> Graph<Text> {
  var nodes = List<Node<Text>>()
  for group in ["A", "B", "C"] {
    nodes.push(Node { id: group, kind: :closed })
    for n in [1, 2] {
      nodes.push(Node { id: "{group.lower_ascii()}{n}", parent: group })
    }
  }

  Graph.new(nodes, edges(pairs))
}

test "a loop that only folding made is flagged, and goes when a group on it opens" {
  var graph = three_groups([("a1", "b1"), ("b2", "a2"), ("b1", "c1")])
  expect view_text(graph) == "A[0] B[0] C[0] A>B:1(folding_only) B>A:1(folding_only) B>C:1"
  graph.open("B")
  expect graph.view().bundles.all(bundle => bundle.loops == :no_loop)
}

test "a real loop is real however it's folded" {
  var graph = three_groups([("a1", "b1"), ("b1", "b2"), ("b2", "a1")])
  expect view_text(graph) == "A[0] B[1] C[0] A>B:1(real) B>A:1(real)"
  graph.open(each("A", "B"))
  expect graph.view().bundles.all(bundle => bundle.loops == :real)
}

test "a real loop inside a group doesn't make a loop through the group real" {
  graph = three_groups([("a1", "a2"), ("a2", "a1"), ("a1", "b1"), ("b2", "a2")])
  expect view_text(graph) == "A[2] B[0] C[0] A>B:1(folding_only) B>A:1(folding_only)"
}

test "real loops that folding joins into a false one are mixed" {
  graph = three_groups([
    ("a1", "b1"),
    ("b1", "a1"),
    ("b2", "c1"),
    ("c1", "b2"),
    ("c2", "a2"),
    ("a2", "c2"),
  ])
  expect graph.view().bundles.map(bundle => bundle.loops) == List.filled(6, :mixed)
  expect graph.judge_loop(["A", "B"]) == :real
  expect graph.judge_loop(["A", "B", "C"]) == :folding_only
  expect graph.judge_loop(["A", "B", "C", "B"]) == :folding_only
}

test "stops that bundles don't join are no loop" {
  graph = three_groups([("a1", "b1"), ("b1", "a1")])
  expect graph.judge_loop([]) == :no_loop and graph.judge_loop(["A"]) == :no_loop
  expect graph.judge_loop(["A", "B", "C"]) == :no_loop
  expect graph.judge_loop(["a1", "b1"]) == :no_loop
  expect graph.judge_loop(["A", "typo"]) fails :unknown("typo")
}

test "a flag that changes far from the action is reported" {
  var graph = three_groups([("a1", "b1"), ("b1", "c1"), ("c2", "a1")])
  expect summary(graph.open("C")) == "-B>C -C>A ~C +c1 +c2 ~A>B:1 +B>c1:1 +c2>A:1"
  expect summary(graph.close("C")).contains("~A>B:1(folding_only)")
}

test "an edge from a visible node to itself is a real loop" {
  var graph = three_groups([("a1", "a1")])
  expect summary(graph.open("A")) == "~A +a1 +a2 +a1>a1:1(real)"
}

test "a loop doesn't pass from a group to its member, so edges that end at groups make no real one" {
  nodes: List<Node<Text>> = [
    Node { id: "A", kind: :closed },
    Node { id: "B", kind: :closed },
    Node { id: "a1", parent: "A" },
    Node { id: "b1", parent: "B" },
  ]

  var graph = Graph.new(nodes, edges([("a1", "B"), ("b1", "A")]))
  expect view_text(graph) == "A[0] B[0] A>B:1(folding_only) B>A:1(folding_only)"
  expect graph.judge_loop(["A", "B"]) == :folding_only
  graph.open("A")
  expect view_text(graph) == "A B[0] a1 B>A:1 a1>B:1"
}

test "a loop is real even if its real edges go by way of another visible node" {
  nodes: List<Node<Text>> = [
    Node { id: "x" },
    Node { id: "y" },
    Node { id: "A", kind: :closed },
    Node { id: "a1", parent: "A" },
    Node { id: "a2", parent: "A" },
  ]

  graph = Graph.new(nodes, edges([("x", "a1"), ("a1", "y"), ("y", "a2"), ("a2", "x")]))
  expect view_text(graph) == "x y A[0] x>A:1(real) y>A:1(real) A>x:1(real) A>y:1(real)"
  expect graph.judge_loop(["x", "A"]) == :real
}
