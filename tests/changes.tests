import foldgraph { Graph, Node }
import ./sample { edges, sample, summary }

test "opening and closing report just what came and went" {
  var graph = sample()
  expect summary(graph.open("core"))
    == "-ui>core ~core +logic +store[0] +ui>logic:1 +ui>store:1 +logic>store:1"
  expect summary(graph.open("store"))
    == "-ui>store -logic>store ~store +disk +ui>disk:1 +logic>disk:1"
  expect summary(graph.close("core"))
    == "-ui>logic -ui>disk -logic>disk -disk -store -logic ~core[1] +ui>core:2"
}

test "groups that open together report nothing that was only there in between" {
  var graph = sample()
  expect summary(graph.open_only(["core", "store"]))
    == "-ui>core ~core +logic +store +disk +ui>logic:1 +ui>disk:1 +logic>disk:1"
  expect graph.open_only(["store", "core", "core"]) == []
  graph.open_only([])
  expect graph.nodes() == sample().nodes()
}

test "an action that can't be seen reports nothing" {
  var graph = sample()
  expect graph.close("ui") == []
  expect graph.open("store") == []
  expect graph.move("disk", "core") == []
  expect graph.move("ui", none) == []
}

test "a move between open groups only updates the node that moved" {
  var graph = sample()
  graph.open("ui")
  graph.open("core")
  expect summary(graph.move("store", "ui")) == "~store[0]"
}

test "a bundle is updated when its edges are swapped for as many others" {
  nodes: List<Node<Text>> = [
    Node { id: "A", kind: :closed },
    Node { id: "B", kind: :closed },
    Node { id: "a", parent: "A" },
    Node { id: "middle", parent: "A" },
    Node { id: "b", parent: "B" },
  ]

  var graph = Graph.new(nodes, edges([("a", "middle"), ("middle", "b")]))
  expect graph.trace("A", "B") == [1]
  expect summary(graph.move("middle", "B")) == "~A[0] ~B[1] ~A>B:1"
  expect graph.trace("A", "B") == [0]
}
