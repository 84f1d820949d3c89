import foldgraph { Graph, Node, Problem }
import ./sample { edge_list, edges, sample, view_text }

test "edges are bundled between closed groups, and counted inside them" {
  graph = sample()
  expect view_text(graph) == "ui[1] core[1] ui>core:2"
  expect graph.trace("ui", "core") == [0, 1] and graph.trace("core", "ui") == []
  expect graph.trace_inside("core") == [2] and graph.trace_inside("store") == []
  expect graph.shown_as("disk") == "core"
}

test "a graph's edges are listed with their positions as numbers, however it's folded" {
  var graph = sample()
  graph.move("store", "ui")
  expect edge_list(graph) == "0:page>logic 1:menu>disk 2:logic>disk 3:page>menu"
}

test "opening a group splits its bundles, and closing it joins them again" {
  var graph = sample()
  graph.open("core")
  expect view_text(graph) == "ui[1] core logic store[0] ui>logic:1 ui>store:1 logic>store:1"
  graph.close("core")
  expect graph.view() == sample().view()
}

test "a hidden group remembers that it was opened" {
  var graph = sample()
  graph.open("store")
  expect graph.view() == sample().view() and graph.node("store").kind == :open
  graph.open("core")
  expect graph.shown_as("disk") == "disk"
}

test "a group takes its edges with it when it moves" {
  var graph = sample()
  graph.move("store", "ui")
  expect view_text(graph) == "ui[2] core[0] ui>core:1(folding_only) core>ui:1(folding_only)"
  graph.move("store", none)
  expect view_text(graph) == "ui[1] core[0] store[0] ui>core:1 ui>store:1 core>store:1"
}

test "a refused call says why, and changes nothing" {
  var graph = sample()
  expect graph.move("core", each("core", "store")) fails :inside_itself("core")
  expect graph.move("ui", "disk") fails :not_a_group("disk")
  expect graph.move("ui", "typo") fails :unknown("typo")
  expect graph.move("typo", none) fails :unknown("typo")
  expect graph.open("page") fails :not_a_group("page")
  expect graph.open_only(["ui", "page"]) fails :not_a_group("page")
  expect graph.close("typo") fails :unknown("typo")
  expect graph.trace("ui", "typo") fails :unknown("typo")
  expect graph.nodes() == sample().nodes() and graph.view() == sample().view()
}

test "a graph isn't made from nodes and edges that don't fit together" {
  a = Node<Text> { id: "a" }
  in_a = Node<Text> { id: "b", parent: "a", kind: :open }
  expect Graph.new([a, a], []) fails :duplicate("a")
  expect Graph.new([in_a], []) fails :unknown("a")
  expect Graph.new([a, in_a], []) fails :not_a_group("a")
  expect Graph.new([Node { ..in_a, parent: "b" }], []) fails :inside_itself("b")
  expect Graph.new([a], edges([("a", "z")])) fails :unknown("z")
}

test "a group is listed before its members, even if it was given after them" {
  nodes: List<Node<Text>> = [
    Node { id: "leaf", parent: "inner" },
    Node { id: "other" },
    Node { id: "inner", parent: "outer", kind: :open },
    Node { id: "outer", kind: :open },
  ]

  expect view_text(Graph.new(nodes, [])) == "outer inner leaf other"
}

expect view_text(Graph<Text>.new([], [])) == ""

test "each problem has a message" {
  problems: List<Problem<Int>> = [:unknown(1), :duplicate(2), :not_a_group(3), :inside_itself(4)]
  expect problems.map(problem => "{problem}") == [
    "there's no node 1",
    "there's more than one node 2",
    "3 isn't a group",
    "4 would be inside itself",
  ]
}
