// Runs every call on graphs that are far larger than a screen could show, and prints the times.

import foldgraph { Edge, Graph, Node }
import random

fn main() {
  exercise("bushy", node_count: 5_000, edge_count: 25_000, fan_out: 10)
  exercise("bushy", node_count: 100_000, edge_count: 500_000, fan_out: 10)
  exercise("one chain", node_count: 100_000, edge_count: 100_000, fan_out: 1)
  exercise("one group", node_count: 100_000, edge_count: 100_000, fan_out: 100_000)
}

// Node 0 holds everything, and each group has `fan_out` members. Members are given before groups.
fn exercise(title: Str, node_count: Size, edge_count: Size, fan_out: Size) {
  Console.print("{title}: {node_count} nodes and {edge_count} edges")
  group_count = (node_count - 1).ceil_div(fan_out)
  nodes = List
    .filled_by(node_count, id => Node<Int> {
      id,
      parent: if id == 0 { none } else { (id - 1) / fan_out },
      kind: if id < group_count { :closed } else { :leaf },
    })
    .reversed()
  var rng = random.new(1)
  edges =
    List.filled_by(edge_count, _ => Edge { from: rng.below(node_count), to: rng.below(node_count) })

  var start = Clock.monotonic()
  var graph = Graph.new(nodes, edges)
  lap("new", edit start)
  graph.open(0)
  lap("open the top", edit start)
  graph.move(node_count - 1, none)
  lap("move a leaf out", edit start)
  graph.open_only(List.filled_by(group_count, id => id))
  lap("open all", edit start)
  view = graph.view()
  lap("view all", edit start)
  check(view.nodes.size == node_count, "all nodes are visible")
  check(
    view.bundles.sum(bundle => graph.trace(bundle.from, bundle.to).size) == edge_count,
    "all edges are traced",
  )
  lap("trace all", edit start)
  graph.close(group_count - 1)
  lap("close the last group", edit start)
  is_refused = {
    graph.move(0, group_count - 1)
    false
  } catch _ {
    true
  }

  check(is_refused, "the top can't move to the bottom")
  lap("refuse a move", edit start)
  graph.move(node_count - 1, group_count - 1)
  lap("move the leaf back", edit start)
  graph.open_only([])
  lap("close all", edit start)
  check(graph.nodes() == nodes and graph.trace_inside(0).size == edge_count, "all is as it began")
}

fn lap(label: Str, edit start: MonotonicTime) {
  Console.print("  {label}: {Clock.monotonic() - start}")
  start = Clock.monotonic()
}

fn check(holds: Bool, expectation: Str) {
  if not holds { panic("expected that {expectation}") }
}
