// Checks how much memory a batch needs at its peak. That's the smallest limit that it runs under.

import foldgraph { Edge, Edit, Graph, Node }
import random
import tasks

const megabyte = 1 << 20

fn main() -> u8 {
  var all_fit = true
  for is_open in [false, true] {
    if not long_ids_add_little(is_open) { all_fit = false }
  }

  if all_fit { 0 } else { 1 }
}

// Long ids add about 4 MB to this graph.
fn long_ids_add_little(is_open: Bool) -> Bool {
  short = Plan { group_count: 500, edge_count: 500_000, id_size: 8, is_open }
  (graph, long_graph) = (short.graph(), Plan { ..short, id_size: 200 }.graph())
  usual = room_for(() => edit_a_copy(graph, [:remove_edge(0)]))
  verdict(
    "removing an edge needs {usual / megabyte} MB, {short.folding()}, and long ids add at most 40",
    fits(usual + 40 * megabyte, () => edit_a_copy(long_graph, [:remove_edge(0)])),
  )
}

// Groups at the top, each followed by its ten leaves, and edges between random nodes.
data Plan { group_count: Size, edge_count: Size, id_size: Size, is_open: Bool }

fn Plan.node_count(self) -> Size { 11 * @group_count }

fn Plan.id(self, number: Int) -> Text { number.zero_pad(@id_size) }

fn Plan.folding(self) -> Str {
  if @is_open { "all open" } else { "all closed" }
}

fn Plan.graph(self) -> Graph<Text> {
  nodes = List.filled_by(@node_count(), n => if n % 11 == 0 {
    Node<Text> { id: @id(n), kind: if @is_open { :open } else { :closed } }
  } else {
    Node<Text> { id: @id(n), parent: @id(n - n % 11) }
  })

  var rng = random.new(1)
  edges = List.filled_by(@edge_count, _ => Edge<Text> {
    from: nodes[rng.below(nodes.size)].id,
    to: nodes[rng.below(nodes.size)].id,
  })

  Graph.new(nodes, edges)
}

fn edit_a_copy(graph: Graph<Text>, batch: [Edit<Text>]) {
  var edited = copy graph
  edited.apply(batch)
}

// The largest limit that's found to be too small, which is within 2% of the peak.
fn room_for<E: Copy>(work: concurrent fn() fails E) -> Int {
  var too_small = 0, enough = 1_024 * megabyte
  while enough - too_small > enough / 50 {
    limit = (too_small + enough) / 2
    if fits(limit, work) { enough = limit } else { too_small = limit }
  }

  too_small
}

fn fits<E: Copy>(limit: Int, work: concurrent fn() fails E) -> Bool {
  tasks.isolated(
    limits: tasks.Limits { memory: limit },
    () => work(),
  ) catch tasks.StopReport(stop) {
    if stop.reason is :memory { return false }
    fail stop
  }

  true
}

fn verdict(expectation: Str, holds: Bool) -> Bool {
  Console.print("{if holds { "ok" } else { "FAILED" }}: {expectation}")
  holds
}
