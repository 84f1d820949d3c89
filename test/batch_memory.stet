// Checks how much memory a batch needs at its peak. That's the smallest limit that it runs under.

import foldgraph { Edge, Edit, Graph, Node, NumberedEdge }
import random
import ./support/limits { fits }
import ./support/verdicts { Verdicts }

const megabyte = 1 << 20

// README.md says that a small batch peaks at up to this many times the graph's size.
const peak_multiple = 5

// How many ids a call may hold at once, for each node, edit and change.
const ids_apiece = 16

type Work =
  | make
  | restore
  | no_edit
  | add_node
  | remove_node
  | add_edge
  | remove_edge
  | toggle
  | move
  | ungroup
  | refused_ungroup

fn main() -> u8 {
  var verdicts = Verdicts.new()
  for is_open in [false, true] {
    check_long_ids_add_little(edit verdicts, is_open)
    for (group_count, edge_count) in [(300, 66_000), (3_000, 33_000), (6_000, 0)] {
      for id_size in [8, 200] {
        check_documented_peak(edit verdicts, Plan { group_count, edge_count, id_size, is_open })
      }
    }

    for work in Work.all {
      check_ids_cost_nothing_per_edge(edit verdicts, work, is_open)
    }
  }

  verdicts.exit_code()
}

// Long ids add about 4 MB to this graph.
fn check_long_ids_add_little(edit verdicts: Verdicts, is_open: Bool) {
  short = Plan { group_count: 500, edge_count: 500_000, id_size: 8, is_open }
  (graph, long_graph) = (short.graph(), Plan { ..short, id_size: 200 }.graph())
  usual = room_for(() => edit_a_copy(graph, [:remove_edge(0)]))
  budget = if is_open { 524 } else { 312 }
  verdicts.add(
    "{short.folding()}: short ids need {usual / megabyte} of {budget} MB, long ones at most 40 more",
    usual <= budget * megabyte
      and fits(usual + 40 * megabyte, () => edit_a_copy(long_graph, [:remove_edge(0)])),
  )
}

// A second batch needs more than the first, since a graph that has been built has spare room in its
// lists and maps, and a copy doesn't. That's worst just above a power of two, as these plans are.
fn check_documented_peak(edit verdicts: Verdicts, plan: Plan) {
  graph = plan.graph()
  size = room_for(() => {
    var other = copy graph
    other.move(plan.id(0), none)
  })

  verdicts.add(
    "{plan}: batches fit in {peak_multiple} times its {size / megabyte} MB",
    fits(peak_multiple * size, () => {
      var edited = copy graph
      for _ in 0..3 {
        edited.apply([:add_edge(Edge { from: plan.id(0), to: plan.id(1) })])
      }
    }),
  )
}

// This graph has over 200 edges for each node, and with all open, most are bundles by themselves.
// So one id for each edge or bundle is over ten times what its nodes are allowed.
fn check_ids_cost_nothing_per_edge(edit verdicts: Verdicts, work: Work, is_open: Bool) {
  plan = Plan { group_count: 20, edge_count: 50_000, id_size: 8, is_open }
  (short, long) = (Sample.of(plan), Sample.of(Plan { ..plan, id_size: 1_000 }))
  usual = room_for(() => { _ = short.run(work) })
  allowance = ids_apiece * long.plan.id_size * (plan.node_count() + long.run(work))
  verdicts.add(
    "{work}, {plan.folding()}: long ids add at most {allowance / megabyte} MB",
    fits(usual + allowance, () => { _ = long.run(work) }),
  )
}

// A graph, and what it can be made from.
data Sample {
  plan: Plan,
  graph: Graph<Text>,
  edges: List<Edge<Text>>,
  numbered_edges: List<NumberedEdge<Text>>,
}

fn Sample.of(plan: Plan) -> Sample {
  graph = plan.graph()
  numbered_edges = graph.edges()
  Sample { plan, graph, edges: numbered_edges.map(each => each.edge), numbered_edges }
}

// Returns how many edits and changes there were.
fn Sample.run(self, work: Work) -> Int {
  (group, leaf, other_group) = (@plan.id(0), @plan.id(1), @plan.id(11))
  batch: List<Edit<Text>> = match work {
    :make => {
      _ = Graph.new(@graph.nodes(), @edges)
      return 0
    }
    :restore => {
      _ = Graph.restore(@graph.nodes(), @numbered_edges, @graph.next_edge_number())
      return 0
    }
    :no_edit => []
    :add_node => [:add_node(Node { id: @plan.id(@plan.node_count()), parent: group })]
    :remove_node => [:remove_node(leaf)]
    :add_edge => [:add_edge(Edge { from: leaf, to: other_group })]
    :remove_edge => [:remove_edge(0)]
    :toggle => [if @plan.is_open { :close(group) } else { :open(group) }]
    :move => [:move(leaf, other_group)]
    :ungroup => @numbered_edges
        .filter(each => each.edge.from == group or each.edge.to == group)
        .map(each => Edit<Text>.remove_edge(each.number))
      + [:ungroup(group)]
    :refused_ungroup => [:ungroup(group)]
  }

  var edited = copy @graph
  outcome = edited.apply(batch) catch refusal {
    if work is :refused_ungroup { return batch.size }
    fail refusal
  }

  batch.size + outcome.changes.size
}

// Groups at the top, each followed by its ten leaves, and edges between random nodes.
data Plan { group_count: Size, edge_count: Size, id_size: Size, is_open: Bool }

fn Plan.node_count(self) -> Size { 11 * @group_count }

fn Plan.id(self, position: Int) -> Text { position.zero_pad(@id_size) }

fn Plan.folding(self) -> Str {
  if @is_open { "all open" } else { "all closed" }
}

fn Plan.graph(self) -> Graph<Text> {
  nodes = List.filled_by(@node_count(), n => if n % 11 == 0 {
    Node<Text> { id: @id(n), kind: if @is_open { :open } else { :closed } }
  } else {
    Node<Text> { id: @id(n), parent: @id(n - n % 11) }
  })

  var rng = random.new(1)
  edges = List.filled_by(@edge_count, _ => Edge<Text> {
    from: nodes[rng.below(nodes.size)].id,
    to: nodes[rng.below(nodes.size)].id,
  })

  Graph.new(nodes, edges)
}

fn edit_a_copy(graph: Graph<Text>, batch: [Edit<Text>]) {
  var edited = copy graph
  edited.apply(batch)
}

// The largest limit that's found to be too small, which is within 2% of the peak.
fn room_for<E: Copy>(work: concurrent fn() fails E) -> Int {
  var too_small = 0, enough = 1_024 * megabyte
  while enough - too_small > enough / 50 {
    limit = (too_small + enough) / 2
    if fits(limit, work) { enough = limit } else { too_small = limit }
  }

  too_small
}
