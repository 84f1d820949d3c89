// Checks that a batch pays for the size of the graph once, and not for each edit. Times are only
// compared with each other, so a slow machine passes too.

import foldgraph { Edge, Edit, Graph, Node }
import random
import ./support/tree { Tree }
import ./support/verdicts { Verdicts }

const node_count = 100_000
const edge_count = 500_000
const edit_count = 10_000

// How much longer the edits may take than just one. A walk up the chain for each takes nine times.
const max_slowdown = 3

table Shape | fan_out: Size {
  bushy     | 10
  one_chain | 1
  one_group | 100_000
}

type Work =
  | add_nodes
  | remove_nodes
  | replace_a_node
  | add_edges
  | remove_edges
  | open_and_close
  | move_a_leaf
  | move_groups
  | ungroup

fn main() -> u8 {
  var verdicts = Verdicts.new()
  for shape in Shape.all {
    tree = Tree { node_count, fan_out: shape.fan_out }
    graph = graph_of(tree)
    usual = time_of(graph, [:close(0)])
    for work in Work.all {
      batch = batch_of(work, tree)

      // Other programs may take the processor during a try.
      var time = forever
      for _ in 0..3 {
        if time > usual * max_slowdown { time = time_of(graph, batch) }
      }

      verdicts.add("{work}, {shape}: {time}, and one edit {usual}", time <= usual * max_slowdown)
    }
  }

  verdicts.exit_code()
}

// A fifth of the edges start at the last node.
fn graph_of(tree: Tree) -> Graph<Int> {
  var rng = random.new(1)
  edges = List.filled_by(edge_count, at => Edge<Int> {
    from: if at % 5 == 0 { node_count - 1 } else { rng.below(node_count) },
    to: rng.below(node_count),
  })

  Graph.new(tree.nodes(), edges)
}

fn batch_of(work: Work, tree: Tree) -> List<Edit<Int>> {
  var rng = random.new(2)
  last = node_count - 1
  last_group = tree.group_count() - 1
  List.filled_by(edit_count, n => match work {
    :add_nodes => :add_node(Node { id: node_count + n, parent: last_group })
    :remove_nodes => :remove_node(last - n)
    :replace_a_node => if n % 2 == 0 {
      :remove_node(last)
    } else {
      :add_node(Node { id: last, parent: last_group })
    }
    :add_edges => :add_edge(Edge { from: last, to: n })
    :remove_edges => :remove_edge(5 * n)
    :open_and_close => if n % 2 == 0 { :open(0) } else { :close(0) }
    :move_a_leaf => :move(last, rng.below(last_group + 1))

    // Each of these takes up to half of the chain along, and leaves it as deep as it was.
    :move_groups => {
      node = last - n / 2 * 10
      :move(node, if n % 2 == 0 { 0 } else { tree.parent_of(node) })
    }

    // Each new group has had an edge of its own, and its one member may hold most of the graph.
    :ungroup => {
      (turn, group) = (n / 5, node_count)
      member = 1 + turn * 50
      match n % 5 {
        0 => :add_node(Node { id: group, parent: tree.parent_of(member), kind: :open })
        1 => :move(member, group)
        2 => :add_edge(Edge { from: group, to: last })
        3 => :remove_edge(edge_count + turn)
        else => :ungroup(group)
      }
    }
  })
}

fn time_of(graph: Graph<Int>, batch: [Edit<Int>]) -> Duration {
  var edited = copy graph
  start = Clock.monotonic()
  edited.apply(batch)
  Clock.monotonic() - start
}
