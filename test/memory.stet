// Checks that a graph's memory depends on its size, and not on how many actions it has been
// through.

import foldgraph { Edge, Graph, Node }
import tasks

// Several times what the largest graph here needs.
const memory_limit = 8 << 20

const stop_count = 400

fn main() {
  check_memory("a large group passes through many closed ones", () => pass_a_group_along())
}

fn pass_a_group_along() {
  var nodes = List.filled_by(stop_count, id => Node<Int> { id, kind: :closed })
  nodes.extend([Node { id: -1, kind: :closed }, Node { id: -2, parent: -1 }])
  edges = List.filled_by(stop_count, id => Edge<Int> { from: id, to: id })
    + List.filled(5_000, Edge<Int> { from: -2, to: -2 })

  var graph = Graph.new(nodes, edges)
  for stop in 0..stop_count { graph.move(-1, stop) }
}

fn check_memory<E: Copy>(title: Str, session: concurrent fn() fails E) {
  Console.print(title)
  tasks.isolated(limits: tasks.Limits { memory: memory_limit }, () => session())
}
