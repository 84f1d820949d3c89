// Checks that a small call doesn't get slower as more is hidden in the groups around it. Times are
// only compared with each other, so a slow machine passes too.

import foldgraph { Edge, Graph, Node }

const few_hidden = 100
const many_hidden = 100_000

// A call that looked at all that's hidden would be about a hundred times slower.
const max_slowdown = 10

const left = -1
const right = -2
const leaf = -3

fn main() -> u8 {
  var small = two_groups(few_hidden), large = two_groups(many_hidden)
  usual = best_time(edit small)
  time = best_time(edit large)
  Console.print("moving a leaf: {usual}, and with more hidden {time}")
  if time <= usual * max_slowdown { 0 } else { 1 }
}

// Two closed groups, which hide the even and the odd ids.
fn two_groups(hidden_count: Size) -> Graph<Int> {
  var nodes = List.filled_by(hidden_count, id => Node<Int> {
    id,
    parent: if id % 2 == 0 { left } else { right },
  })

  nodes.extend([
    Node { id: left, kind: :closed },
    Node { id: right, kind: :closed },
    Node { id: leaf, parent: left },
  ])

  var edges =
    List.filled_by(hidden_count, id => Edge<Int> { from: id, to: (id + 1) % hidden_count })
  edges.extend([Edge { from: leaf, to: 1 }, Edge { from: 0, to: leaf }])
  Graph.new(nodes, edges)
}

// The best of many short tries, since other programs may take the processor during some.
fn best_time(edit graph: Graph<Int>) -> Duration {
  var best = forever
  for _ in 0..20 {
    start = Clock.monotonic()
    for _ in 0..20 {
      graph.move(leaf, right)
      graph.move(leaf, left)
    }

    best = min(best, Clock.monotonic() - start)
  }

  best
}
