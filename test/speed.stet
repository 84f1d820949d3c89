// Checks that a small call doesn't get slower as more is hidden in the groups around it. Times are
// only compared with each other, so a slow machine passes too.

import foldgraph { Edge, Graph, Node }
import random
import ./support/verdicts { Verdicts }

const few_hidden = 100
const many_hidden = 100_000

// A call that looked at all that's hidden would be about a hundred times slower.
const max_slowdown = 10

const left = -1
const right = -2
const leaf = -3
const box = -4
const boxed = -5

// How the hidden nodes are joined.
type Wiring = no_loops | one_ring | inner_rings | at_random

type Call = move_a_leaf | move_to_the_top | move_a_group | open_and_close | look_up | judge_a_loop

fn main() -> u8 {
  var verdicts = Verdicts.new()
  for wiring in Wiring.all {
    var small = two_groups(few_hidden, wiring), large = two_groups(many_hidden, wiring)
    for call in Call.all {
      usual = best_time(edit small, call)
      time = best_time(edit large, call)
      verdicts.add(
        "{call}, {wiring}: {usual}, and with more hidden {time}",
        time <= usual * max_slowdown,
      )
    }
  }

  verdicts.exit_code()
}

// Two closed groups, which hide the even and the odd ids, and a small one beside them.
fn two_groups(hidden_count: Size, wiring: Wiring) -> Graph<Int> {
  var nodes = List.filled_by(hidden_count, id => Node<Int> {
    id,
    parent: if id % 2 == 0 { left } else { right },
  })

  nodes.extend([
    Node { id: left, kind: :closed },
    Node { id: right, kind: :closed },
    Node { id: leaf, parent: left },
    Node { id: box, kind: :closed },
    Node { id: boxed, parent: box },
  ])

  var rng = random.new(1)
  var edges = List.filled_by(2 * hidden_count, at => {
    id = at % hidden_count
    to = match wiring {
      :no_loops => if id + 1 < hidden_count { id + 1 } else { left }
      :one_ring => (id + 1) % hidden_count
      :inner_rings => if at < hidden_count { id ^ 2 } else { id | 1 }
      :at_random => rng.below(hidden_count)
    }

    Edge<Int> { from: id, to }
  })

  for id in [leaf, boxed] {
    edges.extend([Edge { from: id, to: 1 }, Edge { from: 0, to: id }])
  }

  Graph.new(nodes, edges)
}

// The best of many short tries, since other programs may take the processor during some.
fn best_time(edit graph: Graph<Int>, call: Call) -> Duration {
  var best = forever
  for _ in 0..20 {
    start = Clock.monotonic()
    for _ in 0..100 { make(edit graph, call) }
    best = min(best, Clock.monotonic() - start)
  }

  // The clock can't measure anything shorter.
  max(best, 1us)
}

// Each of these leaves the graph as it was.
fn make(edit graph: Graph<Int>, call: Call) {
  match call {
    :move_a_leaf => _ = (graph.move(leaf, right), graph.move(leaf, left))
    :move_to_the_top => _ = (graph.move(leaf, none), graph.move(leaf, left))
    :move_a_group => _ = (graph.move(box, left), graph.move(box, none))
    :open_and_close => _ = (graph.open(box), graph.close(box))
    :look_up =>
      _ = (graph.trace(box, right), graph.trace_inside(box), graph.shown_as(leaf), graph.node(leaf))
    :judge_a_loop => _ = graph.judge_loop([left, right])
  }
}
