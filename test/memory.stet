// Checks that a graph's memory depends on its size, and not on how many actions it has been
// through.

import foldgraph { Edge, Edit, Graph, Node }
import random
import ./support/limits { fits }
import ./support/verdicts { Verdicts }

// The largest graph here needs about two thirds of this.
const memory_limit = 8 << 20

const stop_count = 400
const crowd_size = 2_000

// How a crowd of leaves gets from each of many groups, its stops, to the next.
type Travel = in_a_group | one_by_one | by_opening | by_closing

fn main() -> u8 {
  var verdicts = Verdicts.new()
  verdicts.add(
    "a large group passes through many closed ones",
    fits(memory_limit, () => pass_a_group_along()),
  )
  for travel in Travel.all {
    for seed in 0..3 {
      verdicts.add(
        "a crowd travels {travel}, with seed {seed}",
        fits(memory_limit, () => wander(travel, seed)),
      )
    }
  }

  verdicts.add(
    "batches keep replacing all that a graph holds",
    fits(memory_limit, () => replace_everything()),
  )
  verdicts.add(
    "many graphs grow large, and shrink again",
    fits(memory_limit, () => grow_and_shrink()),
  )
  verdicts.exit_code()
}

fn pass_a_group_along() {
  var nodes = List.filled_by(stop_count, id => Node<Int> { id, kind: :closed })
  nodes.extend([Node { id: -1, kind: :closed }, Node { id: -2, parent: -1 }])
  edges = List.filled_by(stop_count, id => Edge<Int> { from: id, to: id })
    + List.filled(5_000, Edge<Int> { from: -2, to: -2 })

  var graph = Graph.new(nodes, edges)
  for stop in 0..stop_count { graph.move(-1, stop) }
}

// The stops have the first ids, and the crowd has the next. Stops are side by side for moves, and
// otherwise each is inside the one before.
fn wander(travel: Travel, seed: Int) {
  bus = -1
  outsider = -2
  is_nested = travel is :by_opening | :by_closing
  var nodes = List.filled_by(stop_count, id => Node<Int> {
    id,
    parent: if is_nested and id > 0 { id - 1 } else { none },
    kind: if travel is :by_closing { :open } else { :closed },
  })

  crowd = List.filled_by(crowd_size, n => stop_count + n)
  nodes.extend([
    Node { id: bus, parent: stop_count - 1, kind: :open },
    Node { id: outsider, kind: :closed },
  ])
  for id in crowd {
    nodes.extend([Node { id, parent: bus }, Node { id: -id, parent: outsider }])
  }

  // Each stop has edges of its own, so that its bundles outlast the crowd's visit.
  var rng = random.new(seed), edges = List<Edge<Int>>()
  for stop in 0..stop_count {
    for (from, to) in [(stop, stop), (stop, outsider), (outsider, stop)] {
      if rng.chance(0.8) { edges.push(Edge { from, to }) }
    }
  }

  for id in crowd {
    for (from, to) in [(id, crowd[rng.below(crowd_size)]), (id, -id), (-id, id)] {
      if rng.chance(0.8) { edges.push(Edge { from, to }) }
    }
  }

  // Moving one by one takes many more actions, and is here for the groups' lists of members.
  var graph = Graph.new(nodes, if travel is :one_by_one { [] } else { edges })
  for stop in 0..stop_count {
    match travel {
      :in_a_group => graph.move(bus, stop)
      :one_by_one => for id in crowd { graph.move(id, stop) }
      :by_opening => graph.open(stop)
      :by_closing => graph.close(stop_count - 1 - stop)
    }
  }
}

// Adds a closed group with a ring of leaves in it, which have the ids after its own.
fn ring_in(group: Int) -> List<Edit<Int>> {
  var batch: List<Edit<Int>> = [:add_node(Node { id: group, kind: :closed })]
  for n in 1..=crowd_size { batch.push(:add_node(Node { id: group + n, parent: group })) }
  for n in 1..=crowd_size {
    batch.push(:add_edge(Edge { from: group + n, to: group + n % crowd_size + 1 }))
  }

  batch
}

// No id is used twice.
fn replace_everything() {
  stride = crowd_size + 1
  var graph = Graph<Int>.new([], [])
  graph.apply(ring_in(0))
  for turn in 1..1_000 {
    graph.apply(ring_in(turn * stride) + [:remove_node((turn - 1) * stride)])
  }
}

// If each kept even a few bytes for each node or edge that it once had, they wouldn't all fit.
fn grow_and_shrink() {
  var graphs = List.filled(1_000, Graph<Int>.new([Node { id: -1 }], [Edge { from: -1, to: -1 }]))
  for edit graph in graphs {
    graph.apply(ring_in(0))
    graph.apply([:remove_node(0)])
  }
}
