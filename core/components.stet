// Finds strongly connected components, by Gabow's path-based search. std's `graph` has such a
// search too, but claims nothing of its answer, and the proofs about loops rest on that answer.

import ./lifting { Ends }
import ./paths {
  edge_reaches, is_packing, packing_keeps_paths, reaches, reaches_by_way_of, reaches_itself,
  share_a_trip, spreads,
}
import ./successors { Successors }

// For each edge, the strongly connected component that has both its ends, if it's on a loop.
pub fn components_of(node_count: Size, edges: [Ends]) -> List<Size?> {
  proved require node_count <= 1 << 48
  proved require every edge in edges { edge.from < node_count and edge.to < node_count }
  claim are_components(result, edges)
  claim never panics
  claim terminates

  labels = labels_of(node_count, edges)
  components =
    edges.map(ends => if labels[ends.from] == labels[ends.to] { labels[ends.from] } else { none })
  prove every i, a in edges {
    every j, b in edges {
      (components[i] is not none and components[i] == components[j]) == share_a_trip(edges, a, b)
    }
  } by {
    edge_reaches(edges, a)
  }

  components
}

// The same, in a time that depends only on the edges. If most nodes have none, the ends are
// packed into the first positions.
pub fn sparse_components_of(edges: [Ends]) -> List<Size?> {
  claim are_components(result, edges)
  claim never panics
  claim terminates

  var highest: Size = 0
  for edge in edges { highest = max(highest, max(edge.from, edge.to)) }
  if highest < min(4 * edges.size, 1 << 48) { return components_of(highest + 1, edges) }

  var seen = Map<Size, ()>(), packed = List<Ends>()
  for at, edge in edges {
    invariant is_packing(packed, edges[..at], seen.entry_list().map(entry => entry.key))

    from = seen.position_or_insert(edge.from, ())
    to = seen.position_or_insert(edge.to, ())
    packed.push(Ends { from, to })
  }

  spec nodes = seen.entry_list().map(entry => entry.key)
  prove every a in 0..nodes.size {
    every b in 0..nodes.size { reaches(packed, a, b) == reaches(edges, nodes[a], nodes[b]) }
  } by {
    packing_keeps_paths(packed, edges, nodes, a, b)
  }

  components_of(seen.size, packed)
}

// Two edges have the same component just if a round trip can take in both.
pub spec fn are_components(components: [Size?], edges: [Ends]) -> Bool {
  components.size == edges.size and every i, a in edges {
    every j, b in edges {
      (components[i] is not none and components[i] == components[j]) == share_a_trip(edges, a, b)
    }
  }
}

// Labels each node's component, so that no path leads to a higher label.
fn labels_of(node_count: Size, edges: [Ends]) -> List<Size> {
  proved require node_count <= 1 << 48
  proved require every edge in edges { edge.from < node_count and edge.to < node_count }
  claim result.size == node_count
  claim every a in 0..node_count {
    every b in 0..node_count {
      (if result[a] == result[b] { reaches(edges, a, b) })
        and if reaches(edges, a, b) { result[b] <= result[a] }
    }
  }

  claim never panics
  claim terminates

  var search = Search.new(node_count, edges)
  while search.pending.size > 0 or search.runs.size > 0 {
    decreases (search.unseen_count(), search.pending.size + search.runs.size)

    if search.runs.last()?.base == search.pending.size {
      search.close_run()
      continue
    }

    match search.visits[search.pending[search.pending.size - 1]] {
      :unseen => search.enter()
      :open(at) => search.join_runs(at)
      :done(_) => search.skip()
    }
  }

  labels = search.visits.map(visit => if visit is :done(label) { label } else { never })
  prove every a in 0..node_count {
    every b in 0..node_count {
      if reaches(edges, a, b) { labels[b] <= labels[a] }
    }
  } by {
    highest = labels[a]
    spreads(edges, node => labels.get(node) is some(label) and label <= highest, a, b)
  }

  labels
}

// An open node has its position on the stack, and one that's done has its component's label.
type Visit = unseen | open(Size) | done(Size)

// A stretch of the stack, from `start` to the next run, whose nodes all reach each other. The
// pending nodes from `base` on were found from it, or from later runs.
type Run { start: Size, base: Size }

type Search {
  successors: Successors,
  visits: List<Visit>,
  stack: List<Size>,
  runs: List<Run>,
  pending: List<Size>,
  label_count: Size,
}
  claim @successors.node_count == @visits.size
  claim every node in @pending { node < @visits.size }
  claim every at, node in @stack { node < @visits.size and @visits[node] == :open(at) }
  claim every node, visit in @visits {
    match visit {
      :unseen => @pending.has(node)
      :open(at) => at < @stack.size and @stack[at] == node
      :done(label) => label < @label_count
    }
  }
  claim @label_count <= @visits.count(visit => visit is :done(_))
  claim if @runs.size == 0 { @stack.size == 0 } else { @runs[0].start == 0 }
  claim every run in @runs { run.start < @stack.size and run.base <= @pending.size }
  claim every j in 0..@runs.size {
    every i in 0..j {
      @runs[i].start < @runs[j].start and @runs[i].base <= @runs[j].base
    }
  }
  // A run's first node reaches all that was found after it,
  claim every run in @runs {
    (every at in run.start..@stack.size {
      reaches(@successors.edges, @stack[run.start], @stack[at])
    })
      and every at in run.base..@pending.size {
        reaches(@successors.edges, @stack[run.start], @pending[at])
      }
  }
  // and is reached by each node in that run or an earlier one.
  claim every i, run in @runs {
    every at, node in @stack {
      if i + 1 == @runs.size or at < @runs[i + 1].start {
        reaches(@successors.edges, node, @stack[run.start])
      }
    }
  }
  // An edge that leads back out of a run is still pending.
  claim every run in @runs {
    every edge in @successors.edges {
      if @visits[edge.from] is :open(from) and from >= run.start {
        @visits[edge.to] is :done(_)
          or (@visits[edge.to] is :open(to) and to >= run.start)
          or any at in run.base..@pending.size { @pending[at] == edge.to }
      }
    }
  }
  // The labels so far are right.
  claim every edge in @successors.edges {
    if @visits[edge.from] is :done(label) { @visits[edge.to] is :done(next) and next <= label }
  }
  claim every a, visit in @visits {
    every b, other in @visits {
      if visit is :done(_) and visit == other { reaches(@successors.edges, a, b) }
    }
  }
  claim every method {
    @successors.edges == old @successors.edges and @visits.size == old @visits.size
  }

spec fn Search.unseen_count(self) -> Int { @visits.count(visit => visit is :unseen) }

// Whether the last pending node is next, since the last run isn't ready to close.
spec fn Search.is_next(self, visit: Visit) -> Bool {
  @pending.size > 0
    and (@runs.size == 0 or @runs[@runs.size - 1].base < @pending.size)
    and @visits[@pending[@pending.size - 1]] == visit
}

fn Search.new(node_count: Size, edges: [Ends]) -> Search {
  proved require node_count <= 1 << 48
  proved require every edge in edges { edge.from < node_count and edge.to < node_count }
  claim result.successors.edges == edges and result.visits.size == node_count
  claim never panics

  Search {
    successors: Successors.new(node_count, edges),
    visits: List.filled(node_count, Visit.unseen),
    stack: [],
    runs: [],
    pending: List.filled_by(node_count, node => node),
    label_count: 0,
  }
}

// The next node is new, and starts a run of its own.
fn Search.enter(edit self) {
  proved require @is_next(:unseen)
  claim @unseen_count() < (old self).unseen_count()
  claim never panics

  spec next = @pending[@pending.size - 1]
  proof reaches_itself(@successors.edges, next)
  prove every node in @stack { reaches(@successors.edges, node, next) } by {
    reaches_by_way_of(@successors.edges, node, @stack[@runs[@runs.size - 1].start], next)
  }

  prove every edge in @successors.edges { reaches(@successors.edges, edge.from, edge.to) } by {
    edge_reaches(@successors.edges, edge)
  }

  prove every run in @runs {
    every edge in @successors.edges {
      if edge.from == next { reaches(@successors.edges, @stack[run.start], edge.to) }
    }
  } by {
    reaches_by_way_of(@successors.edges, @stack[run.start], next, edge.to)
  }

  node = @pending.pop() else never
  @visits[node] = :open(@stack.size)
  @runs.push(Run { start: @stack.size, base: @pending.size })
  @stack.push(node)
  @pending.extend(@successors.of(node))
}

// The next node is on the stack, so its run and all later ones are on a loop, and become one.
fn Search.join_runs(edit self, at: Size) {
  proved require @is_next(:open(at))
  claim @unseen_count() == (old self).unseen_count()
  claim @pending.size < old @pending.size and @runs.size <= old @runs.size
  claim never panics
  claim terminates

  var last = @runs.size - 1
  while @runs[last].start > at {
    decreases last

    last -= 1
  }

  prove every node in @stack { reaches(@successors.edges, node, @stack[@runs[last].start]) } by {
    reaches_by_way_of(@successors.edges, node, @stack[@runs[@runs.size - 1].start], @stack[at])

    // From there, it gets back to the start of the run that it's in.
    reaches_by_way_of(@successors.edges, node, @stack[at], @stack[@runs[last].start])
  }

  @runs.truncate(last + 1)
  _ = @pending.pop()
}

// The next node already has its label.
fn Search.skip(edit self) {
  proved require any label: Size { @is_next(:done(label)) }
  claim @unseen_count() == (old self).unseen_count()
  claim @pending.size < old @pending.size and @runs.size == old @runs.size

  _ = @pending.pop()
}

// Nothing is pending for the last run, so it's a whole component.
fn Search.close_run(edit self) {
  proved require @runs.size > 0 and @runs[@runs.size - 1].base == @pending.size
  claim @unseen_count() == (old self).unseen_count()
  claim @pending.size == old @pending.size and @runs.size < old @runs.size
  claim never panics

  spec first = @runs[@runs.size - 1].start
  prove every i in first..@stack.size {
    every j in first..@stack.size { reaches(@successors.edges, @stack[i], @stack[j]) }
  } by {
    reaches_by_way_of(@successors.edges, @stack[i], @stack[first], @stack[j])
  }

  start = (@runs.pop() else never).start
  for at in start..@stack.size {
    invariant @visits.size == old @visits.size
    invariant every node, visit in old @visits {
      @visits[node]
        == if visit is :open(own) and start <= own < at { Visit.done(@label_count) } else { visit }
    }

    invariant @visits.count(visit => visit is :unseen) == (old self).unseen_count()
    invariant @label_count + at - start <= @visits.count(visit => visit is :done(_))

    @visits[@stack[at]] = :done(@label_count)
  }

  @stack.truncate(start)
  @label_count += 1
}
