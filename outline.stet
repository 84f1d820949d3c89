// A graph is put together in two steps: its nodes are checked and given positions, and then it gets
// its edges in terms of those. So no way of making one has to copy an id for each edge.

part of foldgraph

// A graph's nodes, before it has edges.
type Outline<Id: Key + Copy + Owned> { ids: IdTable<Id>, folding: Folding }
  claim @ids.fits(@folding)

fn Outline.of(nodes: [Node<Id>]) -> Outline<Id> fails Problem<Id> {
  claim never panics
  claim terminates
  claim if succeeds { result.nodes() == nodes }
  claim if fails problem { has_problem(nodes, [], problem) }
  claim if succeeds {
    every problem: Problem<Id> { not has_problem(nodes, [], problem) }
  }

  ids = IdTable.of(nodes)
  kinds = nodes.map(node => node.kind)
  parents = nodes.map(node => node.parent.map(group => ids.group_position(group, kinds)))
  spec given = parents
  prove locates_the_parents(nodes, given)
  grouping = Forest.new(parents) catch e {
    proof circles_match(nodes, given, e.group)
    fail :inside_itself(nodes[e.group].id)
  }

  proof has_no_circle(nodes, grouping)
  Outline { ids, folding: Folding.new(grouping, kinds) }
}

fn Outline.ends_of(self, edge: Edge<Id>) -> Ends fails Problem<Id> {
  Ends { from: @ids.position_of(edge.from), to: @ids.position_of(edge.to) }
}

fn Outline.with_edges(
  take self,
  take edges: List<Ends>,
  take edge_numbers: List<Size>,
  next_edge_number: Size,
) -> Graph<Id> {
  proved require every ends in edges { ends.from < @ids.list.size and ends.to < @ids.list.size }
  proved require edge_numbers.size == edges.size
  proved require are_good_numbers(edge_numbers, next_edge_number)
  claim result.nodes() == (old self).nodes() and result.ids.list == old @ids.list
  claim result.lifting.edges == old edges
  claim result.edge_numbers == old edge_numbers and result.next_edge_number == next_edge_number
  claim never panics
  claim terminates

  Outline { ids, folding } = take self
  lifted = Lifting.new(folding, edges)
  Graph { ids, edge_numbers, next_edge_number, reporter: Reporter.new(lifted), lifting: lifted }
}

fn check_edge_numbers(numbers: [Size], next: Size) fails NumberProblem {
  claim succeeds == are_good_numbers(numbers, next)
  claim if fails problem { is_first_bad_number(numbers, next, problem) }
  claim never panics

  for at, number in numbers {
    if at > 0 and number <= numbers[at - 1] { fail :not_rising(number) }
    if number >= next { fail :too_high(number) }
  }
}

spec fn Outline.nodes(self) -> [Node<Id>] {
  range_list(0, @ids.list.size).map(node => Node {
    id: @ids.list[node],
    parent: if @folding.forest.parents[node] is some(group) { @ids.list[group] } else { none },
    kind: @folding.kinds[node],
  })
}
