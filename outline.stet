// A graph is put together in two steps: its nodes are checked and given positions, and then it gets
// its edges in terms of those. So no way of making one has to copy an id for each edge.

part of foldgraph

// A graph's nodes, before it has edges.
type Outline<Id: Key + Copy + Owned> { ids: List<Id>, positions: Map<Id, Size>, folding: Folding }
  claim @ids.size == @folding.kinds.size
  claim every position, id in @ids { @positions.get(id) == position }
  claim every id, position in @positions { position < @ids.size and @ids[position] == id }
  claim every parent in @folding.forest.parents {
    parent is not some(group) or @folding.kinds[group] is not :leaf
  }

fn Outline.of(nodes: [Node<Id>]) -> Outline<Id> fails Problem<Id> {
  claim never panics
  claim terminates
  claim if succeeds { result.nodes() == nodes }
  claim if fails problem { has_problem(nodes, [], problem) }
  claim if succeeds {
    every problem: Problem<Id> { not has_problem(nodes, [], problem) }
  }

  var positions = Map<Id, Size>()
  for position, node in nodes {
    invariant every earlier in 0..position { positions.get(nodes[earlier].id) == earlier }
    invariant every id, earlier in positions { earlier < position and nodes[earlier].id == id }

    if positions.put(node.id, position) is not none { fail :duplicate(node.id) }
  }

  kinds = nodes.map(node => node.kind)
  parents = nodes.map(node => parent_position(positions, kinds, node.parent))
  spec given = parents
  prove locates_the_parents(nodes, given)
  grouping = Forest.new(parents) catch e {
    proof circles_match(nodes, given, e.group)
    fail :inside_itself(nodes[e.group].id)
  }

  proof has_no_circle(nodes, grouping)
  Outline { ids: nodes.map(node => node.id), positions, folding: Folding.new(grouping, kinds) }
}

fn Outline.ends_of(self, edge: Edge<Id>) -> Ends fails Problem<Id> {
  Ends { from: position_of(@positions, edge.from), to: position_of(@positions, edge.to) }
}

fn Outline.with_edges(
  take self,
  take edges: List<Ends>,
  take edge_numbers: List<Size>,
  next_edge_number: Size,
) -> Graph<Id> {
  proved require every ends in edges { ends.from < @ids.size and ends.to < @ids.size }
  proved require edge_numbers.size == edges.size
  proved require are_good_numbers(edge_numbers, next_edge_number)
  claim result.nodes() == (old self).nodes() and result.ids == old @ids
  claim result.lifting.edges == old edges
  claim result.edge_numbers == old edge_numbers and result.next_edge_number == next_edge_number
  claim never panics
  claim terminates

  Outline { ids, positions, folding } = take self
  lifted = Lifting.new(folding, edges)
  Graph {
    ids,
    positions,
    edge_numbers,
    next_edge_number,
    reporter: Reporter.new(lifted),
    lifting: lifted,
  }
}

fn check_edge_numbers(numbers: [Size], next: Size) fails NumberProblem {
  claim succeeds == are_good_numbers(numbers, next)
  claim if fails problem { is_first_bad_number(numbers, next, problem) }
  claim never panics

  for at, number in numbers {
    if at > 0 and number <= numbers[at - 1] { fail :not_rising(number) }
    if number >= next { fail :too_high(number) }
  }
}

spec fn Outline.nodes(self) -> [Node<Id>] {
  range_list(0, @ids.size).map(node => Node {
    id: @ids[node],
    parent: if @folding.forest.parents[node] is some(group) { @ids[group] } else { none },
    kind: @folding.kinds[node],
  })
}

fn position_of<Id: Key + Copy + Owned>(positions: Map<Id, Size>, id: read Id) -> Size
    fails Problem<Id> {
  positions.get(id) else fail :unknown(id)
}

fn group_position<Id: Key + Copy + Owned>(
  positions: Map<Id, Size>,
  kinds: [Kind],
  id: read Id,
) -> Size fails Problem<Id> {
  proved require every _, position in positions { position < kinds.size }
  claim never panics

  position = position_of(positions, id)
  if kinds[position] is :leaf { fail :not_a_group(id) }
  position
}

fn parent_position<Id: Key + Copy + Owned>(
  positions: Map<Id, Size>,
  kinds: [Kind],
  parent: Id?,
) -> Size? fails Problem<Id> {
  proved require every _, position in positions { position < kinds.size }

  group_position(positions, kinds, try parent)
}
