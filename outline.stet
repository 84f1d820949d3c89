// A graph is put together in two steps: its nodes are checked and numbered, and then it gets its
// edges in terms of those numbers. So no way of making one has to copy an id for each edge.

part of foldgraph

// A graph's nodes, before it has edges.
type Outline<Id: Key + Copy + Owned> { ids: List<Id>, numbers: Map<Id, Size>, folding: Folding }
  claim @ids.size == @folding.kinds.size
  claim every number, id in @ids { @numbers.get(id) == number }
  claim every id, number in @numbers { number < @ids.size and @ids[number] == id }
  claim every parent in @folding.forest.parents {
    parent is not some(group) or @folding.kinds[group] is not :leaf
  }

fn Outline.of(nodes: [Node<Id>]) -> Outline<Id> fails Problem<Id> {
  claim never panics
  claim terminates
  claim if succeeds { result.nodes() == nodes }
  claim if fails problem { has_problem(nodes, [], problem) }
  claim if succeeds {
    every problem: Problem<Id> { not has_problem(nodes, [], problem) }
  }

  var numbers = Map<Id, Size>()
  for number, node in nodes {
    invariant every earlier in 0..number { numbers.get(nodes[earlier].id) == earlier }
    invariant every id, earlier in numbers { earlier < number and nodes[earlier].id == id }

    if numbers.put(node.id, number) is not none { fail :duplicate(node.id) }
  }

  kinds = nodes.map(node => node.kind)
  parents = nodes.map(node => parent_number(numbers, kinds, node.parent))
  spec given = parents
  prove numbers_the_parents(nodes, given)
  grouping = Forest.new(parents) catch e {
    proof circles_match(nodes, given, e.group)
    fail :inside_itself(nodes[e.group].id)
  }

  proof has_no_circle(nodes, grouping)
  Outline { ids: nodes.map(node => node.id), numbers, folding: Folding.new(grouping, kinds) }
}

fn Outline.ends_of(self, edge: Edge<Id>) -> Ends fails Problem<Id> {
  Ends { from: number_of(@numbers, edge.from), to: number_of(@numbers, edge.to) }
}

fn Outline.with_edges(
  take self,
  take edges: List<Ends>,
  take edge_numbers: List<Size>,
  next_edge_number: Size,
) -> Graph<Id> {
  proved require every ends in edges { ends.from < @ids.size and ends.to < @ids.size }
  proved require edge_numbers.size == edges.size
  proved require are_good_numbers(edge_numbers, next_edge_number)
  claim result.nodes() == (old self).nodes() and result.ids == old @ids
  claim result.lifting.edges == old edges
  claim result.edge_numbers == old edge_numbers and result.next_edge_number == next_edge_number
  claim never panics
  claim terminates

  Outline { ids, numbers, folding } = take self
  lifted = Lifting.new(folding, edges)
  Graph {
    ids,
    numbers,
    edge_numbers,
    next_edge_number,
    reporter: Reporter.new(lifted),
    lifting: lifted,
  }
}

fn check_numbers(numbers: [Size], next: Size) fails NumberProblem {
  claim succeeds == are_good_numbers(numbers, next)
  claim if fails problem { is_first_bad_number(numbers, next, problem) }
  claim never panics

  for at, number in numbers {
    if at > 0 and number <= numbers[at - 1] { fail :not_rising(number) }
    if number >= next { fail :too_high(number) }
  }
}

spec fn Outline.nodes(self) -> [Node<Id>] {
  range_list(0, @ids.size).map(node => Node {
    id: @ids[node],
    parent: if @folding.forest.parents[node] is some(group) { @ids[group] } else { none },
    kind: @folding.kinds[node],
  })
}

fn number_of<Id: Key + Copy + Owned>(numbers: Map<Id, Size>, id: read Id) -> Size
    fails Problem<Id> {
  numbers.get(id) else fail :unknown(id)
}

fn group_number<Id: Key + Copy + Owned>(numbers: Map<Id, Size>, kinds: [Kind], id: read Id) -> Size
    fails Problem<Id> {
  proved require every _, number in numbers { number < kinds.size }
  claim never panics

  number = number_of(numbers, id)
  if kinds[number] is :leaf { fail :not_a_group(id) }
  number
}

fn parent_number<Id: Key + Copy + Owned>(
  numbers: Map<Id, Size>,
  kinds: [Kind],
  parent: Id?,
) -> Size? fails Problem<Id> {
  proved require every _, number in numbers { number < kinds.size }

  group_number(numbers, kinds, try parent)
}
