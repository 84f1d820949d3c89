// Lemmas that tie what a Draft stores to the nodes and edges that it stands for.

part of foldgraph

proof fn Draft.is_removed_with_its_group(self, node: Size, group: Size) {
  require node < @ids.list.size, group < @ids.list.size
  decreases @grouping.forest.rank(node)
  claim if @grouping.forest.is_within(node, group) { @is_removed[node] == @is_removed[group] }

  if @grouping.forest.parents[node] is some(parent) { @is_removed_with_its_group(parent, group) }
}

spec fn Draft.stored_node(self, node: Size) -> Node<Id> {
  Node {
    id: @ids.list[node],
    parent: if @grouping.forest.parents[node] is some(group) { @ids.list[group] } else { none },
    kind: @kinds[node],
  }
}

spec fn Draft.nodes(self) -> [Node<Id>] { unmarked(@is_removed).map(node => @stored_node(node)) }

spec fn Draft.stored_edge(self, at: Int) -> Edge<Id>? {
  some(some(ends)) = @edges.get(at) else return none
  if @is_removed[ends.from] or @is_removed[ends.to] { return none }
  Edge { from: @ids.list[ends.from], to: @ids.list[ends.to] }
}

spec fn Draft.edge_numbered(self, number: Int) -> Edge<Id>? {
  @stored_edge(try @edge_numbers.find_where(each => each == number))
}

spec fn Draft.contents(self) -> Contents<Id> {
  Contents {
    nodes: @nodes(),
    edges: range_list(0, @next_edge_number).map(number => @edge_numbered(number)),
  }
}

// Looking an id up in the list of nodes finds what's stored for it.
proof fn Draft.id_is_found(self, id: Id) {
  claim if @nodes().find_where(node => node.id == id) is some(at) {
    @ids.positions.get(id) is some(position) and @nodes()[at] == @stored_node(position)
  } else {
    not @ids.positions.has(id)
  }

  claim @contents().kind_of(id)
    == if @ids.positions.get(id) is some(position) { @kinds[position] } else { none }

  if @ids.positions.get(id) is some(position) and unmarked(@is_removed).find(position) is some(at) {
    prove @nodes()[at].id == id
  }
}

proof fn Draft.walks_match(self, node: Size, steps: Int) {
  require node < @ids.list.size, not @is_removed[node]
  decreases steps
  claim if above(@grouping.forest.parents, node, steps) is some(group) {
    group < @ids.list.size
      and not @is_removed[group]
      and group_above(@nodes(), @ids.list[node], steps) == @ids.list[group]
  } else {
    group_above(@nodes(), @ids.list[node], steps) is none
  }

  if steps > 0 {
    @walks_match(node, steps - 1)
    if above(@grouping.forest.parents, node, steps - 1) is some(below) {
      @id_is_found(@ids.list[below])
    }
  }
}

proof fn Draft.within_matches(self, node: Size, group: Size) {
  require node < @ids.list.size,
    not @is_removed[node],
    group < @ids.list.size,
    not @is_removed[group]
  claim @contents().is_within(@ids.list[node], @ids.list[group])
    == @grouping.forest.is_within(node, group)

  if @grouping.forest.is_within(node, group) {
    steps = paths.Steps { count: @grouping.forest.steps_between(node, group) }
    walk_reaches_group(@grouping.forest, node, group)
    @walks_match(node, steps.count)
  } else {
    prove every steps: paths.Steps {
      group_above(@nodes(), @ids.list[node], steps.count) != @ids.list[group]
    } by {
      walk_stays_within(@grouping.forest, node, steps.count)
    }
  }
}

// Whether this is an earlier draft, without a node and all that's within it.
spec fn Draft.is_without(self, before: Draft<Id>, group: Size) -> Bool {
  @ids.list == before.ids.list
    and @kinds == before.kinds
    and @edges == before.edges
    and @edge_numbers == before.edge_numbers
    and @next_edge_number == before.next_edge_number
    and group < @ids.list.size
    and not before.is_removed[group]
    and @grouping.forest.parents == before.grouping.forest.parents.with_item_at(group, none)
    and every node, is_removed in @is_removed {
      is_removed == (before.is_removed[node] or before.grouping.forest.is_within(node, group))
    }
}

proof fn Draft.first_nodes_are_filtered(self, before: Draft<Id>, group: Size, count: Size) {
  require @is_without(before, group), count <= @ids.list.size
  decreases count
  claim unmarked(@is_removed[..count]).map(node => @stored_node(node))
    == unmarked(before.is_removed[..count])
      .map(node => before.stored_node(node))
      .filter(node => not before.contents().is_within(node.id, @ids.list[group]))

  if count > 0 {
    @first_nodes_are_filtered(before, group, count - 1)
    if not before.is_removed[count - 1] { before.within_matches(count - 1, group) }
  }
}

proof fn Draft.node_is_removed(self, before: Draft<Id>, group: Size) {
  require @is_without(before, group)
  claim @contents() == before.contents().after(:remove_node(@ids.list[group]))

  @first_nodes_are_filtered(before, group, @ids.list.size)
  prove @contents().nodes == before.contents().after(:remove_node(@ids.list[group])).nodes
  prove every number in 0..@next_edge_number {
    @edge_numbered(number) == before.contents().after(:remove_node(@ids.list[group])).edges[number]
  } by {
    if @edge_numbers.find_where(each => each == number) is some(at)
        and @edges[at] is some(ends)
        and not before.is_removed[ends.from]
        and not before.is_removed[ends.to] {
      before.within_matches(ends.from, group)
      before.within_matches(ends.to, group)
    }
  }
}

// Whether the edge at a position is still there, and starts or ends at a node.
spec fn Draft.is_edge_at(self, at: Int, node: Size) -> Bool {
  @edges.get(at) is some(some(ends))
    and @stored_edge(at) is not none
    and (ends.from == node or ends.to == node)
}

spec fn Draft.is_an_end(self, node: Size) -> Bool {
  any at in 0..@edges.size { @is_edge_at(at, node) }
}

// Whether these are the numbers of just those edges, rising.
spec fn Draft.are_edges_at(self, numbers: [Size], node: Size) -> Bool {
  is_rising(numbers) and every number: Size {
    numbers.has(number) == any at, own in @edge_numbers { own == number and @is_edge_at(at, node) }
  }
}

proof fn Draft.own_edges_are_found(self, numbers: [Size], node: Size) {
  require node < @ids.list.size, not @is_removed[node], @are_edges_at(numbers, node)
  claim @contents().edges_at(@ids.list[node]) == numbers.map(number => Int(number))
  claim numbers.is_empty() == not @is_an_end(node)

  prove every at, number in @edge_numbers { @contents().edges[number] == @stored_edge(at) }
  prove every number: Size {
    numbers.has(number) == @contents().is_edge_at(number, @ids.list[node])
  }

  prove if numbers.first() is some(number) { numbers.has(number) }

  same_members_sorted(
    @contents().edges_at(@ids.list[node]),
    numbers.map(number => Int(number)),
    (a, b) => a < b,
  )
}

// Whether this is an earlier draft, without a group that had no edges of its own.
spec fn Draft.is_ungrouped(self, before: Draft<Id>, group: Size) -> Bool {
  @ids.list == before.ids.list
    and @kinds == before.kinds
    and @edges == before.edges
    and @edge_numbers == before.edge_numbers
    and @next_edge_number == before.next_edge_number
    and group < @ids.list.size
    and not before.is_removed[group]
    and not before.is_an_end(group)
    and @grouping.forest.parents == ungrouped(before.grouping.forest.parents, group)
    and @is_removed == before.is_removed.with_item_at(group, true)
}

proof fn Draft.first_nodes_are_ungrouped(self, before: Draft<Id>, group: Size, count: Size) {
  require @is_ungrouped(before, group), count <= @ids.list.size
  decreases count
  claim unmarked(@is_removed[..count]).map(node => @stored_node(node))
    == unmarked(before.is_removed[..count])
      .map(node => before.stored_node(node))
      .filter(node => node.id != @ids.list[group])
      .map(node => if node.parent == @ids.list[group] {
        Node { ..node, parent: before.stored_node(group).parent }
      } else {
        node
      })

  if count > 0 { @first_nodes_are_ungrouped(before, group, count - 1) }
}

proof fn Draft.group_is_dropped(self, before: Draft<Id>, group: Size) {
  require @is_ungrouped(before, group)
  claim @contents() == before.contents().after(:ungroup(@ids.list[group]))

  before.id_is_found(@ids.list[group])
  @first_nodes_are_ungrouped(before, group, @ids.list.size)
  prove @contents().nodes == before.contents().after(:ungroup(@ids.list[group])).nodes
  prove every number: Int { @edge_numbered(number) == before.edge_numbered(number) }
}

// Whether these are the positions of just the edges that are left, in order.
spec fn Draft.are_kept(self, kept: [Size]) -> Bool {
  is_rising(kept) and every at: Size { kept.has(at) == (@stored_edge(at) is not none) }
}

// What's left is valid input for a new graph.
proof fn Draft.has_no_problem(self, edges: [Edge<Id>], problem: Problem<Id>) {
  require every edge in edges {
    @ids.positions.has(edge.from) and @ids.positions.has(edge.to)
  }

  claim not has_problem(@nodes(), edges, problem)

  match problem {
    :duplicate(_) => {}
    :unknown(id) | :not_a_group(id) => @id_is_found(id)
    :inside_itself(id) => prove every steps in 1..@nodes().size + 1 {
      group_above(@nodes(), id, steps) != id
    } by {
      @id_is_found(id)
      if @ids.positions.get(id) is some(node) {
        @walks_match(node, steps)
        ranks_fall_with_each_step(@grouping.forest, node, steps)
      } else {
        stranger_has_no_group(@nodes(), id, steps)
      }
    }
  }
}

proof fn Draft.edges_are_kept(self, graph: Graph<Id>, kept: [Size]) {
  require @are_kept(kept), graph.edge_numbers.size == kept.size
  require every i, at in kept {
    at < @edge_numbers.size
      and graph.edge_numbers[i] == @edge_numbers[at]
      and graph.real_edges()[i] == @stored_edge(at)
  }

  claim every number: Int { graph.edge_numbered(number) == @edge_numbered(number) }
}

// Whether an edit could be done to an earlier draft, and this is what it gives.
spec fn Draft.has_done(self, before: Draft<Id>, step: Edit<Id>) -> Bool {
  before.contents().problem_with(step) is none and @contents() == before.contents().after(step)
}

// Whether the edges have these numbers, and then each number from `next` on that has been used.
spec fn Draft.numbers_on_from(self, numbers: [Size], next: Size) -> Bool {
  numbers.is_prefix_of(@edge_numbers)
    and @next_edge_number == next + @edge_numbers.size - numbers.size
    and every at in numbers.size..@edge_numbers.size {
      @edge_numbers[at] == next + at - numbers.size
    }
}

proof fn Draft.has_the_unremoved_numbers(self, graph: Graph<Id>) {
  require @numbers_on_from(graph.edge_numbers, graph.next_edge_number)
  claim every number: Size {
    @edge_numbers.has(number)
      == (number < @next_edge_number and graph.contents().edges.get(number) is not some(none))
  }

  prove every number in graph.next_edge_number..@next_edge_number {
    @edge_numbers[graph.edge_numbers.size + number - graph.next_edge_number] == number
  }
}
