// A batch is worked out on a draft, so that a refused one leaves the graph as it was. A draft has
// no view to keep up, which keeps its edits cheap.

part of foldgraph

// Whatever is removed keeps its position until the batch ends, so that nothing else has to move.
type Draft<Id: Key + Copy + Owned> {
  ids: IdTable<Id>,
  kinds: List<Kind>,
  grouping: LinkCut,
  is_removed: List<Bool>,
  // An edge is none once `remove_edge` has removed it. `ends_at` also knows if it went with a node.
  edges: List<Ends?>,
  edge_numbers: List<Size>,
  next_edge_number: Size,
  edge_index: EdgeIndex,
}
  claim @kinds.size == @ids.list.size
    and @is_removed.size == @ids.list.size
    and @grouping.forest.parents.size == @ids.list.size
  claim every node, id in @ids.list { @is_removed[node] == (@ids.positions.get(id) != node) }
  claim every node, parent in @grouping.forest.parents {
    if parent is some(group) {
      @kinds[group] is not :leaf and @is_removed[group] == @is_removed[node]
    }
  }
  claim every edge in @edges {
    edge is not some(ends) or (ends.from < @ids.list.size and ends.to < @ids.list.size)
  }
  claim @edge_numbers.size == @edges.size and is_rising(@edge_numbers)
  claim every number in @edge_numbers { number < @next_edge_number }
  claim @edge_index.is_right_for(@edges)
  claim every method { @numbers_on_from(old @edge_numbers, old @next_edge_number) }

fn Draft.of(graph: Graph<Id>) -> Draft<Id> {
  claim result.contents() == graph.contents() and result.edge_numbers == graph.edge_numbers
  claim never panics

  draft = Draft {
    ids: graph.ids,
    kinds: graph.lifting.folding.kinds,
    grouping: LinkCut.new(graph.lifting.folding.forest),
    is_removed: List.filled(graph.ids.list.size, false),
    edges: graph.lifting.edges.map(ends => some(ends)),
    edge_numbers: graph.edge_numbers,
    next_edge_number: graph.next_edge_number,
    edge_index: EdgeIndex.of(graph.lifting),
  }

  proof nothing_is_marked(draft.is_removed)
  draft
}

fn Draft.apply(edit self, step: Edit<Id>) fails EditProblem<Id> {
  claim if succeeds { @has_done(old self, step) }
  claim if fails problem {
    (old self).contents().problem_with(step) == problem.obstacle()
  }

  claim never panics except [edge_numbers_ran_out]
  claim terminates

  match step {
    :add_node(node) => @add_node(node)
    :remove_node(id) => @remove_node(id)
    :add_edge(edge) => @add_edge(edge)
    :remove_edge(number) => @remove_edge(number)
    :open(group) => @set_kind(group, :open)
    :close(group) => @set_kind(group, :closed)
    :move(node, into) => @move(node, into)
    :ungroup(group) => @ungroup(group)
  } catch Problem(problem) {
    fail :node(problem)
  }
}

fn Draft.add_node(edit self, node: Node<Id>) fails Problem<Id> {
  claim if succeeds { @has_done(old self, :add_node(node)) }
  claim if fails problem {
    (old self).contents().problem_with(:add_node(node)) == Obstacle.node(problem)
  }

  claim never panics

  proof @id_is_found(node.id)
  proof if node.parent is some(group) { @id_is_found(group) }
  if @ids.positions.has(node.id) { fail :duplicate(node.id) }
  @grouping.push(node.parent.map(group => @group_position(group)))
  @ids.push(node.id)
  @kinds.push(node.kind)
  @is_removed.push(false)
  prove unmarked(@is_removed) == unmarked(old @is_removed) + [old @ids.list.size]
  prove @nodes() == (old self).nodes() + [node]
  prove every number: Int { @edge_numbered(number) == (old self).edge_numbered(number) }
}

fn Draft.remove_node(edit self, id: read Id) fails Problem<Id> {
  claim if succeeds { @has_done(old self, :remove_node(id)) }
  claim if fails problem {
    (old self).contents().problem_with(:remove_node(id)) == Obstacle.node(problem)
  }

  claim never panics
  claim terminates

  proof @id_is_found(id)
  position = @ids.position_of(id)

  // Once it's out of its group, removing that won't visit these nodes again.
  @grouping.cut(position)
  gone = @grouping.forest.all_within(position)
  prove every node in gone { not @is_removed[node] } by {
    @is_removed_with_its_group(node, position)
  }

  prove every node: Size {
    gone.has(node) == (old @grouping.forest).is_within(node, position)
  } by {
    cutting_keeps_what_is_within(old @grouping.forest, @grouping.forest, node, position)
  }

  for node in gone {
    invariant @ids.list == old @ids.list and @is_removed.size == @ids.list.size
    invariant every each, is_removed in @is_removed {
      is_removed == ((old @is_removed)[each] or (gone.has(each) and not _rest.has(each)))
    }

    invariant every each: Id {
      @ids.positions.get(each)
        == if (old @ids.positions).get(each) is some(own) and not @is_removed[own] {
          own
        } else {
          none
        }
    }

    @is_removed[node] = true
    @ids.forget(node)
  }

  proof @node_is_removed(old self, position)
}

fn Draft.add_edge(edit self, edge: Edge<Id>) fails Problem<Id> {
  claim if succeeds { @has_done(old self, :add_edge(edge)) }
  claim if fails problem {
    (old self).contents().problem_with(:add_edge(edge)) == Obstacle.node(problem)
  }

  claim never panics except [edge_numbers_ran_out]

  proof @id_is_found(edge.from)
  proof @id_is_found(edge.to)
  @edges.push(Ends { from: @ids.position_of(edge.from), to: @ids.position_of(edge.to) })

  @edge_numbers.push(@next_edge_number)
  @next_edge_number = Size.of(@next_edge_number + 1) else edge_numbers_ran_out()
  prove @edge_numbered(old @next_edge_number) == edge
  prove every number in 0..old @next_edge_number {
    @edge_numbered(number) == (old self).edge_numbered(number)
  }
}

fn Draft.remove_edge(edit self, number: Int) fails EditProblem<Id> {
  claim if succeeds { @has_done(old self, :remove_edge(number)) }
  claim if fails problem {
    (old self).contents().problem_with(:remove_edge(number)) == problem.obstacle()
  }

  claim never panics

  at = @edge_numbers.partition_point(each => each < number)
  prove @edge_numbers.find_where(each => each == number)
    == if @edge_numbers.get(at) == number { at } else { none }
  if @edge_numbers.get(at) != number or @ends_at(at) is none { fail :unknown_edge(number) }
  @edges[at] = none
}

fn Draft.set_kind(edit self, group: read Id, kind: Kind) fails Problem<Id> {
  proved require kind is not :leaf
  claim if succeeds {
    (old self).contents().parent_problem(group) is none
      and @contents() == (old self).contents().with_kind(group, kind)
  }

  claim if fails problem { (old self).contents().parent_problem(group) == problem }
  claim never panics

  proof @id_is_found(group)
  position = @group_position(group)
  @kinds[position] = kind
}

fn Draft.move(edit self, node: read Id, into: Id?) fails Problem<Id> {
  claim if succeeds { @has_done(old self, :move(node, into)) }
  claim if fails problem {
    (old self).contents().problem_with(:move(node, into)) == Obstacle.node(problem)
  }

  claim never panics
  claim terminates

  proof @id_is_found(node)
  proof if into is some(group) { @id_is_found(group) }
  position = @ids.position_of(node)
  parent = into.map(group => @group_position(group))
  proof if parent is some(group) { @within_matches(group, position) }
  @grouping.move(position, parent) catch _ { fail :inside_itself(node) }
}

fn Draft.group_position(self, id: read Id) -> Size fails Problem<Id> {
  @ids.group_position(id, @kinds)
}

// An edge's ends, unless it has been removed, by itself or with a node.
fn Draft.ends_at(self, at: Size) -> Ends? {
  ends = try @edges[at]
  if @is_removed[ends.from] or @is_removed[ends.to] { none } else { ends }
}

// A number can't be used again, and there are 2^56 of them.
fn edge_numbers_ran_out() -> never { panic("this graph has used every edge number") }
