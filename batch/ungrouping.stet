// Ungrouping is the one edit that has to find the edges at a node, since those are in its way.

part of foldgraph

fn Draft.ungroup(edit self, group: read Id) fails EditProblem<Id> {
  claim if succeeds { @has_done(old self, :ungroup(group)) }
  claim if fails problem {
    (old self).contents().problem_with(:ungroup(group)) == problem.obstacle()
  }

  claim never panics
  claim terminates

  proof @id_is_found(group)
  position = @group_position(group) catch problem { fail :node(problem) }
  @edge_index.catch_up(@edges)
  own_edges = @edge_numbers_at(position)
  proof @own_edges_are_found(own_edges, position)
  if not own_edges.is_empty() { fail :has_edges(group, own_edges) }
  @grouping.ungroup(position)
  @is_removed[position] = true
  @ids.forget(position)
  proof @group_is_dropped(old self, position)
}

// The numbers of the edges that start or end at a group, rising. A batch looks through a group's
// edges at most once, since it then goes or the batch is refused.
fn Draft.edge_numbers_at(self, group: Size) -> List<Size> {
  proved require @edge_index.edge_count == @edges.size
  claim @are_edges_at(result, group)
  claim never panics

  indexed = @edge_index.edges_at(group)
  var numbers = List<Size>()
  for done, at in indexed {
    invariant every number: Size {
      numbers.has(number) == any i in 0..done {
        @edge_numbers[indexed[i]] == number and @is_edge_at(indexed[i], group)
      }
    }

    if @touches(at, group) { numbers.push(@edge_numbers[at]) }
  }

  // An edge from the group to itself is indexed twice.
  sorted_once_each(numbers)
}

fn Draft.touches(self, at: Size, node: Size) -> Bool {
  proved require at < @edges.size
  claim result == @is_edge_at(at, node)
  claim never panics

  @ends_at(at) is some(ends) and (ends.from == node or ends.to == node)
}

fn sorted_once_each(take numbers: List<Size>) -> List<Size> {
  claim is_rising(result) and every number: Size { result.has(number) == (old numbers).has(number) }

  numbers.sort()
  numbers.dedup()
  numbers
}
