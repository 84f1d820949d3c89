// The rules that take more than one call to state. What a single call promises is claimed at its
// top, in foldgraph.stet.

part of foldgraph

// If you apply an action's changes to the old view, one after another, you get the new view.
pub proof fn Graph.changes_lead_to_the_view(self, changes: [Change<Id>], before: Graph<Id>) {
  require @are_changes_since(changes, before)
  claim if before.view() returns was {
    if @view() returns now {
      (every node: VisibleNode<Id> {
        nodes_after(was.nodes, changes).has(node) == now.nodes.has(node)
      })
        and every bundle: Bundle<Id> {
          bundles_after(was.bundles, changes).has(bundle) == now.bundles.has(bundle)
        }
    }
  }

  if before.view() returns was {
    if @view() returns now {
      @all_nodes_are_drawn(changes, before, was.nodes, now.nodes)
      @all_bundles_are_drawn(changes, before, was.bundles, now.bundles)
    }
  }
}

// A loop that only folding made is never shown as real, and a real one is never blamed on folding.
pub proof fn Graph.no_loop_is_mistaken(self, stops: [Id]) {
  require @is_loop(stops)
  claim if @view() returns view {
    every bundle in view.bundles {
      if steps_of(stops).has(Edge { from: bundle.from, to: bundle.to }) {
        if @is_real(stops) {
          bundle.loops is :real | :mixed
        } else {
          bundle.loops is :folding_only | :mixed
        }
      }
    }
  }
}

// No group is ever inside itself, at any depth.
pub proof fn Graph.nothing_is_inside_itself(self) {
  claim every node in @nodes() {
    node.parent is not some(group) or not @is_within(group, node.id)
  }

  prove every node, parent in @lifting.folding.forest.parents {
    if parent is some(group) { not @lifting.folding.forest.is_within(group, node) }
  } by {
    if parent is some(group) { ranks_fall_outward(@lifting.folding.forest, group, node) }
  }
}

// Two graphs with the same grouping, open groups and edges have the same view, with the same flags
// and in the same order, however each got there.
pub proof fn Graph.view_ignores_history(self, other: Graph<Id>) {
  require @nodes() == other.nodes(), @real_edges() == other.real_edges()
  claim if @view() returns mine {
    if other.view() returns theirs { mine == theirs }
  }

  @stores_the_same(other)
  if @view() returns mine {
    if other.view() returns theirs {
      @has_the_same_visible_nodes(
        other,
        @lifting.folding.visible(),
        other.lifting.folding.visible(),
      )
      prove mine.nodes == theirs.nodes
      @shows_the_same_bundles(other, mine.bundles, theirs.bundles)
    }
  }
}

// If their edges have the same numbers, the same nodes and real edges are behind those, too.
pub proof fn Graph.traces_ignore_history(self, other: Graph<Id>) {
  require @nodes() == other.nodes(), @edges() == other.edges()
  claim every id in @ids.list { @shown_as(id) == other.shown_as(id) }
  claim every id in @ids.list {
    every edge: Size {
      @trace_inside(id).has(edge) == other.trace_inside(id).has(edge)
    }
  }

  claim every from in @ids.list {
    every to in @ids.list {
      every edge: Size {
        @trace(from, to).has(edge) == other.trace(from, to).has(edge)
      }
    }
  }

  prove @real_edges() == other.real_edges() and @edge_numbers == other.edge_numbers

  @stores_the_same(other)
  @edge_numbers_are_filed()
  other.edge_numbers_are_filed()
}

// A graph can always be restored, and is then the same graph: it has the same view and edge
// numbers, and has used the same numbers. What a batch leaves depends on nothing but those
// contents.
pub proof fn Graph.restoring_gives_the_same_graph(self) {
  claim Graph.restore(@nodes(), @edges(), @next_edge_number()) returns again
    and again.contents() == @contents()
    and again.edges() == @edges()
    and again.view() == @view()

  prove every problem: Problem<Id> { not has_problem(@nodes(), @real_edges(), problem) } by {
    Draft.of(self).has_no_problem(@real_edges(), problem)
  }

  if Graph.restore(@nodes(), @edges(), @next_edge_number()) returns again {
    @view_ignores_history(again)
  }
}

// If an ungroup is refused over some edges, it can be done once just those are removed before it.
pub proof fn Graph.listed_edges_are_all_that_stop_an_ungroup(
  self,
  earlier: [Edit<Id>],
  group: Id,
  numbers: [Int],
) {
  require @contents().allows(earlier)
  require @contents().after_all(earlier).problem_with(:ungroup(group))
    == Obstacle.has_edges(group, numbers)
  claim @contents().allows(with_removals(earlier, numbers) + [:ungroup(group)])

  @contents().edges_are_removed(earlier, numbers)
  spec cleared = @contents().after_all(with_removals(earlier, numbers))
  prove every number: Int { not cleared.is_edge_at(number, group) }
  prove if cleared.edges_at(group).first() is some(number) { cleared.edges_at(group).has(number) }
  prove cleared.problem_with(:ungroup(group)) is none
}
