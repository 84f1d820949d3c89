// Maintains the visible graph as nested groups of nodes are folded and unfolded.
//
// Give `Graph.new` your nodes, groups and edges, and draw its `view`. Then open, close or move
// groups. Each real edge is lifted to the visible nodes that stand for its ends, and edges that
// coincide there are one bundle. Each action returns just what it changed in the view. To add
// and remove nodes and edges, `apply` a batch of edits. `Graph.restore` brings back a saved graph.

pub module

part types, id_table, outline, reading, changes
part batch/draft, batch/ungrouping, batch/finishing, batch/differences
part claims/definitions, claims/contents, claims/theorems
part proofs/lists, proofs/input, proofs/stored, proofs/flags, proofs/view, proofs/history
part proofs/changes, proofs/pictures, proofs/contents, proofs/draft

import ./core/edge_index { EdgeIndex }
import ./core/folding { Folding, cover_is_outermost, visible_group_covers }
import ./core/forest {
  Forest, above, is_on_circle, nothing_is_on_a_circle, parents_first, ranks_fall_outward,
  ranks_fall_with_each_step, walk_reaches_group, walk_stays_within, cutting_keeps_what_is_within,
}
import ./core/ledger
import ./core/lifting { Ends, Lifting, has_other_edges, places_ignore_history }
import ./core/link_cut { LinkCut, ungrouped }
import ./core/loops
import ./core/paths
import ./core/reporter { Report, Reporter, bundle_differs, node_differs, shows }
import ./core/round_trips {
  flag_tells_the_loops, has_loop, is_loop_through, legs_of, lifted_ends, true_flag,
}

// The caller knows a node by its id, and an edge by its number. Inside, each is known by its
// position, in `ids` or in `edge_numbers`. Ids and numbers last, but a batch can change positions.
pub type Graph<Id: Key + Copy + Owned> {
  ids: IdTable<Id>,
  edge_numbers: List<Size>,
  next_edge_number: Size,
  lifting: Lifting,
  reporter: Reporter,
}
  claim identical(@reporter.seen, @lifting)
  claim @ids.fits(@lifting.folding)
  claim @edge_numbers.size == @lifting.edges.size and is_rising(@edge_numbers)
  claim every number in @edge_numbers { number < @next_edge_number }
  // Only a batch changes which nodes and real edges there are.
  claim every method except [apply] {
    @ids.list == old @ids.list
      and @lifting.edges == old @lifting.edges
      and @edge_numbers == old @edge_numbers
      and @next_edge_number == old @next_edge_number
  }

// The nodes can be in any order. Edges may repeat, and may end at groups.
pub fn Graph.new(nodes: [Node<Id>], edges: [Edge<Id>]) -> Graph<Id> fails Problem<Id> {
  claim never panics
  claim terminates
  claim if succeeds { result.nodes() == nodes and result.real_edges() == edges }
  claim if succeeds {
    result.contents().edges.size == edges.size
      and every at, each in result.edges() { each.number == at }
  }

  claim if fails problem { has_problem(nodes, edges, problem) }
  claim if succeeds {
    every problem: Problem<Id> { not has_problem(nodes, edges, problem) }
  }

  outline = Outline.of(nodes)
  ends = edges.map(edge => outline.ends_of(edge))
  outline.with_edges(ends, List.filled_by(edges.size, at => at), edges.size)
}

// Makes a graph again from its `nodes`, its `edges` and its `next_edge_number`. The edges keep
// their numbers, which have to be rising, and below that one.
pub fn Graph.restore(
  nodes: [Node<Id>],
  edges: [NumberedEdge<Id>],
  next_edge_number: Size,
) -> Graph<Id> fails Problem<Id> | NumberProblem {
  spec plain_edges = edges.map(each => each.edge)
  spec numbers = edges.map(each => each.number)

  claim never panics
  claim terminates
  claim if succeeds {
    result.nodes() == nodes
      and result.edges() == edges
      and result.next_edge_number() == next_edge_number
  }

  claim if fails Problem(problem) { has_problem(nodes, plain_edges, problem) }
  claim if fails NumberProblem(problem) { is_first_bad_number(numbers, next_edge_number, problem) }
  claim if succeeds {
    are_good_numbers(numbers, next_edge_number)
      and every problem: Problem<Id> { not has_problem(nodes, plain_edges, problem) }
  }

  edge_numbers = edges.map(each => each.number)
  check_edge_numbers(edge_numbers, next_edge_number)
  outline = Outline.of(nodes)
  ends = edges.map(each => outline.ends_of(each.edge))
  outline.with_edges(ends, edge_numbers, next_edge_number)
}

// All that's visible now.
pub fn Graph.view(self) -> View<Id> {
  claim never panics
  claim terminates

  // Every real edge is in exactly one of the bundles and nodes,
  claim every edge in @real_edges() {
    result.bundles.count(bundle => @is_in_bundle(edge, bundle.from, bundle.to))
        + result.nodes.count(node => @is_inside(edge, node.id))
      == 1
  }

  // and each of those counts just the edges that are in it.
  claim every bundle in result.bundles {
    0 < bundle.edge_count
      and bundle.edge_count
        == @real_edges().count(edge => @is_in_bundle(edge, bundle.from, bundle.to))
  }

  claim every node in result.nodes {
    node.inner_edge_count == @real_edges().count(edge => @is_inside(edge, node.id))
  }

  // The nodes are just the visible ones, as they are now.
  claim every id in @ids.list {
    result.nodes.count(node => node.id == id) == Int(@is_visible(id))
  }

  claim every node in result.nodes {
    @nodes().has(Node { id: node.id, parent: node.parent, kind: node.kind })
  }

  // Each flag says just which kinds of loop go through its bundle.
  claim every bundle in result.bundles { bundle.loops == @loops_through(bundle.from, bundle.to) }

  // It has just what the claims about changes take to be shown.
  claim @has_the_shown_nodes(result.nodes) and @has_the_shown_bundles(result.bundles)

  // These fix the order too, in terms of what's stored, for `view_ignores_history`.
  claim @lists_nodes(
    result.nodes,
    parents_first(@lifting.folding.forest.parents, @lifting.folding.visible()),
  )
  claim @lists_bundles(result.bundles)

  positions = @listed_nodes()
  pairs = @listed_bundles()
  proof @ledger_is_right()
  prove every (from, to) in pairs { from < @ids.list.size and to < @ids.list.size } by {
    count_of_positive(pairs, (from, to))
  }

  nodes = positions.map(node => @visible_node(node))
  bundles = pairs.map(((from, to)) => @bundle(from, to))
  proof @nodes_are_right(positions, nodes)
  proof @bundles_are_right(pairs, bundles)
  proof @pairs_are_listed(pairs, bundles)
  proof @listed_is_shown(nodes, positions, bundles)
  View { nodes, bundles }
}

// Opens a group. Its members are open or closed as they were left.
pub fn Graph.open(edit self, group: read Id) -> ignorable List<Change<Id>> fails Problem<Id> {
  claim never panics
  claim terminates
  claim fails == not (old self).is_group(group)
  claim if fails problem { @is_group_problem(group, problem) }
  claim if succeeds { @are_changes_since(result, old self) }
  claim if succeeds {
    @nodes() == (old self).nodes_with_kind(group, :open)
  } else {
    identical(self, old self)
  }

  @set_kind(group, :open)
}

pub fn Graph.close(edit self, group: read Id) -> ignorable List<Change<Id>> fails Problem<Id> {
  claim never panics
  claim terminates
  claim fails == not (old self).is_group(group)
  claim if fails problem { @is_group_problem(group, problem) }
  claim if succeeds { @are_changes_since(result, old self) }
  claim if succeeds {
    @nodes() == (old self).nodes_with_kind(group, :closed)
  } else {
    identical(self, old self)
  }

  @set_kind(group, :closed)
}

// Opens these groups and closes all the others, as one action.
pub fn Graph.open_only(edit self, groups: [Id]) -> ignorable List<Change<Id>> fails Problem<Id> {
  claim never panics
  claim terminates
  claim fails == any group in groups { not (old self).is_group(group) }
  claim if fails problem {
    any group in groups { @is_group_problem(group, problem) }
  }

  claim if succeeds { @are_changes_since(result, old self) }

  claim if fails { identical(self, old self) }
  claim if succeeds {
    @nodes() == (old self).nodes().map(node => Node {
      ..node,
      kind: if groups.has(node.id) { :open } else if node.kind is :leaf { :leaf } else { :closed },
    })
  }

  var kinds = @lifting.folding.kinds.map(kind => if kind is :open { Kind.closed } else { kind })
  for at, group in groups {
    invariant kinds.size == @ids.list.size and every done in groups[..at] { @is_group(done) }
    invariant every node, kind in @lifting.folding.kinds {
      kinds[node]
        == if groups[..at].has(@ids.list[node]) {
          Kind.open
        } else if kind is :leaf {
          Kind.leaf
        } else {
          Kind.closed
        }
    }

    kinds[@group_position(group)] = :open
  }

  touched = @lifting.set_kinds(kinds)
  report = @reporter.report(@lifting, touched)
  proof @report_is_due(report, old self)
  @action_changes(report)
}

// Puts a leaf or a group directly inside another group, or at the top if `into` is none.
pub fn Graph.move(edit self, node: read Id, into: Id?) -> ignorable List<Change<Id>>
    fails Problem<Id> {
  claim never panics
  claim terminates
  claim succeeds
    == (old @ids.positions.has(node)
      and (into is not some(group)
        or ((old self).is_group(group) and not (old self).is_within(group, node))))
  claim if fails problem {
    if not @ids.positions.has(node) {
      problem == :unknown(node)
    } else if into is some(group) and not @is_group(group) {
      @is_group_problem(group, problem)
    } else {
      problem == :inside_itself(node)
    }
  }

  claim if fails { identical(self, old self) }
  claim if succeeds { @are_changes_since(result, old self) }
  claim if succeeds {
    @nodes() == (old self).nodes()
      .map(each => if each.id == node { Node { ..each, parent: into } } else { each })
  }

  position = @ids.position_of(node)
  parent = into.map(group => @group_position(group))
  touched = @lifting.move(position, parent) catch _ { fail :inside_itself(node) }
  report = @reporter.report(@lifting, touched)
  proof @report_is_due(report, old self)
  @action_changes(report)
}

// Does some edits in order, as one action, or else none of them. However few they are, this takes
// about as long as making the graph and viewing it, so send all that you have in one batch.
pub fn Graph.apply(edit self, batch: [Edit<Id>]) -> ignorable Outcome<Id> fails Refusal<Id> {
  spec before = (old self).contents()

  claim never panics except [edge_numbers_ran_out]
  claim terminates
  claim if succeeds {
    before.allows(batch) and @contents() == before.after_all(batch)
  }

  claim if succeeds { @are_changes_since(result.changes, old self) }
  claim if fails { identical(self, old self) }
  claim if fails refusal {
    refusal.position < batch.size
      and before.allows(batch[..refusal.position])
      and before.after_all(batch[..refusal.position]).problem_with(batch[refusal.position])
        == refusal.problem.obstacle()
  }

  // The edges that it added have the next unused numbers,
  claim if succeeds {
    result.added_edges.size == @contents().edges.size - before.edges.size
      and every at, number in result.added_edges { number == before.edges.size + at }
  }

  // and those that it removed are all that it found or added, and that aren't there now.
  claim if succeeds {
    is_rising(result.removed_edges) and every number: Size {
      result.removed_edges.has(number)
        == (before.edges.get(number) is not some(none)
          and @contents().edges.get(number) is some(none))
    }
  }

  // A number that has been used never goes to another edge.
  claim every number, edge in before.edges {
    @contents().edges.get(number) is some(now) and (now == edge or now is none)
  }

  // Ungrouping costs no edge, and no node but the groups that are named.
  claim if succeeds and only_ungroups(batch) {
    result.added_edges.is_empty()
      and result.removed_edges.is_empty()
      and @contents().keeps_the_rest_of(before, batch)
  }

  var draft = Draft.of(self)
  for position, step in batch {
    invariant before.allows(batch[..position])
      and draft.contents() == before.after_all(batch[..position])
    invariant draft.numbers_on_from(@edge_numbers, @next_edge_number)

    draft.apply(step) catch problem { fail Refusal { position, problem } }
  }

  proof before.numbers_are_not_reused(batch)
  proof if only_ungroups(batch) { before.ungrouping_keeps_the_rest(batch) }
  proof draft.has_the_unremoved_numbers(self)
  edited = draft.finish()
  outcome = Outcome {
    changes: edited.batch_changes(self),
    added_edges: draft.edge_numbers[@edge_numbers.size..],
    removed_edges: draft.removed_edges(),
  }

  prove if outcome.removed_edges.first() is some(number) { outcome.removed_edges.has(number) }
  self = edited
  outcome
}

// The numbers of a bundle's real edges, in rising order. It's empty if there's no such bundle.
pub fn Graph.trace(self, from: read Id, to: read Id) -> List<Size> fails Problem<Id> {
  claim never panics
  claim terminates
  claim succeeds == (@ids.positions.has(from) and @ids.positions.has(to))
  claim if fails problem {
    problem is :unknown(id) and (id == from or id == to) and not @ids.positions.has(id)
  }

  claim if succeeds {
    is_rising(result)
      and every number: Size { result.has(number) == @is_behind_bundle(number, from, to) }
  }

  proof @edge_numbers_are_filed()
  @edges_in(:bundle(@ids.position_of(from), @ids.position_of(to)))
}

// The numbers of a visible closed group's inner edges, in rising order. It's empty for any other
// node.
pub fn Graph.trace_inside(self, group: read Id) -> List<Size> fails Problem<Id> {
  claim never panics
  claim terminates
  claim succeeds == @ids.positions.has(group)
  claim if fails problem { problem == :unknown(group) }
  claim if succeeds {
    is_rising(result)
      and every number: Size { result.has(number) == @is_behind_group(number, group) }
  }

  proof @edge_numbers_are_filed()
  @edges_in(:inside(@ids.position_of(group)))
}

// Says whether the loop through these visible nodes, and back to the first, is `:real` or
// `:folding_only`, which `:mixed` bundles leave open. It's `:no_loop` if any step has no bundle.
pub fn Graph.judge_loop(self, stops: [Id]) -> LoopFlag fails Problem<Id> {
  claim never panics
  claim terminates
  claim succeeds == every stop in stops { @ids.positions.has(stop) }
  claim if fails problem {
    problem is :unknown(id) and stops.has(id) and not @ids.positions.has(id)
  }

  claim if succeeds {
    result
      == if not @is_loop(stops) {
        LoopFlag.no_loop
      } else if @is_real(stops) {
        LoopFlag.real
      } else {
        LoopFlag.folding_only
      }
  }

  positions = stops.map(stop => @ids.position_of(stop))
  proof @loops_match(stops, positions)
  @reporter.loops.judge(positions)
}

// The visible node that stands for this one: the outermost closed group around it, or else itself.
pub fn Graph.shown_as(self, node: read Id) -> Id fails Problem<Id> {
  claim never panics
  claim terminates
  claim succeeds == @ids.positions.has(node)
  claim if fails problem { problem == :unknown(node) }
  claim if succeeds { @is_shown_as(node, result) }

  @ids.list[@lifting.folding.shown_as(@ids.position_of(node))]
}

// A node as it is now, whether or not it's visible.
pub fn Graph.node(self, id: read Id) -> Node<Id> fails Problem<Id> {
  claim never panics
  claim terminates
  claim succeeds == @ids.positions.has(id)
  claim if fails problem { problem == :unknown(id) }
  claim if succeeds { result.id == id and @nodes().has(result) }

  @node_at(@ids.position_of(id))
}

// All the nodes as they are now.
pub fn Graph.nodes(self) -> List<Node<Id>> {
  claim never panics
  claim terminates

  List.filled_by(@ids.list.size, node => @node_at(node))
}

// All the real edges, by rising number.
pub fn Graph.edges(self) -> List<NumberedEdge<Id>> {
  claim never panics
  claim terminates
  claim result.map(each => each.edge) == @real_edges()
  claim result.map(each => each.number) == @edge_numbers
  claim is_rising(result.map(each => each.number))
  claim every each: NumberedEdge<Id> {
    result.has(each)
      == (@contents().edges.get(each.number) is some(some(edge)) and edge == each.edge)
  }

  List.filled_by(@edge_numbers.size, at => {
    Ends { from, to } = @lifting.edges[at]
    NumberedEdge {
      number: @edge_numbers[at],
      edge: Edge { from: @ids.list[from], to: @ids.list[to] },
    }
  })
}

// The number that the next added edge will get. No lower one is ever given out again.
pub fn Graph.next_edge_number(self) -> Size {
  claim never panics
  claim terminates
  claim result == @contents().edges.size

  @next_edge_number
}

fn Graph.set_kind(edit self, group: read Id, kind: Kind) -> List<Change<Id>> fails Problem<Id> {
  proved require kind is not :leaf
  claim if succeeds { @are_changes_since(result, old self) }

  touched = @lifting.set_kind(@group_position(group), kind)
  report = @reporter.report(@lifting, touched)
  proof @report_is_due(report, old self)
  @action_changes(report)
}

fn Graph.group_position(self, id: read Id) -> Size fails Problem<Id> {
  @ids.group_position(id, @lifting.folding.kinds)
}
