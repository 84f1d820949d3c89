// What the words in the claims mean, such as "visible", "in a bundle" and "a real loop". None of
// this is compiled. contents.stet does the same for a batch's edits.

part of foldgraph

// Whether the input to `Graph.new` has this problem. Input that has none is valid.
pub spec fn has_problem<Id: Equal>(
  nodes: [Node<Id>],
  edges: [Edge<Id>],
  problem: Problem<Id>,
) -> Bool {
  match problem {
    :duplicate(id) => any j in 0..nodes.size {
      any i in 0..j { nodes[i].id == id and nodes[j].id == id }
    }
    :unknown(id) => (every node in nodes { node.id != id })
      and ((any node in nodes { node.parent == id })
        or any edge in edges { edge.from == id or edge.to == id })
    :not_a_group(id) => (any node in nodes { node.id == id and node.kind is :leaf })
      and any node in nodes { node.parent == id }
    :inside_itself(id) => any steps in 1..nodes.size + 1 { group_above(nodes, id, steps) == id }
  }
}

pub spec fn are_good_numbers(numbers: [Size], next: Size) -> Bool {
  is_rising(numbers) and every number in numbers { number < next }
}

// Whether a number has this problem, and all those before it are good.
pub spec fn is_first_bad_number(numbers: [Size], next: Size, problem: NumberProblem) -> Bool {
  any at, own in numbers {
    are_good_numbers(numbers[..at], next) and match problem {
      :not_rising(number) => number == own and at > 0 and number <= numbers[at - 1]
      :too_high(number) => number == own and number >= next
    }
  }
}

// The group that's some steps up from a node, unless the top comes first.
pub spec fn group_above<Id: Equal>(nodes: [Node<Id>], id: Id, steps: Int) -> Id? {
  if steps <= 0 { return id }
  below = try group_above(nodes, id, steps - 1)
  nodes[try nodes.find_where(node => node.id == below)].parent
}

pub spec fn Graph.real_edges(self) -> [Edge<Id>] {
  @lifting.edges.map(ends => Edge { from: @ids.list[ends.from], to: @ids.list[ends.to] })
}

pub spec fn Graph.is_group(self, id: Id) -> Bool {
  @ids.positions.get(id) is some(node) and @lifting.folding.kinds[node] is not :leaf
}

// Whether this is why an id can't be used as a group.
pub spec fn Graph.is_group_problem(self, id: Id, problem: Problem<Id>) -> Bool {
  not @is_group(id)
    and problem
      == if @ids.positions.has(id) { Problem.not_a_group(id) } else { Problem.unknown(id) }
}

pub spec fn Graph.is_closed(self, id: Id) -> Bool {
  @ids.positions.get(id) is some(node) and @lifting.folding.kinds[node] is :closed
}

// Whether a node is the group, or is inside it at any depth.
pub spec fn Graph.is_within(self, id: Id, group: Id) -> Bool {
  @ids.positions.get(id) is some(inner)
    and @ids.positions.get(group) is some(outer)
    and @lifting.folding.forest.is_within(inner, outer)
}

pub spec fn Graph.is_visible(self, id: Id) -> Bool {
  @ids.positions.get(id) is some(node) and not @lifting.folding.is_hidden(node)
}

pub spec fn Graph.is_shown_as(self, id: Id, shown: Id) -> Bool {
  @is_visible(shown) and (id == shown or (@is_closed(shown) and @is_within(id, shown)))
}

pub spec fn Graph.is_inside(self, edge: Edge<Id>, group: Id) -> Bool {
  @is_closed(group) and @is_shown_as(edge.from, group) and @is_shown_as(edge.to, group)
}

pub spec fn Graph.is_in_bundle(self, edge: Edge<Id>, from: Id, to: Id) -> Bool {
  @is_shown_as(edge.from, from) and @is_shown_as(edge.to, to) and not @is_inside(edge, from)
}

// Whether the edge with this number is one of a closed group's inner edges.
pub spec fn Graph.is_behind_group(self, number: Size, group: Id) -> Bool {
  any at, edge in @real_edges() { @edge_numbers[at] == number and @is_inside(edge, group) }
}

pub spec fn Graph.is_behind_bundle(self, number: Size, from: Id, to: Id) -> Bool {
  any at, edge in @real_edges() {
    @edge_numbers[at] == number and @is_in_bundle(edge, from, to)
  }
}

pub spec fn Graph.has_bundle(self, from: Id, to: Id) -> Bool {
  any edge in @real_edges() { @is_in_bundle(edge, from, to) }
}

// Whether real edges lead from one node to another. A node reaches itself.
pub spec fn Graph.reaches(self, from: Id, to: Id) -> Bool {
  @ids.positions.get(from) is some(start)
    and @ids.positions.get(to) is some(end)
    and paths.reaches(@lifting.edges, start, end)
}

// A list of stops, of any length.
pub spec data Route<Id> { stops: List<Id> }

// The steps from each stop to the next, and from the last to the first.
pub spec fn steps_of<Id: Copy + Owned>(stops: [Id]) -> [Edge<Id>] {
  range_list(0, stops.size)
    .map(at => Edge { from: stops[at], to: stops[if at + 1 < stops.size { at + 1 } else { 0 }] })
}

pub spec fn Graph.is_loop(self, stops: [Id]) -> Bool {
  stops.size > 0 and every step in steps_of(stops) { @has_bundle(step.from, step.to) }
}

// Whether you can set out along some real edge, take an edge of each step's bundle, and come back.
pub spec fn Graph.is_real(self, stops: [Id]) -> Bool {
  any home in @real_edges() {
    every step in steps_of(stops) {
      any edge in @real_edges() {
        @is_in_bundle(edge, step.from, step.to)
          and @reaches(home.to, edge.from)
          and @reaches(edge.to, home.from)
      }
    }
  }
}

// Whether a real loop goes through a bundle, or if `is_wanted_real` is false, one that isn't real.
pub spec fn Graph.has_loop(self, from: Id, to: Id, is_wanted_real: Bool) -> Bool {
  opaque
  any route: Route<Id> {
    @is_loop(route.stops)
      and steps_of(route.stops).has(Edge { from, to })
      and @is_real(route.stops) == is_wanted_real
  }
}

pub spec fn Graph.loops_through(self, from: Id, to: Id) -> LoopFlag {
  match (@has_loop(from, to, true), @has_loop(from, to, false)) {
    (false, false) => :no_loop
    (true, false) => :real
    (true, true) => :mixed
    (false, true) => :folding_only
  }
}

pub spec fn Graph.shows_node(self, node: VisibleNode<Id>) -> Bool {
  @is_visible(node.id)
    and @ids.positions.get(node.id) is some(position)
    and node.kind == @lifting.folding.kinds[position]
    and node.parent == @lifting.folding.forest.parents[position].map(group => @ids.list[group])
    and node.inner_edge_count == @real_edges().count(edge => @is_inside(edge, node.id))
}

pub spec fn Graph.shows_bundle(self, bundle: Bundle<Id>) -> Bool {
  @has_bundle(bundle.from, bundle.to)
    and bundle.edge_count
      == @real_edges().count(edge => @is_in_bundle(edge, bundle.from, bundle.to))
    and bundle.loops == @loops_through(bundle.from, bundle.to)
}

// Whether this is a real difference between an earlier graph's view and this one's.
pub spec fn Graph.is_change_since(self, change: Change<Id>, before: Graph<Id>) -> Bool {
  match change {
    :bundle_removed(from, to) => before.has_bundle(from, to) and not @has_bundle(from, to)
    :node_removed(id) => before.is_visible(id) and not @is_visible(id)
    :node_updated(node) => before.is_visible(node.id)
      and @shows_node(node)
      and (not before.shows_node(node) or any number: Size {
        before.is_behind_group(number, node.id) != @is_behind_group(number, node.id)
      })
    :node_added(node) => not before.is_visible(node.id) and @shows_node(node)
    :bundle_updated(bundle) => before.has_bundle(bundle.from, bundle.to)
      and @shows_bundle(bundle)
      and (not before.shows_bundle(bundle) or any number: Size {
        before.is_behind_bundle(number, bundle.from, bundle.to)
          != @is_behind_bundle(number, bundle.from, bundle.to)
      })
    :bundle_added(bundle) => not before.has_bundle(bundle.from, bundle.to) and @shows_bundle(bundle)
  }
}

// Whether a list has each of those differences once, and nothing else.
pub spec fn Graph.are_changes_since(self, changes: [Change<Id>], before: Graph<Id>) -> Bool {
  every change: Change<Id> {
    changes.count_of(change) == Int(@is_change_since(change, before))
  }
}

// What a picture's nodes are once some changes have been applied to it in turn.
pub spec fn nodes_after<Id: Equal + Copy + Owned>(
  nodes: [VisibleNode<Id>],
  changes: [Change<Id>],
) -> [VisibleNode<Id>] {
  last = changes.last() else return nodes
  so_far = nodes_after(nodes, changes[..changes.size - 1])
  match last {
    :node_removed(id) => so_far.filter(each => each.id != id)
    :node_updated(node) => so_far.map(each => if each.id == node.id { node } else { each })
    :node_added(node) => so_far + [node]
    else => so_far
  }
}

pub spec fn bundles_after<Id: Equal + Copy + Owned>(
  bundles: [Bundle<Id>],
  changes: [Change<Id>],
) -> [Bundle<Id>] {
  last = changes.last() else return bundles
  so_far = bundles_after(bundles, changes[..changes.size - 1])
  match last {
    :bundle_removed(from, to) => so_far.filter(each => each.from != from or each.to != to)
    :bundle_updated(bundle) => so_far.map(
      each => if each.from == bundle.from and each.to == bundle.to { bundle } else { each }
    )
    :bundle_added(bundle) => so_far + [bundle]
    else => so_far
  }
}

pub spec fn is_rising(numbers: [Size]) -> Bool {
  every j in 0..numbers.size {
    every i in 0..j { numbers[i] < numbers[j] }
  }
}

pub spec fn Graph.nodes_with_kind(self, group: Id, kind: Kind) -> [Node<Id>] {
  @nodes().map(node => if node.id == group { Node { ..node, kind } } else { node })
}
