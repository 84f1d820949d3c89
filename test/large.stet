// Runs every call on graphs that are far larger than a screen could show, and prints the times.
// After each action it checks the changes and the loop flags.

import foldgraph {
  Bundle, Change, Edge, Edit, EditProblem, Graph, Kind, LoopFlag, Node, NumberedEdge, VisibleNode,
}
import graph as reference
import random
import ./support/tree { Tree }

fn main() {
  exercise("bushy", node_count: 5_000, fan_out: 10, edges: random_edges(5_000, 25_000))
  exercise("bushy", node_count: 100_000, fan_out: 10, edges: random_edges(100_000, 500_000))
  exercise("one chain", node_count: 100_000, fan_out: 1, edges: random_edges(100_000, 100_000))
  exercise(
    "one group",
    node_count: 100_000,
    fan_out: 100_000,
    edges: random_edges(100_000, 100_000),
  )
  exercise("short rings", node_count: 100_000, fan_out: 10, edges: rings(100_000, 4))
  exercise("one ring", node_count: 100_000, fan_out: 10, edges: rings(100_000, 100_000))
}

fn random_edges(node_count: Size, edge_count: Size) -> List<Edge<Int>> {
  var rng = random.new(1)
  List.filled_by(edge_count, _ => Edge { from: rng.below(node_count), to: rng.below(node_count) })
}

// Puts each node on a real loop of this length.
fn rings(node_count: Size, length: Size) -> List<Edge<Int>> {
  List.filled_by(node_count, id => Edge { from: id, to: id - id % length + (id + 1) % length })
}

// Members are given before groups.
fn exercise(title: Str, node_count: Size, fan_out: Size, edges: [Edge<Int>]) {
  Console.print("{title}: {node_count} nodes and {edges.size} edges")
  tree = Tree { node_count, fan_out }
  group_count = tree.group_count()
  nodes = tree.nodes().reversed()
  real_components = components(node_count, edges.map(edge => (edge.from, edge.to)))

  var graph = timed("new", () => Graph.new(nodes, edges))
  var picture = TracedPicture.of(graph)
  act("open the top", edit graph, edit picture, (edit it) => it.open(0))
  picture.check_flags(node_count, real_components)
  act("move a leaf out", edit graph, edit picture, (edit it) => it.move(node_count - 1, none))
  picture.check_flags(node_count, real_components)
  upper_groups = List.filled_by(group_count / 10 + 1, id => id)
  act("open the upper groups", edit graph, edit picture, (edit it) => it.open_only(upper_groups))
  picture.check_flags(node_count, real_components)
  act("close all", edit graph, edit picture, (edit it) => it.open_only([]))
  groups = List.filled_by(group_count, id => id)
  act("open all", edit graph, edit picture, (edit it) => it.open_only(groups))
  picture.check_flags(node_count, real_components)

  view = timed("view all", () => graph.view())
  check(view.nodes.size == node_count, "all nodes are visible")
  traced =
    timed("trace all", () => view.bundles.sum(bundle => graph.trace(bundle.from, bundle.to).size))
  check(traced == edges.size, "all edges are traced")

  last_group = group_count - 1
  act("close the last group", edit graph, edit picture, (edit it) => it.close(last_group))
  picture.check_flags(node_count, real_components)
  is_refused = {
    graph.move(0, last_group)
    false
  } catch _ {
    true
  }

  check(is_refused, "the top can't move to the bottom")
  act(
    "move the leaf back",
    edit graph,
    edit picture,
    (edit it) => it.move(node_count - 1, last_group),
  )
  picture.check_flags(node_count, real_components)
  act("close all", edit graph, edit picture, (edit it) => it.open_only([]))
  check(graph.nodes() == nodes and graph.trace_inside(0).size == edges.size, "all is as it began")

  var rng = random.new(2)
  edit_at_random("10,000 edits, with all closed", edit graph, edit picture, edit rng, node_count)
  open_groups = graph.nodes().filter(node => node.kind != :leaf).map(node => node.id)
  act("open all again", edit graph, edit picture, (edit it) => it.open_only(open_groups))
  edit_at_random("10,000 edits, with all open", edit graph, edit picture, edit rng, node_count)
  restore_with_large_numbers(graph)
  ungroup_all(edit graph, edit picture)
}

fn restore_with_large_numbers(graph: Graph<Int>) {
  stride = 100_000_000_000
  nodes = graph.nodes()
  edges = graph.edges().map(each => NumberedEdge { ..each, number: each.number * stride })
  next = graph.next_edge_number() * stride
  restored = timed("restore, with all open", () => Graph.restore(nodes, edges, next))
  check(restored.view() == graph.view(), "the restored view is the same")
  check(restored.edges() == edges and restored.next_edge_number() == next, "the numbers are kept")
}

// Sends a batch with each kind of edit but an ungroup. It only removes leaves, and adds them again.
fn edit_at_random(
  label: Str,
  edit graph: Graph<Int>,
  edit picture: TracedPicture,
  edit rng: random.Rng,
  node_count: Size,
) {
  (leaves, groups) =
    (ids_where(graph, kind => kind == :leaf), ids_where(graph, kind => kind != :leaf))
  var before = graph.edges()
  rng.shuffle(edit before)
  var batch = before[..3_000].map(each => Edit<Int>.remove_edge(each.number))
  for _ in 0..1_000 {
    leaf = leaves[rng.below(leaves.size)]
    group = groups[rng.below(groups.size)]
    batch.extend([
      :add_edge(Edge { from: rng.below(node_count), to: rng.below(node_count) }),
      :remove_node(leaf),
      :add_node(Node { id: leaf }),
      :add_edge(Edge { from: leaf, to: rng.below(node_count) }),
      :move(leaf, group),
      :open(group),
      if graph.node(group).kind == :open { :open(group) } else { :close(group) },
    ])
  }

  outcome = timed(label, () => graph.apply(batch))
  for change in outcome.changes { picture.apply(change, graph) }
  check(picture == TracedPicture.of(graph), "the changes lead to the new view")
  after = graph.edges()
  check(
    graph.view() == Graph.new(graph.nodes(), after.map(each => each.edge)).view(),
    "the view is a fresh graph's",
  )
  check(
    after.size == before.size + outcome.added_edges.size - outcome.removed_edges.size,
    "the edges add up",
  )

  var real_components = List<u32?>.filled(after[after.size - 1].number + 1, none)
  for at, component in components(node_count, after.map(each => (each.edge.from, each.edge.to))) {
    real_components[after[at].number] = component
  }

  picture.check_flags(node_count, real_components)
}

// Goes from the outside in, so that each node moves once. The groups' own edges have to go first.
fn ungroup_all(edit graph: Graph<Int>, edit picture: TracedPicture) {
  leaves = ids_where(graph, kind => kind == :leaf)
  groups = Set.of(ids_where(graph, kind => kind != :leaf).sorted())
  own = graph.edges().filter(each => groups.has(each.edge.from) or groups.has(each.edge.to))
  check_refusal(edit graph, 0)
  remove_own = own.map(each => Edit<Int>.remove_edge(each.number))
  act(
    "remove the groups' edges",
    edit graph,
    edit picture,
    (edit it) => it.apply(remove_own).changes,
  )

  edges = graph.edges()
  batch = groups.map(group => Edit.ungroup(group))
  act("ungroup all", edit graph, edit picture, (edit it) => it.apply(batch).changes)
  check(graph.nodes() == leaves.map(id => Node { id }), "just the leaves are left, at the top")
  check(graph.edges() == edges, "all the edges stay")
}

// Gives a group as many edges to itself as the graph has in all, in a batch that's then refused.
fn check_refusal(edit graph: Graph<Int>, group: Int) {
  edges = graph.edges()
  own = edges.filter(each => each.edge.from == group or each.edge.to == group)
  expected = own.map(each => each.number)
    + List<Size>.filled_by(edges.size, n => graph.next_edge_number() + n)
  batch =
    List.filled(edges.size, Edit<Int>.add_edge(Edge { from: group, to: group })) + [:ungroup(group)]
  problem: EditProblem<Int>? = timed("refuse an ungroup", () => {
    graph.apply(batch) catch refusal { return refusal.problem }
    none
  })

  check(problem == :has_edges(group, expected), "the refusal lists the group's own edges")
}

fn ids_where(graph: Graph<Int>, is_wanted: fn(Kind) -> Bool) -> List<Int> {
  graph.nodes().filter(node => is_wanted(node.kind)).map(node => node.id)
}

fn act<E>(
  label: Str,
  edit graph: Graph<Int>,
  edit picture: TracedPicture,
  action: fn(edit Graph<Int>) -> List<Change<Int>> fails E,
) {
  for change in timed(label, () => action(edit graph)) { picture.apply(change, graph) }
  check(picture == TracedPicture.of(graph), "the changes lead to the new view")
}

// A caller's picture, with the real edges behind each thing in it. Unlike tests/picture.tests, it
// checks only what each change touches, since looking at all of it each time would take too long.
data TracedPicture {
  nodes: Map<Int, (VisibleNode<Int>, List<Size>)>,
  bundles: Map<(Int, Int), (Bundle<Int>, List<Size>)>,
}

fn TracedPicture.of(graph: Graph<Int>) -> TracedPicture {
  view = graph.view()
  var picture = TracedPicture { nodes: Map(), bundles: Map() }
  for node in view.nodes { picture.apply(:node_added(node), graph) }
  for bundle in view.bundles { picture.apply(:bundle_added(bundle), graph) }
  picture
}

fn TracedPicture.apply(edit self, change: Change<Int>, graph: Graph<Int>) {
  match change {
    :bundle_removed(from, to) => check(@bundles.swap_remove((from, to)) is not none, "it was there")
    :node_removed(id) => check(@nodes.swap_remove(id) is not none, "it was there")
    :node_updated(node) | :node_added(node) => {
      check(node.parent is not some(group) or @nodes.has(group), "a node's group is there")
      now = (node, graph.trace_inside(node.id))
      was = @nodes.put(node.id, now)
      check(was != now and (was is none) == (change is :node_added(_)), "the node changed so")
    }
    :bundle_updated(bundle) | :bundle_added(bundle) => {
      check(@nodes.has(bundle.from) and @nodes.has(bundle.to), "a bundle's ends are there")
      now = (bundle, graph.trace(bundle.from, bundle.to))
      was = @bundles.put((bundle.from, bundle.to), now)
      check(was != now and (was is none) == (change is :bundle_added(_)), "the bundle changed so")
    }
  }
}

// Works the flags out again, by counting how many of each tangle's bundles have each real
// component.
fn TracedPicture.check_flags(self, node_count: Size, real_components: [u32?]) {
  tangles = components(node_count, @bundles.keys())
  owned = @bundles.map((_, (_, edges)) => Set.of(edges.filter_map(edge => real_components[edge])))
  var sizes = Map<u32, Int>(), shares = Map<(u32, u32), Int>()
  for at, own in owned {
    tangle = tangles[at] else continue
    sizes.increment(tangle)
    for component in own { shares.increment((tangle, component)) }
  }

  for at, own in owned {
    expected: LoopFlag = match tangles[at] {
      none => :no_loop
      some(_) if own.is_empty() => :folding_only
      some(tangle) if own.any(component => shares[(tangle, component)] == sizes[tangle]) => :real
      else => :mixed
    }

    check(@bundles.value_at(at).0.loops == expected, "a bundle is flagged {expected}")
  }
}

// For each edge that's on a loop, its strongly connected component.
fn components(node_count: Size, edges: [(Int, Int)]) -> List<u32?> {
  whole = reference.Graph.from_edges(node_count, edges) else panic("the ids are positions")
  labels = whole.strongly_connected_components().labels
  edges.map(((from, to)) => if labels[from] == labels[to] { labels[from] } else { none })
}

fn timed<T, E>(label: Str, work: fn() -> T fails E) -> T {
  start = Clock.monotonic()
  result = work()
  Console.print("  {label}: {Clock.monotonic() - start}")
  result
}

fn check(holds: Bool, expectation: Str) {
  if not holds { panic("expected that {expectation}") }
}
