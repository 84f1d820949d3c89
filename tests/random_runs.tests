// Takes the package and the model through the same random actions, on random graphs.

import foldgraph {
  Bundle, Change, Edge, Edit, Graph, Kind, Node, NumberedEdge, Problem, Refusal, VisibleNode,
}
import random
import ./model { Action, Model }
import ./picture { Picture }
import ./sample { restored }

// Ids that aren't positions.
fn int_ids(count: Size) -> List<Int> { List.filled_by(count, n => 100 + n) }

// Ids that a careless comparison would mix up.
const text_ids: List<Text> = ["", " ", "a", "A", "a ", "a/b", "\u{e9}", "e\u{301}", "0", "00", "\n"]

data Symbol { path: List<Text>, line: Int? }

fn record_ids() -> List<Symbol> {
  List.filled_by(12, n => Symbol {
    path: List.filled(n % 3, "lib"),
    line: if n < 3 { none } else { n / 3 },
  })
}

// A graph with some of these ids, whose nodes are in any order.
fn random_model<Id: Key + Copy + Owned>(edit rng: random.Rng, ids: [Id]) -> Model<Id> {
  var nodes = List<Node<Id>>()
  for id in ids[..1 + rng.below(ids.size)] {
    groups = nodes.filter(node => node.kind != :leaf)
    parent = if rng.chance(0.75) { rng.choice(groups)?.id } else { none }
    nodes.push(Node { id, parent, kind: Kind.all[rng.below(3)] })
  }

  rng.shuffle(edit nodes)
  edges = List.filled_by(rng.below(2 * nodes.size + 1), _ => Edge {
    from: random_id(edit rng, nodes),
    to: random_id(edit rng, nodes),
  })

  Model.new(nodes, edges)
}

// Up to 80 nodes in nested groups, with small rings of edges and a few that join the rings. Edges
// that are all random would make one big tangle, in which `:mixed` is rare.
fn larger_model(edit rng: random.Rng) -> Model<Int> {
  var nodes = List<Node<Int>>(), edges = List<Edge<Int>>()
  for id in int_ids(40 + rng.below(41)) {
    groups = nodes.filter(node => node.kind != :leaf)
    parent = if rng.chance(0.85) { rng.choice(groups.last_items(5))?.id } else { none }
    kind: Kind = if rng.chance(0.65) { :leaf } else if rng.chance(0.6) { :open } else { :closed }
    nodes.push(Node { id, parent, kind })
  }

  rng.shuffle(edit nodes)
  for ring in nodes.chunks(2 + rng.below(5)) {
    for at, node in ring {
      if rng.chance(0.9) {
        edges.push(Edge { from: node.id, to: ring[(at + 1) % ring.size].id })
      }
    }
  }

  for _ in 0..rng.below(12) {
    edges.push(Edge { from: random_id(edit rng, nodes), to: random_id(edit rng, nodes) })
  }

  rng.shuffle(edit nodes)
  Model.new(nodes, edges)
}

fn random_id<Id: Key + Copy + Owned>(edit rng: random.Rng, nodes: [Node<Id>]) -> Id {
  nodes[rng.below(nodes.size)].id
}

// An action that mostly names the model's nodes, and now and then any of the ids.
fn random_action<Id: Key + Copy + Owned>(
  edit rng: random.Rng,
  model: Model<Id>,
  ids: [Id],
) -> Action<Id> {
  choices = if rng.chance(0.2) { copy ids } else { model.nodes.map(node => node.id) }
  id = choices[rng.below(choices.size)]
  match rng.below(7) {
    0 | 1 => :open(id)
    2 => :close(id)
    3 => :move(id, none)
    4 => {
      var groups =
        model.nodes.filter(node => node.kind != :leaf and rng.chance(0.6)).map(node => node.id)
      if rng.chance(0.3) { groups.insert(rng.below(groups.size + 1), id) }
      :open_only(groups)
    }
    else => :move(id, choices[rng.below(choices.size)])
  }
}

fn act<Id: Key + Copy + Owned>(edit graph: Graph<Id>, action: Action<Id>) -> List<Change<Id>> {
  match action {
    :open(id) => graph.open(id)
    :close(id) => graph.close(id)
    :open_only(ids) => graph.open_only(ids)
    :move(id, into) => graph.move(id, into)
  }
}

fn afresh<Id: Key + Copy + Owned>(model: Model<Id>) -> Graph<Id> {
  Graph.new(model.nodes, model.edges.values())
}

fn restored_from<Id: Key + Copy + Owned>(model: Model<Id>) -> Graph<Id> {
  edges = model.edges.map((number, edge) => NumberedEdge { number, edge })
  Graph.restore(model.nodes, edges, model.edges_used)
}

fn expect_agreement<Id: Key + Copy + Owned>(graph: Graph<Id>, model: Model<Id>) {
  view = graph.view()
  expect graph.nodes() == model.nodes and graph.next_edge_number() == model.edges_used
  expect graph.edges().map(each => (each.number, each.edge))
    == model.edges.map((number, edge) => (number, edge))
  expect Map.of(view.nodes, node => (node.id, node)) == model.visible_nodes()
  expect Map.of(view.bundles, bundle => ((bundle.from, bundle.to), bundle)) == model.bundles()
  expect view.nodes.size == model.visible_nodes().size
  for at, node in view.nodes {
    expect node.parent is none or view.nodes[..at].any(earlier => earlier.id == node.parent)
  }

  expect view.nodes.map(node => node.id) == model.node_order()
  expect view.bundles
    .map(bundle => (model.position(bundle.from), model.position(bundle.to)))
    .is_sorted()

  for (from, to), edges in model.traces() { expect graph.trace(from, to) == edges }
  for node in model.nodes {
    expect graph.trace_inside(node.id) == model.inner_edges(node.id)
    expect graph.shown_as(node.id) == model.shown_as(node.id)
    expect graph.node(node.id) == node
  }

  // Every edge is counted once.
  expect view.bundles.sum(bundle => bundle.edge_count)
      + view.nodes.sum(node => node.inner_edge_count)
    == model.edges.size

  // Not even the order of the view depends on how the graph got here.
  expect view == afresh(model).view()
}

fn expect_exact_changes<Id: Key + Copy + Owned>(
  changes: [Change<Id>],
  before: Model<Id>,
  after: Model<Id>,
) {
  var picture = Picture { nodes: before.visible_nodes(), bundles: before.bundles() }
  for change in changes { picture.apply(change) }
  expect picture.nodes == after.visible_nodes() and picture.bundles == after.bundles()

  // There's one change for each node or bundle that differs in looks or in its real edges.
  var nodes = Set<Id>(), bundles = Set<(Id, Id)>()
  for change in changes {
    is_first = match change {
      :node_removed(id) => nodes.add(id)
      :node_updated(node) | :node_added(node) => nodes.add(node.id)
      :bundle_removed(from, to) => bundles.add((from, to))
      :bundle_updated(bundle) | :bundle_added(bundle) => bundles.add((bundle.from, bundle.to))
    }

    expect is_first
  }

  expect nodes == differing_keys(node_facts(before), node_facts(after))
  expect bundles == differing_keys(bundle_facts(before), bundle_facts(after))
}

fn node_facts<Id: Key + Copy + Owned>(model: Model<Id>) -> Map<Id, (VisibleNode<Id>, List<Size>)> {
  Map.of_pairs(model.visible_nodes().map((id, node) => (id, (node, model.inner_edges(id)))))
}

fn bundle_facts<Id: Key + Copy + Owned>(
  model: Model<Id>,
) -> Map<(Id, Id), (Bundle<Id>, List<Size>)> {
  traces = model.traces()
  Map.of_pairs(model.bundles().map((ends, bundle) => (ends, (bundle, traces[ends]))))
}

fn differing_keys<K: Key + Copy + Owned, V: Equal>(a: Map<K, V>, b: Map<K, V>) -> Set<K> {
  Set.of((a.keys() + b.keys()).filter(key => a.get(key) != b.get(key)))
}

// No call that reads the graph knows an id that the model doesn't have.
fn expect_strangers_to_be_refused<Id: Key + Copy + Owned>(
  edit rng: random.Rng,
  graph: Graph<Id>,
  model: Model<Id>,
  ids: [Id],
) {
  known = rng.choice(model.nodes)?.id else return
  for stranger in ids.filter(id => not model.has(id)) {
    expect graph.node(stranger) fails :unknown(id) and id == stranger
    expect graph.shown_as(stranger) fails :unknown(id) and id == stranger
    expect graph.trace(stranger, known) fails :unknown(id) and id == stranger
    expect graph.trace(known, stranger) fails :unknown(id) and id == stranger
    expect graph.trace_inside(stranger) fails :unknown(id) and id == stranger
    expect graph.judge_loop([known, known, stranger]) fails :unknown(id) and id == stranger
  }
}

// `:either` is a batch or an action, at random.
type Turn = action | batch | either | restore

// The model is never restored, so it goes on as the saved graph would have.
fn expect_run_to_agree<Id: Key + Copy + Owned>(
  edit rng: random.Rng,
  take model: Model<Id>,
  ids: [Id],
  turns: [Turn],
  rounds: Size,
) {
  var graph = afresh(model)
  expect_agreement(graph, model)
  expect_strangers_to_be_refused(edit rng, graph, model, ids)
  for _ in 0..rounds {
    for turn in turns {
      // An action needs a node to name.
      is_batch = turn is :batch or (turn is :either and rng.chance(0.7)) or model.nodes.is_empty()
      if turn is :restore {
        graph = restored(graph)
      } else if is_batch {
        expect_batch_to_agree(edit rng, edit graph, edit model, ids)
      } else {
        expect_action_to_agree(edit rng, edit graph, edit model, ids)
      }

      expect_agreement(graph, model)
      expect_strangers_to_be_refused(edit rng, graph, model, ids)
    }
  }
}

fn expect_action_to_agree<Id: Key + Copy + Owned>(
  edit rng: random.Rng,
  edit graph: Graph<Id>,
  edit model: Model<Id>,
  ids: [Id],
) {
  action = random_action(edit rng, model, ids)
  edits = model.edits_for(action)
  if edits.filter_map(step => model.refusal(step)).first() is some(expected) {
    expect act(edit graph, action) fails problem and expected == :node(problem)
  } else {
    before = copy model
    var fresh = afresh(model)
    changes = act(edit graph, action)
    for step in edits { model.apply(step) }
    expect changes == act(edit fresh, action)
    expect_exact_changes(changes, before, model)
  }
}

fn expect_small_run_to_agree<Id: Key + Copy + Owned>(
  seed: Int,
  ids: [Id],
  turns: [Turn],
  rounds: Size,
) {
  var rng = random.new(seed)
  model = random_model(edit rng, ids)
  expect_run_to_agree(edit rng, model, ids, turns, rounds)
}

test "the package agrees with the model after every action" (seed: Int) {
  expect_small_run_to_agree(seed, int_ids(12), [:action], rounds: 20)
}

test "it agrees on larger graphs with many separate loops" (seed: Int) {
  set_time_limit(120s)
  var rng = random.new(seed)
  model = larger_model(edit rng)
  expect_run_to_agree(edit rng, model, int_ids(81), [:action], rounds: 6)
}

test "it agrees when the ids are texts" (seed: Int) {
  expect_small_run_to_agree(seed, text_ids, [:action], rounds: 20)
}

test "it agrees when the ids are records" (seed: Int) {
  expect_small_run_to_agree(seed, record_ids(), [:action], rounds: 20)
}

// An edit that mostly names what the model has. Ids are few, so removed ones soon come back.
fn random_edit<Id: Key + Copy + Owned>(
  edit rng: random.Rng,
  model: Model<Id>,
  ids: [Id],
) -> Edit<Id> {
  choices = if model.nodes.is_empty() or rng.chance(0.1) {
    copy ids
  } else {
    model.nodes.map(node => node.id)
  }

  id = choices[rng.below(choices.size)]
  other = choices[rng.below(choices.size)]
  parent: Id? = if rng.chance(0.75) { other } else { none }
  match rng.below(23) {
    0..=5 => :add_node(Node { id: ids[rng.below(ids.size)], parent, kind: Kind.all[rng.below(3)] })
    6 => :remove_node(id)
    7..=10 => :add_edge(Edge { from: id, to: other })
    11 | 12 => :remove_edge(rng.below(model.edges_used + 2) - 1)
    13 | 14 => :open(id)
    15 => :close(id)
    16 => :ungroup(id)
    // Most groups have edges of their own, so these seek out one that can go.
    17 | 18 =>
      :ungroup(rng.choice(choices.filter(each => model.refusal(:ungroup(each)) is none)) else id)
    else => :move(id, parent)
  }
}

// The same edit, for a graph that's made afresh from the model.
fn renumbered<Id: Key + Copy + Owned>(step: Edit<Id>, model: Model<Id>) -> Edit<Id> {
  :remove_edge(number) = step else return step
  :remove_edge(model.edges.position(number) else (model.edges.size + number - model.edges_used))
}

// Without the edges that a refusal lists, the ungroup goes through. Any one of them still stops it.
fn expect_listed_edges_to_be_in_the_way<Id: Key + Copy + Owned>(
  take graph: Graph<Id>,
  earlier: [Edit<Id>],
  group: Id,
) {
  var numbers = List<Size>()
  _ = graph.apply(earlier + [:ungroup(group)]) catch found {
    :has_edges(_, listed) = found.problem else return
    numbers = listed
  }

  removals = numbers.map(number => Edit<Id>.remove_edge(number))
  for at, number in numbers {
    expect graph.apply(
      earlier + removals[..at] + removals[at + 1..] + [:ungroup(group)]
    ) fails found and found.problem == :has_edges(group, [number])
  }

  expect graph.apply(earlier + removals + [:ungroup(group)]) succeeds
}

fn expect_batch_to_agree<Id: Key + Copy + Owned>(
  edit rng: random.Rng,
  edit graph: Graph<Id>,
  edit model: Model<Id>,
  ids: [Id],
) {
  before = copy model
  var batch = List<Edit<Id>>()
  for _ in 0..rng.below(30) {
    step = random_edit(edit rng, model, ids)
    if model.refusal(step) is some(problem) {
      // Whatever follows a bad edit, that one is named.
      expect graph.apply(batch + [step, random_edit(edit rng, model, ids)]) fails found
        and found == Refusal { position: batch.size, problem }
      if step is :ungroup(group) { expect_listed_edges_to_be_in_the_way(graph, batch, group) }
    } else {
      model.apply(step)
      batch.push(step)
    }
  }

  outcome = graph.apply(batch)
  added = List<Size>.filled_by(model.edges_used - before.edges_used, n => before.edges_used + n)
  expect outcome.added_edges == added
  expect outcome.removed_edges
    == (before.edges.keys() + added).filter(number => not model.edges.has(number))
  expect_exact_changes(outcome.changes, before, model)

  var fresh = afresh(before)
  expect outcome.changes == fresh.apply(batch.map(step => renumbered(step, before))).changes
}

test "it agrees after every batch, and after the actions between them" (seed: Int) {
  expect_small_run_to_agree(seed, int_ids(each(5, 12)), [:batch, :action], rounds: 8)
}

test "batches agree on larger graphs with many separate loops" (seed: Int) {
  set_time_limit(120s)
  var rng = random.new(seed)
  model = larger_model(edit rng)
  expect_run_to_agree(edit rng, model, int_ids(90), [:batch, :action], rounds: 2)
}

test "batches agree when the ids are texts or records" (seed: Int) {
  expect_small_run_to_agree(seed, text_ids, [:batch, :action], rounds: 8)
  expect_small_run_to_agree(seed, record_ids(), [:batch, :action], rounds: 8)
}

test "a graph that's saved and restored at any point goes on as it would have" (seed: Int) {
  expect_small_run_to_agree(seed, int_ids(12), [:restore, :either], rounds: 6)
  expect_small_run_to_agree(seed, text_ids, [:restore, :either], rounds: 6)
  expect_small_run_to_agree(seed, record_ids(), [:restore, :either], rounds: 6)
}

// Every way to have some of these nodes, with any kinds, in any grouping.
fn all_groupings(ids: [Int]) -> List<Model<Int>> {
  var lists: List<List<Node<Int>>> = [[]]
  for id in ids {
    for list in copy lists {
      for kind in Kind.all {
        lists.push(list + [Node { id, kind }])
        for parent in ids { lists.push(list + [Node { id, parent, kind }]) }
      }
    }
  }

  lists.map(nodes => Model { nodes }).filter(model => model.problems().is_empty())
}

test "a batch's changes are safe to apply, from any grouping of three nodes to any other" {
  set_time_limit(120s)
  groupings = all_groupings(int_ids(3))
  for before in groupings {
    for after in groupings {
      var graph = afresh(before)
      outcome = graph.apply(
        before.nodes.filter_map(node => if node.parent is none {
          Edit.remove_node(node.id)
        } else {
          none
        })
          + after.nodes.map(node => Edit.add_node(Node { ..node, parent: none }))
          + after.nodes.map(node => Edit.move(node.id, node.parent))
      )

      var picture = Picture { nodes: before.visible_nodes(), bundles: Map() }
      for change in outcome.changes { picture.apply(change) }
      expect picture.nodes == after.visible_nodes()
    }
  }
}

// Changes one id or kind at random, which may or may not leave the input valid.
fn damage(edit rng: random.Rng, edit model: Model<Int>, ids: [Int]) {
  id = ids[rng.below(ids.size)]
  other = random_id(edit rng, model.nodes)
  at = rng.below(model.nodes.size)
  match rng.below(7) {
    0 => model.nodes[at].id = id
    1 => model.nodes[at].kind = :leaf
    2 => model.nodes[at].parent = id
    3 => model.apply(:add_edge(Edge { from: id, to: other }))
    4 => model = Model.new(model.nodes, [Edge { from: other, to: id }] + model.edges.values())
    else => model.nodes[at].parent = rng.choice(model.nodes.filter(node => node.kind != :leaf))?.id
  }
}

test "a graph is made from all valid input, and a refusal names a real problem" (seed: Int) {
  var rng = random.new(seed)
  for _ in 0..20 {
    var model = random_model(edit rng, int_ids(12))
    for _ in 0..=rng.below(3) { damage(edit rng, edit model, int_ids(13)) }
    problems = model.problems()
    if problems.is_empty() {
      expect_agreement(afresh(model), model)
      expect_agreement(restored_from(model), model)
    } else {
      expect afresh(model) fails problem and problems.has(problem)
      expect restored_from(model) fails Problem(problem) and problems.has(problem)
    }
  }
}

// Every loop of up to four bundles, as its stops.
fn short_loops<Id: Key + Copy + Owned>(bundles: [(Id, Id)]) -> List<List<Id>> {
  var walks = bundles.map(((from, _)) => List.filled(1, from)), found = List<List<Id>>()
  for _ in 0..4 {
    walks = Set.of(walks).keys()
    found.append(walks.filter(walk => bundles.has((walk[walk.size - 1], walk[0]))))
    walks = walks.flat_map(
      walk => bundles.filter(ends => ends.0 == walk.last()).map(ends => walk + [ends.1])
    )
  }

  found
}

test "no false loop is shown as real, and no real one is blamed on folding" (seed: Int) {
  var rng = random.new(seed)
  for _ in 0..10 {
    model = random_model(edit rng, int_ids(12))
    graph = afresh(model)
    flags = Map.of(graph.view().bundles, bundle => ((bundle.from, bundle.to), bundle.loops))
    traces = model.traces()
    real_paths = model.real_paths()
    for stops in short_loops(traces.keys()) {
      steps = List.filled_by(stops.size, at => (stops[at], stops[(at + 1) % stops.size]))
      if model.has_round_trip(real_paths, steps.map(ends => traces[ends])) {
        expect graph.judge_loop(stops) == :real
        expect steps.all(ends => flags[ends] is :real | :mixed)
      } else {
        expect graph.judge_loop(stops) == :folding_only
        expect steps.all(ends => flags[ends] is :folding_only | :mixed)
      }
    }
  }
}
