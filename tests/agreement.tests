// Checks that a graph, and the changes that it reports, agree with the model.

import foldgraph { Bundle, Change, Edit, Graph, NumberedEdge, VisibleNode }
import random
import ./model { Model }
import ./picture { Picture }

pub fn afresh<Id: Key + Copy + Owned>(model: Model<Id>) -> Graph<Id> {
  Graph.new(model.nodes, model.edges.values())
}

pub fn restored_from<Id: Key + Copy + Owned>(model: Model<Id>) -> Graph<Id> {
  edges = model.edges.map((number, edge) => NumberedEdge { number, edge })
  Graph.restore(model.nodes, edges, model.edges_used)
}

pub fn expect_agreement<Id: Key + Copy + Owned>(graph: Graph<Id>, model: Model<Id>) {
  view = graph.view()
  expect graph.nodes() == model.nodes and graph.next_edge_number() == model.edges_used
  expect graph.edges().map(each => (each.number, each.edge))
    == model.edges.map((number, edge) => (number, edge))
  expect Map.of(view.nodes, node => (node.id, node)) == model.visible_nodes()
  expect Map.of(view.bundles, bundle => ((bundle.from, bundle.to), bundle)) == model.bundles()
  expect view.nodes.size == model.visible_nodes().size
  for at, node in view.nodes {
    expect node.parent is none or view.nodes[..at].any(earlier => earlier.id == node.parent)
  }

  expect view.nodes.map(node => node.id) == model.node_order()
  expect view.bundles
    .map(bundle => (model.position(bundle.from), model.position(bundle.to)))
    .is_sorted()

  for (from, to), edges in model.traces() { expect graph.trace(from, to) == edges }
  for node in model.nodes {
    expect graph.trace_inside(node.id) == model.inner_edges(node.id)
    expect graph.shown_as(node.id) == model.shown_as(node.id)
    expect graph.node(node.id) == node
  }

  // Every edge is counted once.
  expect view.bundles.sum(bundle => bundle.edge_count)
      + view.nodes.sum(node => node.inner_edge_count)
    == model.edges.size

  // Not even the order of the view depends on how the graph got here.
  expect view == afresh(model).view()
}

// No call that reads the graph knows an id that the model doesn't have.
pub fn expect_strangers_to_be_refused<Id: Key + Copy + Owned>(
  edit rng: random.Rng,
  graph: Graph<Id>,
  model: Model<Id>,
  ids: [Id],
) {
  known = rng.choice(model.nodes)?.id else return
  for stranger in ids.filter(id => not model.has(id)) {
    expect graph.node(stranger) fails :unknown(id) and id == stranger
    expect graph.shown_as(stranger) fails :unknown(id) and id == stranger
    expect graph.trace(stranger, known) fails :unknown(id) and id == stranger
    expect graph.trace(known, stranger) fails :unknown(id) and id == stranger
    expect graph.trace_inside(stranger) fails :unknown(id) and id == stranger
    expect graph.judge_loop([known, known, stranger]) fails :unknown(id) and id == stranger
  }
}

pub fn expect_exact_changes<Id: Key + Copy + Owned>(
  changes: [Change<Id>],
  before: Model<Id>,
  after: Model<Id>,
) {
  var picture = Picture { nodes: before.visible_nodes(), bundles: before.bundles() }
  for change in changes { picture.apply(change) }
  expect picture.nodes == after.visible_nodes() and picture.bundles == after.bundles()

  // There's one change for each node or bundle that differs in looks or in its real edges.
  var nodes = Set<Id>(), bundles = Set<(Id, Id)>()
  for change in changes {
    is_first = match change {
      :node_removed(id) => nodes.add(id)
      :node_updated(node) | :node_added(node) => nodes.add(node.id)
      :bundle_removed(from, to) => bundles.add((from, to))
      :bundle_updated(bundle) | :bundle_added(bundle) => bundles.add((bundle.from, bundle.to))
    }

    expect is_first
  }

  expect nodes == differing_keys(node_facts(before), node_facts(after))
  expect bundles == differing_keys(bundle_facts(before), bundle_facts(after))
}

fn node_facts<Id: Key + Copy + Owned>(model: Model<Id>) -> Map<Id, (VisibleNode<Id>, List<Size>)> {
  Map.of_pairs(model.visible_nodes().map((id, node) => (id, (node, model.inner_edges(id)))))
}

fn bundle_facts<Id: Key + Copy + Owned>(
  model: Model<Id>,
) -> Map<(Id, Id), (Bundle<Id>, List<Size>)> {
  traces = model.traces()
  Map.of_pairs(model.bundles().map((ends, bundle) => (ends, (bundle, traces[ends]))))
}

fn differing_keys<K: Key + Copy + Owned, V: Equal>(a: Map<K, V>, b: Map<K, V>) -> Set<K> {
  Set.of((a.keys() + b.keys()).filter(key => a.get(key) != b.get(key)))
}

// Without the edges that a refusal lists, the ungroup goes through. Any one of them still stops it.
pub fn expect_listed_edges_to_be_in_the_way<Id: Key + Copy + Owned>(
  take graph: Graph<Id>,
  earlier: [Edit<Id>],
  group: Id,
) {
  var numbers = List<Size>()
  _ = graph.apply(earlier + [:ungroup(group)]) catch found {
    :has_edges(_, listed) = found.problem else return
    numbers = listed
  }

  removals = numbers.map(number => Edit<Id>.remove_edge(number))
  for at, number in numbers {
    expect graph.apply(
      earlier + removals[..at] + removals[at + 1..] + [:ungroup(group)]
    ) fails found and found.problem == :has_edges(group, [number])
  }

  expect graph.apply(earlier + removals + [:ungroup(group)]) succeeds
}
