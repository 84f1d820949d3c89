// Makes ids, graphs, actions and edits for the tests to try.

import foldgraph { Edge, Edit, Kind, Node }
import random
import ./model { Action, Model }

// Ids that aren't positions.
pub fn int_ids(count: Size) -> List<Int> { List.filled_by(count, n => 100 + n) }

// Ids that a careless comparison would mix up.
pub const text_ids: List<Text> = [
  "",
  " ",
  "a",
  "A",
  "a ",
  "a/b",
  "\u{e9}",
  "e\u{301}",
  "0",
  "00",
  "\n",
]

pub data Symbol { path: List<Text>, line: Int? }

pub fn record_ids() -> List<Symbol> {
  List.filled_by(12, n => Symbol {
    path: List.filled(n % 3, "lib"),
    line: if n < 3 { none } else { n / 3 },
  })
}

fn random_id<Id: Key + Copy + Owned>(edit rng: random.Rng, nodes: [Node<Id>]) -> Id {
  nodes[rng.below(nodes.size)].id
}

// A graph with some of these ids, whose nodes are in any order.
pub fn random_model<Id: Key + Copy + Owned>(edit rng: random.Rng, ids: [Id]) -> Model<Id> {
  var nodes = List<Node<Id>>()
  for id in ids[..1 + rng.below(ids.size)] {
    groups = nodes.filter(node => node.kind != :leaf)
    parent = if rng.chance(0.75) { rng.choice(groups)?.id } else { none }
    nodes.push(Node { id, parent, kind: Kind.all[rng.below(3)] })
  }

  rng.shuffle(edit nodes)
  edges = List.filled_by(rng.below(2 * nodes.size + 1), _ => Edge {
    from: random_id(edit rng, nodes),
    to: random_id(edit rng, nodes),
  })

  Model.new(nodes, edges)
}

// Up to 80 nodes in nested groups, with small rings of edges and a few that join the rings. Edges
// that are all random would make one big tangle, in which `:mixed` is rare.
pub fn larger_model(edit rng: random.Rng) -> Model<Int> {
  var nodes = List<Node<Int>>(), edges = List<Edge<Int>>()
  for id in int_ids(40 + rng.below(41)) {
    groups = nodes.filter(node => node.kind != :leaf)
    parent = if rng.chance(0.85) { rng.choice(groups.last_items(5))?.id } else { none }
    kind: Kind = if rng.chance(0.65) { :leaf } else if rng.chance(0.6) { :open } else { :closed }
    nodes.push(Node { id, parent, kind })
  }

  rng.shuffle(edit nodes)
  for ring in nodes.chunks(2 + rng.below(5)) {
    for at, node in ring {
      if rng.chance(0.9) {
        edges.push(Edge { from: node.id, to: ring[(at + 1) % ring.size].id })
      }
    }
  }

  for _ in 0..rng.below(12) {
    edges.push(Edge { from: random_id(edit rng, nodes), to: random_id(edit rng, nodes) })
  }

  rng.shuffle(edit nodes)
  Model.new(nodes, edges)
}

// Changes one id or kind at random, which may or may not leave the input valid.
pub fn damage(edit rng: random.Rng, edit model: Model<Int>, ids: [Int]) {
  id = ids[rng.below(ids.size)]
  other = random_id(edit rng, model.nodes)
  at = rng.below(model.nodes.size)
  match rng.below(7) {
    0 => model.nodes[at].id = id
    1 => model.nodes[at].kind = :leaf
    2 => model.nodes[at].parent = id
    3 => model.apply(:add_edge(Edge { from: id, to: other }))
    4 => model = Model.new(model.nodes, [Edge { from: other, to: id }] + model.edges.values())
    else => model.nodes[at].parent = rng.choice(model.nodes.filter(node => node.kind != :leaf))?.id
  }
}

// Every way to have some of these nodes, with any kinds, in any grouping.
pub fn all_groupings(ids: [Int]) -> List<Model<Int>> {
  var lists: List<List<Node<Int>>> = [[]]
  for id in ids {
    for list in copy lists {
      for kind in Kind.all {
        lists.push(list + [Node { id, kind }])
        for parent in ids { lists.push(list + [Node { id, parent, kind }]) }
      }
    }
  }

  lists.map(nodes => Model { nodes }).filter(model => model.problems().is_empty())
}

// An action that mostly names the model's nodes, and now and then any of the ids.
pub fn random_action<Id: Key + Copy + Owned>(
  edit rng: random.Rng,
  model: Model<Id>,
  ids: [Id],
) -> Action<Id> {
  choices = if rng.chance(0.2) { copy ids } else { model.nodes.map(node => node.id) }
  id = choices[rng.below(choices.size)]
  match rng.below(7) {
    0 | 1 => :open(id)
    2 => :close(id)
    3 => :move(id, none)
    4 => {
      var groups =
        model.nodes.filter(node => node.kind != :leaf and rng.chance(0.6)).map(node => node.id)
      if rng.chance(0.3) { groups.insert(rng.below(groups.size + 1), id) }
      :open_only(groups)
    }
    else => :move(id, choices[rng.below(choices.size)])
  }
}

// An edit that mostly names what the model has. Ids are few, so removed ones soon come back.
pub fn random_edit<Id: Key + Copy + Owned>(
  edit rng: random.Rng,
  model: Model<Id>,
  ids: [Id],
) -> Edit<Id> {
  choices = if model.nodes.is_empty() or rng.chance(0.1) {
    copy ids
  } else {
    model.nodes.map(node => node.id)
  }

  id = choices[rng.below(choices.size)]
  other = choices[rng.below(choices.size)]
  parent: Id? = if rng.chance(0.75) { other } else { none }
  match rng.below(23) {
    0..=5 => :add_node(Node { id: ids[rng.below(ids.size)], parent, kind: Kind.all[rng.below(3)] })
    6 => :remove_node(id)
    7..=10 => :add_edge(Edge { from: id, to: other })
    11 | 12 => :remove_edge(rng.below(model.edges_used + 2) - 1)
    13 | 14 => :open(id)
    15 => :close(id)
    16 => :ungroup(id)
    // Most groups have edges of their own, so these seek out one that can go.
    17 | 18 =>
      :ungroup(rng.choice(choices.filter(each => model.refusal(:ungroup(each)) is none)) else id)
    else => :move(id, parent)
  }
}
