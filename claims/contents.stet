// What each edit means, in terms of plain lists. The claims on `Graph.apply` are written with these
// definitions, which are never compiled.

part of foldgraph

// `edges` has an item for each number that has been used, which is none if its edge was removed.
pub spec data Contents<Id> { nodes: List<Node<Id>>, edges: List<Edge<Id>?> }

pub spec fn Graph.contents(self) -> Contents<Id> {
  Contents {
    nodes: @nodes(),
    edges: range_list(0, @next_edge_number).map(number => @edge_numbered(number)),
  }
}

pub spec fn Graph.edge_numbered(self, number: Int) -> Edge<Id>? {
  @real_edges().get(try @edge_numbers.find_where(each => each == number))
}

// An EditProblem whose list can have any length, since `Contents` sets no limit on the edges.
pub spec type Obstacle<Id> = node(Problem<Id>) | unknown_edge(Int) | has_edges(Id, List<Int>)

pub spec fn EditProblem.obstacle<Id: Copy + Owned>(self) -> Obstacle<Id> {
  match self {
    :node(problem) => :node(problem)
    :unknown_edge(number) => :unknown_edge(number)
    :has_edges(group, numbers) => :has_edges(group, numbers.map(number => Int(number)))
  }
}

// Why an edit can't be done, if it can't.
pub spec fn Contents.problem_with<Id: Equal + Copy + Owned>(self, step: Edit<Id>) -> Obstacle<Id>? {
  problem: Problem<Id>? = match step {
    :add_node(node) => if @kind_of(node.id) is none {
      @parent_problem(node.parent)
    } else {
      :duplicate(node.id)
    }
    :remove_node(id) => @node_problem(id)
    :add_edge(edge) => @node_problem(edge.from) else @node_problem(edge.to)
    :remove_edge(number) => return if @edges.get(number) is some(some(_)) {
      none
    } else {
      :unknown_edge(number)
    }
    :open(id) | :close(id) => @parent_problem(id)
    :move(id, into) => @node_problem(id)
      else @parent_problem(into)
      else if into is some(group) and @is_within(group, id) { :inside_itself(id) } else { none }
    :ungroup(id) => if @parent_problem(id) is none and @edges_at(id).size > 0 {
      return :has_edges(id, @edges_at(id))
    } else {
      @parent_problem(id)
    }
  }

  :node(try problem)
}

// What there is after an edit that can be done.
pub spec fn Contents.after<Id: Equal + Copy + Owned>(self, step: Edit<Id>) -> Contents<Id> {
  match step {
    :add_node(node) => Contents { ..self, nodes: @nodes + [node] }
    :remove_node(id) => Contents {
      nodes: @nodes.filter(node => not @is_within(node.id, id)),
      edges: @edges.map(
        edge => if edge is some(own) and (@is_within(own.from, id) or @is_within(own.to, id)) {
          none
        } else {
          edge
        }
      ),
    }
    :add_edge(edge) => Contents { ..self, edges: @edges + [some(edge)] }
    :remove_edge(number) => Contents {
      ..self,
      edges: range_list(0, @edges.size)
        .map(each => if each == number { none } else { @edges[each] }),
    }
    :open(id) => @with_kind(id, :open)
    :close(id) => @with_kind(id, :closed)
    :move(id, parent) => Contents {
      ..self,
      nodes: @nodes.map(node => if node.id == id { Node { ..node, parent } } else { node }),
    }
    :ungroup(id) => Contents {
      ..self,
      nodes: @nodes.filter(node => node.id != id).map(node => if node.parent == id {
        Node { ..node, parent: @parent_of(id) }
      } else {
        node
      }),
    }
  }
}

pub spec fn Contents.after_all<Id: Equal + Copy + Owned>(self, batch: [Edit<Id>]) -> Contents<Id> {
  last = batch.last() else return self
  @after_all(batch[..batch.size - 1]).after(last)
}

// Whether each edit can be done, after those before it.
pub spec fn Contents.allows<Id: Equal + Copy + Owned>(self, batch: [Edit<Id>]) -> Bool {
  last = batch.last() else return true
  earlier = batch[..batch.size - 1]
  @allows(earlier) and @after_all(earlier).problem_with(last) is none
}

pub spec fn Contents.with_kind<Id: Equal + Copy + Owned>(self, id: Id, kind: Kind) -> Contents<Id> {
  Contents {
    ..self,
    nodes: @nodes.map(node => if node.id == id { Node { ..node, kind } } else { node }),
  }
}

pub spec fn Contents.kind_of<Id: Equal>(self, id: Id) -> Kind? {
  @nodes[try @nodes.find_where(node => node.id == id)].kind
}

pub spec fn Contents.parent_of<Id: Equal>(self, id: Id) -> Id? {
  @nodes[try @nodes.find_where(node => node.id == id)].parent
}

// Whether the edge with this number starts or ends at the node itself.
pub spec fn Contents.is_edge_at<Id: Equal>(self, number: Int, id: Id) -> Bool {
  @edges.get(number) is some(some(edge)) and (edge.from == id or edge.to == id)
}

// The numbers of all those edges, rising.
pub spec fn Contents.edges_at<Id: Equal>(self, id: Id) -> [Int] {
  claim result.strictly_sorted((a, b) => a < b)
  claim every number: Int { result.has(number) == @is_edge_at(number, id) }

  range_list(0, @edges.size).filter(number => @is_edge_at(number, id))
}

pub spec fn Contents.node_problem<Id: Equal + Copy + Owned>(self, id: Id) -> Problem<Id>? {
  if @kind_of(id) is none { :unknown(id) } else { none }
}

pub spec fn Contents.parent_problem<Id: Equal + Copy + Owned>(self, parent: Id?) -> Problem<Id>? {
  id = try parent
  if @kind_of(id) is some(:leaf) { :not_a_group(id) } else { @node_problem(id) }
}

// Whether a node is the group, or is inside it at any depth.
pub spec fn Contents.is_within<Id: Equal>(self, id: Id, group: Id) -> Bool {
  opaque
  any steps: paths.Steps { group_above(@nodes, id, steps.count) == group }
}

// A batch that goes on to remove some edges.
pub spec fn with_removals<Id: Copy + Owned>(batch: [Edit<Id>], numbers: [Int]) -> [Edit<Id>] {
  batch + numbers.map(number => Edit<Id>.remove_edge(number))
}

pub spec fn only_ungroups<Id: Equal>(batch: [Edit<Id>]) -> Bool {
  every step in batch { step is :ungroup(_) }
}

// Whether the edges are as they were, and each node that wasn't ungrouped is still there, of the
// same kind, and with the same parent unless that was ungrouped.
pub spec fn Contents.keeps_the_rest_of<Id: Equal + Copy + Owned>(
  self,
  before: Contents<Id>,
  batch: [Edit<Id>],
) -> Bool {
  @edges == before.edges and every was in before.nodes {
    batch.has(:ungroup(was.id)) or any now in @nodes {
      now.id == was.id
        and now.kind == was.kind
        and (now.parent == was.parent or (was.parent is some(group) and batch.has(:ungroup(group))))
    }
  }
}
