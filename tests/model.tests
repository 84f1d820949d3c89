// A slow, plain version of the package, written from the spec's words. It keeps nothing but the
// nodes and edges, and works out everything else again whenever it's asked.

import foldgraph { Bundle, Edge, Edit, EditProblem, LoopFlag, Node, Problem, VisibleNode }

// A call that changes the view by itself, outside a batch.
pub type Action<Id> = open(Id) | close(Id) | open_only(List<Id>) | move(Id, Id?)

pub data Model<Id: Key + Copy + Owned> {
  nodes: List<Node<Id>>,
  edges: Map<Size, Edge<Id>> = Map(),
  // How many edges there have ever been.
  edges_used: Size = 0,
}

pub fn Model.new(take nodes: List<Node<Id>>, edges: [Edge<Id>]) -> Model<Id> {
  var model = Model { nodes }
  for edge in edges { model.apply(:add_edge(edge)) }
  model
}

// Why an edit can't be done, if it can't.
pub fn Model.refusal(self, step: Edit<Id>) -> EditProblem<Id>? {
  problem: Problem<Id>? = match step {
    :add_node(node) if @has(node.id) => :duplicate(node.id)
    :add_node(node) => @group_problem(try node.parent)
    :remove_node(id) | :move(id, _) if not @has(id) => :unknown(id)
    :remove_node(_) | :move(_, none) => none
    :add_edge(edge) => :unknown(try [edge.from, edge.to].first_where(end => not @has(end)))
    :remove_edge(number) => return if @edges.keys().any(own => own == number) {
      none
    } else {
      :unknown_edge(number)
    }
    :open(id) | :close(id) => @group_problem(id)
    :move(id, some(into)) => @group_problem(into)
      else if @lineage(into).has(id) { :inside_itself(id) } else { none }
    :ungroup(id) if @group_problem(id) is some(problem) => problem
    :ungroup(id) => {
      own = @edges.filter((_, edge) => edge.from == id or edge.to == id).keys()
      return if own.is_empty() { none } else { :has_edges(id, own) }
    }
  }

  :node(try problem)
}

pub fn Model.apply(edit self, step: Edit<Id>) {
  match step {
    :add_node(node) => @nodes.push(node)
    :remove_node(id) => {
      gone = @nodes.map(node => node.id).filter(each => @lineage(each).has(id))
      @nodes.retain(node => not gone.has(node.id))
      @edges.retain((_, edge) => not gone.has(edge.from) and not gone.has(edge.to))
    }
    :add_edge(edge) => {
      @edges[@edges_used] = edge
      @edges_used += 1
    }
    :remove_edge(number) => @edges.retain((own, _) => own != number)
    :open(id) => @node(id).kind = :open
    :close(id) => @node(id).kind = :closed
    :move(id, into) => @node(id).parent = into
    :ungroup(id) => {
      holder = copy @node(id).parent
      for edit node in @nodes {
        if node.parent == id { node.parent = holder }
      }

      @nodes.retain(node => node.id != id)
    }
  }
}

// The edits that do the same as an action. None of them affects whether another is refused.
pub fn Model.edits_for(self, action: Action<Id>) -> List<Edit<Id>> {
  match action {
    :open(id) => [:open(id)]
    :close(id) => [:close(id)]
    :move(id, into) => [:move(id, into)]
    :open_only(ids) => @nodes.filter(node => node.kind != :leaf).map(node => Edit.close(node.id))
      + ids.map(id => Edit.open(id))
  }
}

pub fn Model.node(self, id: Id) -> edit Node<Id> {
  @nodes.first_where(node => node.id == id) else panic("no node {id}")
}

pub fn Model.has(self, id: Id) -> Bool { @nodes.any(node => node.id == id) }

// Why an id can't be used as a group, if it can't.
fn Model.group_problem(self, id: Id) -> Problem<Id>? {
  if not @has(id) { return :unknown(id) }
  if @node(id).kind == :leaf { :not_a_group(id) } else { none }
}

// All that's wrong with the nodes and edges. The methods below need there to be nothing.
pub fn Model.problems(self) -> List<Problem<Id>> {
  var problems = List<Problem<Id>>()
  memberships = paths(@nodes.filter_map(node => (node.id, try node.parent)))
  for node in @nodes {
    if @nodes.count(other => other.id == node.id) > 1 { problems.push(:duplicate(node.id)) }
    parent = node.parent else continue
    if @group_problem(parent) is some(problem) { problems.push(problem) }
    if memberships.has((parent, node.id)) { problems.push(:inside_itself(node.id)) }
  }

  for _, edge in @edges {
    for end in [edge.from, edge.to] {
      if not @has(end) { problems.push(:unknown(end)) }
    }
  }

  problems
}

// A node and the groups around it, from the inside out.
pub fn Model.lineage(self, id: Id) -> List<Id> {
  var lineage: List<Id> = [id], at = id
  while @node(at).parent is some(parent) {
    lineage.push(parent)
    at = parent
  }

  lineage
}

pub fn Model.is_visible(self, id: Id) -> Bool {
  @lineage(id)[1..].all(group => @node(group).kind == :open)
}

pub fn Model.shown_as(self, id: Id) -> Id {
  @lineage(id).first_where(each => @is_visible(each)) else panic("the top is visible")
}

// The closed group that swallows an edge, if there is one.
fn Model.swallower(self, edge: Edge<Id>) -> Id? {
  shown = @shown_as(edge.from)
  if shown == @shown_as(edge.to) and @node(shown).kind == :closed { shown } else { none }
}

// The edges in each bundle, by its ends.
pub fn Model.traces(self) -> Map<(Id, Id), List<Size>> {
  var traces = Map<(Id, Id), List<Size>>()
  for number, edge in @edges {
    if @swallower(edge) is none {
      traces.get_or_insert((@shown_as(edge.from), @shown_as(edge.to)), []).push(number)
    }
  }

  traces
}

pub fn Model.inner_edges(self, id: Id) -> List<Size> {
  @edges.keys().filter(number => @swallower(@edges[number]) == id)
}

pub fn Model.visible_nodes(self) -> Map<Id, VisibleNode<Id>> {
  Map.of(
    @nodes.filter(node => @is_visible(node.id)),
    node => (
      node.id,
      VisibleNode {
        id: node.id,
        parent: node.parent,
        kind: node.kind,
        inner_edge_count: @inner_edges(node.id).size,
      },
    ),
  )
}

// The visible nodes as they were given, with each group brought forward to just before the first
// node inside it.
pub fn Model.node_order(self) -> List<Id> {
  visible = @nodes.filter(node => @is_visible(node.id))
  Set.of(visible.flat_map(node => @lineage(node.id).reversed())).keys()
}

pub fn Model.position(self, id: Id) -> Int {
  @nodes.find_where(node => node.id == id) else panic("no node {id}")
}

pub fn Model.bundles(self) -> Map<(Id, Id), Bundle<Id>> {
  traces = @traces()
  visible_paths = paths(traces.keys())
  real_paths = @real_paths()
  var bundles = Map<(Id, Id), Bundle<Id>>()
  for (from, to), edges in traces {
    // The longest loop through this bundle takes in every bundle that it can get to and back from.
    // If that loop is real, so are all the others.
    longest = traces
      .filter((other, _) => visible_paths.has((to, other.0)) and visible_paths.has((other.1, from)))
      .values()
    loops: LoopFlag = if not visible_paths.has((to, from)) {
      :no_loop
    } else if not @has_round_trip(real_paths, [edges]) {
      :folding_only
    } else if @has_round_trip(real_paths, longest) {
      :real
    } else {
      :mixed
    }

    bundles[(from, to)] = Bundle { from, to, edge_count: edges.size, loops }
  }

  bundles
}

// Whether you can set out from some node, take one of each list of edges, and come back.
pub fn Model.has_round_trip(self, real_paths: Set<(Id, Id)>, legs: [List<Size>]) -> Bool {
  @nodes.any(
    home => legs.all(
      edges => edges.any(
        at => real_paths.has((home.id, @edges[at].from))
          and real_paths.has((@edges[at].to, home.id))
      )
    )
  )
}

pub fn Model.real_paths(self) -> Set<(Id, Id)> {
  paths(@edges.map((_, edge) => (edge.from, edge.to)))
}

// The ends of every path along some steps, including the paths that take none.
fn paths<Id: Key + Copy + Owned>(steps: [(Id, Id)]) -> Set<(Id, Id)> {
  var found = Set<(Id, Id)>(), at = 0
  for (from, to) in steps { found.extend([(from, from), (to, to)]) }
  while at < found.size {
    (start, end) = copy found.key_at(at)
    for (from, to) in steps {
      if from == end { found.add((start, to)) }
    }

    at += 1
  }

  found
}
