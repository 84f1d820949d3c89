// The plain data that callers give to a graph, and get back from it.

part of foldgraph

// A node is a `:leaf`, or else a group that's `:open` or `:closed`.
pub type Kind = folding.Kind

// A leaf or a group, with the group that directly holds it.
pub data Node<Id> { id: Id, parent: Id? = none, kind: Kind = :leaf }

// A real edge.
pub data Edge<Id> { from: Id, to: Id }

// A real edge, with the number that it's known by. `Graph.new` numbers its edges by position, and
// each that's added gets the next number that the graph has never used.
pub data NumberedEdge<Id> { number: Size, edge: Edge<Id> }

// A node that no closed group hides. Only a closed group has inner edges, which are the real edges
// with both ends in it.
pub data VisibleNode<Id> { id: Id, parent: Id?, kind: Kind, inner_edge_count: Size }

// What the loops through a bundle are. A loop is a round trip along bundles, and is real if a round
// trip along real edges uses an edge of each of them.
// - `:no_loop`: there are none.
// - `:real`: all are real.
// - `:mixed`: some are real, and some exist only because of folding.
// - `:folding_only`: all exist only because of folding.
pub type LoopFlag = loops.LoopFlag

// The real edges that are shown as running from one visible node to another.
pub data Bundle<Id> { from: Id, to: Id, edge_count: Size, loops: LoopFlag }

// Nodes are in the order that they were given or added, except that a group is brought forward to
// come before its members. Bundles are in the order that their ends were given or added.
pub data View<Id> { nodes: List<VisibleNode<Id>>, bundles: List<Bundle<Id>> }

// One difference between the views before and after an action. If you apply an action's changes in
// turn, nothing ever refers to a node that isn't there, and no group is inside itself. Except for a
// batch's, they come in the order of these cases, with members removed before their group and added
// after it.
//
// An update is also reported if other real edges are now behind it, even if there are as many.
pub type Change<Id> =
  | bundle_removed(Id, Id)
  | node_removed(Id)
  | node_updated(VisibleNode<Id>)
  | node_added(VisibleNode<Id>)
  | bundle_updated(Bundle<Id>)
  | bundle_added(Bundle<Id>)

// Why a call was refused. A refused call changes nothing.
pub type Problem<Id> = unknown(Id) | duplicate(Id) | not_a_group(Id) | inside_itself(Id)

Problem<Id: Shown> is Shown {
  fn text(self) -> Text {
    match self {
      :unknown(id) => "there's no node {id}"
      :duplicate(id) => "there's more than one node {id}"
      :not_a_group(id) => "{id} isn't a group"
      :inside_itself(id) => "{id} would be inside itself"
    }
  }
}

// Why a restore was refused, with the first edge number that's at fault. It isn't above the one
// before it, or else it isn't below the next unused number.
pub type NumberProblem = not_rising(Size) | too_high(Size)

NumberProblem is Shown {
  fn text(self) -> Text {
    match self {
      :not_rising(number) => "edge number {number} isn't above the one before it"
      :too_high(number) => "edge number {number} isn't below the next unused number"
    }
  }
}

// One step of a batch. A node that's added goes last in the order of nodes. One that's removed
// takes all that's inside it, and every edge that has an end at any of them. A group that's
// ungrouped goes alone, and leaves its members where it was.
pub type Edit<Id> =
  | add_node(Node<Id>)
  | remove_node(Id)
  | add_edge(Edge<Id>)
  | remove_edge(Int)
  | open(Id)
  | close(Id)
  | move(Id, Id?)
  | ungroup(Id)

// What a batch did. The edges are given by number, in rising order. One that the batch both added
// and removed is in both lists.
pub data Outcome<Id> {
  changes: List<Change<Id>>,
  added_edges: List<Size>,
  removed_edges: List<Size>,
}

// Why a batch was refused, with the position of its first edit that couldn't be done.
pub data Refusal<Id> { position: Size, problem: EditProblem<Id> }

// These aren't cases of Problem, since no other call can be refused over an edge. `:has_edges`
// names a group that can't be ungrouped, since an edge that starts or ends at it would lose that
// end. It lists the numbers of all those edges, rising, as they are at that point in the batch.
pub type EditProblem<Id> = node(Problem<Id>) | unknown_edge(Int) | has_edges(Id, List<Size>)

Refusal<Id: Shown> is Shown {
  fn text(self) -> Text {
    match @problem {
      :node(problem) => "edit {@position}: {problem}"
      :unknown_edge(number) => "edit {@position}: there's no edge {number}"
      :has_edges(group, _) => "edit {@position}: {group} has edges of its own"
    }
  }
}
