// Remembers what the caller has been shown, and works out what an action has changed in it.

// This covers all the core modules, since they're imported from here. foldgraph.stet has claims in
// its place, because there it would fail the release of a caller whose ids are of its own type.
must not panic

import ./delta { Delta, catch_up }
import ./folding { cover_is_outermost }
import ./ledger { Place }
import ./lifting { Ends, Lifting, Touched, has_other_edges }
import ./loops { Loops }
import ./round_trips { lifted_ends, true_flag }

// All of this is as it was when the last action ended.
pub type Reporter {
  pub readonly seen: ProofOnly<Lifting>,
  pub readonly loops: Loops,
  nodes: Set<Size>,
  bundles: Set<(Size, Size)>,
}
  claim @loops.edges == @seen.edges and @loops.lifted == lifted_ends(@seen.ledger.places)
  claim every node: Size { @nodes.has(node) == shows(@seen, node) }
  claim every from: Size {
    every to: Size {
      @bundles.has((from, to)) == @seen.ledger.places.has(:bundle(from, to))
    }
  }

pub data Report { nodes: Delta<Size>, bundles: Delta<(Size, Size)> }

pub fn Reporter.new(lifting: Lifting) -> Reporter {
  claim identical(result.seen, lifting)
  claim never panics
  claim terminates

  Reporter {
    seen: proof_only(lifting),
    loops: Loops.new(lifting),
    nodes: Set.of(lifting.folding.visible()),
    bundles: Set.of(lifting.ledger.bundles()),
  }
}

pub fn Reporter.report(edit self, lifting: Lifting, touched: Touched) -> Report {
  proved require touched.is_between(@seen, lifting) and lifting.edges == @seen.edges
  proved require has_the_same_groups(@seen, lifting)
  claim identical(@seen, lifting)
  claim result.is_between(old @seen, lifting)
  claim never panics
  claim terminates

  spec before = @seen
  prove every node: Size { is_node_touched_rightly(touched, before, lifting, node) } by {
    node_is_touched_rightly(touched, before, lifting, node)
  }

  (groups, refiled) = by_kind(touched.places)
  reflagged = @loops.update(lifting.ledger, touched.edges, refiled)
  nodes = catch_up(edit @nodes, touched.nodes + groups, node => lifting.folding.is_visible(node))
  bundles = catch_up(
    edit @bundles,
    refiled + reflagged,
    ((from, to)) => lifting.ledger.count(:bundle(from, to)) > 0,
  )

  @seen = proof_only(lifting)
  Report { nodes, bundles }
}

// Whether this has just what went, changed and came from one lifting to the other, each once.
pub spec fn Report.is_between(self, before: Lifting, after: Lifting) -> Bool {
  (every node: Size {
    @nodes.sorts(
      node,
      shows(before, node) != shows(after, node) or node_differs(before, after, node),
      shows(before, node),
      shows(after, node),
    )
  })
    and every from: Size {
      every to: Size {
        @bundles.sorts(
          (from, to),
          bundle_differs(before, after, from, to),
          before.ledger.places.has(:bundle(from, to)),
          after.ledger.places.has(:bundle(from, to)),
        )
      }
    }
}

pub spec fn shows(lifting: Lifting, node: Size) -> Bool {
  node < lifting.folding.kinds.size and not lifting.folding.is_hidden(node)
}

pub spec fn node_differs(before: Lifting, after: Lifting, node: Size) -> Bool {
  before.folding.kinds.get(node) != after.folding.kinds.get(node)
    or before.folding.forest.parents.get(node) != after.folding.forest.parents.get(node)
    or has_other_edges(before.ledger.places, after.ledger.places, :inside(node))
}

pub spec fn bundle_differs(before: Lifting, after: Lifting, from: Size, to: Size) -> Bool {
  has_other_edges(before.ledger.places, after.ledger.places, :bundle(from, to))
    or true_flag(before.edges, lifted_ends(before.ledger.places), Ends { from, to })
      != true_flag(after.edges, lifted_ends(after.ledger.places), Ends { from, to })
}

pub spec fn has_the_same_groups(before: Lifting, after: Lifting) -> Bool {
  before.folding.kinds.size == after.folding.kinds.size
    and every node, kind in before.folding.kinds {
      (kind is :leaf) == (after.folding.kinds[node] is :leaf)
    }
}

// A node that comes or goes is touched, and one that stays is touched just if it differs.
spec fn is_node_touched_rightly(
  touched: Touched,
  before: Lifting,
  after: Lifting,
  node: Size,
) -> Bool {
  is_touched = touched.nodes.has(node) or touched.places.has(:inside(node))
  match (shows(before, node), shows(after, node)) {
    (true, true) => is_touched == node_differs(before, after, node)
    (false, false) => true
    else => is_touched
  }
}

proof fn node_is_touched_rightly(touched: Touched, before: Lifting, after: Lifting, node: Size) {
  require touched.is_between(before, after), has_the_same_groups(before, after)
  claim is_node_touched_rightly(touched, before, after, node)

  if node < after.folding.kinds.size {
    cover_is_outermost(before.folding, node)
    cover_is_outermost(after.folding, node)
  }
}

// The groups and the bundles among some places.
fn by_kind(places: Set<Place>) -> (List<Size>, List<(Size, Size)>) {
  claim every group: Size { result.0.has(group) == places.has(:inside(group)) }
  claim every from: Size {
    every to: Size { result.1.has((from, to)) == places.has(:bundle(from, to)) }
  }

  claim never panics

  var groups = List<Size>(), bundles = List<(Size, Size)>()
  for place in places {
    invariant every group: Size {
      groups.has(group) == (places.has(:inside(group)) and not _rest.has(:inside(group)))
    }

    invariant every from: Size {
      every to: Size {
        bundles.has((from, to))
          == (places.has(:bundle(from, to)) and not _rest.has(:bundle(from, to)))
      }
    }

    match place {
      :inside(group) => groups.push(group)
      :bundle(from, to) => bundles.push((from, to))
    }
  }

  (groups, bundles)
}
