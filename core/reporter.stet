// Remembers what the caller has been shown, and works out what an action has changed in it.

import ./delta { Delta, catch_up }
import ./ledger { Place }
import ./lifting { Lifting, Touched }
import ./loops { Loops }
import ./round_trips { lifted_ends }

// All of this is as it was when the last action ended.
pub type Reporter {
  pub readonly seen: ProofOnly<Lifting>,
  pub readonly loops: Loops,
  nodes: Set<Size>,
  bundles: Set<(Size, Size)>,
}
  claim @loops.edges == @seen.edges and @loops.lifted == lifted_ends(@seen.ledger.places)

pub data Report { nodes: Delta<Size>, bundles: Delta<(Size, Size)> }

pub fn Reporter.new(lifting: Lifting) -> Reporter {
  claim identical(result.seen, lifting)

  Reporter {
    seen: proof_only(lifting),
    loops: Loops.new(lifting),
    nodes: Set.of(lifting.folding.visible()),
    bundles: Set.of(lifting.ledger.bundles()),
  }
}

pub fn Reporter.report(edit self, lifting: Lifting, touched: Touched) -> Report {
  proved require touched.is_between(@seen, lifting) and lifting.edges == @seen.edges
  claim identical(@seen, lifting)

  (groups, refiled) = by_kind(touched.places)
  reflagged = @loops.update(lifting.ledger, refiled)
  nodes = catch_up(edit @nodes, touched.nodes + groups, node => lifting.folding.is_visible(node))
  bundles = catch_up(
    edit @bundles,
    refiled + reflagged,
    ((from, to)) => lifting.ledger.count(:bundle(from, to)) > 0,
  )

  @seen = proof_only(lifting)
  Report { nodes, bundles }
}

// The groups and the bundles among some places.
fn by_kind(places: Set<Place>) -> (List<Size>, List<(Size, Size)>) {
  claim every group: Size { result.0.has(group) == places.has(:inside(group)) }
  claim every from: Size {
    every to: Size { result.1.has((from, to)) == places.has(:bundle(from, to)) }
  }

  claim never panics

  var groups = List<Size>(), bundles = List<(Size, Size)>()
  for place in places {
    invariant every group: Size {
      groups.has(group) == (places.has(:inside(group)) and not _rest.has(:inside(group)))
    }

    invariant every from: Size {
      every to: Size {
        bundles.has((from, to))
          == (places.has(:bundle(from, to)) and not _rest.has(:bundle(from, to)))
      }
    }

    match place {
      :inside(group) => groups.push(group)
      :bundle(from, to) => bundles.push((from, to))
    }
  }

  (groups, bundles)
}
