// What loops are, and when one is real. This module is only for proofs.
//
// Here `edges` are the real edges, and `lifted` has the bundle that each of them is in, if any.

import ./ledger { Place }
import ./lifting { Ends }
import ./loops { LoopFlag }
import ./paths { share_a_trip }

pub spec fn lifted_ends(places: [Place]) -> [Ends?] {
  places.map(place => if place is :bundle(from, to) { Ends { from, to } } else { none })
}

pub spec fn bundles_in(lifted: [Ends?]) -> [Ends] {
  opaque

  claim every bundle: Ends { result.has(bundle) == lifted.has(bundle) }

  lifted.filter_map(bundle => bundle)
}

// The steps from each stop to the next, and from the last to the first.
pub spec fn legs_of(stops: [Size]) -> [Ends] {
  range_list(0, stops.size)
    .map(at => Ends { from: stops[at], to: stops[if at + 1 < stops.size { at + 1 } else { 0 }] })
}

pub spec fn is_loop(lifted: [Ends?], stops: [Size]) -> Bool {
  stops.size > 0 and every leg in legs_of(stops) { lifted.has(leg) }
}

// Whether a round trip from the real edge `home` can use an edge of this bundle.
pub spec fn is_on_trip(edges: [Ends], lifted: [Ends?], home: Ends, bundle: Ends) -> Bool {
  any at, edge in edges {
    lifted.get(at) is some(some(own)) and own == bundle and share_a_trip(edges, home, edge)
  }
}

pub spec fn is_real(edges: [Ends], lifted: [Ends?], stops: [Size]) -> Bool {
  any home in edges {
    every leg in legs_of(stops) { is_on_trip(edges, lifted, home, leg) }
  }
}

// Whether one real round trip can use every bundle that shares a loop with this one.
pub spec fn is_all_real(edges: [Ends], lifted: [Ends?], bundle: Ends) -> Bool {
  any home in edges {
    every other in bundles_in(lifted) {
      if share_a_trip(bundles_in(lifted), bundle, other) { is_on_trip(edges, lifted, home, other) }
    }
  }
}

pub spec fn true_flag(edges: [Ends], lifted: [Ends?], bundle: Ends) -> LoopFlag {
  opaque
  if not share_a_trip(bundles_in(lifted), bundle, bundle) {
    :no_loop
  } else if not any home in edges { is_on_trip(edges, lifted, home, bundle) } {
    :folding_only
  } else if is_all_real(edges, lifted, bundle) {
    :real
  } else {
    :mixed
  }
}
