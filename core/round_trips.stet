// What loops are, and when one is real. This module is only for proofs.
//
// Here `edges` are the real edges, and `lifted` has the bundle that each of them is in, if any.

part proofs/round_trips

import ./ledger { Place }
import ./lifting { Ends }
import ./loops { LoopFlag }
import ./paths {
  edge_reaches, reaches, reaches_by_way_of, reaches_further, reaches_itself, share_a_trip, spreads,
}

pub spec fn lifted_ends(places: [Place]) -> [Ends?] {
  places.map(place => if place is :bundle(from, to) { Ends { from, to } } else { none })
}

pub spec fn bundles_in(lifted: [Ends?]) -> [Ends] {
  opaque

  claim every bundle: Ends { result.has(bundle) == lifted.has(bundle) }

  lifted.filter_map(bundle => bundle)
}

// The steps from each stop to the next, and from the last to the first.
pub spec fn legs_of(stops: [Size]) -> [Ends] {
  range_list(0, stops.size)
    .map(at => Ends { from: stops[at], to: stops[if at + 1 < stops.size { at + 1 } else { 0 }] })
}

pub spec fn is_loop(lifted: [Ends?], stops: [Size]) -> Bool {
  stops.size > 0 and every leg in legs_of(stops) { lifted.has(leg) }
}

// Whether a round trip from the real edge `home` can use an edge of this bundle.
pub spec fn is_on_trip(edges: [Ends], lifted: [Ends?], home: Ends, bundle: Ends) -> Bool {
  any at, edge in edges {
    lifted.get(at) is some(some(own)) and own == bundle and share_a_trip(edges, home, edge)
  }
}

pub spec fn is_real(edges: [Ends], lifted: [Ends?], stops: [Size]) -> Bool {
  any home in edges {
    every leg in legs_of(stops) { is_on_trip(edges, lifted, home, leg) }
  }
}

// Whether one real round trip can use every bundle that shares a loop with this one.
pub spec fn is_all_real(edges: [Ends], lifted: [Ends?], bundle: Ends) -> Bool {
  any home in edges {
    every other in bundles_in(lifted) {
      if share_a_trip(bundles_in(lifted), bundle, other) { is_on_trip(edges, lifted, home, other) }
    }
  }
}

pub spec fn true_flag(edges: [Ends], lifted: [Ends?], bundle: Ends) -> LoopFlag {
  opaque
  if not share_a_trip(bundles_in(lifted), bundle, bundle) {
    :no_loop
  } else if not any home in edges { is_on_trip(edges, lifted, home, bundle) } {
    :folding_only
  } else if is_all_real(edges, lifted, bundle) {
    :real
  } else {
    :mixed
  }
}

// A list of stops, of any length.
pub spec data Route { stops: List<Size> }

// Whether a real loop goes through a bundle, or if `is_wanted_real` is false, one that isn't real.
pub spec fn has_loop(edges: [Ends], lifted: [Ends?], bundle: Ends, is_wanted_real: Bool) -> Bool {
  opaque
  any route: Route {
    is_loop_through(edges, lifted, route.stops, bundle, is_wanted_real)
  }
}

pub spec fn is_loop_through(
  edges: [Ends],
  lifted: [Ends?],
  stops: [Size],
  bundle: Ends,
  is_wanted_real: Bool,
) -> Bool {
  is_loop(lifted, stops)
    and legs_of(stops).has(bundle)
    and is_real(edges, lifted, stops) == is_wanted_real
}

// Whether each edge's bundle runs between what its ends are shown as, unless those are the same.
pub spec fn is_lifted_by(edges: [Ends], lifted: [Ends?], shown_as: [Size]) -> Bool {
  lifted.size == edges.size and every at, edge in edges {
    edge.from < shown_as.size
      and edge.to < shown_as.size
      and if lifted[at] is some(bundle) {
        bundle.from == shown_as[edge.from] and bundle.to == shown_as[edge.to]
      } else {
        shown_as[edge.from] == shown_as[edge.to]
      }
  }
}

// A flag is worked out from components, but says just which kinds of loop go through its bundle.
pub proof fn flag_tells_the_loops(edges: [Ends], lifted: [Ends?], shown_as: [Size], bundle: Ends) {
  require is_lifted_by(edges, lifted, shown_as), lifted.has(bundle)
  claim has_loop(edges, lifted, bundle, true)
    == (true_flag(edges, lifted, bundle) is :real | :mixed)
  claim has_loop(edges, lifted, bundle, false)
    == (true_flag(edges, lifted, bundle) is :folding_only | :mixed)

  // Any loop that there is shows in the flag,
  loops_are_flagged(edges, lifted, bundle, true)

  // whether or not it's real.
  loops_are_flagged(edges, lifted, bundle, false)
  prove every home in edges {
    if is_on_trip(edges, lifted, home, bundle) { has_loop(edges, lifted, bundle, true) }
  } by {
    real_loop_exists(edges, lifted, shown_as, home, bundle)
  }

  if true_flag(edges, lifted, bundle) is :folding_only | :mixed {
    false_loop_exists(edges, lifted, bundle)
  }
}
