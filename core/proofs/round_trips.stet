// Lemmas that build the loops which a flag promises, and show that there are no others.

part of round_trips

spec data Chain { legs: List<Ends> }

spec fn is_chain(edges: [Ends], legs: [Ends], from: Size, to: Size) -> Bool {
  (every leg in legs { edges.has(leg) })
    and (every i in 1..legs.size { legs[i - 1].to == legs[i].from })
    and if legs.size == 0 {
      from == to
    } else {
      legs[0].from == from and legs[legs.size - 1].to == to
    }
}

// Whether some chain of edges leads from one node to another, and takes in all that are needed.
spec fn joins(edges: [Ends], from: Size, to: Size, needed: [Ends]) -> Bool {
  opaque
  any chain: Chain {
    is_chain(edges, chain.legs, from, to) and every leg in needed { chain.legs.has(leg) }
  }
}

proof fn chain_joins(edges: [Ends], chain: Chain, from: Size, to: Size, needed: [Ends]) {
  require is_chain(edges, chain.legs, from, to), every leg in needed { chain.legs.has(leg) }
  claim joins(edges, from, to, needed)
}

proof fn joins_by_way_of(
  edges: [Ends],
  from: Size,
  via: Size,
  to: Size,
  first: [Ends],
  second: [Ends],
) {
  require joins(edges, from, via, first), joins(edges, via, to, second)
  claim joins(edges, from, to, first + second)

  prove every a: Chain {
    every b: Chain {
      if is_chain(edges, a.legs, from, via)
          and (every leg in first { a.legs.has(leg) })
          and is_chain(edges, b.legs, via, to)
          and (every leg in second { b.legs.has(leg) }) {
        joins(edges, from, to, first + second)
      }
    }
  } by {
    chain_joins(edges, Chain { legs: a.legs + b.legs }, from, to, first + second)
  }

  unfold joins(edges, from, via, first)
  unfold joins(edges, via, to, second)
}

proof fn path_joins(edges: [Ends], from: Size, to: Size) {
  require reaches(edges, from, to)
  claim joins(edges, from, to, [])

  chain_joins(edges, Chain { legs: [] }, from, from, [])
  prove every edge in edges {
    if joins(edges, from, edge.from, []) { joins(edges, from, edge.to, []) }
  } by {
    chain_joins(edges, Chain { legs: [edge] }, edge.from, edge.to, [])
    joins_by_way_of(edges, from, edge.from, edge.to, [], [])
  }

  spreads(edges, node => joins(edges, from, node, []), from, to)
}

// Going out to each needed edge and home again takes them all in.
proof fn tour_joins(edges: [Ends], home: Size, needed: [Ends]) {
  require every leg in needed {
    edges.has(leg) and reaches(edges, home, leg.from) and reaches(edges, leg.to, home)
  }

  decreases needed.size
  claim joins(edges, home, home, needed)

  if needed.last() is some(leg) {
    earlier = needed[..needed.size - 1]
    tour_joins(edges, home, earlier)
    path_joins(edges, home, leg.from)
    joins_by_way_of(edges, home, home, leg.from, earlier, [])
    chain_joins(edges, Chain { legs: [leg] }, leg.from, leg.to, [leg])
    joins_by_way_of(edges, home, leg.from, leg.to, earlier, [leg])
    prove earlier + [leg] == needed
    path_joins(edges, leg.to, home)
    joins_by_way_of(edges, home, leg.to, home, needed, [])
  } else {
    chain_joins(edges, Chain { legs: [] }, home, home, needed)
  }
}

proof fn closed_chain_is_a_loop(
  edges: [Ends],
  lifted: [Ends?],
  legs: [Ends],
  bundle: Ends,
  is_wanted_real: Bool,
) {
  require legs.has(bundle), is_chain(bundles_in(lifted), legs, bundle.from, bundle.from)
  require is_wanted_real == any home in edges {
    every leg in legs { is_on_trip(edges, lifted, home, leg) }
  }

  claim has_loop(edges, lifted, bundle, is_wanted_real)

  route = Route { stops: legs.map(leg => leg.from) }
  prove legs_of(route.stops) == legs
}

// The loop that takes in a bundle's whole tangle is the one that isn't real.
proof fn false_loop_exists(edges: [Ends], lifted: [Ends?], bundle: Ends) {
  spec bundles = bundles_in(lifted)

  require lifted.has(bundle),
    share_a_trip(bundles, bundle, bundle),
    not is_all_real(edges, lifted, bundle)

  claim has_loop(edges, lifted, bundle, false)

  tangle = bundles.filter(other => share_a_trip(bundles, bundle, other))
  edge_reaches(bundles, bundle)
  prove every leg in tangle { reaches(bundles, bundle.from, leg.from) } by {
    reaches_by_way_of(bundles, bundle.from, bundle.to, leg.from)
  }

  tour_joins(bundles, bundle.from, tangle)
  prove every chain: Chain {
    if is_chain(bundles, chain.legs, bundle.from, bundle.from)
        and (every leg in tangle { chain.legs.has(leg) }) {
      has_loop(edges, lifted, bundle, false)
    }
  } by {
    closed_chain_is_a_loop(edges, lifted, chain.legs, bundle, false)
  }
}

// A real round trip is shown as a loop, along the bundles that it uses.
proof fn real_loop_exists(
  edges: [Ends],
  lifted: [Ends?],
  shown_as: [Size],
  home: Ends,
  bundle: Ends,
) {
  require is_lifted_by(edges, lifted, shown_as),
    edges.has(home),
    is_on_trip(edges, lifted, home, bundle)
  claim has_loop(edges, lifted, bundle, true)

  used = bundles_in(lifted).filter(leg => is_on_trip(edges, lifted, home, leg))
  prove every at, edge in edges {
    if lifted[at] == bundle and share_a_trip(edges, home, edge) {
      reaches(used, bundle.to, bundle.from)
    }
  } by {
    way_back_is_shown(edges, lifted, shown_as, used, home, edge)
  }

  prove used.has(bundle)
  tour_joins(used, bundle.from, [bundle])
  prove every chain: Chain {
    if is_chain(used, chain.legs, bundle.from, bundle.from) and chain.legs.has(bundle) {
      has_loop(edges, lifted, bundle, true)
    }
  } by {
    closed_chain_is_a_loop(edges, lifted, chain.legs, bundle, true)
  }
}

proof fn way_back_is_shown(
  edges: [Ends],
  lifted: [Ends?],
  shown_as: [Size],
  used: [Ends],
  home: Ends,
  edge: Ends,
) {
  require is_lifted_by(edges, lifted, shown_as),
    edges.has(home),
    edges.has(edge),
    share_a_trip(edges, home, edge)
  require every at, each in edges {
    if lifted[at] is some(leg) and share_a_trip(edges, home, each) { used.has(leg) }
  }

  claim reaches(used, shown_as[edge.to], shown_as[edge.from])

  start = shown_as[edge.to]
  reaches_by_way_of(edges, home.to, edge.from, edge.to)
  reaches_by_way_of(edges, edge.from, edge.to, home.from)
  reaches_by_way_of(edges, edge.to, home.from, home.to)
  reaches_itself(used, start)
  prove every at, each in edges {
    if is_shown_on_the_way(edges, shown_as, used, home, start, each.from) {
      is_shown_on_the_way(edges, shown_as, used, home, start, each.to)
    }
  } by {
    edge_reaches(edges, each)
    if lifted[at] is some(leg) and reaches(edges, each.to, home.from) {
      reaches_further(used, start, leg)
    }
  }

  spreads(
    edges,
    node => is_shown_on_the_way(edges, shown_as, used, home, start, node),
    edge.to,
    edge.from,
  )
}

// The trip gets to this node, and if it can get home from there, the used bundles lead there too.
spec fn is_shown_on_the_way(
  edges: [Ends],
  shown_as: [Size],
  used: [Ends],
  home: Ends,
  start: Size,
  node: Size,
) -> Bool {
  node < shown_as.size
    and reaches(edges, home.to, node)
    and (not reaches(edges, node, home.from) or reaches(used, start, shown_as[node]))
}

proof fn stops_reach_onward(lifted: [Ends?], stops: [Size], i: Int, j: Int) {
  require is_loop(lifted, stops), 0 <= i <= j < stops.size
  decreases j
  claim reaches(bundles_in(lifted), stops[i], stops[j])

  if i < j {
    stops_reach_onward(lifted, stops, i, j - 1)
    reaches_further(bundles_in(lifted), stops[i], legs_of(stops)[j - 1])
  }
}

proof fn stops_reach_each_other(lifted: [Ends?], stops: [Size]) {
  require is_loop(lifted, stops)
  claim every from in stops {
    every to in stops { reaches(bundles_in(lifted), from, to) }
  }

  prove every i, from in stops {
    every j, to in stops { reaches(bundles_in(lifted), from, to) }
  } by {
    stops_reach_onward(lifted, stops, i, stops.size - 1)
    reaches_further(bundles_in(lifted), from, legs_of(stops)[stops.size - 1])
    stops_reach_onward(lifted, stops, 0, j)
    reaches_by_way_of(bundles_in(lifted), from, stops[0], to)
  }
}

proof fn loops_are_flagged(edges: [Ends], lifted: [Ends?], bundle: Ends, is_wanted_real: Bool) {
  spec is_flagged = share_a_trip(bundles_in(lifted), bundle, bundle)
    and if is_wanted_real {
      any home in edges { is_on_trip(edges, lifted, home, bundle) }
    } else {
      not is_all_real(edges, lifted, bundle)
    }

  claim if has_loop(edges, lifted, bundle, is_wanted_real) { is_flagged }

  prove every route: Route {
    if is_loop_through(edges, lifted, route.stops, bundle, is_wanted_real) { is_flagged }
  } by {
    stops_reach_each_other(lifted, route.stops)
  }
}
