// Lemmas that tie the loops among the caller's ids to those among the nodes' positions.

part of foldgraph

spec fn Graph.lifted(self) -> [Ends?] { lifted_ends(@lifting.ledger.places) }

spec fn Graph.are_positions_of(self, positions: [Size], ids: [Id]) -> Bool {
  positions.size == ids.size and every at, position in positions {
    position < @ids.list.size and @ids.list[position] == ids[at]
  }
}

proof fn Graph.loops_match(self, stops: [Id], positions: [Size]) {
  require @are_positions_of(positions, stops)
  claim @is_loop(stops) == round_trips.is_loop(@lifted(), positions)
  claim @is_real(stops) == round_trips.is_real(@lifting.edges, @lifted(), positions)

  @ledger_is_right()
  steps = steps_of(stops)
  legs = legs_of(positions)
  prove every i, leg in legs {
    leg.from < @ids.list.size
      and leg.to < @ids.list.size
      and steps[i].from == @ids.list[leg.from]
      and steps[i].to == @ids.list[leg.to]
  }

  prove every i, step in steps {
    every at, edge in @real_edges() {
      @is_in_bundle(edge, step.from, step.to) == (@lifted()[at] == legs[i])
    }
  }

  prove every i, step in steps { @has_bundle(step.from, step.to) == @lifted().has(legs[i]) }
  prove every h, home in @real_edges() {
    every i, step in steps {
      round_trips.is_on_trip(@lifting.edges, @lifted(), @lifting.edges[h], legs[i])
        == any edge in @real_edges() {
          @is_in_bundle(edge, step.from, step.to)
            and @reaches(home.to, edge.from)
            and @reaches(edge.to, home.from)
        }
    }
  }
}

proof fn Graph.loop_has_ids(self, positions: [Size], bundle: Ends, is_wanted_real: Bool) {
  require bundle.from < @ids.list.size, bundle.to < @ids.list.size
  require is_loop_through(@lifting.edges, @lifted(), positions, bundle, is_wanted_real)
  claim @has_loop(@ids.list[bundle.from], @ids.list[bundle.to], is_wanted_real)

  @ledger_is_right()

  stops = positions.map(position => @ids.list[position])
  @loops_match(stops, positions)
  prove every i, leg in legs_of(positions) {
    steps_of(stops)[i] == Edge { from: @ids.list[leg.from], to: @ids.list[leg.to] }
  }
}

proof fn Graph.loop_has_positions(self, stops: [Id], bundle: Ends) {
  require bundle.from < @ids.list.size, bundle.to < @ids.list.size
  require @is_loop(stops),
    steps_of(stops).has(Edge { from: @ids.list[bundle.from], to: @ids.list[bundle.to] })
  claim has_loop(@lifting.edges, @lifted(), bundle, @is_real(stops))

  route = round_trips.Route { stops: stops.map(stop => @ids.positions[stop]) }
  @loops_match(stops, route.stops)
}

proof fn Graph.kinds_of_loop_match(self, bundle: Ends, is_wanted_real: Bool) {
  require bundle.from < @ids.list.size, bundle.to < @ids.list.size

  spec step = Edge { from: @ids.list[bundle.from], to: @ids.list[bundle.to] }
  claim @has_loop(step.from, step.to, is_wanted_real)
    == has_loop(@lifting.edges, @lifted(), bundle, is_wanted_real)

  prove every route: round_trips.Route {
    if is_loop_through(@lifting.edges, @lifted(), route.stops, bundle, is_wanted_real) {
      @has_loop(step.from, step.to, is_wanted_real)
    }
  } by {
    @loop_has_ids(route.stops, bundle, is_wanted_real)
  }

  prove every route: Route<Id> {
    if @is_loop(route.stops) and steps_of(route.stops).has(step) {
      has_loop(@lifting.edges, @lifted(), bundle, @is_real(route.stops))
    }
  } by {
    @loop_has_positions(route.stops, bundle)
  }
}

proof fn Graph.flag_is_right(self, from: Size, to: Size) {
  require from < @ids.list.size, to < @ids.list.size, @lifting.ledger.places.has(:bundle(from, to))
  claim @lifted().has(Ends { from, to })
  claim @loops_through(@ids.list[from], @ids.list[to])
    == true_flag(@lifting.edges, @lifted(), Ends { from, to })

  covers = @lifting.folding.covers
  shown_as = range_list(0, covers.size).map(node => covers[node] else Size(node))
  flag_tells_the_loops(@lifting.edges, @lifted(), shown_as, Ends { from, to })

  // The real loops are the same in ids as in positions, and so are the others.
  @kinds_of_loop_match(Ends { from, to }, true)
  @kinds_of_loop_match(Ends { from, to }, false)
}
