// Tells the view's real loops from those that only folding made.
//
// A loop is a round trip along bundles. It's real if a round trip along real edges uses an edge of
// each of its bundles, which is to say that one strongly connected component of the real graph has
// an edge in each.

part proofs/loops

import ./components { are_components, components_of, sparse_components_of }
import ./lean { Tally }
import ./ledger { Ledger, Place }
import ./lifting { Ends, Lifting }
import ./paths { reaches, more_edges_reach, share_a_trip }
import ./round_trips {
  bundles_in, is_all_real, is_loop, is_on_trip, is_real, legs_of, lifted_ends, true_flag,
}

// What the loops through a bundle are: there are none, all are real, some are, or none is.
pub type LoopFlag = no_loop | real | mixed | folding_only

pub type Loops {
  // The real edges, and the bundle that each was in at the last update.
  pub readonly edges: ProofOnly<List<Ends>>,
  pub readonly lifted: List<Ends?>,
  // For each real edge that's on a real loop, its strongly connected component.
  real_components: List<Size?>,
  marks: Map<Ends, Mark>,
}
  claim @lifted.size == @edges.size and are_components(@real_components, @edges)
  claim every bundle: Ends { is_marked(@marks, bundle, @lifted, @real_components) }
  claim are_tallied(@marks, @lifted, @real_components)
  claim every bundle, mark in @marks { mark.flag == true_flag(@edges, @lifted, bundle) }

// A bundle's edges are counted by component, so that one can leave without the rest being read.
type Mark { real_components: Tally = Tally.new(), flag: LoopFlag = :no_loop }

pub fn Loops.new(lifting: Lifting) -> Loops {
  claim result.edges == lifting.edges and result.lifted == lifted_ends(lifting.ledger.places)
  claim never panics
  claim terminates

  var loops = Loops {
    edges: proof_only(lifting.edges),
    lifted: lifting.edges.map(_ => none),
    real_components: components_of(lifting.folding.kinds.size, lifting.edges),
    marks: Map(),
  }

  all_edges = List<Size>.filled_by(lifting.edges.size, edge => edge)
  _ = loops.update(lifting.ledger, all_edges, lifting.ledger.bundles())
  loops
}

pub fn Loops.flag(self, from: Size, to: Size) -> LoopFlag {
  claim if @lifted.has(Ends { from, to }) {
    result == true_flag(@edges, @lifted, Ends { from, to })
  } else {
    result is :no_loop
  }

  @marks.get(Ends { from, to })?.flag else :no_loop
}

// Judges the one loop that goes through some stops in turn, and then back to the first.
pub fn Loops.judge(self, stops: [Size]) -> LoopFlag {
  claim result
    == if not is_loop(@lifted, stops) {
      LoopFlag.no_loop
    } else if is_real(@edges, @lifted, stops) {
      LoopFlag.real
    } else {
      LoopFlag.folding_only
    }

  claim never panics
  claim terminates

  spec legs = legs_of(stops)
  var in_common: List<Size>? = none
  for at, from in stops {
    invariant (in_common is none) == (at == 0)
    invariant every i in 0..at { @marks.has(legs[i]) }
    invariant if in_common is some(so_far) {
      every component: Size {
        so_far.has(component) == every i in 0..at { has_component(@marks, legs[i], component) }
      }
    }

    leg = Ends { from, to: stops.get(at + 1) else stops[0] }
    prove leg == legs[at]
    mark = @marks.get(leg) else return :no_loop
    in_common = if in_common is some(so_far) {
      so_far.filter(component => mark.real_components.counts.has(component))
    } else {
      mark.real_components.counts.keys()
    }
  }

  components = in_common else return :no_loop
  proof common_component_is_a_trip(@marks, @edges, @lifted, @real_components, legs, components)
  if components.is_empty() { :folding_only } else { :real }
}

// Takes in the edges that have moved and the bundles that they left or joined. Returns the bundles
// whose flag has changed, which may be anywhere in the view.
pub fn Loops.update(
  edit self,
  filing: Ledger,
  moved: [Size],
  touched: [(Size, Size)],
) -> List<(Size, Size)> {
  proved require filing.places.size == @lifted.size
  proved require every edge in moved { edge < @lifted.size }
  proved require every at, now in lifted_ends(filing.places) {
    if now != @lifted[at] {
      moved.has(at)
        and (now is not some(bundle) or touched.has((bundle.from, bundle.to)))
        and (@lifted[at] is not some(former) or touched.has((former.from, former.to)))
    }
  }

  claim @edges == old @edges and @lifted == lifted_ends(filing.places)
  claim every (from, to) in result { @lifted.has(Ends { from, to }) }
  claim every bundle: Ends {
    if @lifted.has(bundle) and (old @lifted).has(bundle) {
      result.has((bundle.from, bundle.to))
        == (true_flag(@edges, @lifted, bundle) != true_flag(@edges, old @lifted, bundle))
    }
  }

  claim never panics
  claim terminates

  spec before = @lifted
  prove if touched.is_empty() { lifted_ends(filing.places) == before }
  if touched.is_empty() { return [] }
  recount(edit @marks, edit @lifted, @real_components, moved, filing.places)
  for at, (from, to) in touched {
    invariant are_tallied(@marks, @lifted, @real_components)
    invariant every bundle: Ends {
      @marks.has(bundle) == @lifted.has(bundle) or touched[at..].has((bundle.from, bundle.to))
    }

    invariant every bundle: Ends {
      if @lifted.has(bundle) and before.has(bundle) {
        @marks.get(bundle)?.flag == true_flag(@edges, before, bundle)
      }
    }

    if filing.count(:bundle(from, to)) == 0 {
      @marks.swap_remove(Ends { from, to })
    } else {
      _ = @marks.position_or_insert(Ends { from, to }, Mark {})
    }
  }

  proof tallies_give_the_components(@marks, @lifted, @real_components)
  flags = flags_of(@marks, @edges, proof_only(@lifted), proof_only(@real_components))
  reflag(edit @marks, flags)
}

// Counts the edges that have moved in their new bundles, and not in their old ones.
fn recount(
  edit marks: Map<Ends, Mark>,
  edit lifted: [Ends?],
  real_components: [Size?],
  moved: [Size],
  places: [Place],
) {
  spec goal = lifted_ends(places)
  proved require places.size == lifted.size and are_tallied(marks, lifted, real_components)
  proved require every edge in moved { edge < lifted.size }
  proved require every edge, bundle in lifted { bundle == goal[edge] or moved.has(edge) }
  claim lifted == goal and are_tallied(marks, lifted, real_components)
  claim only_adds_marks(old marks, marks, goal)
  claim never panics

  for edge in moved {
    invariant are_tallied(marks, lifted, real_components)

    now: Ends? = if places[edge] is :bundle(from, to) { Ends { from, to } } else { none }
    proof moving_an_edge_moves_its_count(lifted, real_components, edge, now, lifted.size)
    if real_components[edge] is some(component) {
      move_count(edit marks, component, lifted[edge], now)
    }

    lifted[edge] = now
  }
}

fn move_count(edit marks: Map<Ends, Mark>, component: Size, former: Ends?, now: Ends?) {
  proved require former is not some(bundle) or tallied(marks, bundle, component) > 0
  proved require now is not some(bundle) or tallied(marks, bundle, component) <= 1 << 48
  claim every bundle: Ends {
    every each: Size {
      tallied(marks, bundle, each)
        == tallied(old marks, bundle, each)
          + if each == component { Int(now == bundle) - Int(former == bundle) } else { 0 }
    }
  }

  claim only_adds_marks(old marks, marks, [now])
  claim never panics

  if former is some(bundle) { marks[bundle].real_components.remove(component) }
  if now is some(bundle) {
    marks.get_or_insert(bundle, Mark {}).real_components.add(component)
  }
}

// A tangle is a strongly connected component of the view. One loop can take in all its bundles, so
// its loops are all real just if those bundles have a real component in common.
fn flags_of(
  marks: Map<Ends, Mark>,
  edges: ProofOnly<List<Ends>>,
  lifted: ProofOnly<List<Ends?>>,
  real_components: ProofOnly<List<Size?>>,
) -> List<LoopFlag> {
  proved require lifted.size == edges.size and are_components(real_components, edges)
  proved require every bundle: Ends { is_marked(marks, bundle, lifted, real_components) }
  claim result.size == marks.size
  claim every at, entry in marks.entry_list() { result[at] == true_flag(edges, lifted, entry.key) }
  claim never panics
  claim terminates

  bundles = marks.keys()
  tangles = sparse_components_of(bundles)
  in_common = common_components(marks, tangles)

  var flags = List<LoopFlag>()
  for at, tangle in tangles {
    invariant flags.size == at
      and every i, flag in flags { flag == true_flag(edges, lifted, bundles[i]) }

    proof flag_is_true(marks, edges, lifted, real_components, bundles, tangles, in_common, at)
    flags.push(match tangle {
      none => :no_loop
      some(_) if marks.value_at(at).real_components.counts.is_empty() => :folding_only
      some(label) => if in_common[label].is_empty() { :mixed } else { :real }
    })
  }

  flags
}

// For each tangle, the real components that all its bundles have.
fn common_components(marks: Map<Ends, Mark>, tangles: [Size?]) -> Map<Size, List<Size>> {
  proved require tangles.size == marks.size
  claim are_in_common(result, marks, tangles)
  claim never panics

  var in_common = Map<Size, List<Size>>()
  for at, tangle in tangles {
    invariant are_in_common(in_common, marks, tangles[..at])

    if tangle is some(label) {
      own = marks.value_at(at).real_components.counts
      in_common.get_or_insert_by(label, () => own.keys()).retain(component => own.has(component))
    }
  }

  in_common
}

// Gives each mark in turn its flag, and returns the bundles that had another.
fn reflag(edit marks: Map<Ends, Mark>, flags: [LoopFlag]) -> List<(Size, Size)> {
  spec before = (old marks).entry_list()
  proved require flags.size == marks.size
  claim marks.size == flags.size
  claim every at, entry in marks.entry_list() {
    entry.key == before[at].key
      and identical(entry.value, Mark { ..before[at].value, flag: flags[at] })
  }

  claim every (from, to) in result { marks.has(Ends { from, to }) }
  claim every at, entry in before {
    result.has((entry.key.from, entry.key.to)) == (entry.value.flag != flags[at])
  }

  claim never panics

  var reflagged = List<(Size, Size)>()
  for at, flag in flags {
    invariant marks.size == flags.size
    invariant every i, entry in marks.entry_list() {
      entry.key == before[i].key
        and identical(
          entry.value,
          if i < at { Mark { ..before[i].value, flag: flags[i] } } else { before[i].value },
        )
    }

    invariant every (from, to) in reflagged { (old marks).has(Ends { from, to }) }
    invariant every i, entry in before {
      reflagged.has((entry.key.from, entry.key.to)) == (i < at and entry.value.flag != flags[i])
    }

    if replace(edit marks.value_at(at).flag, flag) != flag {
      bundle = marks.key_at(at)
      reflagged.push((bundle.from, bundle.to))
    }
  }

  reflagged
}
