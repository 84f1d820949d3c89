// Tells the view's real loops from those that only folding made.
//
// A loop is a round trip along bundles. It's real if a round trip along real edges uses an edge of
// each of its bundles, which is to say that one strongly connected component of the real graph has
// an edge in each.

import ./components { components_of, sparse_components_of }
import ./ledger { Ledger }
import ./lifting { Ends, Lifting }

// What the loops through a bundle are: there are none, all are real, some are, or none is.
pub type LoopFlag = no_loop | real | mixed | folding_only

pub type Loops {
  // For each real edge that's on a real loop, its strongly connected component.
  real_components: List<Size?>,
  marks: Map<(Size, Size), Mark>,
}

type Mark { real_components: Set<Size>, flag: LoopFlag }

pub fn Loops.new(lifted: Lifting) -> Loops {
  real_components = components_of(lifted.folding.kinds.size, lifted.edges)
  var loops = Loops { real_components, marks: Map() }
  _ = loops.update(lifted.ledger, lifted.ledger.bundles())
  loops
}

pub fn Loops.flag(self, from: Size, to: Size) -> LoopFlag {
  @marks.get((from, to))?.flag else :no_loop
}

// Judges the one loop that goes through some stops in turn, and then back to the first.
pub fn Loops.judge(self, stops: [Size]) -> LoopFlag {
  var in_common: List<Size>? = none
  for at, from in stops {
    mark = @marks.get((from, stops[(at + 1) % stops.size])) else return :no_loop
    in_common = if in_common is some(so_far) {
      so_far.filter(component => mark.real_components.has(component))
    } else {
      mark.real_components.keys()
    }
  }

  components = in_common else return :no_loop
  if components.is_empty() { :folding_only } else { :real }
}

// Takes in the bundles that have gained or lost edges, and returns those whose flag has changed,
// which may be anywhere in the view.
pub fn Loops.update(edit self, filing: Ledger, touched: [(Size, Size)]) -> List<(Size, Size)> {
  if touched.is_empty() { return [] }
  for (from, to) in touched {
    edges = filing.filed.get(:bundle(from, to)) else {
      @marks.swap_remove((from, to))
      continue
    }

    var real_components = Set<Size>()
    for edge in edges {
      if @real_components[edge] is some(component) { real_components.add(component) }
    }

    @marks[(from, to)] = Mark { real_components, flag: @flag(from, to) }
  }

  @reflag()
}

// A tangle is a strongly connected component of the view. One loop can take in all its bundles, so
// its loops are all real just if those bundles have a real component in common.
fn Loops.reflag(edit self) -> List<(Size, Size)> {
  tangles = sparse_components_of(@marks.map(((from, to), _) => Ends { from, to }))
  var in_common = Map<Size, List<Size>>()
  for at, tangle in tangles {
    if tangle is some(number) {
      own = @marks.value_at(at).real_components
      in_common.get_or_insert_by(number, () => own.keys()).retain(component => own.has(component))
    }
  }

  var reflagged = List<(Size, Size)>()
  for at, tangle in tangles {
    edit mark = @marks.value_at(at)
    flag: LoopFlag = match tangle {
      none => :no_loop
      some(_) if mark.real_components.is_empty() => :folding_only
      some(number) => if in_common[number].is_empty() { :mixed } else { :real }
    }

    if replace(edit mark.flag, flag) != flag { reflagged.push(@marks.key_at(at)) }
  }

  reflagged
}
