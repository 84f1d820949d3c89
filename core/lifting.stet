// Lifts each real edge to its visible ends, and keeps it there as the folding changes.

import ./folding { Folding, Kind, cover_ignores_history, lists_changes }
import ./forest { InsideItself }
import ./ledger { Ledger, Place }

pub data Ends { from: Size, to: Size }

pub type Lifting {
  pub readonly folding: Folding,
  pub readonly edges: List<Ends>,
  pub readonly ledger: Ledger,
  // For each node, the edges that start or end there.
  pub readonly incident: List<List<Size>>,
}
  claim @incident.size == @folding.covers.size and lists_ends(@incident, @edges)
  claim is_filed(@ledger.places, @edges, @folding.covers)
  claim every own in @incident {
    every edge in own { edge < @edges.size }
  }

// What an action changed: the nodes that have another cover or parent, the edges that have another
// place, and the places that those left or entered.
pub data Touched { nodes: List<Size>, edges: List<Size>, places: Set<Place> }

pub fn Lifting.new(take folding: Folding, take edges: List<Ends>) -> Lifting {
  proved require every ends in edges {
    ends.from < folding.covers.size and ends.to < folding.covers.size
  }

  claim identical(result.folding, old folding) and result.edges == old edges

  var ledger = Ledger.new(), incident = List.filled(folding.covers.size, List<Size>())
  for edge, ends in edges {
    ledger.push(place_of(ends, folding.covers))
    incident[ends.from].push(edge)
    incident[ends.to].push(edge)
  }

  Lifting { folding, edges, ledger, incident }
}

pub fn Lifting.set_kind(edit self, group: Size, kind: Kind) -> Touched {
  require group < @folding.kinds.size
  claim @folding.kinds == (old @folding.kinds).with_item_at(group, kind)
  claim @folding.forest.parents == old @folding.forest.parents and @edges == old @edges
  claim result.is_between(old self, self)

  spec before = @folding.covers
  nodes = @folding.set_kind(group, kind)
  (edges, places) =
    relift(edit @ledger, @edges, @incident, nodes, proof_only(before), @folding.covers)
  Touched { nodes, edges, places }
}

pub fn Lifting.set_kinds(edit self, take kinds: List<Kind>) -> Touched {
  require kinds.size == @folding.kinds.size
  claim @folding.kinds == old kinds
  claim @folding.forest.parents == old @folding.forest.parents and @edges == old @edges
  claim result.is_between(old self, self)

  spec before = @folding.covers
  nodes = @folding.set_kinds(kinds)
  (edges, places) =
    relift(edit @ledger, @edges, @incident, nodes, proof_only(before), @folding.covers)
  Touched { nodes, edges, places }
}

pub fn Lifting.move(edit self, node: Size, into: Size?) -> Touched fails InsideItself {
  require node < @folding.kinds.size, into is not some(group) or group < @folding.kinds.size
  claim fails == (into is some(group) and (old @folding.forest).is_within(group, node))
  claim if fails { identical(self, old self) }
  claim @folding.kinds == old @folding.kinds and @edges == old @edges
  claim if succeeds {
    @folding.forest.parents == (old @folding.forest.parents).with_item_at(node, into)
  }

  claim if succeeds { result.is_between(old self, self) }

  spec before = @folding.covers
  has_new_parent = @folding.forest.parents[node] != into
  var nodes = @folding.move(node, into)
  (edges, places) =
    relift(edit @ledger, @edges, @incident, nodes, proof_only(before), @folding.covers)
  if has_new_parent { nodes.push(node) }
  Touched { nodes, edges, places }
}

// Refiles the edges of the nodes whose cover changed, and returns those that moved, and the places
// that they left or entered.
fn relift(
  edit ledger: Ledger,
  edges: [Ends],
  incident: [List<Size>],
  changed: [Size],
  before: ProofOnly<List<Size?>>,
  covers: [Size?],
) -> (List<Size>, Set<Place>) {
  proved require incident.size == covers.size and lists_ends(incident, edges)
  proved require lists_changes(changed, before, covers) and is_filed(ledger.places, edges, before)
  proved require every own in incident {
    every edge in own { edge < edges.size }
  }

  claim is_filed(ledger.places, edges, covers)
  claim lists_moved(result.0, (old ledger).places, ledger.places)
  claim lists_refiled(result.1, (old ledger).places, ledger.places)
  claim never panics

  var moved = List<Size>(), touched = Set<Place>()
  for at, node in changed {
    invariant ledger.places.size == edges.size
    invariant every edge, ends in edges {
      ledger.places[edge] == (old ledger).places[edge]
        or is_place(ledger.places[edge], ends, covers)
    }

    invariant lists_moved(moved, (old ledger).places, ledger.places)
    invariant lists_refiled(touched, (old ledger).places, ledger.places)
    invariant every edge, ends in edges {
      is_place(ledger.places[edge], ends, covers)
        or changed[at..].has(ends.from)
        or changed[at..].has(ends.to)
    }

    for next, edge in incident[node] {
      invariant ledger.places.size == edges.size
      invariant every each, ends in edges {
        ledger.places[each] == (old ledger).places[each]
          or is_place(ledger.places[each], ends, covers)
      }

      invariant lists_moved(moved, (old ledger).places, ledger.places)
      invariant lists_refiled(touched, (old ledger).places, ledger.places)
      invariant every each, ends in edges {
        is_place(ledger.places[each], ends, covers)
          or incident[node][next..].has(each)
          or changed[at + 1..].has(ends.from)
          or changed[at + 1..].has(ends.to)
      }

      place = place_of(edges[edge], covers)
      if place == ledger.places[edge] { continue }
      moved.push(edge)
      touched.add(ledger.places[edge])
      touched.add(place)
      ledger.refile(edge, place)
    }
  }

  (moved, touched)
}

fn place_of(ends: Ends, covers: [Size?]) -> Place {
  require ends.from < covers.size, ends.to < covers.size
  claim is_place(result, ends, covers)

  if covers[ends.from] is some(group) and covers[ends.to] == group { return :inside(group) }
  :bundle(covers[ends.from] else ends.from, covers[ends.to] else ends.to)
}

// An edge is inside a closed group that covers both its ends, or else in the bundle between what
// they're shown as.
pub spec fn is_place(place: Place, ends: Ends, covers: [Size?]) -> Bool {
  ends.from < covers.size and ends.to < covers.size and match place {
    :inside(group) => covers[ends.from] == group and covers[ends.to] == group
    :bundle(from, to) => from == (covers[ends.from] else ends.from)
      and to == (covers[ends.to] else ends.to)
      and (covers[ends.from] is none or covers[ends.from] != covers[ends.to])
  }
}

// Whether this is just what changed from one lifting to the other.
pub spec fn Touched.is_between(self, before: Lifting, after: Lifting) -> Bool {
  before.folding.covers.size == after.folding.covers.size
    and (every node in @nodes { node < after.folding.covers.size })
    and (every node in 0..after.folding.covers.size {
      @nodes.has(node)
        == (after.folding.covers[node] != before.folding.covers[node]
          or after.folding.forest.parents[node] != before.folding.forest.parents[node])
    })
    and lists_moved(@edges, before.ledger.places, after.ledger.places)
    and lists_refiled(@places, before.ledger.places, after.ledger.places)
}

// Whether these are just the edges that have another place.
spec fn lists_moved(moved: [Size], before: [Place], after: [Place]) -> Bool {
  before.size == after.size
    and (every edge in moved { edge < after.size })
    and every edge, place in after { moved.has(edge) == (place != before[edge]) }
}

// Whether these are just the places that an edge left or entered.
pub spec fn lists_refiled(touched: Set<Place>, before: [Place], after: [Place]) -> Bool {
  before.size == after.size
    and (every edge, place in after {
      place == before[edge] or (touched.has(place) and touched.has(before[edge]))
    })
    and every place in touched { has_other_edges(before, after, place) }
}

pub spec fn has_other_edges(before: [Place], after: [Place], place: Place) -> Bool {
  any edge in 0..min(before.size, after.size) { (before[edge] == place) != (after[edge] == place) }
}

spec fn is_filed(places: [Place], edges: [Ends], covers: [Size?]) -> Bool {
  places.size == edges.size and every edge, ends in edges { is_place(places[edge], ends, covers) }
}

spec fn lists_ends(incident: [List<Size>], edges: [Ends]) -> Bool {
  every edge, ends in edges {
    ends.from < incident.size
      and incident[ends.from].has(edge)
      and ends.to < incident.size
      and incident[ends.to].has(edge)
  }
}

// With the same grouping and the same groups open, every edge is in the same place.
pub proof fn places_ignore_history(a: Lifting, b: Lifting) {
  require a.folding.forest.parents == b.folding.forest.parents, a.folding.kinds == b.folding.kinds
  require a.edges == b.edges
  claim a.folding.covers == b.folding.covers and a.ledger.places == b.ledger.places

  prove every node in 0..a.folding.covers.size {
    a.folding.covers[node] == b.folding.covers[node]
  } by {
    cover_ignores_history(a.folding, b.folding, node)
  }
}
