// Files each edge in exactly one place. An edge is known by its position, and not by its number.

import ./lean { LeanSet }

pub type Place = bundle(Size, Size) | inside(Size)

pub type Ledger { pub readonly places: List<Place>, pub readonly filed: Map<Place, LeanSet> }
  claim every edge, place in @places { @filed.get(place) is some(edges) and edges.items.has(edge) }
  claim every place, edges in @filed {
    edges.items.size > 0
      and every edge in edges.items { edge < @places.size and @places[edge] == place }
  }
  claim every place: Place {
    (@filed.get(place)?.items.size else 0) == @places.count_of(place)
  }

pub fn Ledger.new() -> Ledger {
  claim result.places.size == 0

  Ledger { places: [], filed: Map() }
}

// Files the next edge.
pub fn Ledger.push(edit self, place: Place) {
  claim @places == old @places + [place]

  @filed.get_or_insert(place, LeanSet.new()).add(@places.size)
  @places.push(place)
}

pub fn Ledger.refile(edit self, edge: Size, place: Place) {
  require edge < @places.size
  claim @places == (old @places).with_item_at(edge, place)

  former = @places[edge]
  @filed[former].remove(edge)
  if @filed[former].items.is_empty() { @filed.swap_remove(former) }
  @filed.get_or_insert(place, LeanSet.new()).add(edge)
  @places[edge] = place
}

pub fn Ledger.count(self, place: Place) -> Size {
  claim result == @places.count_of(place)

  @filed.get(place)?.items.size else 0
}

// The ends of every bundle that has an edge, in no particular order.
pub fn Ledger.bundles(self) -> List<(Size, Size)> {
  claim every from: Size {
    every to: Size {
      result.count_of((from, to)) == Int(@places.has(:bundle(from, to)))
    }
  }

  // A `filter_map` needs a long search to prove, which doesn't succeed in every caller's program.
  var bundles = List<(Size, Size)>()
  for place, _ in @filed {
    invariant every from: Size {
      every to: Size {
        bundles.count_of((from, to))
          == Int(@filed.has(:bundle(from, to)) and not _rest.has(:bundle(from, to)))
      }
    }

    if place is :bundle(from, to) { bundles.push((from, to)) }
  }

  bundles
}

// The edges that are filed in a place, in rising order.
pub fn Ledger.edges_in(self, place: Place) -> List<Size> {
  claim result.size == @count(place)
  claim every edge in result { edge < @places.size and @places[edge] == place }
  claim every edge, own in @places {
    if own == place { result.has(edge) }
  }

  claim every i in 1..result.size { result[i - 1] < result[i] }

  edges = @filed.get(place) else return []
  var sorted = edges.items.keys()
  sorted.sort()
  sorted
}
