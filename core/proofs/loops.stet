// Lemmas that tie the marks' components to round trips.

part of loops

spec fn has_component(marks: Map<Ends, Mark>, bundle: Ends, component: Size) -> Bool {
  marks.get(bundle) is some(mark) and mark.real_components.counts.has(component)
}

// A bundle has a mark just if it has edges, and the mark has just their components.
spec fn is_marked(
  marks: Map<Ends, Mark>,
  bundle: Ends,
  lifted: [Ends?],
  real_components: [Size?],
) -> Bool {
  lifted.size == real_components.size
    and marks.has(bundle) == lifted.has(bundle)
    and every component: Size {
      has_component(marks, bundle, component)
        == any at, own in lifted { own == bundle and real_components[at] == component }
    }
}

spec fn tallied(marks: Map<Ends, Mark>, bundle: Ends, component: Size) -> Int {
  if marks.get(bundle) is some(mark) { mark.real_components.count(component) } else { 0 }
}

// How many of the edges before `end` are in both a bundle and a component.
spec fn edge_count(
  lifted: [Ends?],
  real_components: [Size?],
  bundle: Ends,
  component: Size,
  end: Int,
) -> Int {
  require 0 <= end <= lifted.size, lifted.size == real_components.size
  decreases end
  claim 0 <= result <= end
  claim (result > 0)
    == any at in 0..end { lifted[at] == bundle and real_components[at] == component }

  if end == 0 { return 0 }
  edge_count(lifted, real_components, bundle, component, end - 1)
    + Int(lifted[end - 1] == bundle and real_components[end - 1] == component)
}

spec fn are_tallied(marks: Map<Ends, Mark>, lifted: [Ends?], real_components: [Size?]) -> Bool {
  lifted.size == real_components.size and every bundle: Ends {
    every component: Size {
      tallied(marks, bundle, component)
        == edge_count(lifted, real_components, bundle, component, lifted.size)
    }
  }
}

// Whether every mark is still there with its flag, and any new ones are for these bundles.
spec fn only_adds_marks(before: Map<Ends, Mark>, after: Map<Ends, Mark>, bundles: [Ends?]) -> Bool {
  every bundle: Ends {
    after.get(bundle)?.flag == before.get(bundle)?.flag
      or (not before.has(bundle) and bundles.has(bundle))
  }
}

proof fn moving_an_edge_moves_its_count(
  lifted: [Ends?],
  real_components: [Size?],
  edge: Size,
  now: Ends?,
  end: Int,
) {
  require edge < lifted.size, 0 <= end <= lifted.size, lifted.size == real_components.size
  decreases end
  claim every bundle: Ends {
    every component: Size {
      edge_count(lifted.with_item_at(edge, now), real_components, bundle, component, end)
        == edge_count(lifted, real_components, bundle, component, end)
          + if edge < end and real_components[edge] == component {
            Int(now == bundle) - Int(lifted[edge] == bundle)
          } else {
            0
          }
    }
  }

  if end > 0 {
    moving_an_edge_moves_its_count(lifted, real_components, edge, now, end - 1)
  }
}

proof fn tallies_give_the_components(
  marks: Map<Ends, Mark>,
  lifted: [Ends?],
  real_components: [Size?],
) {
  require are_tallied(marks, lifted, real_components)
  require every bundle: Ends { marks.has(bundle) == lifted.has(bundle) }
  claim every bundle: Ends { is_marked(marks, bundle, lifted, real_components) }
}

spec fn are_in_common(
  in_common: Map<Size, List<Size>>,
  marks: Map<Ends, Mark>,
  tangles: [Size?],
) -> Bool {
  tangles.size <= marks.size
    and (every tangle in tangles { tangle is not some(label) or in_common.has(label) })
    and every label, components in in_common {
      every component: Size {
        components.has(component) == every at, tangle in tangles {
          if tangle == label {
            marks.entry_list()[at].value.real_components.counts.has(component)
          }
        }
      }
    }
}

// Some bundles have a component in common just if one real round trip can use them all.
proof fn common_component_is_a_trip(
  marks: Map<Ends, Mark>,
  edges: [Ends],
  lifted: [Ends?],
  real_components: [Size?],
  legs: [Ends],
  in_common: [Size],
) {
  require lifted.size == edges.size, are_components(real_components, edges), legs.size > 0
  require every bundle: Ends { is_marked(marks, bundle, lifted, real_components) }
  require every component: Size {
    in_common.has(component) == every leg in legs { has_component(marks, leg, component) }
  }

  claim (in_common.size > 0) == any home in edges {
    every leg in legs { is_on_trip(edges, lifted, home, leg) }
  }

  prove every at, home in edges {
    every leg in legs {
      is_on_trip(edges, lifted, home, leg)
        == (real_components[at] is some(component) and has_component(marks, leg, component))
    }
  }

  if in_common.size > 0 { prove has_component(marks, legs[0], in_common[0]) }
}

proof fn tangles_are_the_views(
  marks: Map<Ends, Mark>,
  lifted: [Ends?],
  real_components: [Size?],
  bundles: [Ends],
  tangles: [Size?],
) {
  require every bundle: Ends { is_marked(marks, bundle, lifted, real_components) }
  require bundles == marks.entry_list().map(entry => entry.key), are_components(tangles, bundles)
  claim every bundle: Ends { bundles.has(bundle) == bundles_in(lifted).has(bundle) }
  claim every i, a in bundles {
    every j, b in bundles {
      (tangles[i] is not none and tangles[i] == tangles[j])
        == share_a_trip(bundles_in(lifted), a, b)
    }
  }

  prove every from: Size {
    every to: Size {
      reaches(bundles, from, to) == reaches(bundles_in(lifted), from, to)
    }
  } by {
    more_edges_reach(bundles, bundles_in(lifted), from, to)
  }
}

proof fn flag_is_true(
  marks: Map<Ends, Mark>,
  edges: [Ends],
  lifted: [Ends?],
  real_components: [Size?],
  bundles: [Ends],
  tangles: [Size?],
  in_common: Map<Size, List<Size>>,
  at: Size,
) {
  require lifted.size == edges.size, are_components(real_components, edges)
  require every bundle: Ends { is_marked(marks, bundle, lifted, real_components) }
  require bundles == marks.entry_list().map(entry => entry.key), are_components(tangles, bundles)
  require are_in_common(in_common, marks, tangles), at < bundles.size
  claim true_flag(edges, lifted, bundles[at]) == match tangles[at] {
    none => LoopFlag.no_loop
    some(_) if marks.entry_list()[at].value.real_components.counts.is_empty() =>
      LoopFlag.folding_only
    some(label) => if in_common[label].is_empty() { LoopFlag.mixed } else { LoopFlag.real }
  }

  bundle = bundles[at]
  tangles_are_the_views(marks, lifted, real_components, bundles, tangles)
  if tangles[at] is some(label) {
    own = marks.entry_list()[at].value.real_components.counts.keys()
    common_component_is_a_trip(marks, edges, lifted, real_components, [bundle], own)

    tangle = bundles_in(lifted).filter(other => share_a_trip(bundles_in(lifted), bundle, other))
    prove every i, other in bundles { tangle.has(other) == (tangles[i] == label) }
    prove every other in tangle { bundles.has(other) }
    prove tangle.has(bundle)
    common_component_is_a_trip(marks, edges, lifted, real_components, tangle, in_common[label])
  }
}
