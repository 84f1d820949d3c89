// Tries single calls on many generated graphs. random_runs.tests has the sequences of calls.

import foldgraph { Edit, Node, Problem }
import random
import ./agreement { afresh, expect_agreement, restored_from }
import ./generators { all_groupings, damage, int_ids, random_model }
import ./picture { Picture }

test "a graph is made from all valid input, and a refusal names a real problem" (seed: Int) {
  var rng = random.new(seed)
  for _ in 0..20 {
    var model = random_model(edit rng, int_ids(12))
    for _ in 0..=rng.below(3) { damage(edit rng, edit model, int_ids(13)) }
    problems = model.problems()
    if problems.is_empty() {
      expect_agreement(afresh(model), model)
      expect_agreement(restored_from(model), model)
    } else {
      expect afresh(model) fails problem and problems.has(problem)
      expect restored_from(model) fails Problem(problem) and problems.has(problem)
    }
  }
}

test "a batch's changes are safe to apply, from any grouping of three nodes to any other" {
  set_time_limit(120s)
  groupings = all_groupings(int_ids(3))
  for before in groupings {
    for after in groupings {
      var graph = afresh(before)
      outcome = graph.apply(
        before.nodes.filter_map(node => if node.parent is none {
          Edit.remove_node(node.id)
        } else {
          none
        })
          + after.nodes.map(node => Edit.add_node(Node { ..node, parent: none }))
          + after.nodes.map(node => Edit.move(node.id, node.parent))
      )

      var picture = Picture { nodes: before.visible_nodes(), bundles: Map() }
      for change in outcome.changes { picture.apply(change) }
      expect picture.nodes == after.visible_nodes()
    }
  }
}

// Every loop of up to four bundles, as its stops.
fn short_loops<Id: Key + Copy + Owned>(bundles: [(Id, Id)]) -> List<List<Id>> {
  var walks = bundles.map(((from, _)) => List.filled(1, from)), found = List<List<Id>>()
  for _ in 0..4 {
    walks = Set.of(walks).keys()
    found.append(walks.filter(walk => bundles.has((walk[walk.size - 1], walk[0]))))
    walks = walks.flat_map(
      walk => bundles.filter(ends => ends.0 == walk.last()).map(ends => walk + [ends.1])
    )
  }

  found
}

test "no false loop is shown as real, and no real one is blamed on folding" (seed: Int) {
  var rng = random.new(seed)
  for _ in 0..10 {
    model = random_model(edit rng, int_ids(12))
    graph = afresh(model)
    flags = Map.of(graph.view().bundles, bundle => ((bundle.from, bundle.to), bundle.loops))
    traces = model.traces()
    real_paths = model.real_paths()
    for stops in short_loops(traces.keys()) {
      steps = List.filled_by(stops.size, at => (stops[at], stops[(at + 1) % stops.size]))
      if model.has_round_trip(real_paths, steps.map(ends => traces[ends])) {
        expect graph.judge_loop(stops) == :real
        expect steps.all(ends => flags[ends] is :real | :mixed)
      } else {
        expect graph.judge_loop(stops) == :folding_only
        expect steps.all(ends => flags[ends] is :folding_only | :mixed)
      }
    }
  }
}
