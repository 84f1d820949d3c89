// Takes the package and the model through the same random actions and batches, on random graphs.

import foldgraph { Change, Edit, Graph, Refusal }
import random
import ./agreement {
  afresh, expect_agreement, expect_exact_changes, expect_listed_edges_to_be_in_the_way,
  expect_strangers_to_be_refused,
}
import ./generators {
  int_ids, larger_model, random_action, random_edit, random_model, record_ids, text_ids,
}
import ./model { Action, Model }
import ./sample { restored }

test "the package agrees with the model after every action" (seed: Int) {
  expect_small_run_to_agree(seed, int_ids(12), [:action], rounds: 20)
}

test "it agrees on larger graphs with many separate loops" (seed: Int) {
  set_time_limit(120s)
  var rng = random.new(seed)
  model = larger_model(edit rng)
  expect_run_to_agree(edit rng, model, int_ids(81), [:action], rounds: 6)
}

test "it agrees when the ids are texts" (seed: Int) {
  expect_small_run_to_agree(seed, text_ids, [:action], rounds: 20)
}

test "it agrees when the ids are records" (seed: Int) {
  expect_small_run_to_agree(seed, record_ids(), [:action], rounds: 20)
}

test "it agrees after every batch, and after the actions between them" (seed: Int) {
  expect_small_run_to_agree(seed, int_ids(each(5, 12)), [:batch, :action], rounds: 8)
}

test "batches agree on larger graphs with many separate loops" (seed: Int) {
  set_time_limit(120s)
  var rng = random.new(seed)
  model = larger_model(edit rng)
  expect_run_to_agree(edit rng, model, int_ids(90), [:batch, :action], rounds: 2)
}

test "batches agree when the ids are texts or records" (seed: Int) {
  expect_small_run_to_agree(seed, text_ids, [:batch, :action], rounds: 8)
  expect_small_run_to_agree(seed, record_ids(), [:batch, :action], rounds: 8)
}

test "a graph that's saved and restored at any point goes on as it would have" (seed: Int) {
  expect_small_run_to_agree(seed, int_ids(12), [:restore, :either], rounds: 6)
  expect_small_run_to_agree(seed, text_ids, [:restore, :either], rounds: 6)
  expect_small_run_to_agree(seed, record_ids(), [:restore, :either], rounds: 6)
}

// `:either` is a batch or an action, at random.
type Turn = action | batch | either | restore

fn expect_small_run_to_agree<Id: Key + Copy + Owned>(
  seed: Int,
  ids: [Id],
  turns: [Turn],
  rounds: Size,
) {
  var rng = random.new(seed)
  model = random_model(edit rng, ids)
  expect_run_to_agree(edit rng, model, ids, turns, rounds)
}

// The model is never restored, so it goes on as the saved graph would have.
fn expect_run_to_agree<Id: Key + Copy + Owned>(
  edit rng: random.Rng,
  take model: Model<Id>,
  ids: [Id],
  turns: [Turn],
  rounds: Size,
) {
  var graph = afresh(model)
  expect_agreement(graph, model)
  expect_strangers_to_be_refused(edit rng, graph, model, ids)
  for _ in 0..rounds {
    for turn in turns {
      // An action needs a node to name.
      is_batch = turn is :batch or (turn is :either and rng.chance(0.7)) or model.nodes.is_empty()
      if turn is :restore {
        graph = restored(graph)
      } else if is_batch {
        expect_batch_to_agree(edit rng, edit graph, edit model, ids)
      } else {
        expect_action_to_agree(edit rng, edit graph, edit model, ids)
      }

      expect_agreement(graph, model)
      expect_strangers_to_be_refused(edit rng, graph, model, ids)
    }
  }
}

fn expect_action_to_agree<Id: Key + Copy + Owned>(
  edit rng: random.Rng,
  edit graph: Graph<Id>,
  edit model: Model<Id>,
  ids: [Id],
) {
  action = random_action(edit rng, model, ids)
  edits = model.edits_for(action)
  if edits.filter_map(step => model.refusal(step)).first() is some(expected) {
    expect act(edit graph, action) fails problem and expected == :node(problem)
  } else {
    before = copy model
    var fresh = afresh(model)
    changes = act(edit graph, action)
    for step in edits { model.apply(step) }
    expect changes == act(edit fresh, action)
    expect_exact_changes(changes, before, model)
  }
}

fn act<Id: Key + Copy + Owned>(edit graph: Graph<Id>, action: Action<Id>) -> List<Change<Id>> {
  match action {
    :open(id) => graph.open(id)
    :close(id) => graph.close(id)
    :open_only(ids) => graph.open_only(ids)
    :move(id, into) => graph.move(id, into)
  }
}

fn expect_batch_to_agree<Id: Key + Copy + Owned>(
  edit rng: random.Rng,
  edit graph: Graph<Id>,
  edit model: Model<Id>,
  ids: [Id],
) {
  before = copy model
  var batch = List<Edit<Id>>()
  for _ in 0..rng.below(30) {
    step = random_edit(edit rng, model, ids)
    if model.refusal(step) is some(problem) {
      // Whatever follows a bad edit, that one is named.
      expect graph.apply(batch + [step, random_edit(edit rng, model, ids)]) fails found
        and found == Refusal { position: batch.size, problem }
      if step is :ungroup(group) { expect_listed_edges_to_be_in_the_way(graph, batch, group) }
    } else {
      model.apply(step)
      batch.push(step)
    }
  }

  outcome = graph.apply(batch)
  added = List<Size>.filled_by(model.edges_used - before.edges_used, n => before.edges_used + n)
  expect outcome.added_edges == added
  expect outcome.removed_edges
    == (before.edges.keys() + added).filter(number => not model.edges.has(number))
  expect_exact_changes(outcome.changes, before, model)

  var fresh = afresh(before)
  expect outcome.changes == fresh.apply(batch.map(step => renumbered(step, before))).changes
}

// The same edit, for a graph that's made afresh from the model.
fn renumbered<Id: Key + Copy + Owned>(step: Edit<Id>, model: Model<Id>) -> Edit<Id> {
  :remove_edge(number) = step else return step
  :remove_edge(model.edges.position(number) else (model.edges.size + number - model.edges_used))
}
