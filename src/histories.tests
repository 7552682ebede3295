// Takes random steps in the service and the model, and compares what they show after each.
import random
import server/scenarios
import ./mirror { compare, perform }
import ./model { Change, Model, Request, all_versions, release_count }
import ./team { with_server }

with scenarios

// How often each step is taken, in a history of everything and in one that's about known issues.
table Step   | weight: Int | issue_weight: Int {
  land       | 8           | 6
  back_out   | 5           | 3
  forget     | 2           | 1
  add_change | 1           | 3
  obsolete   | 1           | 2
  add_note   | 3           | 2
  merge      | 1           | 1
  restrict   | 2           | 1
  report     | 1           | 4
  cancel     | 1           | 1
  publish    | 4           | 6
}

fn draw(model: Model, edit rng: random.Rng, step: Step) -> Request {
  (bug, other) = (1 + rng.below(model.bug_count), 1 + rng.below(model.bug_count))
  change = 1 + rng.below(model.changes.size)
  version = rng.below(release_count)
  match step {
    :land => :record(change, version, true)
    :back_out => :record(change, version, false)
    :forget => :forget(change, version)
    :add_change => :add_change(bug)
    :obsolete => :make_obsolete(change)
    :add_note => :add_note(if rng.below(3) == 0 { [bug, other] } else { [bug] })
    :merge => :merge(bug, other)
    :restrict => :restrict(bug, rng.below(3) == 0)
    :report => :report(bug, version)
    :cancel => :cancel(version)
    :publish => :publish(version)
  }
}

fn start_model(bug_count: Size) -> Model {
  var model = Model { bug_count }
  for version in all_versions() { team.plan("stable", ["{version}"]) }

  // Another channel has every change from the start, and mustn't affect this one.
  team.plan("beta", ["0"])
  for bug in model.all_bugs() { model.changes[team.add_fix(bug, "beta/0")] = Change { bug } }
  model
}

fn play(edit model: Model, seed: Int, turns: Int, weight: fn(Step) -> Int) {
  var rng = random.new(seed)
  steps = Step.all.flat_map(step => List.filled(weight(step), step))
  for turn in 0..turns {
    step = steps[rng.below(steps.size)]
    perform(edit model, draw(model, edit rng, step))
    if turn % 20 == 19 { team.publish("beta/0") }
    compare(model)
  }
}

test "the service agrees with the model" {
  set_time_limit(10m)
  seed = each(0..8)
  with_server(() => {
    var model = start_model(bug_count: 6)
    play(edit model, seed, turns: 60, step => step.weight)
  })
}

test "the service agrees with the model as work goes on after fixes have shipped" {
  set_time_limit(10m)
  seed = each(0..12)
  with_server(() => {
    var model = start_model(bug_count: 3)
    for bug in model.all_bugs() {
      for change in model.needs([bug]) { perform(edit model, :record(change, 1, true)) }
      perform(edit model, :add_note([bug]))

      // The bugs were seen below, in and above the version that fixes them.
      perform(edit model, :report(bug, bug - 1))
    }

    perform(edit model, :publish(1))
    play(edit model, seed, turns: 40, step => step.issue_weight)
  })
}
