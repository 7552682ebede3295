// Takes random steps in the service and the model, and compares what they show after each.
import random
import server/scenarios
import ./mirror { compare_pages, compare_records, perform, start_model }
import ./model { Model, Release, Request }
import ./team { with_server }

with scenarios

// How often each step is taken, in a history of everything and in one that's about known issues.
table Step    | weight: Int | issue_weight: Int {
  plan        | 3           | 1
  land        | 8           | 6
  back_out    | 4           | 3
  absent      | 1           | 1
  forget      | 2           | 1
  add_change  | 1           | 3
  obsolete    | 1           | 2
  revive      | 1           | 1
  add_note    | 3           | 2
  edit_note   | 2           | 1
  delete_note | 1           | 0
  translate   | 4           | 1
  untranslate | 1           | 0
  merge       | 1           | 1
  restrict    | 2           | 1
  retitle     | 1           | 0
  report      | 2           | 4
  retract     | 1           | 1
  cancel      | 1           | 1
  publish     | 4           | 6
}

fn stable(version: Int) -> Release { Release { channel: "stable", version } }
fn beta(version: Int) -> Release { Release { channel: "beta", version } }

// Most steps are in one channel, so that they build on each other.
fn draw_release(edit rng: random.Rng) -> Release {
  if rng.below(4) == 0 { beta(rng.below(3)) } else { stable(rng.below(5)) }
}

fn draw(model: Model, edit rng: random.Rng, step: Step) -> Request {
  (bug, other) = (1 + rng.below(model.bug_count), 1 + rng.below(model.bug_count))
  change = 1 + rng.below(model.changes.size)
  words = "Words {model.time}"

  // Now and then, a step names a release that isn't planned.
  var release = draw_release(edit rng)
  for _ in 0..3 {
    if model.releases.has(release) == (step == :plan) { release = draw_release(edit rng) }
  }

  // A step that undoes something picks what there is to undo.
  obsolete = model.changes.keys().filter(id => model.changes[id].is_obsolete)
  recorded = copy rng.choice(model.changes[change].records.keys()) else release
  seen_in = copy rng.choice(model.sightings)?.release else release

  match step {
    :plan => :plan(release)
    :land => :record(change, release, :landed)
    :back_out => :record(change, release, :backed_out)
    :absent => :record(change, release, :absent)
    :forget => :forget(change, recorded)
    :add_change => :add_change(bug)
    :obsolete => :set_obsolete(change, true)
    :revive => :set_obsolete(rng.choice(obsolete) else change, false)
    :add_note => :add_note(words, if rng.below(3) == 0 { [bug, other] } else { [bug] })
    :edit_note | :delete_note | :translate | :untranslate => draw_edit(model, edit rng, step)
    :merge => :merge(bug, other)
    :restrict => :restrict(bug, rng.below(3) == 0)
    :retitle => :retitle(bug, words)
    :report => :report(bug, release)
    :retract => :retract(bug, seen_in)
    :cancel => :cancel(release)
    :publish => :publish(release)
  }
}

const locales: List<Text> = ["de", "de-at"]

fn draw_edit(model: Model, edit rng: random.Rng, step: Step) -> Request {
  id = rng.choice(model.notes.keys()) else return :delete_note(1)
  note = model.notes[id]
  bug = 1 + rng.below(model.bug_count)
  locale = locales[rng.below(locales.size)]
  words = "Words {model.time}"
  match step {
    :delete_note => :delete_note(id)
    :untranslate => :delete_translation(id, locale)
    :translate => {
      published = rng.choice(note.publications.values()).map(publication => copy publication.text)
      :translate(id, locale, words, if rng.below(2) == 0 { published } else { none })
    }
    else => match rng.below(4) {
      0 => :edit_note(id, note.text, note.bugs + [bug])
      1 => :edit_note(id, note.text, [bug])
      else => :edit_note(id, words, note.bugs)
    }
  }
}

fn play(edit model: Model, seed: Int, turns: Int, weight: fn(Step) -> Int) {
  var rng = random.new(seed)
  steps = Step.all.flat_map(step => List.filled(weight(step), step))
  for turn in 1..=turns {
    step = steps[rng.below(steps.size)]
    perform(edit model, draw(model, edit rng, step))
    compare_pages(model, locales[turn % locales.size])
    if turn % 10 == 0 { compare_records(model) }
  }
}

test "the service agrees with the model" {
  set_time_limit(10m)
  seed = each(0..8)
  with_server(() => {
    var model = start_model(bug_count: 6)

    // The other versions are planned along the way, below, between and above these.
    for release in [stable(3), stable(1), beta(1)] { perform(edit model, :plan(release)) }
    for change in model.changes.keys() { perform(edit model, :record(change, beta(1), :landed)) }
    play(edit model, seed, turns: 100, step => step.weight)
  })
}

test "the service agrees with the model as work goes on after fixes have shipped" {
  set_time_limit(10m)
  seed = each(0..12)
  with_server(() => {
    var model = start_model(bug_count: 3)
    for version in 0..5 { perform(edit model, :plan(stable(version))) }
    perform(edit model, :plan(beta(1)))
    for bug in model.all_bugs() {
      for change in model.needs([bug]) {
        for release in [stable(1), beta(1)] {
          perform(edit model, :record(change, release, :landed))
        }
      }

      perform(edit model, :add_note("Words", [bug]))

      // The bugs were seen below, in and above the version that fixes them.
      perform(edit model, :report(bug, stable(bug - 1)))
    }

    perform(edit model, :publish(stable(1)))
    play(edit model, seed, turns: 50, step => step.issue_weight)
  })
}
