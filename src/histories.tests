// Draws random histories of requests, and checks the rules at each step. mirror.tests sends such
// histories to the service.
import random
import ./model { Change, Editor, Model, Release, Request }
import ./rules { Approvals, Snapshot, check_rules }

// How often each step is taken in each kind of history.
table Step | in_everything: Int | in_follow_ups: Int | in_writing: Int | in_advising: Int
    | in_renumbering: Int {
  plan        | 3 | 1 | 0 | 0  | 2
  land        | 8 | 6 | 2 | 2  | 7
  back_out    | 4 | 3 | 1 | 2  | 5
  absent      | 1 | 1 | 0 | 0  | 1
  forget      | 2 | 1 | 0 | 0  | 2
  add_change  | 1 | 3 | 0 | 1  | 1
  obsolete    | 1 | 2 | 0 | 0  | 0
  revive      | 1 | 1 | 0 | 0  | 0
  add_note    | 3 | 2 | 1 | 1  | 1
  edit_note   | 2 | 1 | 5 | 0  | 0
  delete_note | 1 | 0 | 1 | 0  | 0
  translate   | 4 | 1 | 8 | 0  | 0
  untranslate | 1 | 0 | 2 | 0  | 0
  merge       | 1 | 1 | 1 | 1  | 0
  restrict    | 2 | 1 | 4 | 3  | 0
  retitle     | 1 | 0 | 0 | 0  | 0
  report      | 2 | 4 | 0 | 1  | 2
  retract     | 1 | 1 | 0 | 1  | 1
  cancel      | 1 | 1 | 0 | 0  | 1
  publish     | 4 | 6 | 7 | 9  | 2
  advise      | 0 | 0 | 0 | 5  | 0
  edit_advice | 0 | 0 | 0 | 12 | 0
  renumber    | 0 | 0 | 0 | 0  | 14
}

pub fn stable(version: Int) -> Release { Release { channel: "stable", version } }
fn beta(version: Int) -> Release { Release { channel: "beta", version } }

// Most steps are in one channel, so that they build on each other.
fn draw_release(edit rng: random.Rng, kind: Kind) -> Release {
  if rng.below(4) == 0 { beta(rng.below(3)) } else { stable(rng.below(kind.version_count)) }
}

fn draw(model: Model, edit rng: random.Rng, kind: Kind, step: Step) -> Request {
  (bug, other) = (1 + rng.below(model.bug_count), 1 + rng.below(model.bug_count))
  change = model.changes.keys()[rng.below(model.changes.size)]
  words = "Words {model.time}"

  // Now and then, a step names a release that isn't planned.
  var release = draw_release(edit rng, kind)
  for _ in 0..3 {
    if model.releases.has(release) == (step == :plan) { release = draw_release(edit rng, kind) }
  }

  // A step that undoes something picks what there is to undo.
  obsolete = model.changes.keys().filter(id => model.changes[id].is_obsolete)
  recorded = copy rng.choice(model.changes[change].records.keys()) else release
  seen_in = copy rng.choice(model.reports)?.release else release

  match step {
    :plan => :plan(release)
    :land => :record(change, release, :landed)
    :back_out => :record(change, release, :backed_out)
    :absent => :record(change, release, :absent)
    :forget => :forget(change, recorded)
    :add_change => :add_change(bug)
    :obsolete => :set_obsolete(change, true)
    :revive => :set_obsolete(rng.choice(obsolete) else change, false)
    :add_note => :add_note(words, if rng.below(3) == 0 { [bug, other] } else { [bug] })
    :edit_note | :delete_note | :translate | :untranslate => draw_edit(model, edit rng, step)
    :advise => :advise(bug, draw_advice(edit rng, bug))
    :edit_advice => draw_advice_edit(edit rng, bug, words)
    :merge => :merge(bug, other)
    :restrict => :restrict(bug, rng.below(3) == 0)
    :retitle => :retitle(bug, words)
    :report => :report(bug, release)
    :retract => :retract(bug, seen_in)
    :renumber => :renumber(release, rng.below(kind.version_count))
    :cancel => :cancel(release)
    :publish => :publish(release)
  }
}

pub const locales: List<Text> = ["de", "de-at"]

fn draw_edit(model: Model, edit rng: random.Rng, step: Step) -> Request {
  id = rng.choice(model.notes.keys()) else return :delete_note(1)
  note = model.notes[id]
  bug = 1 + rng.below(model.bug_count)
  locale = locales[rng.below(locales.size)]
  words = "Words {model.time}"
  published = rng.choice(note.publications.values()).map(publication => copy publication.text)
  match step {
    :delete_note => :delete_note(id)
    :untranslate => :delete_translation(id, locale)
    :translate => :translate(id, locale, words, if rng.below(2) == 0 { published } else { none })
    else => {
      by: Editor = if rng.below(3) == 0 { :writer } else { :manager }
      match rng.below(6) {
        0 => :edit_note(id, note.text, note.bugs + [bug], by)
        1 => :edit_note(id, note.text, [bug], by)
        2 => :edit_note(id, note.text, [note.bugs[0]], by)
        3 => :edit_note(id, published else words, note.bugs, by)
        else => :edit_note(id, words, note.bugs, by)
      }
    }
  }
}

// A bug has only a few wordings, so that earlier ones come back.
fn draw_advice(edit rng: random.Rng, bug: Int) -> Text { "Advice {bug}.{rng.below(3)}" }

fn draw_advice_edit(edit rng: random.Rng, bug: Int, words: Str) -> Request {
  locale = locales[rng.below(locales.size)]
  match rng.below(10) {
    0 => :delete_advice(bug, :writer)
    1 => :delete_advice(bug, :manager)
    2 | 3 => :untranslate_advice(bug, locale)
    4 | 5 => :translate_advice(bug, locale, words, draw_advice(edit rng, bug))
    else => :translate_advice(bug, locale, words, none)
  }
}

// A history is of everything, of engineers' or writers' work after fixes have shipped, of advice,
// or of planned releases that move among the others.
pub table Kind | bug_count: Size | version_count: Int | turns: Int {
  everything   | 6               | 5                  | 100
  follow_ups   | 3               | 5                  | 50
  writing      | 3               | 5                  | 50
  advising     | 4               | 5                  | 70
  renumbering  | 3               | 10                 | 60
}

fn Kind.weight(self, step: Step) -> Int {
  match self {
    :everything => step.in_everything
    :follow_ups => step.in_follow_ups
    :writing => step.in_writing
    :advising => step.in_advising
    :renumbering => step.in_renumbering
  }
}

// At first, each bug has one change, with the same number.
pub fn Kind.opening(self) -> List<Request> {
  var requests = List<Request>()
  match self {
    :everything => {
      // The other versions are planned along the way, below, between and above these.
      for release in [stable(3), stable(1), beta(1)] { requests.push(:plan(release)) }
      for bug in 1..=@bug_count { requests.push(:record(bug, beta(1), :landed)) }
    }
    :follow_ups => {
      for version in 0..5 { requests.push(:plan(stable(version))) }
      requests.push(:plan(beta(1)))
      for bug in 1..=@bug_count {
        for release in [stable(1), beta(1)] { requests.push(:record(bug, release, :landed)) }
        requests.push(:add_note("Words", [bug]))

        // The bugs were seen below, in and above the version that fixes them.
        requests.push(:report(bug, stable(bug - 1)))
      }

      requests.push(:publish(stable(1)))
    }
    :writing => {
      for release in [stable(1), beta(1)] { requests.push(:plan(release)) }
      for bug in 1..=@bug_count {
        for release in [stable(1), beta(1)] { requests.push(:record(bug, release, :landed)) }
        requests.push(:add_note("Words", [bug]))
      }

      requests.push(:publish(stable(1)))
    }
    :advising => {
      for release in [stable(1), stable(2), stable(3), beta(1)] { requests.push(:plan(release)) }
      for bug in 1..=@bug_count {
        for release in [stable(1 + bug % 2), beta(1)] { requests.push(:report(bug, release)) }
        requests.push(:advise(bug, "Advice {bug}.0"))
      }
    }
    :renumbering => {
      for version in [1, 2, 4, 6, 7] { requests.push(:plan(stable(version))) }
      requests.push(:plan(beta(1)))

      // The changes land below, between and above the two versions that are published.
      for bug in 1..=@bug_count {
        for release in [stable(3 * bug - 2), beta(1)] {
          requests.push(:record(bug, release, :landed))
        }

        requests.push(:add_note("Words", [bug]))
      }

      requests.push(:record(3, stable(2), :landed))
      for version in [2, 6] { requests.push(:publish(stable(version))) }
    }
  }

  requests
}

// Checks the rules after each step, which `take_step` has to apply to the model.
pub fn play(take model: Model, kind: Kind, seed: Int, take_step: fn(edit Model, Request, Int)) {
  var rng = random.new(seed), before = Snapshot(model), approvals = Approvals {}
  steps = Step.all.flat_map(step => List.filled(kind.weight(step), step))
  for turn in 1..=kind.turns {
    step = steps[rng.below(steps.size)]
    request = draw(model, edit rng, kind, step)
    take_step(edit model, request, turn)
    after = Snapshot(model)
    check_rules(before, request, after)
    approvals.check_advice(request, after)
    before = after
  }
}

// With no database to wait for, this gets through many more histories than mirror.tests does.
test "the model keeps the rules" (kind: Kind, seed: Int) {
  set_time_limit(10m)
  var opened = Model { bug_count: kind.bug_count }
  for bug in opened.all_bugs() { opened.changes[bug] = Change { bug } }
  for request in kind.opening() { opened.apply(request, new_id: 100 + opened.time) }
  play(opened, kind, seed, (model, request, _) => model.apply(request, new_id: 100 + model.time))
}
