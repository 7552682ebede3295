// A slow, plain model of one channel, which calls none of the service's code. The test takes random
// steps in both, and compares what the team and the public see after each.
import json { Json }
import random
import server/scenarios { Reply }
import ./team { admin, ids, with_server }

with scenarios

// A release's version is its index. Bugs, changes and notes are numbered from 1.
const release_count = 5

data Change { bug: Int, is_obsolete: Bool = false, records: Map<Int, Bool> = Map() }
data Told { version: Int, is_fixed: Bool }

data Note {
  bugs: List<Int>,
  published_in: Int? = none,
  published_changes: List<Int> = [],
  earlier_sightings: Int = 0,  // How many there were when it was published.
  corrections: List<Told> = [],
}

data Model {
  bug_count: Size,
  published: Set<Int> = Set(),
  canceled: Set<Int> = Set(),
  restricted: Set<Int> = Set(),
  duplicate_of: Map<Int, Int> = Map(),
  sightings: List<(Int, Int)> = [],
  changes: Map<Int, Change> = Map(),
  notes: Map<Int, Note> = Map(),
}

fn all_versions() -> List<Int> { List.filled_by(release_count, at => at) }

fn Model.all_bugs(self) -> List<Int> { List.filled_by(@bug_count, at => at + 1) }

fn Model.main_bug(self, bug: Int) -> Int { @main_bug(@duplicate_of.get(bug) else return bug) }

fn Model.is_linked(self, bugs: [Int], other: Int) -> Bool {
  bugs.any(bug => @main_bug(bug) == @main_bug(other))
}

fn Model.is_private(self, bugs: [Int]) -> Bool { @restricted.any(bug => @is_linked(bugs, bug)) }

fn Model.needs(self, bugs: [Int]) -> List<Int> {
  @changes.keys().filter(id => not @changes[id].is_obsolete and @is_linked(bugs, @changes[id].bug))
}

fn Model.contains(self, version: Int, change: Int) -> Bool {
  version >= 0 and (@changes[change].records.get(version) else @contains(version - 1, change))
}

fn Model.is_fixed(self, version: Int, bug: Int) -> Bool {
  @needs([bug]).size > 0 and @needs([bug]).all(change => @contains(version, change))
}

fn Model.first_fixed(self, bugs: [Int]) -> Int? {
  all_versions().find_where(version => {
    not @canceled.has(version) and bugs.all(bug => @is_fixed(version, bug))
  })
}

fn Model.notes_in(self, version: Int) -> List<Int> {
  @notes.keys()
    .filter(id => (@notes[id].published_in else @first_fixed(@notes[id].bugs)) == version)
}

fn Model.lacks_text(self, version: Int, bug: Int) -> Bool {
  @first_fixed([bug]) == version and not @notes.any((_, note) => {
    is_current =
      note.published_in is none or @needs([bug]).all(id => note.published_changes.has(id))
    is_current and @is_linked(note.bugs, bug)
  })
}

fn Model.stands(self, note: Note, version: Int, bug: Int) -> Bool {
  home = note.published_in else return false
  changes = note.published_changes.filter(id => @is_linked([bug], @changes[id].bug))
  home <= version and changes.size > 0 and changes.all(change => @contains(version, change))
}

fn Model.is_known_issue(self, version: Int, bug: Int) -> Bool {
  standing = @notes.values().filter(note => @stands(note, version, bug))
  var was_seen = false
  for order, (seen, since) in @sightings {
    is_news = standing.all(note => {
      note.published_in is some(home) and since >= home and order >= note.earlier_sightings
    })

    if is_news and since <= version and @is_linked([bug], seen) { was_seen = true }
  }

  losable = if standing.is_empty() and @needs([bug]).size > 0 {
    @changes.keys().filter(id => @is_linked([bug], @changes[id].bug))
  } else {
    @needs([bug])
  }

  was_pulled = losable.any(change => {
    not @contains(version, change)
      and @published.any(past => past < version and @contains(past, change))
  })

  (was_seen or was_pulled) and not @canceled.has(version) and not @is_fixed(version, bug)
}

fn Model.record(edit self, change: Int, version: Int, is_landed: Bool?) {
  shipped = all_versions()
    .filter(other => @published.has(other))
    .map(other => (other, @contains(other, change)))
  if is_landed is some(value) {
    @changes[change].records[version] = value
  } else {
    _ = @changes[change].records.swap_remove(version)
  }

  if @published.has(version) { return }
  for (other, had) in shipped {
    if @contains(other, change) != had { @changes[change].records[other] = had }
  }
}

fn Model.publish(edit self, version: Int) {
  @published.add(version)
  for id in @notes_in(version) {
    if @notes[id].published_in is not none or @is_private(@notes[id].bugs) { continue }
    @notes[id].published_changes = @needs(@notes[id].bugs)
    @notes[id].published_in = version
    @notes[id].earlier_sightings = @sightings.size
  }
}

// A note's corrections, once those are added that the readers of these versions need.
fn Model.corrected(self, note: Note, versions: [Int]) -> List<Told> {
  home = note.published_in else return []
  var told = note.corrections
  for version in versions.filter(version => version >= home) {
    believed = told.last_where(entry => entry.version <= version)?.is_fixed else true
    is_fixed = note.published_changes.all(change => @contains(version, change))
    if believed != is_fixed { told.push(Told { version, is_fixed }) }
    told.sort_by(entry => entry.version)
  }

  told
}

data Correction is Json { note_id: Int, version: Text, kind: Text }

fn Model.corrections_in(self, version: Int, foreseen: [Int]) -> List<Correction> {
  var shown = List<Correction>()
  for note_id, note in @notes {
    // Drafts follow what's published, even where a higher version was published first.
    for told in @corrected(note, foreseen).sorted_by(entry => not @published.has(entry.version)) {
      if told.version != version and note.published_in != version { continue }
      kind = if told.is_fixed { "restored" } else { "backed_out" }
      shown.push(Correction { note_id, version: "{told.version}", kind })
    }
  }

  shown
}

fn corrections_of(reply: Reply) -> List<Correction> {
  json.decode<List<Correction>>(reply.json_at("corrections")).sorted_by(entry => entry.note_id)
}

fn Model.compare(self, version: Int) {
  main_bugs = @all_bugs().filter(bug => not @duplicate_of.has(bug))
  issues = main_bugs.filter(bug => @is_known_issue(version, bug))
  live = all_versions().filter(other => not @canceled.has(other))

  inside = team.view("stable/{version}")
  expect ids(inside, "notes").sorted() == @notes_in(version)
  expect ids(inside, "fixes_without_text") == main_bugs.filter(bug => @lacks_text(version, bug))
  expect ids(inside, "known_issues") == issues
  expect corrections_of(inside) == @corrections_in(version, live)

  outside = team.public_view("stable/{version}")
  expect outside.status() == if @published.has(version) { 200 } else { 404 }
  if not @published.has(version) { return }

  public = @notes.keys().filter(id => not @is_private(@notes[id].bugs))
  expect ids(outside, "notes") == public.filter(id => @notes[id].published_in == version)
  expect ids(outside, "known_issues") == issues.filter(bug => not @is_private([bug]))
  expect corrections_of(outside)
    == @corrections_in(version, []).filter(entry => public.has(entry.note_id))
}

// How often each step is taken, in a history of everything and in one that's about known issues.
table Step   | weight: Int | issue_weight: Int {
  land       | 8           | 6
  back_out   | 5           | 3
  forget     | 2           | 1
  add_change | 1           | 3
  obsolete   | 1           | 2
  add_note   | 3           | 2
  merge      | 1           | 1
  restrict   | 2           | 1
  report     | 1           | 4
  cancel     | 1           | 1
  publish    | 4           | 6
}

fn Model.take_step(edit self, edit rng: random.Rng, steps: [Step]) {
  (bug, other) = (1 + rng.below(@bug_count), 1 + rng.below(@bug_count))
  change = 1 + rng.below(@changes.size)
  version = rng.below(release_count)
  release = "stable/{version}"
  is_live = not @canceled.has(version)

  step = steps[rng.below(steps.size)]
  match step {
    :land | :back_out => {
      reply = team.try_record(change, release, if step == :land { "landed" } else { "backed_out" })
      if is_accepted(reply, is_live) { @record(change, version, step == :land) }
    }
    :forget => if @changes[change].records.has(version) {
      expect admin().delete("/releases/{release}/changes/{change}").status() == 204
      @record(change, version, none)
    }
    :add_change => @changes[team.add_change(bug)] = Change { bug }
    :obsolete => {
      team.make_obsolete(change)
      @changes[change].is_obsolete = true
    }
    :add_note => {
      bugs: List<Int> = if rng.below(3) == 0 { [bug, other] } else { [bug] }
      @notes[team.add_note("Words", bugs)] = Note { bugs }
    }
    :merge => {
      is_allowed = if @duplicate_of.has(bug) {
        @is_linked([bug], other)
      } else {
        @main_bug(other) != bug
      }

      if is_accepted(team.try_merge(bug, other), is_allowed) {
        @duplicate_of[bug] = @main_bug(other)
      }
    }
    :restrict => {
      is_restricted = rng.below(3) == 0
      team.restrict(bug, is_restricted)
      if is_restricted { @restricted.add(bug) } else { _ = @restricted.swap_remove(bug) }
    }
    :report => if is_accepted(team.try_report(bug, release), is_live) {
      @sightings.push((bug, version))
    }
    :cancel => if is_accepted(team.try_cancel(release), not @published.has(version)) {
      @canceled.add(version)
    }
    :publish => if is_accepted(team.try_publish(release), is_live) { @publish(version) }
  }

  for id in @notes.keys() {
    @notes[id].corrections = @corrected(@notes[id], @published.keys().sorted())
  }
}

fn is_accepted(reply: Reply, is_allowed: Bool) -> Bool {
  expect if is_allowed { reply.status() is 200 | 204 } else { reply.status() == 409 }
  is_allowed
}

fn start_model(bug_count: Size) -> Model {
  var model = Model { bug_count }
  for version in all_versions() { team.plan("stable", ["{version}"]) }

  // Another channel has every change from the start, and mustn't affect this one.
  team.plan("beta", ["0"])
  for bug in model.all_bugs() { model.changes[team.add_fix(bug, "beta/0")] = Change { bug } }
  model
}

fn Model.play(edit self, seed: Int, turns: Int, weight: fn(Step) -> Int) {
  var rng = random.new(seed)
  steps = Step.all.flat_map(step => List.filled(weight(step), step))
  for turn in 0..turns {
    @take_step(edit rng, steps)
    if turn % 20 == 19 { team.publish("beta/0") }
    for version in all_versions() { @compare(version) }
  }
}

test "the service agrees with the model" {
  set_time_limit(10m)
  seed = each(0..8)
  with_server(() => {
    var model = start_model(bug_count: 6)
    model.play(seed, turns: 60, step => step.weight)
  })
}

test "the service agrees with the model as work goes on after fixes have shipped" {
  set_time_limit(10m)
  seed = each(0..12)
  with_server(() => {
    var model = start_model(bug_count: 3)
    for bug in model.all_bugs() {
      for change in model.needs([bug]) {
        team.land(change, "stable/1")
        model.record(change, 1, true)
      }

      model.notes[team.add_note("Words", [bug])] = Note { bugs: [bug] }

      // The bugs were seen below, in and above the version that fixes them.
      team.report(bug, "stable/{bug - 1}")
      model.sightings.push((bug, bug - 1))
    }

    team.publish("stable/1")
    model.publish(1)
    model.play(seed, turns: 40, step => step.issue_weight)
  })
}
