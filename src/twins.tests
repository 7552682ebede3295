// Random work in two channels. The quiet one gets only some of the busy one's, and what they've
// published still has to be the same. No model is involved.
import json
import random
import server/scenarios
import ./team {
  add_bug, add_change, add_note, admin, forget, missing_from, public_view, renumber, try_forget,
  try_record, with_server,
}
import ./timeline { Presence }

with scenarios

// Makes the same requests in each of its channels.
data Crew { channels: List<Text>, recorded: Set<(Int, Int)> = Set() }

fn in_both() -> Crew { Crew { channels: ["quiet", "busy"] } }
fn in_busy() -> Crew { Crew { channels: ["busy"] } }

fn Crew.plan(self, versions: [Int]) {
  for channel in @channels {
    for version in versions { team.plan(channel, ["{version}"]) }
  }
}

// Gives each bug one change, with the same number, and makes it a known issue wherever that's
// missing.
fn Crew.report_bugs(self, count: Int, lowest_version: Int) {
  for bug in 1..=count {
    add_bug(bug)
    expect add_change(bug) == bug
    for channel in @channels { team.report(bug, "{channel}/{lowest_version}") }
  }
}

fn Crew.publish(self, version: Int) {
  for channel in @channels { team.publish("{channel}/{version}") }
}

fn Crew.record(edit self, change: Int, version: Int, state: Presence) {
  @recorded.add((change, version))
  for channel in @channels {
    expect try_record(change, "{channel}/{version}", state.name).status() == 204
  }
}

// Deletes the crew's own record, if it has one there.
fn Crew.withdraw(edit self, change: Int, version: Int) {
  if not @recorded.has((change, version)) { return }
  _ = @recorded.swap_remove((change, version))
  for channel in @channels { forget(change, "{channel}/{version}") }
}

// Deletes whatever record is there, whoever made it.
fn Crew.clear(edit self, change: Int, version: Int) {
  _ = @recorded.swap_remove((change, version))
  for channel in @channels {
    expect try_forget(change, "{channel}/{version}").status() is 204 | 404
  }
}

fn Crew.work_on(edit self, edit rng: random.Rng, change: Int, version: Int) {
  if @recorded.has((change, version)) and rng.below(2) == 0 { return @withdraw(change, version) }
  @record(change, version, [Presence.landed, :landed, :backed_out, :absent][rng.below(4)])
}

fn any_state(edit rng: random.Rng) -> Presence { Presence.all[rng.below(Presence.all.size)] }

test "work in unpublished releases makes no difference to published ones, then or later" {
  set_time_limit(5m)
  var rng = random.new(each(0..4))
  published: List<Int> = [10, 20, 30]
  planned: List<Int> = [11, 12, 21]

  // A planned release could rightly take a draft, unless that's for 10 or waits for a change in 30.
  note_version = each(10, 30)
  with_server(() => {
    var both = in_both(), busy = in_busy()
    both.plan(planned + published)
    for version in published { both.publish(version) }
    for bug in 1..=12 {
      add_bug(bug)
      change = add_change(bug)
      if note_version == 30 { both.record(add_change(bug), 30, :landed) }
      _ = add_note("Words", [bug])
      for _ in 0..10 {
        state = any_state(edit rng)
        unshipped = planned[rng.below(planned.size)]
        shipped = 10 * max(1, rng.below(4))
        match rng.below(10) {
          0..=2 => busy.record(change, unshipped, state)
          3 => busy.clear(change, unshipped)
          4 => both.clear(change, 10)
          5..=7 => both.record(change, shipped, state)
          else => both.publish(note_version)
        }
      }

      for version in published {
        (without, with_work) = (public_view("quiet/{version}"), public_view("busy/{version}"))
        for list in ["notes", "corrections", "known_issues"] {
          expect without.json_at(list) == with_work.json_at(list)
        }
      }
    }
  })
}

test "once its own record is deleted, a published release contains what it would have without it" {
  set_time_limit(5m)
  var rng = random.new(each(0..4))
  var versions: List<Int> = [1, 2, 3, 4, 5, 6]
  with_server(() => {
    var both = in_both(), mistaken = in_busy()
    both.plan(versions)
    both.report_bugs(12, versions[0])
    rng.shuffle(edit versions)

    // Each change has one release that only gets records by mistake, before or after it's
    // published.
    for round, next in versions {
      for change in 1..=12 {
        slipped = 3 + change % 4
        for _ in 0..2 {
          version = 1 + rng.below(slipped)
          edit by = if version == slipped { mistaken } else { both }
          by.work_on(edit rng, change, version)
        }

        if versions[..round].has(slipped) and rng.below(2) == 0 {
          mistaken.withdraw(change, slipped)
          expect missing_from("busy/{slipped}").has(change)
            == missing_from("quiet/{slipped}").has(change)
        }
      }

      both.publish(next)
    }
  })
}

// Does something to a planned release of the busy channel, and takes it back.
fn slip_and_undo(edit busy: Crew, edit rng: random.Rng, change: Int, version: Int) {
  if rng.below(3) == 0 {
    spare = 5 + 10 * rng.below(10)
    renumber("busy/{version}", "{spare}.1")
    return renumber("busy/{spare}.1", "{version}")
  }

  said = json.parse(admin().get("/changes/{change}/landings").body)
    .root()
    .items()
    .filter(row => row.at("channel").text() == "busy" and row.at("version").text() == "{version}")
    .map(row => row.at("state").decode<Presence>())

  busy.record(change, version, any_state(edit rng))
  if rng.below(2) == 0 { busy.withdraw(change, version) }
  if said is [original] {
    busy.record(change, version, original)
  } else {
    busy.clear(change, version)
  }
}

test "late records reach a published release as they would without any later unpublished work" {
  set_time_limit(5m)
  var rng = random.new(each(0..6))
  var first: List<Int> = [10, 50, 90], later: List<Int> = [30, 40, 70]
  var unshipped: List<Int> = [20, 35, 60, 80]
  with_server(() => {
    versions = (first + later + unshipped).sorted()
    var both = in_both(), busy = in_busy()
    both.plan(versions)
    both.report_bugs(10, versions[0])

    // Now and then, a release that ships first has none below it.
    rng.shuffle(edit first)
    if rng.below(2) == 0 { later.push(first.remove(0)) }
    rng.shuffle(edit later)
    for next in first {
      for change in 1..=10 {
        both.work_on(edit rng, change, versions[rng.below(versions.size)])
      }

      both.publish(next)
    }

    for round, next in later {
      for change in 1..=10 {
        slip_and_undo(edit busy, edit rng, change, later[round + rng.below(later.size - round)])
        left = unshipped[rng.below(unshipped.size)]
        if rng.below(3) == 0 {
          busy.clear(change, left)
        } else {
          busy.record(change, left, any_state(edit rng))
        }
      }

      moved = rng.below(unshipped.size)
      number = 1 + round + 10 * rng.below(10)
      renumber("busy/{unshipped[moved]}", "{number}")
      unshipped[moved] = number

      both.publish(next)
      shared = first + later
      for change in 1..=10 {
        for version in [shared[rng.below(shared.size)], later[rng.below(round + 1)]] {
          both.work_on(edit rng, change, version)
        }
      }

      for version in first {
        expect missing_from("busy/{version}") == missing_from("quiet/{version}")
      }
    }
  })
}
