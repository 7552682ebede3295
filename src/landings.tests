import random
import tasks
import server/scenarios
import ./team {
  add_bug, add_change, add_fix, add_note, admin, back_out, forget, ids, land, landings_of, merge,
  plan, public_summary, public_view, publish, renumber, report, try_forget, try_record, with_server,
}

with scenarios

test "a change has one record in each release, which can be replaced or removed" {
  with_server(() => {
    plan("stable", ["100", "99"])
    change = add_fix(1, "stable/100")
    land(change, "stable/99.0")
    expect landings_of(change) == ["99 landed", "100 landed"]

    back_out(change, "stable/99")
    expect landings_of(change) == ["99 backed_out", "100 landed"]

    forget(change, "stable/99")
    expect try_forget(change, "stable/99").status() == 404
    expect landings_of(change) == ["100 landed"]

    expect try_record(change, "beta/100", "landed").status() == 404
    expect try_record(change + 1, "stable/100", "landed").status() == 404
    expect try_record(change, "stable/100", "maybe").status() == 400
  })
}

test "a bug's changes include those of its duplicates" {
  with_server(() => {
    plan("stable", ["100"])
    for bug in 1..=3 { _ = add_fix(bug, "stable/100") }
    merge(1, 2)
    expect admin().get("/bugs/2/changes").int_at("items.size") == 2
  })
}

test "a late record that races work in a dot release reaches the next published release" {
  with_server(() => {
    plan("stable", ["128", "128.1", "129"])
    for release in ["stable/128", "stable/129"] { publish(release) }
    add_bug(1)
    change = add_change(1)
    _ = simulate(only: [], () => {
      tasks.all(() => back_out(change, "stable/128.1"), () => land(change, "stable/128"))
    })

    expect landings_of(change) == ["128 landed", "128.1 backed_out", "129 landed"]
  })
}

test "a dot release's late record reaches a higher release just if that shipped with its own" {
  shipped_with_it = each(true, false)
  with_server(() => {
    plan("stable", ["128", "128.1", "129"])
    add_bug(1)
    change = add_change(1)
    report(1, "stable/128")
    publish("stable/128")
    if shipped_with_it { land(change, "stable/128.1") }
    publish("stable/129")
    if not shipped_with_it { land(change, "stable/128.1") }
    publish("stable/128.1")

    in_129: List<Int> = if shipped_with_it { [] } else { [1] }
    expect missing_from("stable/128.1") == [] and missing_from("stable/129") == in_129

    back_out(change, "stable/128.1")
    expect missing_from("stable/128.1") == [1] and missing_from("stable/129") == [1]

    land(change, "stable/128.1")
    expect missing_from("stable/128.1") == [] and missing_from("stable/129") == in_129
  })
}

fn page(version: Str) -> List<Text> { public_summary("stable/{version}") }

test "deleting a needless landing doesn't let in a backout from a planned release" {
  with_server(() => {
    plan("stable", ["128", "128.1", "129"])
    change = add_fix(1, "stable/128")
    _ = add_note("Words", [1])
    for release in ["stable/128", "stable/129"] { publish(release) }
    land(change, "stable/129")
    back_out(change, "stable/128.1")
    forget(change, "stable/129")
    expect page("128") == ["note"] and page("129") == []

    back_out(change, "stable/128")
    expect page("128") == ["note", "backed_out in 128"] and page("129") == []
  })
}

test "deleting a mistaken landing doesn't hide a known issue" {
  with_server(() => {
    plan("stable", ["128", "128.1", "129"])
    add_bug(1)
    change = add_change(1)
    _ = add_note("Words", [1])
    report(1, "stable/128")
    for release in ["stable/128", "stable/129"] { publish(release) }
    land(change, "stable/128.1")
    land(change, "stable/129")
    forget(change, "stable/129")
    expect page("128") == ["issue"] and page("129") == ["issue"]

    // 128.1 is published with its own record, so even a late one doesn't reach 129.
    publish("stable/128.1")
    for is_repeated in [false, true] {
      if is_repeated { land(change, "stable/128.1") }
      expect page("128") == ["issue"] and page("128.1") == ["note", "not_included in 129"]
      expect page("129") == ["not_included in 129", "issue"]
    }
  })
}

test "deleting a mistaken backout gives a release back what it shipped with" {
  with_server(() => {
    plan("stable", ["128", "128.1", "129"])
    change = add_fix(1, "stable/128.1")
    report(1, "stable/128")
    for release in ["stable/128", "stable/129"] { publish(release) }
    back_out(change, "stable/129")
    forget(change, "stable/128.1")
    forget(change, "stable/129")
    expect page("128") == ["issue, fixed in 129"] and page("129") == []
  })
}

test "deleting a record of the service's lets a release inherit from the planned one below" {
  with_server(() => {
    plan("stable", ["128", "128.1", "129"])
    for release in ["stable/128", "stable/129"] { publish(release) }
    change = add_fix(1, "stable/128.1")
    report(1, "stable/128")
    expect landings_of(change) == ["128.1 landed", "129 absent"] and page("129") == ["issue"]

    forget(change, "stable/129")
    expect landings_of(change) == ["128.1 landed"] and page("129") == []
  })
}

type Work = renumbered_and_back | undone_in_another | undone_in_the_same | left_in_another

// Publishes 128 and 129, does some work between them, and then publishes 128.1 with no record.
fn publish_dot_release_after(work: Work, change: Int) {
  for release in ["stable/128", "stable/129"] { publish(release) }
  match work {
    :renumbered_and_back => {
      renumber("stable/130", "128.3")
      renumber("stable/128.3", "130")
    }
    :undone_in_another | :undone_in_the_same => {
      release = if work == :undone_in_another { "stable/128.2" } else { "stable/128.1" }
      land(change, release)
      forget(change, release)
    }
    :left_in_another => land(change, "stable/128.2")
  }

  publish("stable/128.1")
}

test "work on a planned release doesn't keep a late landing from a higher one" {
  work = each(Work.all)
  with_server(() => {
    plan("stable", ["128", "128.1", "128.2", "129", "130"])
    change = add_fix(1, "stable/130")
    _ = add_note("Words", [1])
    publish_dot_release_after(work, change)
    land(change, "stable/128.1")
    publish("stable/128.1")
    expect page("128") == [] and page("128.1") == ["note"] and page("129") == []
  })
}

test "work on a planned release doesn't keep a late backout from a higher one" {
  work = each(Work.all)
  with_server(() => {
    plan("stable", ["128", "128.1", "128.2", "129", "130"])
    change = add_fix(1, "stable/130")
    land(change, "stable/128")
    _ = add_note("Words", [1])
    publish_dot_release_after(work, change)
    back_out(change, "stable/128.1")
    expect page("128") == ["note", "backed_out in 128.1"]
    expect page("128.1") == ["backed_out in 128.1", "issue"] and page("129") == ["issue"]
  })
}

// Each bug has one change and was seen in 128, where none has landed. The landings in 128.1, which
// is published, and in the planned 128.3 were made after 129 had shipped.
const old_records: Sql = """
  insert into release (channel, version, state, sort_key)
    select 'stable', version, state, key || '.000000000.000000000.000000003.000000000' from (values
      ('128', 'published', '000000128.000000000'), ('128.1', 'published', '000000128.000000001'),
      ('128.2', 'planned', '000000128.000000002'), ('128.3', 'planned', '000000128.000000003'),
      ('129', 'published', '000000129.000000000')) planned (version, state, key);
  insert into bug (id, title, is_restricted) select generate_series(1, 4), 'A bug', false;
  insert into change (bug_id, summary) select id, 'A patch' from bug order by id;
  insert into sighting select id, 1 from bug;
  insert into landing values
    (1, 5, 'absent', 1),
    (2, 4, 'landed', null), (2, 5, 'absent', 1),
    (3, 2, 'landed', null), (3, 5, 'absent', 1),
    (4, 4, 'landed', null), (4, 5, 'landed', null)
  """

test "an older build's records let late ones through, and keep unpublished ones out" {
  team.with_old_rows(:before_bases, [old_records], () => {
    expect missing_from("stable/129") == [1, 2, 3]
    forget(4, "stable/129")
    land(3, "stable/128.1")
    expect missing_from("stable/129") == [1, 2, 3, 4]

    publish("stable/128.2")
    for change in 1..=4 { land(change, "stable/128.2") }
    expect missing_from("stable/129") == []
  })
}

const twins: List<Text> = ["quiet", "busy"]
const dot_releases: List<Text> = ["1.1", "1.2", "2.1"]

fn remove_any_record(change: Int, release: Str) {
  expect try_forget(change, release).status() is 204 | 404
}

// Both channels get the late records and the publishing, but only one has work in its dot releases.
fn take_random_step(edit rng: random.Rng, change: Int, note_version: Int) {
  state = Presence.all[rng.below(Presence.all.size)].name
  dot_release = "busy/{dot_releases[rng.below(dot_releases.size)]}"
  version = max(1, rng.below(4))
  match rng.below(10) {
    0..=2 => expect try_record(change, dot_release, state).status() == 204
    3 => remove_any_record(change, dot_release)
    4 => for channel in twins { remove_any_record(change, "{channel}/1") }
    5..=7 => for channel in twins {
      expect try_record(change, "{channel}/{version}", state).status() == 204
    }
    else => for channel in twins { publish("{channel}/{note_version}") }
  }
}

test "work in unpublished releases makes no difference to published ones, then or later" {
  set_time_limit(5m)
  var rng = random.new(each(0..4))

  // A dot release could rightly take a draft, unless that's for version 1 or waits for a change
  // in 3.
  note_version = each(1, 3)
  with_server(() => {
    for channel in twins {
      for version in dot_releases + ["1", "2", "3"] { plan(channel, [version]) }
      for version in 1..=3 { publish("{channel}/{version}") }
    }

    for bug in 1..=12 {
      add_bug(bug)
      change = add_change(bug)
      if note_version == 3 {
        last = add_change(bug)
        for channel in twins { land(last, "{channel}/3") }
      }

      _ = add_note("Words", [bug])
      for _ in 0..10 { take_random_step(edit rng, change, note_version) }
      for version in 1..=3 {
        (quiet, busy) = (public_view("quiet/{version}"), public_view("busy/{version}"))
        for list in ["notes", "corrections", "known_issues"] {
          expect quiet.json_at(list) == busy.json_at(list)
        }
      }
    }
  })
}

// Engineers who make the same requests in each of these channels, and only delete their own
// records.
data Engineers { channels: List<Text>, recorded: Set<(Int, Int)> = Set() }

fn Engineers.withdraw(edit self, change: Int, version: Int) {
  if not @recorded.has((change, version)) { return }
  _ = @recorded.swap_remove((change, version))
  for channel in @channels { forget(change, "{channel}/{version}") }
}

fn Engineers.work_on(edit self, edit rng: random.Rng, change: Int, version: Int) {
  if @recorded.has((change, version)) and rng.below(2) == 0 { return @withdraw(change, version) }
  state: Presence = [Presence.landed, :landed, :backed_out, :absent][rng.below(4)]
  @recorded.add((change, version))
  for channel in @channels {
    expect try_record(change, "{channel}/{version}", state.name).status() == 204
  }
}

// Each bug has one change, with the same number, and is a known issue wherever that's missing.
fn plan_twins(versions: [Int], bug_count: Int) {
  for channel in twins {
    plan(channel, versions.map(version => "{version}").map(text => text[..]))
  }

  for bug in 1..=bug_count {
    add_bug(bug)
    expect add_change(bug) == bug
    for channel in twins { report(bug, "{channel}/{versions[0]}") }
  }
}

fn missing_from(release: Str) -> List<Int> { ids(public_view(release), "known_issues") }

test "once its own record is deleted, a published release contains what it would have without it" {
  set_time_limit(5m)
  var rng = random.new(each(0..4))
  var versions: List<Int> = [1, 2, 3, 4, 5, 6]
  with_server(() => {
    plan_twins(versions, bug_count: 12)
    rng.shuffle(edit versions)
    var both = Engineers { channels: twins }, mistaken = Engineers { channels: ["busy"] }

    // Each change has one release that only gets records by mistake, before or after it's
    // published.
    for round, next in versions {
      for change in 1..=12 {
        slipped = 3 + change % 4
        for _ in 0..2 {
          version = 1 + rng.below(slipped)
          edit by = if version == slipped { mistaken } else { both }
          by.work_on(edit rng, change, version)
        }

        if versions[..round].has(slipped) and rng.below(2) == 0 {
          mistaken.withdraw(change, slipped)
          expect missing_from("busy/{slipped}").has(change)
            == missing_from("quiet/{slipped}").has(change)
        }
      }

      for channel in twins { publish("{channel}/{next}") }
    }
  })
}

// Does something to a planned release of the busy channel, and takes it back.
fn slip_and_undo(edit rng: random.Rng, change: Int, version: Int) {
  release = "busy/{version}"
  if rng.below(3) == 0 {
    spare = 5 + 10 * rng.below(10)
    renumber(release, "{spare}.1")
    return renumber("busy/{spare}.1", "{version}")
  }

  said = json.parse(admin().get("/changes/{change}/landings").body)
    .root()
    .items()
    .filter(row => row.at("channel").text() == "busy" and row.at("version").text() == "{version}")
    .map(row => row.at("state").text())

  state = Presence.all[rng.below(Presence.all.size)]
  expect try_record(change, release, state.name).status() == 204
  if rng.below(2) == 0 { forget(change, release) }
  if said is [original] {
    expect try_record(change, release, original).status() == 204
  } else {
    remove_any_record(change, release)
  }
}

test "late records reach a published release as they would without any later unpublished work" {
  set_time_limit(5m)
  var rng = random.new(each(0..6))
  var first: List<Int> = [10, 50, 90], later: List<Int> = [30, 40, 70]
  var unshipped: List<Int> = [20, 35, 60, 80]
  with_server(() => {
    versions = (first + later + unshipped).sorted()
    plan_twins(versions, bug_count: 10)
    var both = Engineers { channels: twins }

    // Now and then, a release that ships first has none below it.
    rng.shuffle(edit first)
    if rng.below(2) == 0 { later.push(first.remove(0)) }
    rng.shuffle(edit later)
    for next in first {
      for change in 1..=10 {
        both.work_on(edit rng, change, versions[rng.below(versions.size)])
      }

      for channel in twins { publish("{channel}/{next}") }
    }

    for round, next in later {
      for change in 1..=10 {
        slip_and_undo(edit rng, change, later[round + rng.below(later.size - round)])
        left = "busy/{unshipped[rng.below(unshipped.size)]}"
        if rng.below(3) == 0 {
          remove_any_record(change, left)
        } else {
          expect try_record(change, left, Presence.all[rng.below(3)].name).status() == 204
        }
      }

      moved = rng.below(unshipped.size)
      number = 1 + round + 10 * rng.below(10)
      renumber("busy/{unshipped[moved]}", "{number}")
      unshipped[moved] = number

      for channel in twins { publish("{channel}/{next}") }
      shared = first + later
      for change in 1..=10 {
        for version in [shared[rng.below(shared.size)], later[rng.below(round + 1)]] {
          both.work_on(edit rng, change, version)
        }
      }

      for version in first {
        expect missing_from("busy/{version}") == missing_from("quiet/{version}")
      }
    }
  })
}
