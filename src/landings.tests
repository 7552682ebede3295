import tasks
import server/scenarios
import ./team {
  add_bug, add_change, add_fix, add_note, admin, back_out, forget, land, landings_of, merge,
  missing_from, plan, public_summary, publish, renumber, report, try_forget, try_record,
  with_server,
}

with scenarios

test "a change has one record in each release, which can be replaced or removed" {
  with_server(() => {
    plan("stable", ["100", "99"])
    change = add_fix(1, "stable/100")
    land(change, "stable/99.0")
    expect landings_of(change) == ["99 landed", "100 landed"]

    back_out(change, "stable/99")
    expect landings_of(change) == ["99 backed_out", "100 landed"]

    forget(change, "stable/99")
    expect try_forget(change, "stable/99").status() == 404
    expect landings_of(change) == ["100 landed"]

    expect try_record(change, "beta/100", "landed").status() == 404
    expect try_record(change + 1, "stable/100", "landed").status() == 404
    expect try_record(change, "stable/100", "maybe").status() == 400
  })
}

test "a bug's changes include those of its duplicates" {
  with_server(() => {
    plan("stable", ["100"])
    for bug in 1..=3 { _ = add_fix(bug, "stable/100") }
    merge(1, 2)
    expect admin().get("/bugs/2/changes").int_at("items.size") == 2
  })
}

test "a late record that races work in a dot release reaches the next published release" {
  with_server(() => {
    plan("stable", ["128", "128.1", "129"])
    for release in ["stable/128", "stable/129"] { publish(release) }
    add_bug(1)
    change = add_change(1)
    _ = simulate(only: [], () => {
      tasks.all(() => back_out(change, "stable/128.1"), () => land(change, "stable/128"))
    })

    expect landings_of(change) == ["128 landed", "128.1 backed_out", "129 landed"]
  })
}

test "a dot release's late record reaches a higher release just if that shipped with its own" {
  shipped_with_it = each(true, false)
  with_server(() => {
    plan("stable", ["128", "128.1", "129"])
    add_bug(1)
    change = add_change(1)
    report(1, "stable/128")
    publish("stable/128")
    if shipped_with_it { land(change, "stable/128.1") }
    publish("stable/129")
    if not shipped_with_it { land(change, "stable/128.1") }
    publish("stable/128.1")

    in_129: List<Int> = if shipped_with_it { [] } else { [1] }
    expect missing_from("stable/128.1") == [] and missing_from("stable/129") == in_129

    back_out(change, "stable/128.1")
    expect missing_from("stable/128.1") == [1] and missing_from("stable/129") == [1]

    land(change, "stable/128.1")
    expect missing_from("stable/128.1") == [] and missing_from("stable/129") == in_129
  })
}

fn page(version: Str) -> List<Text> { public_summary("stable/{version}") }

test "deleting a needless landing doesn't let in a backout from a planned release" {
  with_server(() => {
    plan("stable", ["128", "128.1", "129"])
    change = add_fix(1, "stable/128")
    _ = add_note("Words", [1])
    for release in ["stable/128", "stable/129"] { publish(release) }
    land(change, "stable/129")
    back_out(change, "stable/128.1")
    forget(change, "stable/129")
    expect page("128") == ["note"] and page("129") == []

    back_out(change, "stable/128")
    expect page("128") == ["note", "backed_out in 128"] and page("129") == []
  })
}

test "deleting a mistaken landing doesn't hide a known issue" {
  with_server(() => {
    plan("stable", ["128", "128.1", "129"])
    add_bug(1)
    change = add_change(1)
    _ = add_note("Words", [1])
    report(1, "stable/128")
    for release in ["stable/128", "stable/129"] { publish(release) }
    land(change, "stable/128.1")
    land(change, "stable/129")
    forget(change, "stable/129")
    expect page("128") == ["issue"] and page("129") == ["issue"]

    // 128.1 is published with its own record, so even a late one doesn't reach 129.
    publish("stable/128.1")
    for is_repeated in [false, true] {
      if is_repeated { land(change, "stable/128.1") }
      expect page("128") == ["issue"] and page("128.1") == ["note", "not_included in 129"]
      expect page("129") == ["not_included in 129", "issue"]
    }
  })
}

test "deleting a mistaken backout gives a release back what it shipped with" {
  with_server(() => {
    plan("stable", ["128", "128.1", "129"])
    change = add_fix(1, "stable/128.1")
    report(1, "stable/128")
    for release in ["stable/128", "stable/129"] { publish(release) }
    back_out(change, "stable/129")
    forget(change, "stable/128.1")
    forget(change, "stable/129")
    expect page("128") == ["issue, fixed in 129"] and page("129") == []
  })
}

test "deleting a record of the service's lets a release inherit from the planned one below" {
  with_server(() => {
    plan("stable", ["128", "128.1", "129"])
    for release in ["stable/128", "stable/129"] { publish(release) }
    change = add_fix(1, "stable/128.1")
    report(1, "stable/128")
    expect landings_of(change) == ["128.1 landed", "129 absent"] and page("129") == ["issue"]

    forget(change, "stable/129")
    expect landings_of(change) == ["128.1 landed"] and page("129") == []
  })
}

type Work = renumbered_and_back | undone_in_another | undone_in_the_same | left_in_another

// Publishes 128 and 129, does some work between them, and then publishes 128.1 with no record.
fn publish_dot_release_after(work: Work, change: Int) {
  for release in ["stable/128", "stable/129"] { publish(release) }
  match work {
    :renumbered_and_back => {
      renumber("stable/130", "128.3")
      renumber("stable/128.3", "130")
    }
    :undone_in_another | :undone_in_the_same => {
      release = if work == :undone_in_another { "stable/128.2" } else { "stable/128.1" }
      land(change, release)
      forget(change, release)
    }
    :left_in_another => land(change, "stable/128.2")
  }

  publish("stable/128.1")
}

test "work on a planned release doesn't keep a late landing from a higher one" {
  work = each(Work.all)
  with_server(() => {
    plan("stable", ["128", "128.1", "128.2", "129", "130"])
    change = add_fix(1, "stable/130")
    _ = add_note("Words", [1])
    publish_dot_release_after(work, change)
    land(change, "stable/128.1")
    publish("stable/128.1")
    expect page("128") == [] and page("128.1") == ["note"] and page("129") == []
  })
}

test "work on a planned release doesn't keep a late backout from a higher one" {
  work = each(Work.all)
  with_server(() => {
    plan("stable", ["128", "128.1", "128.2", "129", "130"])
    change = add_fix(1, "stable/130")
    land(change, "stable/128")
    _ = add_note("Words", [1])
    publish_dot_release_after(work, change)
    back_out(change, "stable/128.1")
    expect page("128") == ["note", "backed_out in 128.1"]
    expect page("128.1") == ["backed_out in 128.1", "issue"] and page("129") == ["issue"]
  })
}

// Each bug has one change and was seen in 128, where none has landed. The landings in 128.1, which
// is published, and in the planned 128.3 were made after 129 had shipped.
const old_records: Sql = """
  insert into release (channel, version, state, sort_key)
    select 'stable', version, state, key || '.000000000.000000000.000000003.000000000' from (values
      ('128', 'published', '000000128.000000000'), ('128.1', 'published', '000000128.000000001'),
      ('128.2', 'planned', '000000128.000000002'), ('128.3', 'planned', '000000128.000000003'),
      ('129', 'published', '000000129.000000000')) planned (version, state, key);
  insert into bug (id, title, is_restricted) select generate_series(1, 4), 'A bug', false;
  insert into change (bug_id, summary) select id, 'A patch' from bug order by id;
  insert into sighting select id, 1 from bug;
  insert into landing values
    (1, 5, 'absent', 1),
    (2, 4, 'landed', null), (2, 5, 'absent', 1),
    (3, 2, 'landed', null), (3, 5, 'absent', 1),
    (4, 4, 'landed', null), (4, 5, 'landed', null)
  """

test "an older build's records let late ones through, and keep unpublished ones out" {
  team.with_old_rows(:before_bases, [old_records], () => {
    expect missing_from("stable/129") == [1, 2, 3]
    forget(4, "stable/129")
    land(3, "stable/128.1")
    expect missing_from("stable/129") == [1, 2, 3, 4]

    publish("stable/128.2")
    for change in 1..=4 { land(change, "stable/128.2") }
    expect missing_from("stable/129") == []
  })
}
