// Mistaken records and work on planned releases, and what the public reads afterward.
import json
import sql
import server/scenarios
import ./team {
  add_bug, add_change, add_fix, add_note, back_out, forget, land, landings_of, plan, public_view,
  publish, renumber, report, with_server,
}

with scenarios

// A public page, as in ["note", "backed_out in 128", "issue, fixed in 129"].
fn page(version: Str) -> List<Text> {
  reply = public_view("stable/{version}")
  shown = json.parse(reply.body)
  notes: List<Text> = shown.at("notes").items().map(_ => "note")
  issues: List<Text> = shown.at("known_issues").items().map(issue => {
    if issue.at("fixed_in").opt_text() is some(fixed) { "issue, fixed in {fixed}" } else { "issue" }
  })

  notes + team.corrections_in(reply) + issues
}

fn publish_all(versions: [Str]) {
  for version in versions { publish("stable/{version}") }
}

test "deleting a needless landing doesn't let in a backout from a planned release" {
  with_server(() => {
    plan("stable", ["128", "128.1", "129"])
    change = add_fix(1, "stable/128")
    _ = add_note("Words", [1])
    publish_all(["128", "129"])
    land(change, "stable/129")
    back_out(change, "stable/128.1")
    forget(change, "stable/129")
    expect page("128") == ["note"] and page("129") == []

    back_out(change, "stable/128")
    expect page("128") == ["note", "backed_out in 128"] and page("129") == []
  })
}

test "deleting a mistaken landing doesn't hide a known issue" {
  with_server(() => {
    plan("stable", ["128", "128.1", "129"])
    add_bug(1)
    change = add_change(1)
    _ = add_note("Words", [1])
    report(1, "stable/128")
    publish_all(["128", "129"])
    land(change, "stable/128.1")
    land(change, "stable/129")
    forget(change, "stable/129")
    expect page("128") == ["issue"] and page("129") == ["issue"]

    // 128.1 is published with its own record, so even a late one doesn't reach 129.
    publish("stable/128.1")
    for is_repeated in [false, true] {
      if is_repeated { land(change, "stable/128.1") }
      expect page("128") == ["issue"] and page("128.1") == ["note", "not_included in 129"]
      expect page("129") == ["not_included in 129", "issue"]
    }
  })
}

test "deleting a mistaken backout gives a release back what it shipped with" {
  with_server(() => {
    plan("stable", ["128", "128.1", "129"])
    change = add_fix(1, "stable/128.1")
    report(1, "stable/128")
    publish_all(["128", "129"])
    back_out(change, "stable/129")
    forget(change, "stable/128.1")
    forget(change, "stable/129")
    expect page("128") == ["issue, fixed in 129"] and page("129") == []
  })
}

test "deleting a record of the service's lets a release inherit from the planned one below" {
  with_server(() => {
    plan("stable", ["128", "128.1", "129"])
    publish_all(["128", "129"])
    change = add_fix(1, "stable/128.1")
    report(1, "stable/128")
    expect landings_of(change) == ["128.1 landed", "129 absent"] and page("129") == ["issue"]

    forget(change, "stable/129")
    expect landings_of(change) == ["128.1 landed"] and page("129") == []
  })
}

type Work = renumbered_and_back | undone_in_another | undone_in_the_same | left_in_another

// Publishes 128 and 129, does some work between them, and then publishes 128.1 with no record.
fn publish_dot_release_after(work: Work, change: Int) {
  publish_all(["128", "129"])
  match work {
    :renumbered_and_back => {
      renumber("stable/130", "128.3")
      renumber("stable/128.3", "130")
    }
    :undone_in_another | :undone_in_the_same => {
      release = if work == :undone_in_another { "stable/128.2" } else { "stable/128.1" }
      land(change, release)
      forget(change, release)
    }
    :left_in_another => land(change, "stable/128.2")
  }

  publish("stable/128.1")
}

test "work on a planned release doesn't keep a late landing from a higher one" {
  work = each(Work.all)
  with_server(() => {
    plan("stable", ["128", "128.1", "128.2", "129", "130"])
    change = add_fix(1, "stable/130")
    _ = add_note("Words", [1])
    publish_dot_release_after(work, change)
    land(change, "stable/128.1")
    publish("stable/128.1")
    expect page("128") == [] and page("128.1") == ["note"] and page("129") == []
  })
}

test "work on a planned release doesn't keep a late backout from a higher one" {
  work = each(Work.all)
  with_server(() => {
    plan("stable", ["128", "128.1", "128.2", "129", "130"])
    change = add_fix(1, "stable/130")
    land(change, "stable/128")
    _ = add_note("Words", [1])
    publish_dot_release_after(work, change)
    back_out(change, "stable/128.1")
    expect page("128") == ["note", "backed_out in 128.1"]
    expect page("128.1") == ["backed_out in 128.1", "issue"] and page("129") == ["issue"]
  })
}

test "a landing that a release shipped with goes on counting from its old number" {
  (late, is_reached) = each(("128.1", false), ("128.3", true))
  with_server(() => {
    plan("stable", ["128", "128.1", "128.2", "128.3", "129"])
    change = add_fix(1, "stable/128.2")
    report(1, "stable/128")
    publish_all(["128", "129"])
    renumber("stable/128.2", "130")
    publish("stable/{late}")
    back_out(change, "stable/{late}")
    expect page("129").has("issue") == is_reached

    forget(change, "stable/{late}")
    expect page("129") == []
  })
}

test "a backout from a planned release doesn't make a published one's correction say so" {
  with_server(() => {
    plan("stable", ["128", "128.1", "129"])
    publish("stable/129")
    add_bug(1)
    change = add_change(1)
    _ = add_note("Words", [1])
    back_out(change, "stable/128.1")
    land(change, "stable/128")
    publish("stable/128")
    expect page("128") == ["note", "not_included in 129"]
  })
}

// Each bug has one change and was seen in 128, where none has landed. The landings in 128.1, which
// is published, and in the planned 128.3 were made after 129 had shipped.
const old_records: Sql = """
  insert into release (channel, version, state, sort_key)
    select 'stable', version, state, key || '.000000000.000000000.000000003.000000000' from (values
      ('128', 'published', '000000128.000000000'), ('128.1', 'published', '000000128.000000001'),
      ('128.2', 'planned', '000000128.000000002'), ('128.3', 'planned', '000000128.000000003'),
      ('129', 'published', '000000129.000000000')) planned (version, state, key);
  insert into bug (id, title, is_restricted) select generate_series(1, 4), 'A bug', false;
  insert into change (bug_id, summary) select id, 'A patch' from bug order by id;
  insert into sighting select id, 1 from bug;
  insert into landing values
    (1, 5, 'absent', 1),
    (2, 4, 'landed', null), (2, 5, 'absent', 1),
    (3, 2, 'landed', null), (3, 5, 'absent', 1),
    (4, 4, 'landed', null), (4, 5, 'landed', null)
  """

fn missing_from_129() -> List<Int> { team.ids(public_view("stable/129"), "known_issues") }

test "an older build's records let late ones through, and keep unpublished ones out" {
  team.with_old_rows(:before_bases, [old_records], () => {
    expect missing_from_129() == [1, 2, 3]
    forget(4, "stable/129")
    land(3, "stable/128.1")
    expect missing_from_129() == [1, 2, 3, 4]

    publish("stable/128.2")
    for change in 1..=4 { land(change, "stable/128.2") }
    expect missing_from_129() == []
  })
}
