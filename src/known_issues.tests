import tasks
import server/scenarios
import ./team {
  add_bug, add_change, add_fix, add_note, admin, back_out, ids, land, make_obsolete, merge, plan,
  public_view, publish, report, restrict, view, with_old_rows, with_server,
}

with scenarios

fn issues(version: Str) -> List<Int> { ids(view("stable/{version}"), "known_issues") }

test "a bug is a known issue from where it was seen until it's fixed, and follows a merge" {
  with_server(() => {
    plan("stable", ["127", "128", "129", "130"])
    add_bug(1)
    report(1, "stable/128")
    expect issues("127") == [] and issues("128") == [1] and issues("130") == [1]

    _ = add_fix(2, "stable/130")
    merge(1, 2)
    expect issues("128") == [2] and issues("129") == [2] and issues("130") == []

    expect admin().delete("/releases/stable/128/known-issues/2").status() == 204
    expect issues("128") == []
  })
}

test "a backout makes a known issue only if the fix had shipped" {
  with_server(() => {
    plan("stable", ["128", "129", "130"])
    change = add_fix(1, "stable/128")
    back_out(change, "stable/129")
    land(change, "stable/130")
    expect issues("129") == []

    publish("stable/128")
    expect issues("128") == [] and issues("129") == [1] and issues("130") == []
  })
}

const all_versions: List<Text> = ["127", "128", "129", "130"]

// The versions that list the bug. Each public page has to agree with the team's.
fn listed_in(bug: Int) -> List<Text> {
  for version in all_versions {
    if view("stable/{version}").text_at("release.state") == "published" {
      expect ids(public_view("stable/{version}"), "known_issues") == issues(version)
    }
  }

  all_versions.filter(version => issues(version).has(bug))
}

// Publishes 127, and then 128 with bug 1's change and its note. Returns the change.
fn ship_fix(seen_in: [Str] = []) -> Int {
  for version in all_versions { plan("stable", [version]) }
  change = add_fix(1, "stable/128")
  _ = add_note("Fixed: Print crashes", [1])
  for version in seen_in { report(1, "stable/{version}") }
  for release in ["stable/127", "stable/128"] { publish(release) }
  change
}

test "a follow-up change doesn't bring a fixed bug back, but a backout does" {
  with_server(() => {
    shipped = ship_fix(seen_in: ["127"])
    _ = add_change(1)
    expect listed_in(1) == ["127"]

    back_out(shipped, "stable/130")
    expect listed_in(1) == ["127", "130"]
  })
}

test "a duplicate's unlanded change doesn't bring a fixed bug back" {
  with_server(() => {
    _ = ship_fix()
    add_bug(2)
    report(2, "stable/127")
    _ = add_change(2)
    merge(2, 1)
    expect listed_in(1) == ["127"]
  })
}

test "a report from before the note only counts once it's recorded again" {
  with_server(() => {
    _ = ship_fix(seen_in: ["128"])
    land(add_change(1), "stable/130")
    expect listed_in(1) == []

    report(1, "stable/128")
    expect listed_in(1) == ["128", "129"]

    publish("stable/128")
    expect listed_in(1) == ["128", "129"]
  })
}

test "a report has to be newer than each note that stands, and name its version or a higher one" {
  with_server(() => {
    _ = ship_fix()
    follow_up = add_change(1)
    report(1, "stable/127")
    expect listed_in(1) == ["127"]

    for release in ["stable/128", "stable/129"] { report(1, release) }
    land(follow_up, "stable/129")
    _ = add_note("Fixed again", [1])
    publish("stable/129")
    _ = add_change(1)
    report(1, "stable/128")
    expect listed_in(1) == ["127", "128"]

    report(1, "stable/129")
    expect listed_in(1) == all_versions
  })
}

test "a late note answers the reports before it, but not as a draft or in another channel" {
  with_server(() => {
    _ = ship_fix()
    change = add_fix(2, "stable/128")
    _ = add_note("Late", [2])
    plan("beta", ["127"])
    land(change, "beta/127")
    publish("beta/127")
    report(2, "stable/128")
    follow_up = add_change(2)
    expect listed_in(2) == ["128", "129", "130"]

    land(follow_up, "stable/128")
    publish("stable/128")
    _ = add_change(2)
    expect listed_in(2) == []
  })
}

test "a note stands for each bug by that bug's own changes, even once it's private" {
  with_server(() => {
    plan("stable", ["128", "129"])
    changes = [1, 2, 3].map(bug => add_fix(bug, "stable/128"))
    for bug in 1..=3 { report(bug, "stable/128") }
    note = add_note("Words", [1, 2])
    publish("stable/128")
    expect admin().patch("/notes/{note}", `{"bugs":[1,2,3]}`).status() == 200
    for bug in 1..=3 { _ = add_change(bug) }
    back_out(changes[1], "stable/129")
    restrict(2, true)

    expect issues("128") == [3] and issues("129") == [2, 3]
    page = public_view("stable/128")
    expect ids(page, "notes") == [] and ids(page, "known_issues") == [3]
  })
}

test "a report that races the publishing is newer than the note only if that was out" {
  set_time_limit(5m)
  delay = each(0s, 5s)
  with_server(() => {
    plan("stable", ["128", "129"])
    for bug in [1, 2] {
      _ = add_fix(bug, "stable/{127 + bug}")
      _ = add_note("Words", [bug])
    }

    _ = simulate(only: [], () => {
      (_, _, (was_out, is_out)) = tasks.all(
        () => publish("stable/128"),
        () => publish("stable/129"),
        () => {
          scenarios.wait(delay)
          before = public_view("stable/128").status()
          report(1, "stable/128")
          (before == 200, public_view("stable/128").status() == 200)
        },
      )

      _ = add_change(1)
      if was_out { expect issues("128") == [1] }
      if not is_out { expect issues("128") == [] }
    })
  })
}

const rows_without_serials: Sql = """
  insert into release (channel, version, state, sort_key) values
    ('stable', '128', 'published', '000000128.000000000.000000000.000000000.000000003.000000000');
  insert into bug (id, title, is_restricted) values (1, 'Print crashes', false);
  insert into change (bug_id, summary) values (1, 'A patch'), (1, 'A follow-up');
  insert into landing values (1, 1, 'landed');
  insert into note (text) values ('Words');
  insert into note_bug values (1, 1);
  insert into publication values (1, 'stable', 1, 'Words', array[1]);
  insert into sighting values (1, 1)
  """

test "a report that an older build stored is older than every note, until it's recorded again" {
  with_old_rows(:before_serials, [rows_without_serials], () => {
    expect issues("128") == []
    report(1, "stable/128")
    expect issues("128") == [1]
  })
}

// Publishes 129 without the fix that shipped in 128, and makes that change obsolete.
fn withdraw_fix() {
  shipped = ship_fix()
  back_out(shipped, "stable/129")
  publish("stable/129")
  make_obsolete(shipped)
}

test "a release that lost a fix lists the bug when its replacement lands higher, and after that" {
  with_server(() => {
    withdraw_fix()
    land(add_change(1), "stable/130")
    expect listed_in(1) == ["129"]

    _ = add_note("Fixed again", [1])
    publish("stable/130")
    _ = add_change(1)
    expect listed_in(1) == ["129"]
  })
}

test "a bug that was given up is a known issue only by a report" {
  with_server(() => {
    withdraw_fix()
    expect listed_in(1) == []

    report(1, "stable/129")
    expect listed_in(1) == ["129", "130"]
  })
}

test "where a note stands, a lost follow-up only counts until it's made obsolete" {
  with_server(() => {
    _ = ship_fix()
    follow_up = add_change(1)
    land(follow_up, "stable/128")
    back_out(follow_up, "stable/129")
    expect listed_in(1) == ["129", "130"]

    make_obsolete(follow_up)
    land(add_change(1), "stable/130")
    expect listed_in(1) == []
  })
}

test "a note for two bugs stops standing if they're merged, and the release lacks one's change" {
  with_server(() => {
    plan("stable", ["128"])
    changes = [1, 2].map(bug => add_fix(bug, "stable/128"))
    report(1, "stable/128")
    _ = add_note("Words", [1, 2])
    publish("stable/128")
    back_out(changes[1], "stable/128")
    expect issues("128") == []

    merge(2, 1)
    expect issues("128") == [1] and public_view("stable/128").int_at("corrections.size") == 1
  })
}

// What the version's only known issue says. A public page has to agree with the team's.
fn fixed_in(version: Str) -> Text? {
  page = view("stable/{version}")
  expect page.int_at("known_issues.size") == 1
  if page.text_at("release.state") == "published" {
    expect fixed_in_of(public_view("stable/{version}")) == fixed_in_of(page)
  }

  fixed_in_of(page)
}

fn fixed_in_of(page: scenarios.Reply) -> Text? {
  if page.contains("fixed_in") { page.text_at("known_issues.0.fixed_in") } else { none }
}

test "a known issue is fixed in the lowest published version that no published one above undoes" {
  with_server(() => {
    plan("stable", ["127", "128", "129", "130"])
    change = add_fix(1, "stable/128")
    report(1, "stable/127")
    publish("stable/127")
    expect fixed_in("127") is none

    publish("stable/128")
    expect fixed_in("127") == "128"

    back_out(change, "stable/129")
    expect fixed_in("127") == "128"

    publish("stable/129")
    expect fixed_in("127") is none and fixed_in("129") is none

    land(change, "stable/130")
    publish("stable/130")
    expect fixed_in("127") == "130" and fixed_in("129") == "130"
  })
}

test "a note that stands keeps a bug fixed in its version, until the bug is reported there" {
  with_server(() => {
    _ = ship_fix(seen_in: ["127"])
    expect fixed_in("127") == "128"

    _ = add_change(1)
    expect fixed_in("127") == "128"

    report(1, "stable/128")
    expect fixed_in("127") is none and fixed_in("128") is none
  })
}

test "a release with the whole fix stays clear after a report, until another change is needed" {
  with_server(() => {
    _ = ship_fix(seen_in: ["127"])
    report(1, "stable/128")
    expect listed_in(1) == ["127"] and fixed_in("127") == "128"

    _ = add_change(1)
    expect listed_in(1) == all_versions and fixed_in("127") is none
  })
}

test "a release isn't clear of a bug only because it doesn't list it" {
  with_server(() => {
    plan("stable", ["127", "128", "129"])
    change = add_fix(1, "stable/127")
    back_out(change, "stable/128")
    land(change, "stable/129")
    for release in ["stable/127", "stable/129"] { publish(release) }
    expect fixed_in("128") == "129"

    _ = add_change(1)
    expect issues("129") == [] and fixed_in("128") is none
  })
}

test "a warning can name a higher version with the same change, until the bug is reported there" {
  with_server(() => {
    plan("stable", ["128.1", "129"])
    change = add_fix(1, "stable/129")
    _ = add_note("Words", [1])
    publish("stable/129")
    land(change, "stable/128.1")
    publish("stable/128.1")
    _ = add_change(1)
    report(1, "stable/128.1")
    expect fixed_in("128.1") == "129"

    report(1, "stable/129")
    expect fixed_in("128.1") is none and issues("129") == [1]
  })
}

test "a late note cancels a warning unless the change came first, and a new report mends that" {
  is_change_first = each(false, true)
  with_server(() => {
    plan("stable", ["128"])
    _ = add_fix(1, "stable/128")
    publish("stable/128")
    _ = add_note("Late", [1])
    if is_change_first { _ = add_change(1) }
    report(1, "stable/128")
    publish("stable/128")
    if not is_change_first { _ = add_change(1) }
    expect issues("128").has(1) == is_change_first

    report(1, "stable/128")
    expect issues("128") == [1]
  })
}
