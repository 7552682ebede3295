import server/scenarios
import ./team {
  add_bug, add_change, add_fix, add_note, admin, back_out, ids, land, merge, plan, public_view,
  publish, report, view, with_server,
}

with scenarios

fn issues(version: Str) -> List<Int> { ids(view("stable/{version}"), "known_issues") }

test "a bug is a known issue from where it was seen until it's fixed, and follows a merge" {
  with_server(() => {
    plan("stable", ["127", "128", "129", "130"])
    add_bug(1)
    report(1, "stable/128")
    expect issues("127") == [] and issues("128") == [1] and issues("130") == [1]

    _ = add_fix(2, "stable/130")
    merge(1, 2)
    expect issues("128") == [2] and issues("129") == [2] and issues("130") == []

    expect admin().delete("/releases/stable/128/known-issues/2").status() == 204
    expect issues("128") == []
  })
}

test "a backout makes a known issue only if the fix had shipped" {
  with_server(() => {
    plan("stable", ["128", "129", "130"])
    change = add_fix(1, "stable/128")
    back_out(change, "stable/129")
    land(change, "stable/130")
    expect issues("129") == []

    publish("stable/128")
    expect issues("128") == [] and issues("129") == [1] and issues("130") == []
  })
}

const all_versions: List<Text> = ["127", "128", "129", "130"]

// The versions that list the bug. Each public page has to agree with the team's.
fn listed_in(bug: Int) -> List<Text> {
  for version in all_versions {
    if view("stable/{version}").text_at("release.state") == "published" {
      expect ids(public_view("stable/{version}"), "known_issues") == issues(version)
    }
  }

  all_versions.filter(version => issues(version).has(bug))
}

// Publishes 127, and then 128 with bug 1's change and its note. Returns the change.
fn ship_fix(seen_in: [Str] = []) -> Int {
  for version in all_versions { plan("stable", [version]) }
  change = add_fix(1, "stable/128")
  _ = add_note("Fixed: Print crashes", [1])
  for version in seen_in { report(1, "stable/{version}") }
  for release in ["stable/127", "stable/128"] { publish(release) }
  change
}

test "a follow-up change doesn't bring a fixed bug back, but a backout does" {
  with_server(() => {
    shipped = ship_fix(seen_in: ["127"])
    _ = add_change(1)
    expect listed_in(1) == ["127"]

    back_out(shipped, "stable/130")
    expect listed_in(1) == ["127", "130"]
  })
}

test "a duplicate's unlanded change doesn't bring a fixed bug back" {
  with_server(() => {
    _ = ship_fix()
    add_bug(2)
    report(2, "stable/127")
    _ = add_change(2)
    merge(2, 1)
    expect listed_in(1) == ["127"]
  })
}

test "a report from before the note only counts once it's recorded again" {
  with_server(() => {
    _ = ship_fix(seen_in: ["128"])
    land(add_change(1), "stable/130")
    expect listed_in(1) == []

    report(1, "stable/128")
    expect listed_in(1) == ["128", "129"]

    publish("stable/128")
    expect listed_in(1) == ["128", "129"]
  })
}
