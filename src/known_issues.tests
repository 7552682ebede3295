import server/scenarios
import ./team {
  add_bug, add_fix, admin, back_out, ids, land, merge, plan, publish, report, view, with_server,
}

with scenarios

fn issues(version: Str) -> List<Int> { ids(view("stable/{version}"), "known_issues") }

test "a bug is a known issue from where it was seen until it's fixed, and follows a merge" {
  with_server(() => {
    plan("stable", ["127", "128", "129", "130"])
    add_bug(1)
    report(1, "stable/128")
    expect issues("127") == [] and issues("128") == [1] and issues("130") == [1]

    _ = add_fix(2, "stable/130")
    merge(1, 2)
    expect issues("128") == [2] and issues("129") == [2] and issues("130") == []

    expect admin().delete("/releases/stable/128/known-issues/2").status() == 204
    expect issues("128") == []
  })
}

test "a backout makes a known issue only if the fix had shipped" {
  with_server(() => {
    plan("stable", ["128", "129", "130"])
    change = add_fix(1, "stable/128")
    back_out(change, "stable/129")
    land(change, "stable/130")
    expect issues("129") == []

    publish("stable/128")
    expect issues("128") == [] and issues("129") == [1] and issues("130") == []
  })
}
