import server/scenarios
import ./team {
  add_bug, add_change, add_fix, add_note, cancel, ids, land, merge, plan, publish, try_record, view,
  with_server,
}

with scenarios

test "a fix lacks text in its first release, until it or a duplicate has a note" {
  with_server(() => {
    plan("stable", ["128", "129"])
    for bug in [1, 2] { land(add_fix(bug, "stable/129"), "stable/128") }
    expect ids(view("stable/128"), "fixes_without_text") == [1, 2]
    expect ids(view("stable/129"), "fixes_without_text") == []

    add_bug(3)
    notes = [add_note("One", [1]), add_note("Three", [3])]
    expect ids(view("stable/128"), "fixes_without_text") == [2]

    merge(3, 2)
    expect ids(view("stable/128"), "fixes_without_text") == []
    expect ids(view("stable/128"), "notes") == notes
    expect ids(view("stable/129"), "notes") == []
  })
}

test "two fixes that each have a published note don't lack text once they're merged" {
  with_server(() => {
    plan("stable", ["128", "129", "130"])
    for (bug, release) in [(1, "stable/128"), (2, "stable/129")] {
      _ = add_fix(bug, release)
      _ = add_note("Words", [bug])
      publish(release)
    }

    merge(2, 1)
    expect ids(view("stable/129"), "fixes_without_text") == []

    land(add_change(2), "stable/130")
    expect ids(view("stable/130"), "fixes_without_text") == [1]
  })
}

test "a canceled release hands its drafts and fixes to the next, even one that's planned later" {
  with_server(() => {
    plan("stable", ["128", "129"])
    change = add_fix(1, "stable/128")
    _ = add_fix(2, "stable/128")
    note = add_note("One", [1])

    cancel("stable/128")
    expect ids(view("stable/128"), "notes") == [] and ids(view("stable/129"), "notes") == [note]
    expect ids(view("stable/129"), "fixes_without_text") == [2]
    expect try_record(change, "stable/128", "landed").text_at("code") == "release_canceled"

    plan("stable", ["128.0.1"])
    expect ids(view("stable/128.0.1"), "notes") == [note] and ids(view("stable/129"), "notes") == []
  })
}
