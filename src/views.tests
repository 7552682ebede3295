import server/scenarios
import ./team {
  add_bug, add_change, add_fix, add_note, cancel, ids, land, merge, places, plan, public_view,
  publish, try_publish, try_record, view, with_server,
}

with scenarios

test "a fix lacks text in its first release, until it or a duplicate has a note" {
  with_server(() => {
    plan("stable", ["128", "129"])
    for bug in [1, 2] { land(add_fix(bug, "stable/129"), "stable/128") }
    expect ids(view("stable/128"), "fixes_without_text") == [1, 2]
    expect ids(view("stable/129"), "fixes_without_text") == []

    add_bug(3)
    notes = [add_note("One", [1]), add_note("Three", [3])]
    expect ids(view("stable/128"), "fixes_without_text") == [2]

    merge(3, 2)
    expect ids(view("stable/128"), "fixes_without_text") == []
    expect ids(view("stable/128"), "notes") == notes
    expect ids(view("stable/129"), "notes") == []
  })
}

test "two fixes that each have a published note don't lack text once they're merged" {
  with_server(() => {
    plan("stable", ["128", "129", "130"])
    for (bug, release) in [(1, "stable/128"), (2, "stable/129")] {
      _ = add_fix(bug, release)
      _ = add_note("Words", [bug])
      publish(release)
    }

    merge(2, 1)
    expect ids(view("stable/129"), "fixes_without_text") == []

    land(add_change(2), "stable/130")
    expect ids(view("stable/130"), "fixes_without_text") == [1]
  })
}

test "a canceled release hands its drafts and fixes to the next, even one that's planned later" {
  with_server(() => {
    plan("stable", ["128", "129"])
    change = add_fix(1, "stable/128")
    _ = add_fix(2, "stable/128")
    note = add_note("One", [1])

    cancel("stable/128")
    expect ids(view("stable/128"), "notes") == [] and ids(view("stable/129"), "notes") == [note]
    expect ids(view("stable/129"), "fixes_without_text") == [2]
    expect try_record(change, "stable/128", "landed").text_at("code") == "release_canceled"

    plan("stable", ["128.0.1"])
    expect ids(view("stable/128.0.1"), "notes") == [note] and ids(view("stable/129"), "notes") == []
  })
}

fn unannounced(version: Str) -> List<Int> { ids(view("stable/{version}"), "unannounced_fixes") }

fn without_text(version: Str) -> List<Int> { ids(view("stable/{version}"), "fixes_without_text") }

test "a fix is unannounced while its draft waits for another bug" {
  with_server(() => {
    plan("stable", ["128", "129"])
    _ = add_fix(1, "stable/128")
    _ = add_fix(2, "stable/129")
    note = add_note("Words", [1, 2])
    expect ids(view("stable/128"), "notes") == [] and without_text("128") == []
    expect unannounced("128") == [1]

    listed = try_publish("stable/128").json_at("unannounced_fixes")
    expect listed == `[{"id":1,"title":"Bug 1","is_private":false}]`
    expect not public_view("stable/128").contains("unannounced_fixes")
    expect ids(view("stable/129"), "notes") == [note]
    expect without_text("129") == [] and unannounced("129") == []
  })
}

test "a fix is unannounced in the first release to ship it, while a lower planned one has it" {
  with_server(() => {
    versions = ["128.0.1", "129", "130"]
    plan("stable", versions)
    for bug in [1, 2] { _ = add_fix(bug, "stable/128.0.1") }
    _ = add_note("Words", [1])
    expect versions.map(unannounced) == [[], [], []]

    expect ids(try_publish("stable/129"), "unannounced_fixes") == [1, 2]
    expect versions.map(unannounced) == [[], [1, 2], []]

    publish("stable/128.0.1")
    expect versions.map(unannounced) == [[], [], []]
    expect versions.map(without_text) == [[2], [], []]
  })
}

test "a fix that's copied to a version below its published note is unannounced there" {
  with_server(() => {
    plan("stable", ["128", "129"])
    publish("stable/128")
    change = add_fix(1, "stable/129")
    note = add_note("Words", [1])
    publish("stable/129")

    plan("stable", ["128.0.1"])
    land(change, "stable/128.0.1")
    expect places(note) == "stable/129"
    expect ["128", "128.0.1", "129"].map(unannounced) == [[], [1], []]
  })
}
