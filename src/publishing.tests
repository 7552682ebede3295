import tasks
import server/scenarios
import ./team {
  add_change, add_fix, add_note, admin, cancel, database_allows, ids, land, places, plan, publish,
  restrict, try_cancel, try_publish, view, with_server,
}

with scenarios

test "a published note keeps its place and its words, while its draft in another channel changes" {
  with_server(() => {
    for channel in ["beta", "stable"] { plan(channel, ["128", "129"]) }
    change = add_fix(1, "beta/129")
    land(change, "stable/129")
    note = add_note("First words", [1])
    publish("beta/129")

    for release in ["beta/128", "stable/128"] { land(change, release) }
    expect admin().patch("/notes/{note}", `{"text":"Second words"}`).status() == 200
    for release in ["beta/128", "beta/129"] { publish(release) }
    expect places(note) == "beta/129 stable/128"
    expect ids(view("beta/128"), "notes") == [] and ids(view("beta/129"), "notes") == [note]
    expect view("beta/129").text_at("notes.0.text") == "First words"
    expect view("stable/128").text_at("notes.0.text") == "Second words"
  })
}

test "neither a route nor a statement can undo a publication" {
  with_server(() => {
    plan("stable", ["128", "129"])
    for bug in [1, 2] { _ = add_fix(bug, "stable/128") }
    note = add_note("Words", [1, 2])
    publish("stable/128")
    cancel("stable/129")

    expect admin().delete("/notes/{note}").text_at("code") == "note_published"
    expect admin().patch("/notes/{note}", `{"bugs":[1]}`).text_at("code") == "note_published"
    expect try_cancel("stable/128").text_at("code") == "release_published"
    expect try_publish("stable/129").text_at("code") == "release_canceled"

    expect database_allows("update note set text = 'Other'")
    expect not database_allows("update publication set text = 'Other'")
    expect not database_allows("update publication set release_id = 2")
    expect not database_allows("delete from publication")
    expect not database_allows("delete from note_bug")
    expect not database_allows("update release set state = 'planned'")
    expect not database_allows(
      "insert into publication select note_id, channel, 2, text, needs from publication"
    )
  })
}

test "no statement can move a published note, swap its bugs or publish in a planned release" {
  with_server(() => {
    plan("stable", ["128", "129", "130"])
    for bug in [1, 2] { _ = add_fix(bug, "stable/128") }
    _ = add_note("Words", [1])
    for release in ["stable/128", "stable/129"] { publish(release) }
    _ = add_note("A draft", [1])

    expect not database_allows("update note_bug set bug_id = 2 where note_id = 1")
    expect database_allows("update note_bug set bug_id = 2 where note_id = 2")
    expect not database_allows("update release set version = '127' where id = 1")
    expect not database_allows("update release set sort_key = '0' where id = 1")

    // Release 2 is published, and release 3 is planned.
    expect not database_allows("insert into publication values (1, 'stable', 2, 'Words', array[1])")
    expect not database_allows("insert into publication values (2, 'stable', 3, 'Words', array[2])")
    expect database_allows("insert into publication values (2, 'stable', 2, 'Words', array[2])")
    expect not database_allows("insert into correction values (1, 1, 'stable', 3, 'backed_out')")
    expect database_allows("insert into correction values (1, 1, 'stable', 2, 'backed_out')")
  })
}

test "a private note is withheld, until its release is published again without the restriction" {
  with_server(() => {
    plan("stable", ["128"])
    _ = add_fix(1, "stable/128")
    note = add_note("A security fix", [1])
    restrict(1, true)
    expect try_publish("stable/128").json_at("withheld") == "[{note}]"

    restrict(1, false)
    expect view("stable/128").json_at("notes.0.is_published") == "false"
    expect try_publish("stable/128").json_at("published") == "[{note}]"
  })
}

test "a change that's added after its bug's note was published lacks text" {
  with_server(() => {
    plan("stable", ["128", "129"])
    _ = add_fix(1, "stable/128")
    note = add_note("Words", [1])
    publish("stable/128")
    expect ids(view("stable/128"), "fixes_without_text") == []

    land(add_change(1), "stable/129")
    expect places(note) == "stable/128" and ids(view("stable/129"), "fixes_without_text") == [1]
  })
}

test "a note appears once when an uplift races the publishing of two releases" {
  with_server(() => {
    plan("stable", ["128", "129"])
    change = add_fix(1, "stable/129")
    note = add_note("Words", [1])
    _ = simulate(only: [], () => {
      tasks.all(
        () => land(change, "stable/128"),
        () => publish("stable/128"),
        () => publish("stable/129"),
      )
    })

    expect ids(view("stable/128"), "notes") + ids(view("stable/129"), "notes") == [note]
  })
}

test "a higher release that shipped first gets a dot release's note once that has let it go" {
  is_canceled = each(false, true)
  with_server(() => {
    plan("stable", ["128.1", "129"])
    change = add_fix(1, "stable/128.1")
    land(change, "stable/129")
    note = add_note("Words", [1])
    outcome = try_publish("stable/129")
    expect outcome.json_at("published") == "[]" and ids(outcome, "unannounced_fixes") == [1]

    if is_canceled { cancel("stable/128.1") } else { team.forget(change, "stable/128.1") }
    expect try_publish("stable/129").json_at("published") == "[{note}]"
    if not is_canceled { land(change, "stable/128.1") }
    expect places(note) == "stable/129"
  })
}

test "a later release neither publishes a withheld note nor mentions it" {
  with_server(() => {
    plan("stable", ["128", "129"])
    _ = add_fix(1, "stable/128")
    note = add_note("A security fix", [1])
    restrict(1, true)
    publish("stable/128")
    restrict(1, false)

    outcome = try_publish("stable/129")
    for list in ["published", "withheld", "unannounced_fixes"] {
      expect outcome.json_at(list) == "[]"
    }

    expect try_publish("stable/128").json_at("published") == "[{note}]"
  })
}
