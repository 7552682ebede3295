import tasks
import server/scenarios
import ./team {
  add_bug, add_change, add_fix, add_note, admin, back_out, cancel, corrections_in, database_allows,
  forget, ids, land, landings_of, make_obsolete, plan, public_view, publish, translate, try_record,
  view, with_server,
}

with scenarios

// Publishes note 1 in the first of three releases, and returns its change.
fn publish_a_note() -> Int {
  plan("stable", ["128", "129", "130"])
  change = add_fix(1, "stable/128")
  _ = add_note("Words", [1])
  publish("stable/128")
  change
}

fn shown(version: Str) -> List<Text> { corrections_in(view("stable/{version}")) }

fn shown_in_public(version: Str) -> List<Text> { corrections_in(public_view("stable/{version}")) }

test "a backout from a published release adds a correction at once, and only once" {
  with_server(() => {
    change = publish_a_note()
    for _ in 0..2 { back_out(change, "stable/128") }
    expect shown("128") == ["backed_out in 128"] and ids(view("stable/128"), "notes") == [1]

    land(change, "stable/128")
    expect shown("128") == ["backed_out in 128", "restored in 128"]
    expect not database_allows("delete from correction")
    expect not database_allows("update correction set kind = 'restored'")
  })
}

test "a correction follows a backout until its release is published" {
  with_server(() => {
    change = publish_a_note()
    back_out(change, "stable/129")
    expect shown("128") == ["backed_out in 129, draft"] and shown("129") == shown("128")

    land(change, "stable/129")
    expect shown("128") == []

    back_out(change, "stable/129")
    cancel("stable/129")
    publish("stable/130")
    expect shown("128") == ["backed_out in 130"] and shown("130") == shown("128")
    expect shown("129") == []
  })
}

test "a fix that's moved after publishing is corrected, and its note isn't repeated" {
  with_server(() => {
    change = publish_a_note()
    forget(change, "stable/128")
    land(change, "stable/130")
    publish("stable/130")
    expect shown("128") == ["not_included in 128", "restored in 130"]
    expect ids(view("stable/130"), "notes") == []
  })
}

test "a release that never had a fix isn't said to have backed it out, and a correction keeps its kind" {
  with_server(() => {
    plan("stable", ["128", "128.1", "129", "130", "131"])
    for release in ["stable/128", "stable/129"] { publish(release) }
    change = add_fix(1, "stable/130")
    note = add_note("Words", [1])
    land(change, "stable/128.1")
    back_out(change, "stable/131")
    for version in ["128.1", "130", "131"] { publish("stable/{version}") }

    expected: List<Text> = ["not_included in 129", "restored in 130", "backed_out in 131"]
    expect ids(public_view("stable/128.1"), "notes") == [note]
    expect shown_in_public("128.1") == expected and shown_in_public("129") == expected[..1]

    back_out(change, "stable/129")
    expect shown_in_public("128.1") == expected and shown("128.1") == expected
  })
}

test "a late backout reaches a note in a higher version, even through a record of the service's" {
  has_dot_work = each(false, true)
  with_server(() => {
    plan("stable", ["128", "128.1", "129"])
    change = add_fix(1, "stable/128")
    land(add_change(1), "stable/129")
    _ = add_note("Words", [1])
    for release in ["stable/128", "stable/129"] { publish(release) }
    if has_dot_work { land(change, "stable/128.1") }

    back_out(change, "stable/128")
    expect shown("129") == ["backed_out in 129"] and shown_in_public("129") == shown("129")
    if has_dot_work {
      expect admin().get("/changes/{change}/landings").text_at("2.state") == "absent"
    }
  })
}

fn quoted(reply: scenarios.Reply) -> Text {
  team.words(json.parse(reply.json_at("corrections.0")).root(), prefix: "note_")
}

test "a correction quotes its note as it was published in that channel, in the reader's language" {
  with_server(() => {
    for channel in ["beta", "stable"] { plan(channel, ["128", "129"]) }
    change = add_fix(1, "stable/128")
    note = add_note("Tabs open faster.", [1])
    translate(note, "de", "Tabs öffnen schneller.")
    publish("stable/128")

    expect admin().patch("/notes/{note}", `{"text":"New"}`).status() == 200
    translate(note, "de", "Neu")
    translate(note, "fr", "Nouveau")
    land(change, "beta/128")
    publish("beta/128")

    back_out(change, "stable/129")
    expect quoted(view("stable/129")) == "Tabs open faster."
    expect quoted(view("stable/129?locale=de-AT")) == "Tabs öffnen schneller. (de)"

    publish("stable/129")
    for release in ["stable/128", "stable/129"] {
      expect quoted(public_view(release)) == "Tabs open faster."
      expect not public_view(release).contains("note_locale")
      expect quoted(public_view("{release}?locale=de")) == "Tabs öffnen schneller. (de)"
      expect quoted(public_view("{release}?locale=fr")) == "Tabs open faster."
    }
  })
}

test "one backout among a note's missing changes is enough, even if the change was replaced" {
  with_server(() => {
    plan("stable", ["128", "129"])
    (first, second) = (add_fix(1, "stable/128"), add_fix(2, "stable/128"))
    _ = add_note("Words", [1, 2])
    publish("stable/128")
    expect try_record(first, "stable/129", "absent").status() == 204
    expect shown("128") == ["not_included in 129, draft"]

    back_out(second, "stable/129")
    make_obsolete(second)
    land(add_change(2), "stable/129")
    publish("stable/129")
    expect shown("128") == ["backed_out in 129"]
  })
}

test "a backout from a dot release says nothing false of a higher version that has shipped" {
  with_server(() => {
    change = publish_a_note()
    publish("stable/129")
    plan("stable", ["128.1"])
    back_out(change, "stable/128.1")
    publish("stable/128.1")
    expect shown("128") == ["backed_out in 128.1", "restored in 129"]
  })
}

test "a planned dot release holds a draft correction, which a higher one gets if it ships first" {
  with_server(() => {
    change = publish_a_note()
    plan("stable", ["128.1"])
    back_out(change, "stable/128.1")
    expect shown("128") == ["backed_out in 128.1, draft"] and shown("128.1") == shown("128")
    expect shown("129") == []

    publish("stable/129")
    for version in ["128", "129"] { expect shown_in_public(version) == ["backed_out in 129"] }
    expect ids(public_view("stable/129"), "known_issues") == [1]
  })
}

test "a higher release that's recorded as having the fix doesn't get a dot release's correction" {
  with_server(() => {
    change = publish_a_note()
    plan("stable", ["128.1"])
    back_out(change, "stable/128.1")
    land(change, "stable/129")
    publish("stable/129")
    expect shown_in_public("128") == [] and team.public_summary("stable/129") == []
  })
}

test "a release that shipped with a backout which is then deleted just doesn't include the fix" {
  with_server(() => {
    plan("stable", ["128", "128.1", "129"])
    change = add_fix(1, "stable/128")
    _ = add_note("Words", [1])
    back_out(change, "stable/128.1")
    publish("stable/129")
    expect shown("128") == ["backed_out in 129, draft"]

    forget(change, "stable/128.1")
    publish("stable/128")
    expect shown_in_public("128") == ["not_included in 129"]
    expect landings_of(change) == ["128 landed", "129 absent"]
  })
}

test "deleting a backout doesn't bring back the landing that it replaced" {
  with_server(() => {
    change = publish_a_note()
    back_out(change, "stable/128")
    forget(change, "stable/128")
    page = public_view("stable/128")
    expect landings_of(change) == [] and shown_in_public("128") == ["backed_out in 128"]
    expect ids(page, "notes") == [1] and ids(page, "known_issues") == []

    land(change, "stable/128")
    expect shown_in_public("128") == ["backed_out in 128", "restored in 128"]
  })
}

test "a backout from a planned release doesn't make a published one's correction say so" {
  with_server(() => {
    plan("stable", ["128", "128.1", "129"])
    publish("stable/129")
    add_bug(1)
    change = add_change(1)
    _ = add_note("Words", [1])
    back_out(change, "stable/128.1")
    land(change, "stable/128")
    publish("stable/128")
    expect team.public_summary("stable/128") == ["note", "not_included in 129"]
  })
}

// Publishes 128 and 129, and plans a dot release between them.
fn plan_dot_release() {
  plan("stable", ["128", "128.1", "129"])
  for release in ["stable/128", "stable/129"] { publish(release) }
}

test "a landing that's recorded in the wrong release, and moved, makes no correction" {
  is_removed_first = each(true, false)
  with_server(() => {
    plan_dot_release()
    change = add_fix(1, "stable/128.1")
    if not is_removed_first { land(change, "stable/128") }
    forget(change, "stable/128.1")
    if is_removed_first { land(change, "stable/128") }

    _ = add_note("Words", [1])
    publish("stable/128")
    expect shown("128") == [] and ids(view("stable/129"), "known_issues") == []
  })
}

test "a backout that's recorded in the wrong release, and moved, restores nothing" {
  with_server(() => {
    plan_dot_release()
    change = add_fix(1, "stable/128")
    _ = add_note("Words", [1])
    publish("stable/128")
    back_out(change, "stable/128.1")
    forget(change, "stable/128.1")
    back_out(change, "stable/128")
    expect shown("128") == ["backed_out in 128"]
  })
}

test "a backout that races the publishing either stops the note or corrects it" {
  with_server(() => {
    plan("stable", ["128"])
    change = add_fix(1, "stable/128")
    _ = add_note("Words", [1])
    _ = simulate(
      only: [],
      () => tasks.all(() => back_out(change, "stable/128"), () => publish("stable/128")),
    )
    expected: List<Text> = if ids(view("stable/128"), "notes") == [] {
      []
    } else {
      ["backed_out in 128"]
    }

    expect shown("128") == expected
  })
}

test "whatever fails while a release is published, a retry leaves one note and one correction" {
  set_time_limit(5m)
  with_server(() => {
    back_out(publish_a_note(), "stable/129")
    _ = add_fix(2, "stable/129")
    note = add_note("More words", [2])
    _ = simulate(() => team.try_publish("stable/129"))
    publish("stable/129")
    expect shown("129") == ["backed_out in 129"] and ids(view("stable/129"), "notes") == [note]
  })
}

// The record in 129 follows 128, where the change was backed out.
const old_correction: Sql = """
  insert into release (channel, version, state, sort_key) values
    ('stable', '128', 'published', '000000128.000000000.000000000.000000000.000000003.000000000'),
    ('stable', '129', 'published', '000000129.000000000.000000000.000000000.000000003.000000000');
  insert into bug (id, title, is_restricted) values (1, 'A bug', false);
  insert into change (bug_id, summary) values (1, 'A patch');
  insert into landing values (1, 1, 'backed_out', null), (1, 2, 'absent', 1);
  insert into note (text) values ('Later words');
  insert into note_bug values (1, 1);
  insert into publication values (1, 'stable', 2, 'Words', array[1]);
  insert into correction (note_id, channel, release_id, kind) values (1, 'stable', 2, 'not_included')
  """

test "a correction that an older build stored quotes its note, and keeps its kind" {
  team.with_old_rows(:before_advice, [old_correction], () => {
    publish("stable/129")
    expect shown("129") == ["not_included in 129"] and quoted(public_view("stable/129")) == "Words"
  })
}

// A noted fix is in the planned 129, and nobody has recorded it in the published 130.
fn plan_below_a_published_release() -> Int {
  plan("stable", ["130", "1290"])
  change = add_fix(1, "stable/1290")
  _ = add_note("Words", [1])
  publish("stable/130")
  team.renumber("stable/1290", "129")
  change
}

test "the team sees the correction that publishing a draft would add, in time to prevent it" {
  with_server(() => {
    change = plan_below_a_published_release()
    expect view("stable/129").json_at("corrections")
      == `[{"note_id":1,"note_text":"Words","note_version":"129","version":"130",`
        + `"kind":"not_included","is_private":false,"is_published":false}]`
    expect shown("130") == [] and shown_in_public("130") == []

    team.restrict(1, true)
    expect shown("129") == []

    team.restrict(1, false)
    land(change, "stable/130")
    expect shown("129") == []

    publish("stable/129")
    expect shown_in_public("129") == [] and shown_in_public("130") == []
  })
}

test "a draft's corrections quote it, leave out planned releases, and don't stop the publishing" {
  is_late_note = each(false, true)
  with_server(() => {
    change = plan_below_a_published_release()
    if is_late_note {
      team.restrict(1, true)
      publish("stable/129")
      team.restrict(1, false)
    }

    plan("stable", ["131", "132"])
    land(change, "stable/131")
    publish("stable/131")
    back_out(change, "stable/132")
    translate(1, "de", "Worte")
    expect shown("129") == ["not_included in 130, draft", "restored in 131, draft"]
    expect quoted(view("stable/129?locale=de-AT")) == "Worte (de)"
    if is_late_note { expect shown_in_public("129") == [] }

    publish("stable/129")
    expect shown_in_public("129") == ["not_included in 130", "restored in 131"]
  })
}
