import server/scenarios
import ./team {
  add_bug, add_change, add_fix, add_member, add_note, admin, back_out, cancel, corrections_in,
  database_allows, forget, ids, land, landings_of, places, plan, public_summary, public_view,
  publish, renumber, report, try_renumber, view, with_server,
}

with scenarios

fn listed(channel: Str) -> List<Text> {
  json.decode<List<Release>>(admin().get("/releases?channel={channel}").json_at("items"))
    .map(release => copy release.version)
}

test "a renumbered release keeps its id and its records, and its old number is free" {
  with_server(() => {
    plan("stable", ["128", "130", "1290"])
    change = add_fix(1, "stable/1290")
    note = add_note("Words", [1])
    add_bug(2)
    report(2, "stable/1290")
    id = view("stable/1290").int_at("release.id")

    reply = try_renumber("stable/1290", "129.0")
    expect reply.status() == 200 and reply.int_at("id") == id
    expect reply.text_at("version") == "129.0" and reply.text_at("state") == "planned"
    expect listed("stable") == ["128", "129.0", "130"]
    expect places(note) == "stable/129.0" and landings_of(change) == ["129.0 landed"]
    for release in ["stable/129.0", "stable/130"] {
      expect ids(view(release), "known_issues") == [2]
    }

    expect view("stable/1290").status() == 404

    plan("stable", ["1290"])
    expect view("stable/1290").int_at("release.id") != id
    expect ids(view("stable/1290"), "notes") == []
  })
}

// The versions whose pages have anything in that list.
fn showing(list: Str) -> List<Text> {
  listed("stable").filter(version => view("stable/{version}").int_at("{list}.size") > 0)
}

test "a draft follows the new order" {
  with_server(() => {
    plan("stable", ["129", "130"])
    land(add_fix(1, "stable/129"), "stable/130")
    _ = add_note("Words", [1])
    expect showing("notes") == ["129"]

    renumber("stable/129", "131")
    expect showing("notes") == ["130"]

    renumber("stable/131", "130.0b1")
    expect showing("notes") == ["130.0b1"]
  })
}

test "a fix lacks text where the new order completes it" {
  with_server(() => {
    plan("stable", ["129", "130"])
    _ = add_fix(1, "stable/129")
    land(add_change(1), "stable/130")
    expect showing("fixes_without_text") == ["130"]

    renumber("stable/129", "131")
    expect showing("fixes_without_text") == ["131"]
  })
}

test "a draft correction takes the new number, and is published under it" {
  with_server(() => {
    plan("stable", ["128", "129"])
    change = add_fix(1, "stable/128")
    _ = add_note("Words", [1])
    publish("stable/128")
    back_out(change, "stable/129")

    renumber("stable/129", "128.0.1")
    for release in ["stable/128", "stable/128.0.1"] {
      expect corrections_in(view(release)) == ["backed_out in 128.0.1, draft"]
    }

    publish("stable/128.0.1")
    for release in ["stable/128", "stable/128.0.1"] {
      expect corrections_in(public_view(release)) == ["backed_out in 128.0.1"]
    }
  })
}

test "a release can take its own number in any spelling, or one that another channel has" {
  with_server(() => {
    for channel in ["beta", "stable"] { plan(channel, ["129"]) }
    before = admin().get("/releases").body
    renumber("stable/129", "129")
    expect admin().get("/releases").body == before

    renumber("stable/129", "129.0")
    expect listed("stable") == ["129.0"] and listed("beta") == ["129"]

    plan("beta", ["130"])
    renumber("stable/129", "130")
    expect listed("stable") == ["130"] and listed("beta") == ["129", "130"]
  })
}

fn conflict(release: Str, version: Str) -> Text {
  reply = try_renumber(release, version)
  expect reply.status() == 409
  reply.text_at("code")
}

fn plan_each_state() {
  plan("stable", ["127", "128", "129", "130"])
  publish("stable/127")
  cancel("stable/128")
}

test "only a manager can renumber, only a planned release, and only to a free number" {
  with_server(() => {
    plan_each_state()
    before = admin().get("/releases").body
    for version in ["127", "128", "130", "131"] {
      expect conflict("stable/127", version) == "release_published"
      expect conflict("stable/128", version) == "release_canceled"
    }

    for version in ["127", "128", "130.0"] {
      expect conflict("stable/129", version) == "version_taken"
    }

    expect try_renumber("stable/129", "1..2").status() == 400
    expect try_renumber("stable/140", "141").status() == 404
    for member in [add_member(:writer), add_member(:engineer)] {
      expect member.post("/releases/stable/129/renumber", `{"version":"131"}`).status() == 403
    }

    expect admin().get("/releases").body == before
  })
}

test "no statement can renumber a published or canceled release, or change a release's channel" {
  with_server(() => {
    plan_each_state()
    for id in [1, 2] {
      expect not database_allows("update release set version = '1' where id = {id}")
      expect not database_allows("update release set sort_key = '1' where id = {id}")
    }

    expect not database_allows("update release set channel = 'beta' where id = 3")
    expect database_allows("update release set version = '1', sort_key = '1' where id = 3")
  })
}

fn public_pages() -> List<Text> {
  ["stable/128", "stable/129"].map(release => copy public_view(release).body)
}

test "a release that moves below a published one gives it neither its landings nor its backouts" {
  with_server(() => {
    plan("stable", ["128", "129", "130"])
    (shipped, unshipped) = (add_fix(1, "stable/128"), add_fix(2, "stable/130"))
    _ = add_note("Words", [1])
    report(2, "stable/128")
    for release in ["stable/128", "stable/129"] { publish(release) }
    back_out(shipped, "stable/130")
    before = public_pages()

    renumber("stable/130", "128.1")
    expect public_pages() == before
    expect landings_of(shipped) == ["128 landed", "128.1 backed_out", "129 landed"]
    expect landings_of(unshipped) == ["128.1 landed", "129 absent"]

    publish("stable/129")
    expect public_pages() == before

    // A late record in 128 still reaches 129.
    land(unshipped, "stable/128")
    expect ids(public_view("stable/129"), "known_issues") == []
  })
}

test "a published release keeps what it had from one that moves above it" {
  with_server(() => {
    plan("stable", ["128", "128.1", "128.2", "129"])
    (pulled, inherited) = (add_fix(1, "stable/128"), add_fix(2, "stable/128.1"))
    back_out(pulled, "stable/128.1")
    notes = [1, 2].map(bug => add_note("Words", [bug]))
    report(2, "stable/128")
    for release in ["stable/128", "stable/129"] { publish(release) }
    before = public_pages()

    renumber("stable/128.1", "128.3")
    expect landings_of(inherited) == ["128.3 landed"]

    renumber("stable/128.3", "130")
    expect public_pages() == before and places(notes[1]) == "stable/129"
    expect landings_of(inherited) == ["129 landed", "130 landed"]
    expect landings_of(pulled) == ["128 landed", "129 absent", "130 backed_out"]
  })
}

test "a landing that a release shipped with goes on counting from its old number" {
  (late, is_reached) = each(("128.1", false), ("128.3", true))
  with_server(() => {
    plan("stable", ["128", "128.1", "128.2", "128.3", "129"])
    change = add_fix(1, "stable/128.2")
    report(1, "stable/128")
    for release in ["stable/128", "stable/129"] { publish(release) }
    renumber("stable/128.2", "130")
    publish("stable/{late}")
    back_out(change, "stable/{late}")
    expect public_summary("stable/129").has("issue") == is_reached

    forget(change, "stable/{late}")
    expect public_summary("stable/129") == []
  })
}

test "a report counts from its release's new number, and stays older than a later note" {
  with_server(() => {
    plan("stable", ["128", "129", "130"])
    _ = add_fix(1, "stable/128")
    _ = add_note("Words", [1])
    add_bug(2)
    for bug in [1, 2] { report(bug, "stable/130") }
    for release in ["stable/128", "stable/129"] { publish(release) }
    _ = add_change(1)

    renumber("stable/130", "128.1")
    expect ids(public_view("stable/129"), "known_issues") == [2]

    renumber("stable/128.1", "130")
    expect showing("known_issues") == ["130"]
  })
}

test "whatever fails during a renumbering, the number and the service's records change together" {
  set_time_limit(5m)
  with_server(() => {
    plan("stable", ["128", "129"])
    publish("stable/128")
    change = add_fix(1, "stable/129")
    _ = simulate(() => try_renumber("stable/129", "127"))
    expect landings_of(change) is ["129 landed"] | ["127 landed", "128 absent"]
  })
}
