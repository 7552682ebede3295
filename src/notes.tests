import tasks
import server/scenarios { Reply, TestClient }
import server/test_db
import ./team {
  add_bug, add_change, add_fix, add_member, admin, back_out, ids, land, merge, places, plan,
  public_view, publish, restrict, with_old_rows, with_server,
}

with scenarios

test "a writer adds, edits and deletes a note" {
  with_server(() => {
    writer = add_member(:writer)
    for bug in [1, 2] { add_bug(bug) }
    body = `{"text":"Faster tabs","bugs":[1,1]}`
    expect add_member(:engineer).post("/notes", body).status() == 403
    expect writer.post("/notes", `{"text":"Tabs","bugs":[1,3]}`).text_at("code") == "unknown_bug"
    expect writer.post("/notes", `{"text":"Tabs","bugs":[]}`).status() == 400
    expect writer.post("/notes", `{"text":" ","bugs":[1]}`).status() == 400

    id = writer.post("/notes", body).int_at("id")
    expect writer.patch("/notes/{id}", `{"bugs":[2,1]}`).status() == 200
    expect writer.get("/notes").json_at("items.0.bugs") == "[1,2]"
    expect writer.get("/notes/{id}").text_at("text") == "Faster tabs"
    expect writer.delete("/notes/{id}").status() == 204
    expect writer.get("/notes").int_at("items.size") == 0
  })
}

test "a note that's sent twice with one idempotency key is added once" {
  with_server(() => {
    plan("stable", ["128"])
    _ = add_fix(1, "stable/128")
    client = admin().with_header("idempotency-key", "the-first-note")
    body = `{"text":"Faster tabs","bugs":[1]}`
    (first, repeat) = (client.post("/notes", body), client.post("/notes", body))
    expect first.status() == 201 and repeat.status() == 201 and repeat.body == first.body
    expect ids(team.view("stable/128"), "notes") == [first.int_at("id")]
  })
}

test "a draft follows its change through an uplift and a backout, in each channel" {
  with_server(() => {
    for channel in ["beta", "stable"] { plan(channel, ["128", "129"]) }
    change = add_fix(1, "stable/129")
    note = team.add_note("Faster tabs", [1])
    expect places(note) == "stable/129"

    land(change, "beta/129")
    land(change, "stable/128")
    expect places(note) == "beta/129 stable/128"

    back_out(change, "stable/128")
    back_out(change, "beta/129")
    expect places(note) == "stable/129"
  })
}

test "a draft waits for every change of its bugs, unless one is obsolete" {
  with_server(() => {
    plan("stable", ["128", "129"])
    _ = add_fix(1, "stable/128")
    _ = add_fix(2, "stable/129")
    note = team.add_note("Faster tabs", [1, 2])
    expect places(note) == "stable/129"

    abandoned = add_change(1)
    expect places(note) == ""
    team.make_obsolete(abandoned)
    expect places(note) == "stable/129"
  })
}

test "a draft follows a merge, and takes on the other bug's restriction" {
  with_server(() => {
    plan("stable", ["128"])
    add_bug(1)
    _ = add_fix(2, "stable/128")
    restrict(2, true)
    note = team.add_note("Faster tabs", [1])
    expect places(note) == "" and admin().get("/notes/{note}").json_at("is_private") == "false"

    merge(1, 2)
    expect places(note) == "stable/128"
    expect admin().get("/notes/{note}").json_at("is_private") == "true"
  })
}

test "a draft waits for a bug that has no change yet" {
  with_server(() => {
    plan("stable", ["128", "129"])
    _ = add_fix(1, "stable/128")
    add_bug(2)
    note = team.add_note("Faster tabs", [1, 2])
    expect places(note) == ""

    land(add_change(2), "stable/129")
    expect places(note) == "stable/129"
  })
}

fn set_bugs(client: TestClient, bugs: List<Int>) -> Reply {
  client.patch("/notes/1", json.object().put("bugs", bugs).finish())
}

test "only a manager changes a published note's bugs, and can take back one that was added" {
  with_server(() => {
    (writer, manager) = (add_member(:writer), add_member(:manager))
    plan("stable", ["128"])
    _ = add_fix(1, "stable/128")
    add_bug(2, is_restricted: true)
    add_bug(3)
    _ = team.add_note("Words", [1])
    publish("stable/128")

    for bugs in ["[1,2]", "[3]", "[1,99]"] {
      expect writer.patch("/notes/1", `{"text":"Lost","bugs":` + bugs + `}`).status() == 403
    }

    expect writer.get("/notes/1").text_at("text") == "Words"
    expect writer.patch("/notes/1", `{"text":"New words","bugs":[1,1]}`).status() == 200

    expect set_bugs(manager, [1, 2]).status() == 200
    expect ids(public_view("stable/128"), "notes") == []
    expect set_bugs(writer, [2, 1]).status() == 200 and set_bugs(writer, [1]).status() == 403

    publish("stable/128")
    expect set_bugs(manager, [1]).status() == 200
    expect public_view("stable/128").text_at("notes.0.text") == "Words"

    refusal = set_bugs(manager, [3])
    expect refusal.status() == 409 and refusal.text_at("code") == "note_published"
  })
}

test "a bug that was added stays on a note once another channel has published it" {
  with_server(() => {
    for channel in ["beta", "stable"] { plan(channel, ["128"]) }
    change = add_fix(1, "beta/128")
    _ = team.add_note("Words", [1])
    publish("beta/128")

    _ = add_fix(2, "stable/128")
    expect set_bugs(admin(), [1, 2]).status() == 200
    land(change, "stable/128")
    publish("stable/128")
    expect set_bugs(admin(), [1]).text_at("code") == "note_published"
    expect not team.database_allows("delete from note_bug where bug_id = 2")

    add_bug(3)
    expect set_bugs(admin(), [1, 2, 3]).status() == 200
    expect set_bugs(admin(), [1, 2]).status() == 200
  })
}

test "a bug that's taken off while another channel publishes the note is either in both or in neither" {
  with_server(() => {
    for channel in ["beta", "stable"] { plan(channel, ["128"]) }
    land(add_fix(1, "beta/128"), "stable/128")
    _ = add_fix(2, "stable/128")
    _ = team.add_note("Words", [1])
    publish("beta/128")
    expect set_bugs(admin(), [1, 2]).status() == 200

    (taken_off, published) = simulate(only: [], () => {
      tasks.all(() => set_bugs(admin(), [1]), () => team.try_publish("stable/128"))
    })

    expect published.json_at("published") == "[1]"
    outcome = (
      taken_off.status(),
      public_view("beta/128").json_at("notes.0.bugs"),
      test_db.rows(
        "select needs from publication where channel = 'stable' and 2 = any(needs)"
      ).size,
    )

    expect outcome is (200, "[1]", 0) | (409, "[1,2]", 1)
  })
}

// Bug 2 was added to the note after it was published.
const old_note: Sql = """
  insert into release (channel, version, sort_key, state) values ('stable', '128', '128', 'published');
  insert into bug (id, title, is_restricted) select n, 'A bug', false from generate_series(1, 3) n;
  insert into change (bug_id, summary) values (1, 'A patch');
  insert into note (text) values ('Words');
  insert into note_bug values (1, 1), (1, 2);
  insert into publication values (1, 'stable', 1, 'Words', array[1])
  """

test "a note that an older build published keeps all the bugs that it named" {
  with_old_rows(:before_wordings, [old_note], () => {
    expect set_bugs(admin(), [1, 2, 3]).status() == 200
    expect set_bugs(admin(), [1, 3]).text_at("code") == "note_published"
    expect set_bugs(admin(), [1, 2]).status() == 200
  })
}
