import server/scenarios
import ./team {
  add_bug, add_change, add_fix, add_member, admin, back_out, land, merge, places, plan, restrict,
  with_server,
}

with scenarios

test "a writer adds, edits and deletes a note" {
  with_server(() => {
    writer = add_member(:writer)
    for bug in [1, 2] { add_bug(bug) }
    body = `{"text":"Faster tabs","bugs":[1,1]}`
    expect add_member(:engineer).post("/notes", body).status() == 403
    expect writer.post("/notes", `{"text":"Tabs","bugs":[1,3]}`).text_at("code") == "unknown_bug"
    expect writer.post("/notes", `{"text":"Tabs","bugs":[]}`).status() == 400
    expect writer.post("/notes", `{"text":" ","bugs":[1]}`).status() == 400

    id = writer.post("/notes", body).int_at("id")
    expect writer.patch("/notes/{id}", `{"bugs":[2,1]}`).status() == 200
    expect writer.get("/notes").json_at("items.0.bugs") == "[1,2]"
    expect writer.get("/notes/{id}").text_at("text") == "Faster tabs"
    expect writer.delete("/notes/{id}").status() == 204
    expect writer.get("/notes").int_at("items.size") == 0
  })
}

test "a draft follows its change through an uplift and a backout, in each channel" {
  with_server(() => {
    for channel in ["beta", "stable"] { plan(channel, ["128", "129"]) }
    change = add_fix(1, "stable/129")
    note = team.add_note("Faster tabs", [1])
    expect places(note) == "stable/129"

    land(change, "beta/129")
    land(change, "stable/128")
    expect places(note) == "beta/129 stable/128"

    back_out(change, "stable/128")
    back_out(change, "beta/129")
    expect places(note) == "stable/129"
  })
}

test "a draft waits for every change of its bugs, unless one is obsolete" {
  with_server(() => {
    plan("stable", ["128", "129"])
    _ = add_fix(1, "stable/128")
    _ = add_fix(2, "stable/129")
    note = team.add_note("Faster tabs", [1, 2])
    expect places(note) == "stable/129"

    abandoned = add_change(1)
    expect places(note) == ""
    expect admin().patch("/changes/{abandoned}", `{"is_obsolete":true}`).status() == 200
    expect places(note) == "stable/129"
  })
}

test "a draft follows a merge, and takes on the other bug's restriction" {
  with_server(() => {
    plan("stable", ["128"])
    add_bug(1)
    _ = add_fix(2, "stable/128")
    restrict(2, true)
    note = team.add_note("Faster tabs", [1])
    expect places(note) == "" and admin().get("/notes/{note}").json_at("is_private") == "false"

    merge(1, 2)
    expect places(note) == "stable/128"
    expect admin().get("/notes/{note}").json_at("is_private") == "true"
  })
}

test "a draft waits for a bug that has no change yet" {
  with_server(() => {
    plan("stable", ["128", "129"])
    _ = add_fix(1, "stable/128")
    add_bug(2)
    note = team.add_note("Faster tabs", [1, 2])
    expect places(note) == ""

    land(add_change(2), "stable/129")
    expect places(note) == "stable/129"
  })
}
