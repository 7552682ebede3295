import server/scenarios { anonymous }
import ./team {
  add_bug, add_fix, add_note, admin, back_out, cancel, ids, merge, plan, public_view, publish,
  report, restrict, translate, view, with_server,
}

with scenarios

fn is_blank(reply: scenarios.Reply) -> Bool {
  reply.body.ends_with(`"state":"published"},"notes":[],"corrections":[],"known_issues":[]}`)
}

test "the public sees only published releases, and no drafts in them" {
  with_server(() => {
    plan("stable", ["128", "129", "130"])
    cancel("stable/130")
    publish("stable/128")
    expect ids(anonymous().get("/public/releases"), "items") == [1]
    for version in ["129", "130", "131"] {
      reply = public_view("stable/{version}")
      expect reply.status() == 404 and reply.body == public_view("unknown/1").body
    }

    change = add_fix(1, "stable/128")
    note = add_note("Words", [1])
    expect is_blank(public_view("stable/128"))

    publish("stable/128")
    back_out(change, "stable/129")
    expect ids(public_view("stable/128"), "notes") == [note]
    expect public_view("stable/128").json_at("corrections") == "[]"

    publish("stable/129")
    expect public_view("stable/128").text_at("corrections.0.kind") == "backed_out"
  })
}

type Tie = named | merged_into | merged_from | sibling

test "a restricted bug hides a published note, its correction and its known issue, however it's linked" {
  tie = each(Tie.all)
  with_server(() => {
    plan("stable", ["128"])
    change = add_fix(1, "stable/128")
    note = add_note("Words", [1])
    publish("stable/128")
    back_out(change, "stable/128")
    report(1, "stable/128")

    for bug in [2, 3] { add_bug(bug) }
    secret = if tie == :named { 1 } else { 2 }
    restrict(secret, true)
    match tie {
      :named => {}
      :merged_into => merge(1, secret)
      :merged_from => merge(secret, 1)
      :sibling => for bug in [1, secret] { merge(bug, 3) }
    }

    expect is_blank(public_view("stable/128")) and ids(view("stable/128"), "notes") == [note]

    restrict(secret, false)
    for list in ["notes", "corrections", "known_issues"] {
      expect public_view("stable/128").int_at("{list}.size") == 1
    }
  })
}

test "one restricted bug among several keeps a note private" {
  with_server(() => {
    plan("stable", ["128"])
    for bug in 1..=3 { _ = add_fix(bug, "stable/128") }
    restrict(2, true)
    _ = add_note("Words", [1, 2, 3])
    publish("stable/128")
    expect is_blank(public_view("stable/128"))
  })
}

test "a published note that gains a restricted bug is hidden in every channel, and stays so" {
  with_server(() => {
    for channel in ["beta", "stable"] { plan(channel, ["128"]) }
    change = add_fix(1, "beta/128")
    team.land(change, "stable/128")
    note = add_note("Words", [1])
    translate(note, "de", "Worte")
    for release in ["beta/128", "stable/128"] { publish(release) }
    back_out(change, "beta/128")

    add_bug(2, is_restricted: true)
    expect admin().patch("/notes/{note}", `{"bugs":[1,2]}`).json_at("is_private") == "true"
    expect team.add_member(:writer).patch("/notes/{note}", `{"bugs":[1]}`).status() == 403
    translate(note, "fr", "Mots")
    for release in ["beta/128", "stable/128"] {
      publish(release)
      expect is_blank(public_view("{release}?locale=de")) and ids(view(release), "notes") == [note]
    }

    // A language that was added while it was private still has to be published.
    restrict(2, false)
    expect public_view("beta/128?locale=de").text_at("notes.0.text") == "Worte"
    expect public_view("beta/128?locale=fr").text_at("notes.0.text") == "Words"
    expect public_view("beta/128").json_at("notes.0.bugs") == "[1,2]"
    expect public_view("beta/128").text_at("corrections.0.kind") == "backed_out"
  })
}
