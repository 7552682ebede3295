import server/scenarios
import ./team {
  add_bug, add_fix, admin, advise, ids, merge, plan, public_view, report, translate_advice,
  try_advise, try_publish, view, with_server,
}

with scenarios

test "a bug has one draft of its own, with a note's limits" {
  with_server(() => {
    expect try_advise(1, "Restart.").status() == 404
    for bug in [1, 2] { add_bug(bug) }
    expect admin().get("/bugs/1/advice").status() == 404
    for text in ["", " ", "é".repeat(5001)] { expect try_advise(1, text).status() == 400 }
    for text in ["é".repeat(5000), "Restart."] {
      advise(1, text)
      expect admin().get("/bugs/1/advice").body == json.object().put("text", text).finish()
    }

    merge(1, 2)
    expect admin().get("/bugs/2/advice").status() == 404
    expect admin().delete("/bugs/2/advice").status() == 404
    expect admin().delete("/bugs/1/advice").status() == 204
    expect admin().get("/bugs/1/advice").status() == 404
  })
}

test "advice covers no fix, and makes no known issue" {
  with_server(() => {
    plan("stable", ["127", "128"])
    _ = add_fix(1, "stable/128")
    advise(1, "Restart.")
    expect ids(view("stable/127"), "known_issues") == []
    expect ids(view("stable/128"), "fixes_without_text") == [1]
  })
}

// One list of the page's only known issue, as in ["1: Hallo (de)"].
fn entries(page: scenarios.Reply, list: Str) -> List<Text> {
  expect page.int_at("known_issues.size") == 1
  json.parse(page.json_at("known_issues.0.{list}"))
    .root()
    .items()
    .map(entry => "{entry.at("bug").int()}: {team.words(entry)}")
}

fn drafted(release: Str) -> List<Text> { entries(view(release), "draft_advice") }

test "only the team sees drafts, and which known issues have none" {
  with_server(() => {
    plan("stable", ["128"])
    for bug in [1, 2] {
      add_bug(bug, is_restricted: bug == 2)
      report(bug, "stable/128")
    }

    advise(1, "Restart.")
    translate_advice(1, "de", "Neu starten.")
    for reply in [try_publish("stable/128"), view("stable/128")] {
      expect reply.json_at("issues_without_advice")
        == `[{"id":2,"title":"Bug 2","is_private":true}]`
    }

    expect not public_view("stable/128").contains("_advice")

    merge(1, 2)
    expect ids(view("stable/128"), "issues_without_advice") == []
    expect drafted("stable/128?locale=fr") == ["1: Restart."]
    expect drafted("stable/128?locale=de-AT") == ["1: Neu starten. (de)"]
  })
}
