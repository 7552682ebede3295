import server/scenarios
import ./team { add_bug, add_fix, admin, advise, ids, merge, plan, try_advise, view, with_server }

with scenarios

test "a bug has one draft of its own, with a note's limits" {
  with_server(() => {
    expect try_advise(1, "Restart.").status() == 404
    for bug in [1, 2] { add_bug(bug) }
    expect admin().get("/bugs/1/advice").status() == 404
    for text in ["", " ", "é".repeat(5001)] { expect try_advise(1, text).status() == 400 }
    for text in ["é".repeat(5000), "Restart."] {
      advise(1, text)
      expect admin().get("/bugs/1/advice").body == json.object().put("text", text).finish()
    }

    merge(1, 2)
    expect admin().get("/bugs/2/advice").status() == 404
    expect admin().delete("/bugs/2/advice").status() == 404
    expect admin().delete("/bugs/1/advice").status() == 204
    expect admin().get("/bugs/1/advice").status() == 404
  })
}

test "advice covers no fix, and makes no known issue" {
  with_server(() => {
    plan("stable", ["127", "128"])
    _ = add_fix(1, "stable/128")
    advise(1, "Restart.")
    expect ids(view("stable/127"), "known_issues") == []
    expect ids(view("stable/128"), "fixes_without_text") == [1]
  })
}
