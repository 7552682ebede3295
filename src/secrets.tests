// Plays a scene with a secret and without it, and compares all that a stranger can get from any
// route, byte for byte.
import server/scenarios { Reply, anonymous }
import server/two_worlds
import ./team {
  add_bug, add_change, add_fix, add_note, admin, advise, back_out, ids, land, merge, plan,
  public_view, publish, report, restrict, translate, translate_advice, try_publish, view,
  with_server,
}

with scenarios

const team_writes: List<Text> = [
  "POST /accounts",
  "POST /accounts/:id/token",
  "DELETE /accounts/:id/token",
  "POST /bugs",
  "PATCH /bugs/:id",
  "POST /bugs/:id/merge",
  "POST /bugs/:id/changes",
  "PATCH /changes/:id",
  "PUT /releases/:channel/:version/known-issues/:id",
  "DELETE /releases/:channel/:version/known-issues/:id",
  "PUT /releases/:channel/:version/changes/:id",
  "DELETE /releases/:channel/:version/changes/:id",
  "POST /notes",
  "PATCH /notes/:id",
  "DELETE /notes/:id",
  "POST /releases/:channel/:version/publish",
  "POST /releases",
  "POST /releases/:channel/:version/cancel",
  "POST /releases/:channel/:version/renumber",
  "PUT /notes/:id/translations/:locale",
  "DELETE /notes/:id/translations/:locale",
  "PUT /bugs/:id/advice",
  "DELETE /bugs/:id/advice",
  "PUT /bugs/:id/advice/translations/:locale",
  "DELETE /bugs/:id/advice/translations/:locale",
]

// Each write is tried in two worlds of its own, so only the first test tries those. A stranger's is
// refused before any row is read.
fn compare_reads(scene: concurrent fn(edit two_worlds.Worlds)) {
  two_worlds.run(with_server, scene, except: team_writes.map(route => route[..]))
}

// Bug 1 is public, and has a translated note, a correction and a known issue with advice.
fn add_public_work() {
  plan("stable", ["128", "129"])
  change = add_fix(1, "stable/128")
  translate(add_note("Tabs are faster", [1]), "de", "Tabs sind schneller")
  advise(1, "Close some tabs")
  publish("stable/128")
  back_out(change, "stable/129")
}

fn publish_and_read() {
  for release in ["stable/128", "stable/129"] { publish(release) }
  for path in ["stable/128", "stable/129", "stable/128?locale=de", "stable/129?locale=de"] {
    expect ids(public_view(path), "known_issues") == if path.contains("129") { [1] } else { [] }
  }

  for query in ["limit=1", "channel=stable", "channel=beta"] {
    expect anonymous().get("/public/releases?{query}").status() == 200
  }
}

// Gives a bug all that a page could show of it. Its note is also for the other bugs.
fn add_work_on(bug: Int, others: List<Int>) -> Int {
  change = add_change(bug)
  land(change, "stable/128")
  back_out(change, "stable/129")
  report(bug, "stable/128")
  note = add_note("A script can read files", [bug] + others)
  translate(note, "de", "Ein Skript kann Dateien lesen")
  advise(bug, "Turn scripts off")
  translate_advice(bug, "de", "Skripte abschalten")
  note
}

test "the public can't tell that there's a restricted bug, or a note that's withheld for it" {
  set_time_limit(5m)
  two_worlds.run(with_server, worlds => {
    add_public_work()
    _ = worlds.secretly(owner: admin(), outsiders: [anonymous()], () => {
      add_bug(2, is_restricted: true)
      add_bug(3)
      merge(2, 3)
      for (bug, others) in [(2, List<Int>()), (3, [1])] { _ = add_work_on(bug, others) }
      view("stable/128")
    })

    publish_and_read()
  })
}

type Hiding = restricted | merged | gains_bug

// Both notes take an id, so a later one has the same id in both worlds. Ids keep their gaps.
test "the public can't tell a note that was published and then hidden from a draft that was deleted" {
  set_time_limit(5m)
  hiding = each(Hiding.all)
  compare_reads(worlds => {
    add_public_work()
    _ = worlds.secretly_either(
      owner: admin(),
      outsiders: [anonymous()],
      () => publish_and_hide(hiding),
      () => admin().delete("/notes/{add_note("A draft", [1])}"),
    )

    _ = add_fix(4, "stable/129")
    _ = add_note("Pages load faster", [4])
    publish_and_read()
  })
}

fn publish_and_hide(hiding: Hiding) -> Reply {
  add_bug(2)
  add_bug(3, is_restricted: true)
  note = add_work_on(2, [])
  outcome = try_publish("stable/128")
  expect outcome.json_at("published") == "[{note}]"
  match hiding {
    :restricted => restrict(2, true)
    :merged => merge(3, 2)
    :gains_bug => {
      expect admin().patch("/notes/{note}", `{"bugs":[2,3]}`).status() == 200

      // Bug 2 itself is still public, so it mustn't be a known issue.
      for change in ids(admin().get("/bugs/2/changes"), "items") { land(change, "stable/129") }
      back_out(add_change(3), "stable/128")
    }
  }

  outcome
}

test "the public can't tell that there are drafts, or releases that aren't published" {
  set_time_limit(5m)
  compare_reads(worlds => {
    add_public_work()
    publish("stable/129")
    _ = worlds.secretly(owner: admin(), outsiders: [anonymous()], () => {
      for channel in ["beta", "stable"] { plan(channel, ["128.1", "130"]) }
      team.cancel("beta/130")
      back_out(1, "stable/128.1")
      _ = add_fix(2, "stable/128")
      _ = add_note("A late note", [2])
      translate(1, "fr", "Les onglets sont plus rapides")
      translate_advice(1, "fr", "Fermez des onglets")
      advise(1, "Other advice")
      admin().patch("/notes/1", `{"text":"Other words"}`)
    })

    for path in [
      "stable/128?locale=fr", "stable/129", "stable/129?locale=fr", "stable/128.1", "stable/130",
      "beta/130",
    ] {
      _ = public_view(path)
    }

    worlds.also_get(["/public/releases?limit=2", "/public/releases?channel=beta"])
  })
}
