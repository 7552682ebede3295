import server/scenarios
import ./team { add_fix, admin, back_out, land, merge, plan, try_record, with_server }

with scenarios

fn records(change: Int) -> List<Text> {
  landings = json.decode<List<Landing>>(admin().get("/changes/{change}/landings").body)
  landings.map(landing => "{landing.version} {landing.state}")
}

test "a change has one record in each release, which can be replaced or removed" {
  with_server(() => {
    plan("stable", ["100", "99"])
    change = add_fix(1, "stable/100")
    land(change, "stable/99.0")
    expect records(change) == ["99 landed", "100 landed"]

    back_out(change, "stable/99")
    expect records(change) == ["99 backed_out", "100 landed"]

    expect admin().delete("/releases/stable/99/changes/{change}").status() == 204
    expect admin().delete("/releases/stable/99/changes/{change}").status() == 404
    expect records(change) == ["100 landed"]

    expect try_record(change, "beta/100", "landed").status() == 404
    expect try_record(change + 1, "stable/100", "landed").status() == 404
    expect try_record(change, "stable/100", "maybe").status() == 400
  })
}

test "a bug's changes include those of its duplicates" {
  with_server(() => {
    plan("stable", ["100"])
    for bug in 1..=3 { _ = add_fix(bug, "stable/100") }
    merge(1, 2)
    expect admin().get("/bugs/2/changes").int_at("items.size") == 2
  })
}
