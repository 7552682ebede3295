import server/scenarios
import ./team { admin, plan, try_plan, with_server }

with scenarios

test "a channel has each version once, however it's spelled" {
  with_server(() => {
    plan("stable", ["128.0"])
    plan("beta", ["128.0"])
    expect try_plan("stable", "128").text_at("code") == "version_taken"
    expect try_plan("stable", "next").status() == 400
    expect try_plan("Stable/", "129").status() == 400
  })
}

test "releases are listed in order of version, a page at a time" {
  with_server(() => {
    plan("stable", ["100", "99", "99.0.1"])
    plan("beta", ["100.0b1"])
    first = admin().get("/releases?channel=stable&limit=2")
    expect first.text_at("items.0.version") == "99" and first.text_at("items.1.version") == "99.0.1"
    rest = admin().get("/releases?channel=stable&after={first.text_at("next")}")
    expect rest.int_at("items.size") == 1 and rest.text_at("items.0.version") == "100"
  })
}
