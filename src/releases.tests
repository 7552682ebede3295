import server/scenarios
import ./team { plan, try_plan, with_server }

with scenarios

test "a channel has each version once, however it's spelled" {
  with_server(() => {
    plan("stable", ["128.0"])
    plan("beta", ["128.0"])
    expect try_plan("stable", "128").text_at("code") == "version_taken"
    expect try_plan("stable", "next").status() == 400
    expect try_plan("Stable/", "129").status() == 400
  })
}
