import tasks
import server/scenarios
import ./team { add_member, admin, database_allows, merge, try_merge, with_server }

with scenarios

test "an engineer records a bug once, and has to say whether it's restricted" {
  with_server(() => {
    engineer = add_member(:engineer)
    body = `{"id":7,"title":"Tabs crash","is_restricted":true}`
    expect add_member(:writer).post("/bugs", body).status() == 403
    expect engineer.post("/bugs", `{"id":7,"title":"Tabs crash"}`).status() == 400
    expect engineer.post("/bugs", body).status() == 201
    expect engineer.post("/bugs", body).text_at("code") == "bug_exists"

    expect engineer.patch("/bugs/7", `{"title":"Tabs hang"}`).status() == 200
    expect engineer.get("/bugs").json_at("items")
      == `[{"id":7,"title":"Tabs hang","is_restricted":true}]`
    expect engineer.get("/bugs/8").status() == 404
  })
}

test "a merge takes a bug's duplicates along, and never makes a cycle" {
  with_server(() => {
    for id in 1..=5 { team.add_bug(id) }
    merge(1, 2)
    merge(2, 3)
    merge(4, 1)
    for id in [1, 2, 4] { expect admin().get("/bugs/{id}").int_at("duplicate_of") == 3 }

    merge(1, 2)  // A repeat changes nothing.
    expect try_merge(3, 1).text_at("code") == "merge_cycle"
    expect try_merge(5, 5).text_at("code") == "merge_cycle"
    expect try_merge(1, 5).text_at("code") == "already_merged"
    expect try_merge(5, 9).status() == 400
  })
}

test "no statement can undo a merge, or leave a duplicate behind" {
  with_server(() => {
    for id in 1..=3 { team.add_bug(id) }
    merge(1, 2)
    expect not database_allows("update bug set duplicate_of = null where id = 1")
    expect not database_allows("update bug set duplicate_of = 3 where id = 1")
    expect not database_allows("update bug set duplicate_of = 3 where id = 2")
    expect not database_allows("update bug set duplicate_of = 1 where id = 3")
    expect database_allows("update bug set duplicate_of = 3 where main_id = 2")
  })
}

test "when two bugs are merged into each other at once, only one merge happens" {
  with_server(() => {
    for id in [1, 2] { team.add_bug(id) }
    statuses = simulate(only: [], () => tasks.map_index(2, i => try_merge(1 + i, 2 - i).status()))
    expect statuses.sorted() == [200, 409]
  })
}
