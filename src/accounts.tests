import server/scenarios { anonymous }
import ./team { add_member, admin, with_server }

with scenarios

test "only managers hand out tokens, and a new token ends the last one" {
  with_server(() => {
    writer = add_member(:writer)
    expect anonymous().post("/accounts/2/token", "").status() == 401
    expect writer.post("/accounts/2/token", "").status() == 403
    expect admin().post("/accounts/2/token", "").status() == 201
    expect writer.post("/accounts/2/token", "").status() == 401
  })
}

test "someone whose token is revoked can read nothing more" {
  with_server(() => {
    engineer = add_member(:engineer)
    expect engineer.get("/bugs").status() == 200
    id = admin().get("/accounts").int_at("items.1.id")
    expect admin().delete("/accounts/{id}/token").status() == 204
    expect engineer.get("/bugs").status() == 401
  })
}
