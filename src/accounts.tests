import server/scenarios { anonymous }
import ./team { add_member, admin, with_server }

with scenarios

test "only managers hand out tokens, and a new token ends the last one" {
  with_server(() => {
    writer = add_member(:writer)
    expect anonymous().post("/accounts/2/token", "").status() == 401
    expect writer.post("/accounts/2/token", "").status() == 403
    expect admin().post("/accounts/2/token", "").status() == 201
    expect writer.post("/accounts/2/token", "").status() == 401
  })
}
