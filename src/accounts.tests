import server/scenarios { anonymous }
import ./team { add_member, admin, with_old_rows, with_server, with_token }

with scenarios

test "only managers hand out tokens, and a new token ends the last one" {
  with_server(() => {
    writer = add_member(:writer)
    expect anonymous().post("/accounts/2/token", "").status() == 401
    expect writer.post("/accounts/2/token", "").status() == 403
    expect admin().post("/accounts/2/token", "").status() == 201
    expect writer.post("/accounts/2/token", "").status() == 401
  })
}

test "someone whose token is revoked can read nothing more" {
  with_server(() => {
    engineer = add_member(:engineer)
    expect engineer.get("/bugs").status() == 200
    id = admin().get("/accounts").int_at("items.1.id")
    expect admin().delete("/accounts/{id}/token").status() == 204
    expect engineer.get("/bugs").status() == 401
  })
}

test "no manager can make or revoke a token for the admin account" {
  with_server(() => {
    for manager in [add_member(:manager), admin()] {
      for reply in [manager.post("/accounts/1/token", ""), manager.delete("/accounts/1/token")] {
        expect reply.status() == 409 and reply.text_at("code") == "admin_account"
      }
    }

    expect admin().get("/accounts").json_at("items.0.has_token") == "true"
    expect not team.database_allows("update account set token_hash = 'hash' where id = 1")
  })
}

const old_tokens: Sql = """
  update account set token_hash = sha256('a-token-for-the-admin-account');
  insert into account (name, role, token_hash)
  values ('admin', 'manager', sha256('a-token-for-its-namesake'))
  """

test "a token that an older build stored for the admin account stops working, and no other does" {
  with_old_rows(migrations: 29, [old_tokens], () => {
    expect with_token("namesake", "a-token-for-its-namesake").get("/bugs").status() == 200
    expect with_token("former", "a-token-for-the-admin-account").get("/bugs").status() == 401
  })
}

test "the list of accounts says which have a token" {
  with_server(() => {
    id = admin().post("/accounts", `{"name":"Ann","role":"writer"}`).int_at("id")
    expect admin().get("/accounts").json_at("items.1.has_token") == "false"
    expect admin().post("/accounts/{id}/token", "").status() == 201
    expect admin().get("/accounts").json_at("items.1.has_token") == "true"
    expect admin().delete("/accounts/{id}/token").status() == 204
    expect admin().get("/accounts").json_at("items.1.has_token") == "false"
  })
}
