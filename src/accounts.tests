import random
import server/scenarios { anonymous, start }
import ./team { add_member, admin, with_old_rows, with_server, with_token }

with scenarios

test "only managers hand out tokens, and a new token ends the last one" {
  with_server(() => {
    writer = add_member(:writer)
    expect anonymous().post("/accounts/2/token", "").status() == 401
    expect writer.post("/accounts/2/token", "").status() == 403
    expect admin().post("/accounts/2/token", "").status() == 201
    expect writer.post("/accounts/2/token", "").status() == 401
  })
}

test "someone whose token is revoked can read nothing more" {
  with_server(() => {
    engineer = add_member(:engineer)
    expect engineer.get("/bugs").status() == 200
    id = admin().get("/accounts").int_at("items.1.id")
    expect admin().delete("/accounts/{id}/token").status() == 204
    expect engineer.get("/bugs").status() == 401
  })
}

test "a token outlasts that of the manager who made it" {
  with_server(() => {
    first = add_member(:manager)
    id = first.post("/accounts", `{"name":"Bo","role":"manager"}`).int_at("id")
    second = with_token("Bo", first.post("/accounts/{id}/token", "").text_at("token"))
    expect admin().delete("/accounts/2/token").status() == 204
    expect first.get("/accounts").status() == 401 and second.get("/accounts").status() == 200
  })
}

test "a manager who took another's token is only locked out once that's revoked too" {
  with_server(() => {
    leaver = add_member(:manager)
    _ = add_member(:manager)
    taken = with_token("leaver", leaver.post("/accounts/3/token", "").text_at("token"))
    expect admin().delete("/accounts/2/token").status() == 204
    renewed = with_token("leaver", taken.post("/accounts/2/token", "").text_at("token"))

    for id in [2, 3] {
      expect admin().delete("/accounts/{id}/token").status() == 204
    }

    for client in [leaver, taken, renewed] { expect client.get("/bugs").status() == 401 }
  })
}

test "no manager can make or revoke a token for the admin account" {
  with_server(() => {
    for manager in [add_member(:manager), admin()] {
      for reply in [manager.post("/accounts/1/token", ""), manager.delete("/accounts/1/token")] {
        expect reply.status() == 409 and reply.text_at("code") == "admin_account"
      }
    }

    expect admin().get("/accounts").json_at("items.0.has_token") == "true"
    expect not team.database_allows("update account set token_hash = 'hash' where id = 1")
  })
}

const old_tokens: Sql = """
  update account set token_hash = sha256('a-token-for-the-admin-account');
  insert into account (name, role, token_hash)
  values ('admin', 'manager', sha256('a-token-for-its-namesake'))
  """

test "a token that an older build stored for the admin account stops working, and no other does" {
  with_old_rows(:before_wordings, [old_tokens], () => {
    expect with_token("namesake", "a-token-for-its-namesake").get("/bugs").status() == 200
    expect with_token("former", "a-token-for-the-admin-account").get("/bugs").status() == 401
  })
}

test "the list of accounts says which have a token" {
  with_server(() => {
    id = admin().post("/accounts", `{"name":"Ann","role":"writer"}`).int_at("id")
    expect admin().get("/accounts").json_at("items.1.has_token") == "false"
    expect admin().post("/accounts/{id}/token", "").status() == 201
    expect admin().get("/accounts").json_at("items.1.has_token") == "true"
    expect admin().delete("/accounts/{id}/token").status() == 204
    expect admin().get("/accounts").json_at("items.1.has_token") == "false"
  })
}

// A token that someone has had. An account's is ended by its next one, or by being revoked.
data Held { account: Int, token: Text, is_ended: Bool = false }

fn end_tokens(edit held: List<Held>, account: Int) {
  for edit old_one in held {
    if old_one.account == account { old_one.is_ended = true }
  }
}

fn replace_admin_token(edit held: List<Held>) {
  token = "admin-token-number-{held.size}"
  start(["ADMIN_TOKEN={token}"])
  end_tokens(edit held, 1)
  held.push(Held { account: 1, token })
}

fn take_random_step(edit rng: random.Rng, edit held: List<Held>) {
  working = held.filter(one => not one.is_ended)
  manager = with_token("manager", working[rng.below(working.size)].token)
  account = 1 + rng.below(3)
  match rng.below(6) {
    0 => replace_admin_token(edit held)
    1 | 2 => if manager.delete("/accounts/{account}/token").status() == 204 {
      end_tokens(edit held, account)
    }
    else => {
      reply = manager.post("/accounts/{account}/token", "")
      if reply.status() != 201 { return }
      end_tokens(edit held, account)
      held.push(Held { account, token: reply.text_at("token") })
    }
  }
}

test "whatever managers do, an ended token never works, and the list shows each one that does" {
  var rng = random.new(each(0..4))
  with_server(() => {
    for _ in 2..=3 {
      _ = admin().post("/accounts", `{"name":"admin","role":"manager"}`)
    }

    var held = List<Held>()
    replace_admin_token(edit held)
    for _ in 0..20 {
      take_random_step(edit rng, edit held)
      replies = held.map(one => with_token("holder", one.token).get("/accounts"))
      expect replies.map(reply => reply.status())
        == held.map(one => if one.is_ended { 401 } else { 200 })
      for reply in replies.filter(reply => reply.status() == 200) {
        for account in 1..=3 {
          has_token = held.any(one => one.account == account and not one.is_ended)
          expect reply.json_at("items.{account - 1}.has_token") == "{has_token}"
        }
      }
    }
  })
}
