// Helpers for the scenes, which run the real server beside an empty database.
import json
import server/db { Schema }
import server/scenarios { Reply, TestClient, as_user }
import server/test_db
import ./access { Role }
import ./database
import ./main

const admin_token: Str = "the-admin-token-for-tests"

pub fn with_server(scene: fn()) {
  test_db.run(main.main, database.Migrations.steps, settings: ["ADMIN_TOKEN={admin_token}"], scene)
}

fn with_token(name: Str, token: Str) -> TestClient {
  as_user(name).with_header("authorization", "Bearer {token}")
}

// A manager, who may also do all that the other roles may.
pub fn admin() -> TestClient { with_token("admin", admin_token) }

pub fn add_member(role: Role) -> TestClient {
  body = json.object().put("name", role.name).put("role", role).finish()
  id = admin().post("/accounts", body).int_at("id")
  with_token(role.name, admin().post("/accounts/{id}/token", "").text_at("token"))
}

pub fn try_plan(channel: Str, version: Str) -> Reply {
  admin().post("/releases", json.object().put("channel", channel).put("version", version).finish())
}

pub fn plan(channel: Str, versions: [Str]) {
  for version in versions { expect try_plan(channel, version).status() == 201 }
}
