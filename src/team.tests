// Helpers for the scenes, which run the real server beside an empty database.
import json { Json }
import sql
import server/db { Schema }
import server/scenarios { Reply, TestClient, anonymous, as_user }
import server/test_db
import ./access { Role }
import ./corrections { Correction }
import ./database
import ./main

const admin_token: Str = "the-admin-token-for-tests"

pub fn with_server(scene: fn()) {
  test_db.run(main.main, database.Migrations.steps, settings: ["ADMIN_TOKEN={admin_token}"], scene)
}

// Older builds, and how many of the migrations each had.
pub table OldBuild | migrations: Size {
  // Nothing said whether a report was newer than a note.
  before_serials   | 19
  // The admin could have a stored token, a language had one translation for all of a note's
  // wordings, and nothing said when a note gained a bug.
  before_wordings  | 29
  // There was no advice, and no renumbering.
  before_advice    | 36
  // A published release had no basis, and a private bug kept its published advice.
  before_bases     | 41
}

// Starts the server on rows from an older build.
pub fn with_old_rows(build: OldBuild, inserts: [Sql], scene: fn()) {
  steps = database.Migrations.steps[..build.migrations]
  test_db.run(main.main, steps, settings: ["ADMIN_TOKEN={admin_token}"], inserts: inserts, scene)
}

pub fn with_token(name: Str, token: Str) -> TestClient {
  as_user(name).with_header("authorization", "Bearer {token}")
}

// A manager, who may also do all that the other roles may.
pub fn admin() -> TestClient { with_token("admin", admin_token) }

pub fn add_member(role: Role) -> TestClient {
  body = json.object().put("name", role.name).put("role", role).finish()
  id = admin().post("/accounts", body).int_at("id")
  with_token(role.name, admin().post("/accounts/{id}/token", "").text_at("token"))
}

pub fn try_plan(channel: Str, version: Str) -> Reply {
  admin().post("/releases", json.object().put("channel", channel).put("version", version).finish())
}

pub fn plan(channel: Str, versions: [Str]) {
  for version in versions { expect try_plan(channel, version).status() == 201 }
}

pub fn add_bug(id: Int, is_restricted: Bool = false) {
  body = json.object().put("id", id).put("title", "Bug {id}").put("is_restricted", is_restricted)
  expect admin().post("/bugs", body.finish()).status() == 201
}

pub fn try_restrict(bug: Int, is_restricted: Bool) -> Reply {
  admin().patch("/bugs/{bug}", json.object().put("is_restricted", is_restricted).finish())
}

pub fn restrict(bug: Int, is_restricted: Bool) {
  expect try_restrict(bug, is_restricted).status() == 200
}

pub fn try_merge(bug: Int, into: Int) -> Reply {
  admin().post("/bugs/{bug}/merge", json.object().put("into", into).finish())
}

pub fn merge(bug: Int, into: Int) { expect try_merge(bug, into).status() == 200 }

pub fn try_add_change(bug: Int) -> Reply {
  admin().post("/bugs/{bug}/changes", `{"summary":"A patch"}`)
}

pub fn add_change(bug: Int) -> Int { try_add_change(bug).int_at("id") }

pub fn try_set_obsolete(change: Int, is_obsolete: Bool) -> Reply {
  admin().patch("/changes/{change}", json.object().put("is_obsolete", is_obsolete).finish())
}

pub fn make_obsolete(change: Int) { expect try_set_obsolete(change, true).status() == 200 }

// A release is named as in a path, such as "stable/128".
pub fn try_record(change: Int, release: Str, state: Str) -> Reply {
  admin().put("/releases/{release}/changes/{change}", json.object().put("state", state).finish())
}

pub fn land(change: Int, release: Str) {
  expect try_record(change, release, "landed").status() == 204
}

pub fn back_out(change: Int, release: Str) {
  expect try_record(change, release, "backed_out").status() == 204
}

pub fn try_forget(change: Int, release: Str) -> Reply {
  admin().delete("/releases/{release}/changes/{change}")
}

pub fn forget(change: Int, release: Str) { expect try_forget(change, release).status() == 204 }

// A change's landings, as in ["128 landed", "129 backed_out"].
pub fn landings_of(change: Int) -> List<Text> {
  landings = json.parse(admin().get("/changes/{change}/landings").body)
  landings.root()
    .items()
    .map(landing => "{landing.at("version").text()} {landing.at("state").text()}")
}

// Records a bug with one change that has landed, and returns that change.
pub fn add_fix(bug: Int, release: Str) -> Int {
  add_bug(bug)
  change = add_change(bug)
  land(change, release)
  change
}

pub fn note_body(text: Str, bugs: List<Int>) -> Text {
  json.object().put("text", text).put("bugs", bugs).finish()
}

pub fn try_add_note(text: Str, bugs: List<Int>) -> Reply {
  admin().post("/notes", note_body(text, bugs))
}

pub fn add_note(text: Str, bugs: List<Int>) -> Int { try_add_note(text, bugs).int_at("id") }

data TranslationBody is Json { text: Text, original: Text? }

pub fn try_translate(note: Int, locale: Str, text: Text, original: Text? = none) -> Reply {
  admin()
    .put("/notes/{note}/translations/{locale}", json.encode(TranslationBody { text, original }))
}

pub fn translate(note: Int, locale: Str, text: Text, original: Text? = none) {
  expect try_translate(note, locale, text, original).status() == 204
}

// The releases that show a note, as in "beta/129 stable/128".
pub fn places(note: Int) -> Text {
  reply = admin().get("/notes/{note}")
  List
    .filled_by(reply.int_at("places.size"), at => {
      "{reply.text_at("places.{at}.channel")}/{reply.text_at("places.{at}.version")}"
    })
    .join(" ")
}

pub fn try_cancel(release: Str) -> Reply { admin().post("/releases/{release}/cancel", "") }

pub fn cancel(release: Str) { expect try_cancel(release).status() == 200 }

pub fn try_renumber(release: Str, version: Str) -> Reply {
  admin().post("/releases/{release}/renumber", json.object().put("version", version).finish())
}

pub fn renumber(release: Str, version: Str) {
  expect try_renumber(release, version).status() == 200
}

pub fn view(release: Str) -> Reply { admin().get("/releases/{release}") }

// The ids in one of a reply's lists.
pub fn ids(reply: Reply, list: Str) -> List<Int> {
  List.filled_by(reply.int_at("{list}.size"), at => reply.int_at("{list}.{at}.id"))
}

// A page's corrections, as in ["backed_out in 128", "restored in 129, draft"].
pub fn corrections_in(page: Reply) -> List<Text> {
  json.decode<List<Correction>>(page.json_at("corrections")).map(entry => {
    "{entry.kind} in {entry.version}{if entry.is_published { "" } else { ", draft" }}"
  })
}

// An entry's words, as in "Hello", or "Hallo (de)" if they're a translation.
pub fn words(entry: json.Node, prefix: Str = "") -> Text {
  text = entry.at("{prefix}text").text()
  locale = entry.at("{prefix}locale").opt_text() else return text
  "{text} ({locale})"
}

pub fn try_publish(release: Str) -> Reply { admin().post("/releases/{release}/publish", "") }

pub fn publish(release: Str) { expect try_publish(release).status() == 200 }

// Whether the database itself accepts a statement that no route would send.
pub fn database_allows(statement: sql.Statement) -> Bool {
  with db.Pool = db.new_pool(), db.Db = test_db.of_scene() {
    _ = db.must_change(statement) catch e {
      expect e.status != 404
      return false
    }
  }

  true
}

pub fn try_report(bug: Int, release: Str) -> Reply {
  admin().put("/releases/{release}/known-issues/{bug}", "")
}

pub fn report(bug: Int, release: Str) { expect try_report(bug, release).status() == 204 }

pub fn public_view(release: Str) -> Reply { anonymous().get("/public/releases/{release}") }

// The public page's known issues. If each bug was reported, those are the fixes that it lacks.
pub fn missing_from(release: Str) -> List<Int> { ids(public_view(release), "known_issues") }

// A public page, as in ["note", "backed_out in 128", "issue, fixed in 129"].
pub fn public_summary(release: Str) -> List<Text> {
  reply = public_view(release)
  shown = json.parse(reply.body)
  notes: List<Text> = shown.at("notes").items().map(_ => "note")
  issues: List<Text> = shown.at("known_issues").items().map(issue => {
    if issue.at("fixed_in").opt_text() is some(fixed) { "issue, fixed in {fixed}" } else { "issue" }
  })

  notes + corrections_in(reply) + issues
}

pub fn try_advise(bug: Int, text: Str) -> Reply {
  admin().put("/bugs/{bug}/advice", json.object().put("text", text).finish())
}

pub fn advise(bug: Int, text: Str) { expect try_advise(bug, text).status() == 204 }

pub fn try_translate_advice(bug: Int, locale: Str, text: Text, original: Text? = none) -> Reply {
  body = json.encode(TranslationBody { text, original })
  admin().put("/bugs/{bug}/advice/translations/{locale}", body)
}

pub fn translate_advice(bug: Int, locale: Str, text: Text) {
  expect try_translate_advice(bug, locale, text).status() == 204
}
