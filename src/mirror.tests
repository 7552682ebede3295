// Makes the same requests of the service and the model, and compares what they show.
import json
import server/scenarios { Reply, TestClient }
import ./histories { Kind, locales, play }
import ./model {
  BugEntry, Editor, Landing, Listed, Model, Page, Place, Request, listed_translations,
}
import ./team { admin, note_body, with_server }

with scenarios

fn client_of(editor: Editor) -> TestClient {
  if editor == :writer { team.add_member(:writer) } else { admin() }
}

pub fn send(request: Request) -> Reply {
  match request {
    :plan(release) => team.try_plan(release.channel, "{release.version}")
    :record(change, release, presence) => team.try_record(change, release.path(), presence.name)
    :forget(change, release) => team.try_forget(change, release.path())
    :add_change(bug) => team.try_add_change(bug)
    :set_obsolete(change, is_obsolete) => team.try_set_obsolete(change, is_obsolete)
    :add_note(text, bugs) => team.try_add_note(text, bugs)
    :edit_note(id, text, bugs, by) => client_of(by).patch("/notes/{id}", note_body(text, bugs))
    :delete_note(id) => admin().delete("/notes/{id}")
    :translate(id, locale, text, original) => team.try_translate(id, locale, text, original)
    :delete_translation(id, locale) => admin().delete("/notes/{id}/translations/{locale}")
    :advise(bug, text) => team.try_advise(bug, text)
    :delete_advice(bug, by) => client_of(by).delete("/bugs/{bug}/advice")
    :translate_advice(bug, locale, text, original) =>
      team.try_translate_advice(bug, locale, text, original)
    :untranslate_advice(bug, locale) => admin().delete("/bugs/{bug}/advice/translations/{locale}")
    :merge(bug, into) => team.try_merge(bug, into)
    :restrict(bug, is_restricted) => team.try_restrict(bug, is_restricted)
    :retitle(bug, title) => admin().patch("/bugs/{bug}", json.object().put("title", title).finish())
    :report(bug, release) => team.try_report(bug, release.path())
    :retract(bug, release) => admin().delete("/releases/{release.path()}/known-issues/{bug}")
    :renumber(release, version) => team.try_renumber(release.path(), "{version}")
    :cancel(release) => team.try_cancel(release.path())
    :publish(release) => team.try_publish(release.path())
  }
}

// Applies a request that the service has answered, and returns whether the model answers the same.
pub fn follow(edit model: Model, request: Request, reply: Reply) -> Bool {
  if reply.status() != model.status(request) { return false }
  if request is :publish(release) and reply.status() == 200 {
    for (list, is_private) in [("published", false), ("withheld", true)] {
      if reply.json_at(list) != json.encode(model.drafts(release, is_private)) { return false }
    }
  }

  model.apply(request, if reply.status() == 201 { reply.int_at("id") } else { 0 })
  if request is :publish(release) and reply.status() == 200 {
    listed = json.decode_strict<List<BugEntry>>(reply.json_at("unannounced_fixes"))
    unadvised = json.decode_strict<List<BugEntry>>(reply.json_at("issues_without_advice"))
    return model.team_page(release, "de") is some(page)
      and page.unannounced_fixes == listed
      and page.issues_without_advice == unadvised
  }

  true
}

// Makes the request of both the service and the model.
pub fn perform(edit model: Model, request: Request) {
  expect follow(edit model, request, send(request))
}

// Records bugs 1 to `bug_count`, with a change each.
pub fn start_model(bug_count: Size) -> Model {
  var model = Model { bug_count }
  for bug in model.all_bugs() {
    team.add_bug(bug)
    perform(edit model, :add_change(bug))
  }

  model
}

// A field that the model doesn't know is refused, since it could give something away.
pub fn page_of(reply: Reply) -> Page? {
  if reply.status() == 404 { return none }
  expect reply.status() == 200
  var page = json.decode_strict<Page>(reply.body)
  page.corrections.sort_by(entry => entry.note_id)
  page
}

fn compare_pages(model: Model, locale: Str) {
  for release in model.releases.keys() {
    path = "{release.path()}?locale={locale}"
    expect page_of(team.view(path)) == model.team_page(release, locale)
    expect page_of(team.public_view(path)) == model.public_page(release, locale)
  }
}

fn compare_records(model: Model) {
  for change in model.changes.keys() {
    landings = json.decode<List<Landing>>(admin().get("/changes/{change}/landings").body)
    expect landings == model.landings(change)
  }

  expect team.ids(admin().get("/notes"), "items") == model.notes.keys().sorted()
  for id, note in model.notes {
    expect json.decode<List<Place>>(admin().get("/notes/{id}").json_at("places"))
      == model.places(id)
    listed = admin().get("/notes/{id}/translations").json_at("items")
    expect json.decode<List<Listed>>(listed) == listed_translations(note.text, note.translations)
  }

  for bug, draft in model.advice {
    expect admin().get("/bugs/{bug}/advice").text_at("text") == draft.text
    listed = admin().get("/bugs/{bug}/advice/translations").json_at("items")
    expect json.decode<List<Listed>>(listed) == listed_translations(draft.text, draft.translations)
  }
}

fn play_with_service(kind: Kind, seed: Int) {
  with_server(() => {
    var opened = start_model(kind.bug_count)
    for request in kind.opening() { perform(edit opened, request) }
    play(opened, kind, seed, (model, request, turn) => {
      perform(edit model, request)
      compare_pages(model, locales[turn % locales.size])
      if turn % 10 == 0 { compare_records(model) }
    })
  })
}

test "the service agrees with the model" {
  set_time_limit(10m)
  play_with_service(:everything, each(0..8))
}

test "the service agrees with the model as work goes on after fixes have shipped" {
  set_time_limit(10m)
  play_with_service(:follow_ups, each(0..12))
}

test "the service agrees with the model as published notes are edited and translated" {
  set_time_limit(10m)
  play_with_service(:writing, each(0..6))
}

test "the service agrees with the model as known issues get advice" {
  set_time_limit(10m)
  play_with_service(:advising, each(0..6))
}

test "the service agrees with the model as releases are renumbered" {
  set_time_limit(10m)
  play_with_service(:renumbering, each(0..6))
}
