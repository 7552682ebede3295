// Sends the model's requests to the service, and reads the service's pages in the model's form.
import json
import server/scenarios { Reply }
import ./model { Landing, Model, Page, Request }
import ./team { admin }

fn send(request: Request) -> Reply {
  match request {
    :plan(release) => team.try_plan(release.channel, "{release.version}")
    :record(change, release, presence) => team.try_record(change, release.path(), presence.name)
    :forget(change, release) => admin().delete("/releases/{release.path()}/changes/{change}")
    :add_change(bug) => admin().post("/bugs/{bug}/changes", `{"summary":"A patch"}`)
    :set_obsolete(change, is_obsolete) =>
      admin().patch("/changes/{change}", json.object().put("is_obsolete", is_obsolete).finish())
    :add_note(bugs) =>
      admin().post("/notes", json.object().put("text", "Words").put("bugs", bugs).finish())
    :merge(bug, into) => team.try_merge(bug, into)
    :restrict(bug, is_restricted) =>
      admin().patch("/bugs/{bug}", json.object().put("is_restricted", is_restricted).finish())
    :retitle(bug, title) => admin().patch("/bugs/{bug}", json.object().put("title", title).finish())
    :report(bug, release) => team.try_report(bug, release.path())
    :retract(bug, release) => admin().delete("/releases/{release.path()}/known-issues/{bug}")
    :cancel(release) => team.try_cancel(release.path())
    :publish(release) => team.try_publish(release.path())
  }
}

// Makes the request of both the service and the model.
pub fn perform(edit model: Model, request: Request) {
  reply = send(request)
  expect reply.status() == model.status(request)
  model.apply(request, if reply.status() == 201 { reply.int_at("id") } else { 0 })
}

// Records bugs 1 to `bug_count`, with a change each.
pub fn start_model(bug_count: Size) -> Model {
  var model = Model { bug_count }
  for bug in model.all_bugs() {
    team.add_bug(bug)
    perform(edit model, :add_change(bug))
  }

  model
}

// A field that the model doesn't know is refused, since it could give something away.
fn page_of(reply: Reply) -> Page? {
  if reply.status() == 404 { return none }
  expect reply.status() == 200
  var page = json.decode_strict<Page>(reply.body)
  page.corrections.sort_by(entry => entry.note_id)
  page
}

pub fn compare_pages(model: Model) {
  for release in model.releases.keys() {
    expect page_of(team.view(release.path())) == model.team_page(release)
    expect page_of(team.public_view(release.path())) == model.public_page(release)
  }
}

pub fn compare_records(model: Model) {
  for change in model.changes.keys() {
    landings = json.decode<List<Landing>>(admin().get("/changes/{change}/landings").body)
    expect landings == model.landings(change)
  }
}
