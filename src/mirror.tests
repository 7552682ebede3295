// Sends the model's requests to the service, and reads the service's pages in the model's form.
import json
import server/scenarios { Reply }
import ./model { Model, Page, Request, all_versions }
import ./team { admin }

fn send(request: Request) -> Reply {
  match request {
    :record(change, version, is_landed) =>
      team.try_record(change, "stable/{version}", if is_landed { "landed" } else { "backed_out" })
    :forget(change, version) => admin().delete("/releases/stable/{version}/changes/{change}")
    :add_change(bug) => admin().post("/bugs/{bug}/changes", `{"summary":"A patch"}`)
    :make_obsolete(change) => admin().patch("/changes/{change}", `{"is_obsolete":true}`)
    :add_note(bugs) =>
      admin().post("/notes", json.object().put("text", "Words").put("bugs", bugs).finish())
    :merge(bug, into) => team.try_merge(bug, into)
    :restrict(bug, is_restricted) =>
      admin().patch("/bugs/{bug}", json.object().put("is_restricted", is_restricted).finish())
    :report(bug, version) => team.try_report(bug, "stable/{version}")
    :cancel(version) => team.try_cancel("stable/{version}")
    :publish(version) => team.try_publish("stable/{version}")
  }
}

// Makes the request of both the service and the model.
pub fn perform(edit model: Model, request: Request) {
  reply = send(request)
  expect reply.status() == model.status(request)
  model.apply(request, if reply.status() == 201 { reply.int_at("id") } else { 0 })
}

// A field that the model doesn't know is refused, since it could give something away.
fn page_of(reply: Reply) -> Page? {
  if reply.status() == 404 { return none }
  expect reply.status() == 200
  var page = json.decode_strict<Page>(reply.body)
  page.corrections.sort_by(entry => entry.note_id)
  page
}

pub fn compare(model: Model) {
  for version in all_versions() {
    expect page_of(team.view("stable/{version}")) == model.team_page(version)
    expect page_of(team.public_view("stable/{version}")) == model.public_page(version)
  }
}
