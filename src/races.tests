// Races a request against the publishing of a release, while a stranger reads its page. The replies
// and the pages have to be what the model gives for the two requests, in one order or the other.
// The same goes for a request that races a renumbering.
import tasks
import server/scenarios { Reply }
import ./histories { stable }
import ./mirror { follow, page_of, perform, send, start_model }
import ./model { Model, Page, Request }
import ./team { public_view, view, with_server }

with scenarios

// Version 1 has the fixes for bugs 1 and 4, with a translated draft, and the fix for bug 2, which
// is restricted. The change for bug 3 has landed nowhere.
fn prepare() -> Model {
  var model = start_model(bug_count: 4)
  perform(edit model, :plan(stable(1)))
  for change in [1, 2, 4] { perform(edit model, :record(change, stable(1), :landed)) }
  perform(edit model, :restrict(2, true))
  perform(edit model, :add_note("Words", [1, 4]))
  perform(edit model, :translate(1, "de", "Worte", none))
  model
}

const page: Str = "stable/1?locale=de"

data Call { request: Request, reply: Reply }

fn explains(take model: Model, calls: [Call], glimpse: Reply, team: Reply, public: Reply) -> Bool {
  var passing: List<Page?> = [model.public_page(stable(1), "de")]
  for call in calls {
    if not follow(edit model, call.request, call.reply) { return false }
    passing.push(model.public_page(stable(1), "de"))
  }

  passing.has(page_of(glimpse))
    and page_of(team) == model.team_page(stable(1), "de")
    and page_of(public) == model.public_page(stable(1), "de")
}

// Returns the public page that the rival read as soon as its request was answered.
fn race_publishing(model: Model, rival: Request) -> Reply {
  publish: Request = :publish(stable(1))
  (published, (answer, seen_next), glimpse) = simulate(only: [], () => {
    tasks.all(() => send(publish), () => (send(rival), public_view(page)), () => public_view(page))
  })

  calls = [Call { request: publish, reply: published }, Call { request: rival, reply: answer }]
  (team, public) = (view(page), public_view(page))
  expect explains(model, calls, glimpse, team, public)
    or explains(model, calls.reversed(), glimpse, team, public)

  seen_next
}

const ways_to_hide: List<Request> = [
  :restrict(1, true),
  :merge(2, 1),
  :merge(1, 2),
  :edit_note(1, "Secret words", [1, 2, 4], :manager),
]

test "a note that's made private while it's being published is hidden from then on" {
  set_time_limit(5m)
  rival = each(ways_to_hide)
  with_server(() => {
    seen_next = race_publishing(prepare(), rival)
    for reply in [seen_next, public_view(page)] {
      expect page_of(reply).map(shown => shown.notes.size) is none | some(0)
    }
  })
}

const other_rivals: List<Request> = [
  :merge(3, 1),
  :edit_note(1, "Other words", [1], :manager),
  :edit_note(1, "Other words", [1, 3, 4], :writer),
  :delete_note(1),
  :cancel(stable(1)),
  :renumber(stable(1), 2),
]

test "a merge, an edit or a cancellation that races the publishing comes wholly before or after it" {
  set_time_limit(5m)
  rival = each(other_rivals)
  with_server(() => { _ = race_publishing(prepare(), rival) })
}

const advice_rivals: List<Request> = [
  :advise(3, "Other advice"),
  :translate_advice(3, "de", "Anderer Rat", none),
  :delete_advice(3, :writer),
  :delete_advice(3, :manager),
  :restrict(3, true),
  :merge(2, 3),
]

test "work on advice that races the publishing comes wholly before or after it" {
  set_time_limit(5m)
  rival = each(advice_rivals)
  with_server(() => {
    var model = prepare()
    perform(edit model, :report(3, stable(1)))
    perform(edit model, :advise(3, "Advice"))
    perform(edit model, :translate_advice(3, "de", "Rat", none))
    _ = race_publishing(model, rival)
  })
}

const renumbering_rivals: List<Request> = [
  :plan(stable(0)),
  :renumber(stable(1), 0),
  :renumber(stable(3), 4),
  :cancel(stable(3)),
  :publish(stable(1)),
  :record(1, stable(3), :backed_out),
  :report(3, stable(3)),
]

fn explains_pages(take model: Model, calls: [Call]) -> Bool {
  for call in calls {
    if not follow(edit model, call.request, call.reply) { return false }
  }

  model.releases.keys().all(release => {
    page_of(view("{release.path()}?locale=de")) == model.team_page(release, "de")
  })
}

test "a request that races a renumbering comes wholly before or after it" {
  set_time_limit(5m)
  requests: List<Request> = [:renumber(stable(3), 0), each(renumbering_rivals)]
  with_server(() => {
    var model = prepare()
    for version in [2, 3] { perform(edit model, :plan(stable(version))) }
    perform(edit model, :publish(stable(2)))
    perform(edit model, :record(3, stable(3), :landed))
    calls = simulate(only: [], () => tasks.map(requests, request => Call {
      request,
      reply: send(request),
    }))

    expect explains_pages(model, calls) or explains_pages(model, calls.reversed())
    for call in calls {
      if call.reply.status() == 409 {
        expect call.reply.text_at("code") is "version_taken" | "release_canceled"
      }
    }
  })
}
