import server/scenarios
import ./team {
  add_bug, add_fix, admin, advise, ids, merge, plan, public_view, publish, report, restrict,
  translate_advice, try_advise, try_publish, view, with_server,
}

with scenarios

test "a bug has one draft of its own, with a note's limits" {
  with_server(() => {
    expect try_advise(1, "Restart.").status() == 404
    for bug in [1, 2] { add_bug(bug) }
    expect admin().get("/bugs/1/advice").status() == 404
    for text in ["", " ", "é".repeat(5001)] { expect try_advise(1, text).status() == 400 }
    for text in ["é".repeat(5000), "Restart."] {
      advise(1, text)
      expect admin().get("/bugs/1/advice").body == json.object().put("text", text).finish()
    }

    merge(1, 2)
    expect admin().get("/bugs/2/advice").status() == 404
    expect admin().delete("/bugs/2/advice").status() == 404
    expect admin().delete("/bugs/1/advice").status() == 204
    expect admin().get("/bugs/1/advice").status() == 404
  })
}

test "advice covers no fix, and makes no known issue" {
  with_server(() => {
    plan("stable", ["127", "128"])
    _ = add_fix(1, "stable/128")
    advise(1, "Restart.")
    expect ids(view("stable/127"), "known_issues") == []
    expect ids(view("stable/128"), "fixes_without_text") == [1]
  })
}

// One list of the page's only known issue, as in ["1: Hallo (de)"].
fn entries(page: scenarios.Reply, list: Str) -> List<Text> {
  expect page.int_at("known_issues.size") == 1
  json.parse(page.json_at("known_issues.0.{list}"))
    .root()
    .items()
    .map(entry => "{entry.at("bug").int()}: {team.words(entry)}")
}

fn drafted(release: Str) -> List<Text> { entries(view(release), "draft_advice") }

test "only the team sees drafts, and which known issues have none" {
  with_server(() => {
    plan("stable", ["128"])
    for bug in [1, 2] {
      add_bug(bug, is_restricted: bug == 2)
      report(bug, "stable/128")
    }

    advise(1, "Restart.")
    translate_advice(1, "de", "Neu starten.")
    for reply in [try_publish("stable/128"), view("stable/128")] {
      expect reply.json_at("issues_without_advice")
        == `[{"id":2,"title":"Bug 2","is_private":true}]`
    }

    expect not public_view("stable/128").contains("_advice")

    merge(1, 2)
    expect ids(view("stable/128"), "issues_without_advice") == []
    expect drafted("stable/128?locale=fr") == ["1: Restart."]
    expect drafted("stable/128?locale=de-AT") == ["1: Neu starten. (de)"]
  })
}

// The team's view has to have the same copies as the public page.
fn shown(release: Str) -> List<Text> {
  public = entries(public_view(release), "advice")
  expect entries(view(release), "advice") == public
  public
}

test "the public reads advice once it's published, in every release of the channel that lists the bug" {
  with_server(() => {
    plan("stable", ["128", "129"])
    add_bug(1)
    report(1, "stable/128")
    expect ids(try_publish("stable/128"), "issues_without_advice") == [1]
    expect shown("stable/128") == []

    before = public_view("stable/128").body
    advise(1, "Print to PDF.")
    translate_advice(1, "de", "Als PDF drucken.")
    expect public_view("stable/128").body == before
      and drafted("stable/128") == ["1: Print to PDF."]
    expect ids(view("stable/128"), "issues_without_advice") == []

    publish("stable/129")
    for is_reworded in [false, true] {
      if is_reworded { advise(1, "Restart first.") }
      for release in ["stable/128", "stable/129"] {
        expect shown(release) == ["1: Print to PDF."]
        expect shown("{release}?locale=de-AT") == ["1: Als PDF drucken. (de)"]
      }
    }

    publish("stable/128")
    for page in ["stable/128", "stable/129", "stable/128?locale=de", "stable/129?locale=de"] {
      expect shown(page) == ["1: Restart first."] and not public_view(page).contains("locale")
    }
  })
}

test "each channel keeps its own copy, and only a manager can delete them" {
  with_server(() => {
    add_bug(1)
    advise(1, "Old")
    for channel in ["beta", "stable"] {
      plan(channel, ["128"])
      report(1, "{channel}/128")
      publish("{channel}/128")
    }

    advise(1, "New")
    publish("beta/128")
    expect team.add_member(:engineer).put("/bugs/1/advice", `{"text":"Mine"}`).status() == 403
    expect team.add_member(:writer).delete("/bugs/1/advice").status() == 403
    expect not team.database_allows("delete from advice")
    expect shown("beta/128") == ["1: New"] and shown("stable/128") == ["1: Old"]

    expect admin().delete("/bugs/1/advice").status() == 204
    expect shown("beta/128") == [] and shown("stable/128") == []
    expect admin().get("/bugs/1/advice").status() == 404
  })
}

test "a private bug's advice is neither published nor shown" {
  with_server(() => {
    plan("stable", ["128"])
    add_bug(1, is_restricted: true)
    report(1, "stable/128")
    advise(1, "Turn scripts off.")
    publish("stable/128")
    expect ids(public_view("stable/128"), "known_issues") == []

    restrict(1, false)
    expect shown("stable/128") == []
    publish("stable/128")
    expect shown("stable/128") == ["1: Turn scripts off."]

    restrict(1, true)
    expect ids(public_view("stable/128"), "known_issues") == []
  })
}

test "merged bugs each keep their advice, under the main bug" {
  with_server(() => {
    plan("stable", ["128"])
    for bug in [20, 10] {
      add_bug(bug)
      report(bug, "stable/128")
      advise(bug, "For {bug}")
    }

    publish("stable/128")
    merge(10, 20)
    expect ids(public_view("stable/128"), "known_issues") == [20]
    expect shown("stable/128") == ["10: For 10", "20: For 20"]

    expect admin().delete("/bugs/10/advice").status() == 204
    expect shown("stable/128") == ["20: For 20"]
  })
}

test "a release doesn't publish the advice of a bug that it doesn't list" {
  with_server(() => {
    plan("stable", ["127", "128"])
    _ = add_fix(1, "stable/128")
    report(1, "stable/127")
    publish("stable/127")
    advise(1, "Upgrade.")
    publish("stable/128")
    expect shown("stable/127") == []
    expect team.add_member(:writer).delete("/bugs/1/advice").status() == 204
  })
}

test "publishing again revises and removes translations, even of the same words" {
  with_server(() => {
    plan("stable", ["128"])
    add_bug(1)
    report(1, "stable/128")
    advise(1, "Hello")
    translate_advice(1, "de", "Hallo")
    translate_advice(1, "de-AT", "Servus")
    publish("stable/128")

    translate_advice(1, "de", "Guten Tag")
    expect admin().delete("/bugs/1/advice/translations/de-AT").status() == 204
    expect shown("stable/128?locale=de-AT") == ["1: Servus (de-at)"]
    publish("stable/128")
    expect shown("stable/128?locale=de-AT") == ["1: Guten Tag (de)"]
  })
}

fn publish_in_both_channels() {
  add_bug(1)
  advise(1, "Old")
  translate_advice(1, "de", "Alt")
  for channel in ["beta", "stable"] {
    plan(channel, ["128"])
    report(1, "{channel}/128")
    publish("{channel}/128")
  }
}

test "advice that a restriction hid isn't public again until a manager publishes it" {
  with_server(() => {
    publish_in_both_channels()
    restrict(1, true)
    for release in ["beta/128", "stable/128"] {
      expect entries(view("{release}?locale=de"), "advice") == []
      expect drafted(release) == ["1: Old"] and drafted("{release}?locale=de") == ["1: Alt (de)"]
    }

    advise(1, "New")
    publish("stable/128")
    restrict(1, false)
    expect shown("beta/128") == [] and shown("stable/128") == []

    publish("stable/128")
    expect shown("beta/128?locale=de") == [] and shown("stable/128") == ["1: New"]

    add_bug(2, is_restricted: true)
    merge(2, 1)
    restrict(2, false)
    expect shown("beta/128") == [] and shown("stable/128") == []
  })
}

test "a bug loses its copies whichever of its merged bugs is restricted, and whenever" {
  (duplicate, main) = each((1, 2), (2, 1))
  is_merged_first = each(false, true)
  with_server(() => {
    publish_in_both_channels()
    add_bug(2)
    if is_merged_first {
      merge(duplicate, main)
      expect shown("beta/128") == ["1: Old"]
    }

    restrict(2, true)
    if not is_merged_first { merge(duplicate, main) }
    restrict(2, false)
    expect shown("beta/128") == [] and shown("stable/128?locale=de") == []
  })
}

test "a writer may delete advice once a restriction has removed its copies" {
  with_server(() => {
    plan("stable", ["128"])
    add_bug(1)
    report(1, "stable/128")
    advise(1, "Restart.")
    publish("stable/128")
    writer = team.add_member(:writer)
    expect writer.delete("/bugs/1/advice").status() == 403

    for is_restricted in [true, false] { restrict(1, is_restricted) }
    expect writer.delete("/bugs/1/advice").status() == 204
    expect writer.get("/bugs/1/advice").status() == 404
  })
}

test "no statement can make a bug private and leave its copies" {
  with_server(() => {
    publish_in_both_channels()
    add_bug(2, is_restricted: true)
    expect not team.database_allows("update bug set is_restricted = true where id = 1")
    expect not team.database_allows("update bug set duplicate_of = 1 where id = 2")
    expect not team.database_allows("update bug set duplicate_of = 2 where id = 1")
  })
}

// Bug 2 is restricted, and is a duplicate of bug 1. Bug 3 is public.
const old_copies: Sql = """
  insert into release (channel, version, state, sort_key) values
    ('stable', '128', 'published', '000000128.000000000.000000000.000000000.000000003.000000000');
  insert into bug values (1, 'A bug', false, null), (2, 'A bug', true, 1), (3, 'A bug', false, null);
  insert into sighting select id, 1 from bug;
  insert into advice select id, 'Draft' from bug;
  insert into published_advice select id, 'stable', locale, 'Old' from bug, unnest(array['', 'de']) locale
  """

test "the upgrade removes the copies of private bugs, and no others" {
  team.with_old_rows(:before_bases, [old_copies], () => {
    restrict(2, false)
    page = view("stable/128?locale=de")
    expect page.int_at("known_issues.0.advice.size") == 0
    expect page.int_at("known_issues.0.draft_advice.size") == 2
    expect page.text_at("known_issues.1.advice.0.text") == "Old"
  })
}
