#!/usr/bin/env python3
"""Runs the built server on a long history with one very large release, and many callers at once."""
import time
from concurrent.futures import ThreadPoolExecutor

from service import call, plan, run_sql, running, timed

LONGEST_TEXT = "\U0001F98A" * 5000

# Versions 1 to 200 are published, with 500 fixes and 50 notes each. One fix in 20 was backed out of
# the next version and restored in the one after. Version 201 has 10,000 fixes and 2,000 drafts.
# Each bug that has a published note was seen in that note's version, before it was published.
# It also has advice in five languages, which is published if its fix was backed out.
HISTORY = """
insert into bug (id, title, is_restricted)
  select n, 'Bug ' || n, n % 100 = 0 from generate_series(1, 110000) n;
insert into change (bug_id, summary) select id, 'A patch' from bug order by id;
insert into landing select id, least(201, 1 + (id - 1) / 500), 'landed' from change;
insert into landing select change_id, release_id + later, undone.state
  from landing, (values (1, 'backed_out'), (2, 'landed')) undone (later, state)
  where change_id % 20 = 0 and release_id < 199;
insert into note select id, 'Note ' || id from bug where id % 10 = 0 or id > 100000 and id % 5 = 0;
select setval('note_id_seq', 110000);
insert into note_bug select id, id from note;
insert into translation (note_id, locale, text, original, original_hash)
  select id, 'l' || n, 'Translated', text, sha256(convert_to(text, 'UTF8'))
  from note, generate_series(1, 50) n where id > 100000;
insert into publication select id, 'stable', 1 + (id - 1) / 500, text, array[id]
  from note where id <= 100000;
insert into correction (note_id, channel, release_id, kind)
  select note_id, channel, release_id + later, kind
  from publication, (values (1, 'backed_out'), (2, 'restored')) undone (later, kind)
  where note_id % 20 = 0 and release_id < 199;
insert into sighting select note_id, release_id from publication;
insert into advice select bug_id, 'Advice ' || bug_id from sighting;
insert into advice_translation (bug_id, locale, text, original, original_hash)
  select bug_id, 'l' || n, 'Translated', text, sha256(convert_to(text, 'UTF8'))
  from advice, generate_series(3, 7) n;
insert into published_advice select bug_id, 'stable', '', text from advice where bug_id % 20 = 0;
insert into published_advice
  select bug_id, 'stable', locale, text from advice_translation where bug_id % 20 = 0;
update release set state = 'published' where id <= 200;
analyze
"""

# The newest release has none of 201's fixes.
MISSING_FIXES = """
insert into landing select change_id, (select max(id) from release), 'absent'
  from landing where release_id = 201
"""

# Every bug that was seen gets a change that has landed nowhere.
FOLLOW_UPS = "insert into change (bug_id, summary) select bug_id, 'A follow-up' from sighting"

# They were all there from the start, too.
EARLY_REPORTS = "insert into sighting select bug_id, 1 from sighting on conflict do nothing"

# The newest release gets all 10,000 follow-ups.
LAND_FOLLOW_UPS = """
insert into landing select id, (select max(id) from release), 'landed'
  from change where summary = 'A follow-up'
"""


def foreseen_corrections(version):
    view = timed("GET", f"/releases/stable/{version}?locale=l7")
    return sum(entry["note_version"] == str(version) for entry in view["corrections"])


def check_large_release():
    view = timed("GET", "/releases/stable/201?locale=l7")
    assert (len(view["notes"]), len(view["fixes_without_text"])) == (2000, 8000)

    # Another release ships those fixes first, while their drafts wait in 201.
    plan("202.1")
    assert len(timed("POST", "/releases/stable/202.1/publish")["unannounced_fixes"]) == 10_000
    assert len(timed("GET", "/releases/stable/202.1")["unannounced_fixes"]) == 10_000

    # The drafts would only need corrections if their fixes were missing from that release.
    assert foreseen_corrections(201) == 0
    run_sql(MISSING_FIXES)
    assert foreseen_corrections(201) == 1900
    run_sql("delete from landing where state = 'absent'")

    timed("POST", "/releases/stable/201/cancel")
    outcome = timed("POST", "/releases/stable/202/publish")
    assert (len(outcome["published"]), len(outcome["withheld"])) == (1900, 100)
    assert outcome["unannounced_fixes"] == []

    timed("PUT", "/releases/stable/202/changes/10", {"state": "backed_out"})
    view = timed("GET", "/public/releases/stable/202?locale=l7")
    assert [note["text"] for note in view["notes"]] == ["Translated"] * 1900
    assert [entry["note_id"] for entry in view["corrections"]] == [10]
    assert [issue["id"] for issue in view["known_issues"]] == [10]

    for path in ["/public/releases/stable/200", "/releases/stable/200", "/notes", "/notes/10"]:
        timed("GET", path)


def check_largest_note():
    note = timed("POST", "/notes", {"text": LONGEST_TEXT, "bugs": list(range(1, 201))})
    translation = {"text": LONGEST_TEXT, "original": LONGEST_TEXT}
    timed("PUT", f"/notes/{note['id']}/translations/de", translation)
    assert timed("GET", f"/notes/{note['id']}")["places"][0]["version"] == "1"

    # Once it's published, it gains as many other bugs as it can name, and loses them again.
    note = call("POST", "/notes", {"text": LONGEST_TEXT, "bugs": [1]})
    assert note["id"] in timed("POST", "/releases/stable/1/publish")["published"]
    for bugs in [list(range(1, 201)), [1]]:
        assert timed("PATCH", f"/notes/{note['id']}", {"bugs": bugs})["bugs"] == bugs


def check_largest_advice():
    translation = {"text": LONGEST_TEXT, "original": LONGEST_TEXT}
    timed("PUT", "/bugs/10/advice", {"text": LONGEST_TEXT})
    timed("PUT", "/bugs/10/advice/translations/de", translation)
    assert timed("GET", "/bugs/10/advice") == {"text": LONGEST_TEXT}
    assert timed("GET", "/bugs/10/advice/translations")["items"][0]["text"] == LONGEST_TEXT

    timed("POST", "/releases/stable/203/publish")
    [issue] = timed("GET", "/public/releases/stable/202?locale=de")["known_issues"]
    assert issue["advice"] == [{"bug": 10, "text": LONGEST_TEXT, "locale": "de"}]
    timed("DELETE", "/bugs/10/advice")


def add_noted_fix(bug):
    call("POST", "/bugs", {"id": bug, "title": "x" * 500, "is_restricted": False})
    change = call("POST", f"/bugs/{bug}/changes", {"summary": "x" * 500})
    call("PUT", f"/releases/stable/203/changes/{change['id']}", {"state": "landed"})
    return call("POST", "/notes", {"text": "Words", "bugs": [bug]})["id"]


def check_many_callers():
    with ThreadPoolExecutor(8) as pool:
        added = pool.map(add_noted_fix, range(200_001, 200_201))
        for _ in range(3):
            timed("POST", "/releases/stable/203/publish")
        notes = sorted(added)

    call("POST", "/releases/stable/203/publish")
    assert [note["id"] for note in call("GET", "/public/releases/stable/203")["notes"]] == notes


def measure_public_pages(name, versions):
    paths = [f"/public/releases/stable/{version}?locale=l7" for version in versions]
    started = time.monotonic()
    with ThreadPoolExecutor(16) as pool:
        pages = list(pool.map(lambda path: call("GET", path), paths))
    print(f"{len(pages) / (time.monotonic() - started):6.1f} public pages a second, {name}", flush=True)
    assert all(len(page["notes"]) == 45 for page in pages)


def known_issues(version):
    view = timed("GET", f"/public/releases/stable/{version}")
    return [issue["id"] for issue in view["known_issues"]]


def check_follow_ups():
    run_sql(FOLLOW_UPS)
    assert known_issues(200) == []

    timed("PUT", "/releases/stable/1/known-issues/30")
    timed("PATCH", "/changes/10", {"is_obsolete": True})
    assert (known_issues(200), known_issues(202)) == ([30], [10, 30])


def check_many_known_issues():
    run_sql(EARLY_REPORTS)
    outcome = timed("POST", "/releases/stable/1/publish")
    assert outcome["issues_without_advice"] == []
    assert len(timed("GET", "/releases/stable/1?locale=l7")["known_issues"]) == 9951

    issues = timed("GET", "/public/releases/stable/1?locale=l7")["known_issues"]
    assert [issue["advice"][0]["text"] for issue in issues] == ["Translated"] * 8956
    fixed_in = {issue["id"]: issue.get("fixed_in") for issue in issues}
    assert [fixed_in[bug] for bug in [30, 510, 520, 99_990]] == [None, "2", "4", "200"]


def check_large_renumbering():
    plan(204)
    run_sql(LAND_FOLLOW_UPS)
    before = timed("GET", "/public/releases/stable/203")
    timed("POST", "/releases/stable/204/renumber", {"version": "202.2"})
    assert timed("GET", "/public/releases/stable/203") == before

    follow_up = call("GET", "/bugs/20/changes")["items"][-1]["id"]
    landings = call("GET", f"/changes/{follow_up}/landings")
    states = {landing["version"]: landing["state"] for landing in landings}
    assert states == {"202.2": "landed", "203": "absent"}


with running():
    plan(*range(1, 204))
    run_sql(HISTORY)
    measure_public_pages("over all releases", range(2, 201, 2))
    measure_public_pages("for the oldest", list(range(1, 11)) * 10)
    measure_public_pages("for the latest", list(range(191, 201)) * 3)
    check_large_release()
    check_largest_note()
    check_many_callers()
    check_largest_advice()
    check_follow_ups()
    check_many_known_issues()
    check_large_renumbering()
