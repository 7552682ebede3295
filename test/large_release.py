#!/usr/bin/env python3
"""Shows and publishes a release of 10,000 fixes and 2,000 notes."""
from service import plan, run_sql, running, timed

# The newest release has none of 201's fixes.
MISSING_FIXES = """
insert into landing select change_id, (select max(id) from release), 'absent'
  from landing where release_id = 201
"""


def foreseen_corrections(version):
    view = timed("GET", f"/releases/stable/{version}?locale=l7")
    return sum(entry["note_version"] == str(version) for entry in view["corrections"])


with running():
    view = timed("GET", "/releases/stable/201?locale=l7")
    assert (len(view["notes"]), len(view["fixes_without_text"])) == (2000, 8000)

    # Another release ships those fixes first, while their drafts wait in 201.
    plan("202.1")
    assert len(timed("POST", "/releases/stable/202.1/publish")["unannounced_fixes"]) == 10_000
    assert len(timed("GET", "/releases/stable/202.1")["unannounced_fixes"]) == 10_000

    # The drafts would only need corrections if their fixes were missing from that release.
    assert foreseen_corrections(201) == 0
    run_sql(MISSING_FIXES)
    assert foreseen_corrections(201) == 1900
    run_sql("delete from landing where state = 'absent'")

    timed("POST", "/releases/stable/201/cancel")
    outcome = timed("POST", "/releases/stable/202/publish")
    assert (len(outcome["published"]), len(outcome["withheld"])) == (1900, 100)
    assert outcome["unannounced_fixes"] == []

    timed("PUT", "/releases/stable/202/changes/10", {"state": "backed_out"})
    view = timed("GET", "/public/releases/stable/202?locale=l7")
    assert [note["text"] for note in view["notes"]] == ["Translated"] * 1900
    assert [entry["note_id"] for entry in view["corrections"]] == [10]
    assert [issue["id"] for issue in view["known_issues"]] == [10]

    for path in ["/public/releases/stable/200", "/releases/stable/200", "/notes", "/notes/10"]:
        timed("GET", path)
