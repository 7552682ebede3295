#!/usr/bin/env python3
"""Gives 10,000 fixed bugs a follow-up, and then makes nearly all of them known issues."""
from service import running, timed
from stages import add_early_reports, add_follow_ups, ship_large_release


def known_issues(version):
    view = timed("GET", f"/public/releases/stable/{version}")
    return [issue["id"] for issue in view["known_issues"]]


with running():
    ship_large_release()
    add_follow_ups()
    assert known_issues(200) == []

    timed("PUT", "/releases/stable/1/known-issues/30")
    timed("PATCH", "/changes/10", {"is_obsolete": True})
    assert (known_issues(200), known_issues(202)) == ([30], [10, 30])

    # Bug 30's new report keeps it listed in every version, so it has no `fixed_in`.
    add_early_reports()
    outcome = timed("POST", "/releases/stable/1/publish")
    assert outcome["issues_without_advice"] == []
    assert len(timed("GET", "/releases/stable/1?locale=l7")["known_issues"]) == 9951

    issues = timed("GET", "/public/releases/stable/1?locale=l7")["known_issues"]
    assert [issue["advice"][0]["text"] for issue in issues] == ["Translated"] * 8956
    fixed_in = {issue["id"]: issue.get("fixed_in") for issue in issues}
    assert [fixed_in[bug] for bug in [30, 510, 520, 99_990]] == [None, "2", "4", "200"]
