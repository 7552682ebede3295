#!/usr/bin/env python3
"""Renumbers a release of 10,000 landings to below a published one."""
from service import call, plan, run_sql, running, timed
from stages import add_early_reports, add_follow_ups, ship_large_release

# The newest release gets all 10,000 follow-ups.
LAND_FOLLOW_UPS = """
insert into landing select id, (select max(id) from release), 'landed'
  from change where summary = 'A follow-up'
"""

with running():
    ship_large_release()
    call("POST", "/releases/stable/203/publish")
    add_follow_ups()
    add_early_reports()

    # The page of 203 would stop listing this bug if it gained the follow-ups.
    call("PUT", "/releases/stable/1/known-issues/30")

    plan(204)
    run_sql(LAND_FOLLOW_UPS)
    before = timed("GET", "/public/releases/stable/203")
    timed("POST", "/releases/stable/204/renumber", {"version": "202.2"})
    assert timed("GET", "/public/releases/stable/203") == before
    assert [issue["id"] for issue in before["known_issues"]] == [10, 30]

    follow_up = call("GET", "/bugs/20/changes")["items"][-1]["id"]
    landings = call("GET", f"/changes/{follow_up}/landings")
    states = {landing["version"]: landing["state"] for landing in landings}
    assert states == {"202.2": "landed", "203": "absent"}
