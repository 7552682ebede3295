"""Later stages of the history in setup-database.py, which more than one script begins from."""
from service import call, plan, run_sql


def ship_large_release():
    """Leaves 201 canceled, its fixes in 202.1 and its notes in 202, which has lost bug 10's fix."""
    plan("202.1")
    call("POST", "/releases/stable/202.1/publish")
    call("POST", "/releases/stable/201/cancel")
    call("POST", "/releases/stable/202/publish")
    call("PUT", "/releases/stable/202/changes/10", {"state": "backed_out"})


def add_follow_ups():
    """Gives each of the 10,000 bugs that were reported a change that has landed nowhere."""
    run_sql("insert into change (bug_id, summary) select bug_id, 'A follow-up' from sighting")


def add_early_reports():
    """Reports each of those bugs in version 1 too, before any note."""
    run_sql("insert into sighting select bug_id, 1 from sighting on conflict do nothing")
