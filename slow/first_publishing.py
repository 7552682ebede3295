#!/usr/bin/env python3
"""Publishes a first large release through the API alone, and reads an older page just afterward.

It takes a few minutes, so the gate leaves it out. After `stet build`, run
    DATA=$(mktemp -d) kit/bin/with-database slow/first_publishing.py
"""
import statistics
import subprocess
import sys
import time
from concurrent.futures import ThreadPoolExecutor
from pathlib import Path

sys.path.insert(0, str(Path(__file__).resolve().parents[1] / "test"))
from service import call, plan, running


def add_fix(bug):
    call("POST", "/bugs", {"id": bug, "title": f"Bug {bug}", "is_restricted": False})
    change = call("POST", f"/bugs/{bug}/changes", {"summary": "A patch"})
    call("PUT", f"/releases/stable/129/changes/{change['id']}", {"state": "landed"})
    if bug % 5 == 0:
        call("POST", "/notes", {"text": f"Note {bug}", "bugs": [bug]})
        call("PUT", f"/releases/stable/128/known-issues/{bug}")


def seconds_for_page():
    started = time.monotonic()
    assert len(call("GET", "/public/releases/stable/128")["known_issues"]) == 2000
    return time.monotonic() - started


with running(stderr=subprocess.DEVNULL):
    plan(128, 129)
    call("POST", "/releases/stable/128/publish")
    with ThreadPoolExecutor(4) as pool:
        list(pool.map(add_fix, range(1, 10_001)))

    time.sleep(65)  # Postgres analyzes the tables once a minute.
    before = statistics.median(seconds_for_page() for _ in range(30))
    assert len(call("POST", "/releases/stable/129/publish")["published"]) == 2000
    after = max(seconds_for_page() for _ in range(10))
    print(f"{before:.2f} s before the publishing, and at most {after:.2f} s after it")
    assert after < 1
