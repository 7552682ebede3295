#!/usr/bin/env python3
"""Sends the largest notes and advice, and many writes at once. The checks may run in any order."""
from concurrent.futures import ThreadPoolExecutor

from service import call, running, timed
from stages import ship_large_release

LONGEST_TEXT = "\U0001F98A" * 5000


def check_largest_note():
    note = timed("POST", "/notes", {"text": LONGEST_TEXT, "bugs": list(range(1, 201))})
    translation = {"text": LONGEST_TEXT, "original": LONGEST_TEXT}
    timed("PUT", f"/notes/{note['id']}/translations/de", translation)
    assert timed("GET", f"/notes/{note['id']}")["places"][0]["version"] == "1"

    # Once it's published, it gains as many other bugs as it can name, and loses them again.
    note = call("POST", "/notes", {"text": LONGEST_TEXT, "bugs": [1]})
    assert note["id"] in timed("POST", "/releases/stable/1/publish")["published"]
    for bugs in [list(range(1, 201)), [1]]:
        assert timed("PATCH", f"/notes/{note['id']}", {"bugs": bugs})["bugs"] == bugs


def check_largest_advice():
    translation = {"text": LONGEST_TEXT, "original": LONGEST_TEXT}
    timed("PUT", "/bugs/10/advice", {"text": LONGEST_TEXT})
    timed("PUT", "/bugs/10/advice/translations/de", translation)
    assert timed("GET", "/bugs/10/advice") == {"text": LONGEST_TEXT}
    assert timed("GET", "/bugs/10/advice/translations")["items"][0]["text"] == LONGEST_TEXT

    timed("POST", "/releases/stable/203/publish")
    [issue] = timed("GET", "/public/releases/stable/202?locale=de")["known_issues"]
    assert issue["advice"] == [{"bug": 10, "text": LONGEST_TEXT, "locale": "de"}]
    timed("DELETE", "/bugs/10/advice")


def add_noted_fix(bug):
    call("POST", "/bugs", {"id": bug, "title": "x" * 500, "is_restricted": False})
    change = call("POST", f"/bugs/{bug}/changes", {"summary": "x" * 500})
    call("PUT", f"/releases/stable/203/changes/{change['id']}", {"state": "landed"})
    return call("POST", "/notes", {"text": "Words", "bugs": [bug]})["id"]


def check_many_callers():
    with ThreadPoolExecutor(8) as pool:
        added = pool.map(add_noted_fix, range(200_001, 200_201))
        for _ in range(3):
            timed("POST", "/releases/stable/203/publish")
        notes = sorted(added)

    call("POST", "/releases/stable/203/publish")
    assert [note["id"] for note in call("GET", "/public/releases/stable/203")["notes"]] == notes


with running():
    # So 203 has no drafts yet, and bug 10 is the only known issue of 202 and 203.
    ship_large_release()
    check_largest_note()
    check_many_callers()
    check_largest_advice()
