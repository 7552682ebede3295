#!/usr/bin/env python3
"""Checks that no page stalls just after a table has grown.

A new database is filled a table or two at a time. Before each step, Postgres analyzes the tables and
plans the statements of the pages and of publishing. After the step, it has only those plans
and statistics, as it does for up to a minute in real use.

This script is in test/main/ so that it starts with an empty database.
"""
import os
import sys
import time
from pathlib import Path

sys.path.insert(0, str(Path(__file__).resolve().parents[1]))
from service import call, plan, run_sql, running

# A page takes well under a second, but other scripts share the cores. A stall is 15 s or more.
LIMIT = 8

PAGES = [
    f"{prefix}/releases/stable/{version}?locale=de"
    for prefix, versions in [("/public", [128, 129]), ("", [128, 129, 130])]
    for version in versions
]

NO_AUTOVACUUM = """
do $$ declare name text; begin
  for name in select tablename from pg_tables where schemaname = 'public' loop
    execute format('alter table %I set (autovacuum_enabled = false)', name);
  end loop;
end $$
"""

FIXES = """
insert into bug select n, 'Bug ' || n, false from generate_series(1, 10000) n;
insert into change (bug_id, summary) select id, 'A patch' from bug order by id;
insert into landing select id, 3, 'landed' from change
"""

NOTES = """
insert into note select id, 'Note ' || id from bug where id % 5 = 0;
insert into note_bug select id, id from note;
insert into translation (note_id, locale, text, original, original_hash)
  select id, 'de', 'Translated', text, sha256(convert_to(text, 'UTF8')) from note
"""

REPORTS = "insert into sighting select id, 2 from note"

ADVICE = """
insert into advice select id, 'Advice ' || id from note;
insert into advice_translation (bug_id, locale, text, original, original_hash)
  select bug_id, 'de', 'Translated', text, sha256(convert_to(text, 'UTF8')) from advice
"""

BACKOUTS = "insert into landing select id, 4, 'backed_out' from note"


def publish(version):
    call("POST", f"/releases/stable/{version}/publish", limit=LIMIT)


def read_pages():
    for path in PAGES:
        call("GET", path, limit=LIMIT)


def grow(name, step):
    run_sql("analyze")
    read_pages()
    publish(127)
    started = time.monotonic()
    step()
    read_pages()
    print(f"{time.monotonic() - started:6.2f} s  to add {name} and read the pages", flush=True)


# Postgres keeps a plan if it seems cheap enough. This has it keep them all, on the fewest connections.
url = os.environ["DATABASE_URL"]
url += ("&" if "?" in url else "?") + "options=-c%20plan_cache_mode%3Dforce_generic_plan"
with running(DATABASE_URL=url, SQL_POOL="3"):
    run_sql(NO_AUTOVACUUM)
    plan(127, 128, 129, 130)
    for version in [127, 128, 129]:
        publish(version)

    grow("fixes", lambda: (run_sql(FIXES), publish(129)))
    grow("notes", lambda: run_sql(NOTES))
    grow("reports", lambda: run_sql(REPORTS))
    grow("advice", lambda: run_sql(ADVICE))
    grow("published advice", lambda: publish(128))
    grow("published notes", lambda: publish(129))
    grow("backouts", lambda: run_sql(BACKOUTS))
    grow("corrections", lambda: publish(130))
    assert len(call("GET", "/public/releases/stable/129", limit=LIMIT)["corrections"]) == 2000
