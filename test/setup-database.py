#!/usr/bin/env python3
"""Fills the database with a long history and one very large release.

It runs first, and each other script in this folder gets its own copy of what it leaves.
"""
from service import plan, run_sql, running

# Versions 1 to 200 are published, with 500 fixes and 50 notes each. One fix in 20 was backed out of
# the next version and restored in the one after. Version 201 has 10,000 fixes and 2,000 drafts.
# Each bug that has a published note was seen in that note's version, before it was published.
# It also has advice in five languages, which is published if its fix was backed out.
# Versions 201 to 203 are planned. A release's id is its version, and a change's or a note's its bug's.
HISTORY = """
insert into bug (id, title, is_restricted)
  select n, 'Bug ' || n, n % 100 = 0 from generate_series(1, 110000) n;
insert into change (bug_id, summary) select id, 'A patch' from bug order by id;
insert into landing select id, least(201, 1 + (id - 1) / 500), 'landed' from change;
insert into landing select change_id, release_id + later, undone.state
  from landing, (values (1, 'backed_out'), (2, 'landed')) undone (later, state)
  where change_id % 20 = 0 and release_id < 199;
insert into note select id, 'Note ' || id from bug where id % 10 = 0 or id > 100000 and id % 5 = 0;
select setval('note_id_seq', 110000);
insert into note_bug select id, id from note;
insert into translation (note_id, locale, text, original, original_hash)
  select id, 'l' || n, 'Translated', text, sha256(convert_to(text, 'UTF8'))
  from note, generate_series(1, 50) n where id > 100000;
insert into publication select id, 'stable', 1 + (id - 1) / 500, text, array[id]
  from note where id <= 100000;
insert into correction (note_id, channel, release_id, kind)
  select note_id, channel, release_id + later, kind
  from publication, (values (1, 'backed_out'), (2, 'restored')) undone (later, kind)
  where note_id % 20 = 0 and release_id < 199;
insert into sighting select note_id, release_id from publication;
insert into advice select bug_id, 'Advice ' || bug_id from sighting;
insert into advice_translation (bug_id, locale, text, original, original_hash)
  select bug_id, 'l' || n, 'Translated', text, sha256(convert_to(text, 'UTF8'))
  from advice, generate_series(3, 7) n;
insert into published_advice select bug_id, 'stable', '', text from advice where bug_id % 20 = 0;
insert into published_advice
  select bug_id, 'stable', locale, text from advice_translation where bug_id % 20 = 0;
update release set state = 'published' where id <= 200;
analyze
"""

with running():
    plan(*range(1, 204))
    run_sql(HISTORY)
