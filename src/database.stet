// The tables. `stet test` checks every statement in the program against them.
import server/db
import server/db_rules
import server/idempotency_sql

pub type Migrations {}

// At startup the server runs any of these that it hasn't run before. To change a table, add a step
// at the end, and never edit one that has run. For a rule that spans rows, such as a total, add a
// step from server/db_rules (`stet doc SQL-RULES.checked`).
pub Migrations is db.Schema {
  steps = [
    // Another app has another id, so neither starts on the other's database. Only change it if you
    // copy this project to begin a new app.
    db.app_id("b2aee6e69b05a78c"),
    idempotency_sql.create_table,
    db.step(
      "create_account",
      """
        create table account (
          id bigserial primary key,
          name text not null,
          role text not null,
          token_hash bytea unique);
        insert into account (name, role) values ('admin', 'manager')
        """,
    ),
    db.step(
      "create_release",
      """
        create table release (
          id bigserial primary key,
          channel text not null,
          version text not null,
          sort_key text collate "C" not null,
          state text not null default 'planned'
            check (state in ('planned', 'published', 'canceled')),
          unique (channel, sort_key),
          unique (id, channel))
        """,
    ),
    // A duplicate points straight at its main bug, so bugs that were merged share a main_id.
    db.step(
      "create_bug",
      """
        create table bug (
          id bigint primary key,
          title text not null,
          is_restricted boolean not null,
          duplicate_of bigint references bug check (duplicate_of <> id),
          main_id bigint not null generated always as (coalesce(duplicate_of, id)) stored);
        create index bug_by_main on bug (main_id)
        """,
    ),
    db.step(
      "create_change",
      """
        create table change (
          id bigserial primary key,
          bug_id bigint not null references bug,
          summary text not null,
          is_obsolete boolean not null default false);
        create index change_by_bug on change (bug_id, id);
        create table landing (
          change_id bigint not null references change,
          release_id bigint not null references release,
          state text not null check (state in ('landed', 'backed_out', 'absent')),
          primary key (change_id, release_id));
        create index landing_by_release on landing (release_id, state)
        """,
    ),
    db.step(
      "create_note",
      """
        create table note (id bigserial primary key, text text not null);
        create table note_bug (
          note_id bigint not null references note on delete cascade,
          bug_id bigint not null references bug,
          primary key (note_id, bug_id));
        create index note_bug_by_bug on note_bug (bug_id)
        """,
    ),
    // A note's text and changes as they were when it was published. The key allows one per channel.
    db.step(
      "create_publication",
      """
        create table publication (
          note_id bigint not null references note,
          channel text not null,
          release_id bigint not null,
          text text not null,
          needs bigint[] not null,
          primary key (note_id, channel),
          foreign key (release_id, channel) references release (id, channel));
        create index publication_by_release on publication (release_id)
        """,
    ),
    db_rules.on_update("publication_never_changes", "publication", "false"),
    db_rules.on_delete("publication_never_erased", "publication", "false"),
    db_rules.on_update("release_state_is_final", "release", "old.state in ('planned', new.state)"),
    // Replaced by note_keeps_its_published_bugs, below.
    db_rules.on_delete(
      "published_note_keeps_bugs",
      "note_bug",
      "not exists (select 1 from publication where publication.note_id = old.note_id)",
    ),
    db.step(
      "create_correction",
      """
        create table correction (
          id bigserial primary key,
          note_id bigint not null,
          channel text not null,
          release_id bigint not null,
          kind text not null check (kind in ('backed_out', 'restored')),
          foreign key (note_id, channel) references publication,
          foreign key (release_id, channel) references release (id, channel));
        create index correction_by_note on correction (note_id, channel)
        """,
    ),
    db_rules.on_update("correction_never_changes", "correction", "false"),
    db_rules.on_delete("correction_never_erased", "correction", "false"),
    // Each row is a report.
    db.step(
      "create_sighting",
      """
        create table sighting (
          bug_id bigint not null references bug,
          release_id bigint not null references release,
          primary key (release_id, bug_id))
        """,
    ),
    db.step(
      "create_translation",
      """
        create table translation (
          note_id bigint not null references note on delete cascade,
          locale text not null,
          text text not null,
          original text not null,
          primary key (note_id, locale));
        create table published_translation (
          note_id bigint not null,
          channel text not null,
          locale text not null,
          text text not null,
          primary key (note_id, channel, locale),
          foreign key (note_id, channel) references publication)
        """,
    ),
    db_rules.on_update("published_translation_never_changes", "published_translation", "false"),
    db_rules.on_delete("published_translation_never_erased", "published_translation", "false"),
    // Serials give the order of a channel's publications, and those from before this step share 1.
    // They commit in order, since two transactions that publish in one channel always conflict.
    db.step(
      "add_publication_serial",
      """
        alter table publication add column serial bigint not null default 1;
        create sequence publication_serial start 2 owned by publication.serial;
        alter table publication alter column serial set default nextval('publication_serial')
        """,
    ),
    db.step(
      "index_publication_by_serial",
      "create index concurrently if not exists publication_by_serial on publication (channel, serial)",
    ),
    // The channel's highest serial when the report was last recorded. 0 is before every note.
    db.step(
      "add_sighting_after_serial",
      "alter table sighting add column after_serial bigint not null default 0",
    ),
    db_rules.on_update(
      "published_note_swaps_no_bug",
      "note_bug",
      "not exists (select 1 from publication where publication.note_id = old.note_id)",
    ),
    // Replaced by only_planned_release_is_renumbered, below.
    db_rules.on_update(
      "release_keeps_its_place",
      "release",
      "(new.channel, new.version, new.sort_key) = (old.channel, old.version, old.sort_key)",
    ),
    // A view takes each row of these two tables to be published.
    db_rules.on_insert(
      "publication_has_shipped",
      "publication",
      "exists (select 1 from release where id = new.release_id and state = 'published')",
    ),
    db_rules.on_insert(
      "correction_has_shipped",
      "correction",
      "exists (select 1 from release where id = new.release_id and state = 'published')",
    ),
    // A restriction reaches the bugs that share a main_id. If a merge were undone, or a duplicate
    // pointed at another duplicate, a private note could be shown.
    db_rules.on_update(
      "merge_is_final",
      "bug",
      """
        old.duplicate_of is null
        or new.duplicate_of = (select main_id from bug where id = old.duplicate_of)
        """,
    ),
    // Only updates are checked, since no bug is added as a duplicate, and an import would crawl.
    db_rules.on_update(
      "merge_leaves_no_chain",
      "bug",
      """
        new.duplicate_of is null
        or (new.duplicate_of = (select main_id from bug where id = new.duplicate_of)
          and not exists (select 1 from bug where main_id = new.id))
        """,
    ),
    // Set on a record that the service keeps in step with a lower release (see timeline.History).
    db.step(
      "add_landing_source",
      "alter table landing add column source_id bigint references release",
    ),
    // The admin's only token is a setting.
    db.step(
      "admin_has_no_stored_token",
      """
        update account set token_hash = null where id = 1;
        alter table account add constraint admin_has_no_stored_token
          check (id <> 1 or token_hash is null)
        """,
    ),
    // In how many channels the note had been published when it gained the bug. Rows from before
    // this step have 0, so they count as part of every publication.
    db.step(
      "add_note_bug_prior_publications",
      "alter table note_bug add column prior_publications bigint not null default 0",
    ),
    // Dropping a restricted bug that a note was published with would show its text to the public.
    db_rules.on_delete(
      "note_keeps_its_published_bugs",
      "note_bug",
      "old.prior_publications = (select count(*) from publication where note_id = old.note_id)",
    ),
    db_rules.drop("published_note_keeps_bugs"),
    db.step(
      "allow_not_included_correction",
      """
        alter table correction drop constraint correction_kind_check,
          add constraint correction_kind_check
            check (kind in ('backed_out', 'not_included', 'restored'))
        """,
    ),
    // Serials give the order in which a language's translations were last stored.
    db.step(
      "add_translation_serial",
      """
        alter table translation add column serial bigint not null default 0;
        create sequence translation_serial owned by translation.serial;
        alter table translation alter column serial set default nextval('translation_serial')
        """,
    ),
    // A wording can be too long for an index, so the key has its hash.
    db.step(
      "key_translation_by_wording",
      """
        alter table translation add column original_hash bytea;
        update translation set original_hash = sha256(convert_to(original, 'UTF8'));
        alter table translation drop constraint translation_pkey,
          add constraint translation_pkey primary key (note_id, locale, original_hash),
          add check (original_hash = sha256(convert_to(original, 'UTF8')))
        """,
    ),
    db.step(
      "index_sighting_by_bug",
      "create index concurrently if not exists sighting_by_bug on sighting (bug_id)",
    ),
    // Its translations are keyed and ordered as a note's are.
    db.step(
      "create_advice",
      """
        create table advice (bug_id bigint primary key references bug, text text not null);
        create table advice_translation (
          bug_id bigint not null references advice on delete cascade,
          locale text not null,
          text text not null,
          original text not null,
          original_hash bytea not null check (original_hash = sha256(convert_to(original, 'UTF8'))),
          serial bigserial,
          primary key (bug_id, locale, original_hash))
        """,
    ),
    // A copy has a row for each language, and one with an empty locale for its own words. A writer
    // can delete a draft, so that mustn't cascade to its copies.
    db.step(
      "create_published_advice",
      """
        create table published_advice (
          bug_id bigint not null references advice,
          channel text not null,
          locale text not null,
          text text not null,
          primary key (bug_id, channel, locale))
        """,
    ),
    db_rules.on_update(
      "only_planned_release_is_renumbered",
      "release",
      """
        new.channel = old.channel
        and (old.state = 'planned' or (new.version, new.sort_key) = (old.version, old.sort_key))
        """,
    ),
    db_rules.drop("release_keeps_its_place"),
    // See timeline.Basis. Its positions are stored as sort keys, and its start as the release
    // below.
    db.step(
      "create_basis",
      """
        create table basis (
          change_id bigint not null references change,
          release_id bigint not null references release,
          floor_id bigint references release,
          ignored text[] not null,
          kept jsonb not null,
          is_listed boolean not null,
          primary key (change_id, release_id));
        alter table landing add column is_service boolean not null default false
        """,
    ),
    // Older rows don't say which came first. So a published release with a record of its own is
    // taken to have shipped before all the records between it and the one that it follows, or else
    // the published one below. Of the service's records, only those with a source can be told
    // apart.
    db.step(
      "fill_basis",
      """
        update landing set is_service = true where source_id is not null;
        with shipped as (
          select id, channel, sort_key,
            lag(id) over (partition by channel order by sort_key) as below_id
          from release where state = 'published')
        insert into basis (change_id, release_id, floor_id, ignored, kept, is_listed)
        select own.change_id, own.release_id, floor.id,
          array_remove(array_agg(lower.sort_key), null), '\{}', own.is_service
        from landing own join shipped on shipped.id = own.release_id
        left join release floor on floor.id = coalesce(own.source_id, shipped.below_id)
        left join (landing other join release lower on lower.id = other.release_id)
          on other.change_id = own.change_id and not other.is_service
          and lower.channel = shipped.channel and lower.sort_key < shipped.sort_key
          and lower.sort_key > coalesce(floor.sort_key, '')
        group by own.change_id, own.release_id, floor.id, own.is_service
        having own.is_service or count(lower.id) > 0
        """,
    ).block_rollback(),
    db.step(
      "withdraw_private_advice",
      """
        delete from published_advice where bug_id in (
          select id from bug where main_id in (select main_id from bug where is_restricted))
        """,
    ),
    // Only a bug whose restriction changes, or that becomes a duplicate, has to be checked.
    db_rules.on_update(
      "private_bug_keeps_no_advice",
      "bug",
      """
        (new.is_restricted, new.duplicate_of is null) = (old.is_restricted, old.duplicate_of is null)
        or not exists (select 1 from bug where bug.main_id = new.main_id and bug.is_restricted)
        or not exists (
          select 1 from bug join published_advice on published_advice.bug_id = bug.id
          where bug.main_id = new.main_id)
        """,
    ),
  ]
}
