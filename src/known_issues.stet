// Engineers report which release a bug was seen in. This stores their reports, and gathers the
// evidence that issue_rules.stet weighs.
import sql { Row }
import server/db { Tx }
import server/http
import server/row_ids { Id }
import server/verbs { Verbs }
import ./access { Bugs, Changes, Engineer, Releases }
import ./bugs
import ./channels { Channel, ChannelName, Location }
import ./issue_rules { Evidence, NoteOnBug, Report }
import ./links { Fix }
import ./published_notes
import ./records
import ./timeline { History }
import ./versions { Version }

pub fn add_routes(edit router: http.Router<Text>) {
  router.change("PUT /releases/:channel/:version/known-issues/:id", add_report)
  router.change("DELETE /releases/:channel/:version/known-issues/:id", remove_report)
}

// Recording it again makes it newer than the notes published so far, to say that a fix didn't work.
fn add_report(
  engineer: Engineer,
  edit tx: Tx,
  channel: ChannelName,
  version: Version,
  id: Id<Bugs>,
) {
  here = channels.locate(edit tx, channel, version)
  here.require_not_canceled()
  bug = bugs.find(edit tx, id)
  latest = tx.one<Int>("""
    select serial from {access.publications()} where channel = {channel}
    order by serial desc limit 1
    """)

  tx.execute("""
    insert into {access.edit_reports(engineer)} (bug_id, release_id, after_serial)
    values ({bug.id}, {here.release().id}, {latest else 0})
    on conflict (release_id, bug_id) do update set after_serial = excluded.after_serial
    """)
}

// A view only names the main bug, so this takes back its duplicates' reports too.
fn remove_report(
  engineer: Engineer,
  edit tx: Tx,
  channel: ChannelName,
  version: Version,
  id: Id<Bugs>,
) {
  release = channels.locate(edit tx, channel, version).release()
  main_id = bugs.find(edit tx, id).main_id()
  tx.must_change("""
    delete from {access.edit_reports(engineer)} where release_id = {release.id}
      and bug_id in (select bug.id from {access.bugs()} where bug.main_id = {main_id})
    """)
}

pub data Issue { bug: Fix, fixed_in: Text? }

pub fn of(edit tx: Tx, here: Location) -> List<Issue> {
  so_far = here.channel.releases[..here.at + 1].map(release => release.id)
  seen = tx.all<Id<Bugs>>("""
    select bug.main_id from {access.reports()} join {access.bugs()} on bug.id = bug_id
    where release_id = any({so_far})
    """)

  backed_out = tx.all<Id<Bugs>>("""
    select distinct bug.main_id from {access.landings()}
    join {access.changes()} on change.id = landing.change_id
    join {access.bugs()} on bug.id = change.bug_id
    where landing.release_id = any({so_far}) and landing.state <> 'landed'
    """)

  suspects = backed_out + seen
  var fixes =
    tx.all<Fix>("select * from {links.fixes()} fix where id = any({suspects}) order by id")
  histories = records.histories(edit tx, here.channel, fixes.flat_map(fix => fix.needs))

  // Most were fixed long ago, and nothing more has to be read about those.
  fixes.retain(fix => not timeline.has_fix(fix.needs.map(change => histories[change]), here.at))
  evidence = gather_evidence(edit tx, here.channel, fixes.map(fix => fix.id))
  states = here.channel.states
  var issues = List<Issue>()
  for bug in take fixes {
    if not issue_rules.is_known_issue(states, evidence[bug.id], here.at) { continue }
    fixed = issue_rules.fixed_in(states, evidence[bug.id], here.at)
    issues.push(Issue { bug, fixed_in: fixed.map(at => copy here.channel.releases[at].version) })
  }

  issues
}

data BugChange is Row { id: Id<Changes>, main_id: Id<Bugs>, is_obsolete: Bool }
data StoredReport is Row { main_id: Id<Bugs>, release_id: Id<Releases>, after_serial: Int }

// This reads the whole channel, since a report in a higher release can move `fixed_in`.
fn gather_evidence(
  edit tx: Tx,
  channel: Channel,
  main_bugs: [Id<Bugs>],
) -> Map<Id<Bugs>, Evidence> {
  changes = tx.all<BugChange>("""
    select change.id, bug.main_id, is_obsolete
    from {access.bugs()} join {access.changes()} on change.bug_id = bug.id
    where bug.main_id = any({main_bugs})
    """)

  histories = records.histories(edit tx, channel, changes.map(change => change.id))
  var evidence = Map.of(main_bugs, bug => (bug, Evidence {}))
  for change in changes {
    edit bug = evidence[change.main_id]
    edit kind = if change.is_obsolete { bug.obsolete } else { bug.fix }
    kind.push(histories[change.id])
  }

  // A note counts for each of these bugs that it was published with any changes of.
  main_bug_of = Map.of(changes, change => (change.id, change.main_id))
  for note in published_notes.of(edit tx, channel.name, links.notes_of(edit tx, main_bugs)) {
    var by_bug = Map<Id<Bugs>, List<History>>()
    for change in note.needs {
      bug = main_bug_of.get(change) else continue
      by_bug.get_or_insert(bug, []).push(histories[change])
    }

    at = channel.position(note.release_id)
    for bug, needed in take by_bug {
      evidence[bug].notes.push(NoteOnBug { at, serial: note.serial, changes: needed })
    }
  }

  reports = tx.all<StoredReport>("""
    select bug.main_id, release_id, after_serial
    from {access.bugs()} join {access.reports()} report on report.bug_id = bug.id
    join {access.releases()} on release.id = report.release_id
    where bug.main_id = any({main_bugs}) and release.channel = {channel.name}
    """)

  for report in reports {
    at = channel.position(report.release_id)
    evidence[report.main_id].reports.push(Report { at, after_serial: report.after_serial })
  }

  evidence
}
