// Engineers say which release a bug was seen in. It's a known issue from there until it's fixed.
import sql { Row }
import server/db { Tx }
import server/http
import server/row_ids { Id }
import server/verbs { Verbs }
import ./access { Bugs, Engineer, Releases }
import ./bugs
import ./channels { ChannelName, Location }
import ./links { Fix }
import ./timeline
import ./versions { Version }

pub fn add_routes(edit router: http.Router<Text>) {
  router.change("PUT /releases/:channel/:version/known-issues/:id", add_sighting)
  router.change("DELETE /releases/:channel/:version/known-issues/:id", remove_sighting)
}

fn add_sighting(
  engineer: Engineer,
  edit tx: Tx,
  channel: ChannelName,
  version: Version,
  id: Id<Bugs>,
) {
  here = channels.locate(edit tx, channel, version)
  here.require_not_canceled()
  bug = bugs.find(edit tx, id)
  tx.execute("""
    insert into {access.edit_sightings(engineer)} (bug_id, release_id)
    values ({bug.id}, {here.release().id}) on conflict (release_id, bug_id) do nothing
    """)
}

// A view only names the main bug, so this takes back its duplicates' sightings too.
fn remove_sighting(
  engineer: Engineer,
  edit tx: Tx,
  channel: ChannelName,
  version: Version,
  id: Id<Bugs>,
) {
  release = channels.locate(edit tx, channel, version).release()
  main_id = bugs.find(edit tx, id).main_id()
  tx.must_change("""
    delete from {access.edit_sightings(engineer)} where release_id = {release.id}
      and bug_id in (select bug.id from {access.bugs()} where bug.main_id = {main_id})
    """)
}

data Sighting is Row { main_id: Id<Bugs>, release_id: Id<Releases> }

pub fn of(edit tx: Tx, here: Location) -> List<Fix> {
  so_far = here.channel.releases[..here.at + 1].map(release => release.id)
  sightings = tx.all<Sighting>("""
    select bug.main_id, release_id from {access.sightings()} join {access.bugs()} on bug.id = bug_id
    where release_id = any({so_far})
    """)

  backed_out = tx.all<Id<Bugs>>("""
    select distinct bug.main_id from {access.landings()}
    join {access.changes()} on change.id = landing.change_id
    join {access.bugs()} on bug.id = change.bug_id
    where landing.release_id = any({so_far}) and landing.state <> 'landed'
    """)

  var seen_in = Map.of(backed_out, bug => (bug, List<Size>()))
  for sighting in sightings {
    seen_in.get_or_insert(sighting.main_id, []).push(here.channel.position(sighting.release_id))
  }

  fixes =
    tx.all<Fix>("select * from {links.fixes()} fix where id = any({seen_in.keys()}) order by id")
  histories = here.channel.histories(edit tx, fixes.flat_map(fix => fix.needs))
  fixes.filter(fix => {
    changes = fix.needs.map(change => histories[change])
    timeline.is_known_issue(here.channel.states, changes, seen_in[fix.id], here.at)
  })
}
