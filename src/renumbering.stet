// A release manager gives a planned release another number. Its landings and reports go with it,
// since they name it by its id.
import error
import json { Json }
import server/db { Tx }
import server/http
import server/row
import server/row_ids { Id }
import server/verbs { Verbs }
import ./access { Changes, Manager }
import ./channels { ChannelName, Location, Mark, Release }
import ./versions { Version }

pub fn add_routes(edit router: http.Router<Text>) {
  router.change("POST /releases/:channel/:version/renumber", renumber_release)
}

data NewNumber is Json { version: Version }

fn renumber_release(
  manager: Manager,
  edit tx: Tx,
  channel: ChannelName,
  version: Version,
  new: NewNumber,
) -> Release {
  here = channels.locate(edit tx, channel, version)
  here.require_not_canceled()
  release = here.release()
  if release.state == :published {
    fail error.conflict("A published release can't be renumbered.", code: "release_published")
  }

  sort_key = versions.sort_key(new.version)
  to = row.required(tx.one<Int>("""
    select count(*) from {access.releases()} where channel = {channel} and sort_key < {sort_key}
    """))

  // Only the unique key notices a release that's planned at the same moment.
  _ = tx.try_execute("""
    update {access.edit_releases(manager)} set version = {new.version}, sort_key = {sort_key}
    where id = {release.id}
    """) catch e {
    fail if e.cause is :duplicate(..) { channels.version_taken() } else { e }
  }

  keep_what_shipped(manager, edit tx, here, to)
  Release { ..release, version: new.version }
}

// Gives the published releases the records that they need, to contain just what they did before
// this one moved. Both `here` and `to` are in the old order.
fn keep_what_shipped(manager: Manager, edit tx: Tx, here: Location, to: Size) {
  changes = tx.all<Id<Changes>>(
    "select change_id from {access.landings()} where release_id = {here.release().id}"
  )

  channel = here.also_at(to)
  from = channel.position(here.release().id)
  var added = List<Mark>()
  for change, before in channel.ledgers(edit tx, changes) {
    var ledger = copy before
    ledger.move_record(channel.states, from, to)
    for at, state in ledger.history.marks {
      if at == to or before.history.marks.has(at) { continue }
      added.push(Mark {
        change_id: change,
        release_id: channel.releases[at].id,
        state,
        source_id: ledger.sources.get(at).map(lower => channel.releases[lower].id),
      })
    }
  }

  _ = tx.insert_all(access.add_service_landings(manager), added)
}
