// A release manager gives a planned release another number. Its landings and reports go with it,
// since they name it by its id.
import error
import json { Json }
import server/db { Tx }
import server/http
import server/row
import server/row_ids { Id }
import server/verbs { Verbs }
import ./access { Changes, Manager }
import ./channels { ChannelName, Location, Mark, Release }
import ./versions { Version }

pub fn add_routes(edit router: http.Router<Text>) {
  router.change("POST /releases/:channel/:version/renumber", renumber_release)
}

data NewNumber is Json { version: Version }

fn renumber_release(
  manager: Manager,
  edit tx: Tx,
  channel: ChannelName,
  version: Version,
  new: NewNumber,
) -> Release {
  here = channels.locate(edit tx, channel, version)
  here.require_not_canceled()
  release = here.release()
  if release.state == :published {
    fail error.conflict("A published release can't be renumbered.", code: "release_published")
  }

  if channels.find(edit tx, channel, new.version) is some(holder) and holder != release.id {
    fail channels.version_taken()
  }

  sort_key = versions.sort_key(new.version)
  keep_what_shipped(manager, edit tx, here, sort_key)
  tx.must_change("""
    update {access.edit_releases(manager)} set version = {new.version}, sort_key = {sort_key}
    where id = {release.id}
    """)

  Release { ..release, version: new.version }
}

// Gives the published releases the records that they need, to contain just what they did once this
// one has moved to that place in the order.
fn keep_what_shipped(manager: Manager, edit tx: Tx, here: Location, sort_key: Str) {
  to = row.required(tx.one<Int>("""
    select count(*) from {access.releases()}
    where channel = {here.channel.name} and sort_key < {sort_key}
    """))

  changes = tx.all<Id<Changes>>(
    "select change_id from {access.landings()} where release_id = {here.release().id}"
  )

  channel = here.also_at(to)
  from = channel.position(here.release().id)
  var added = List<Mark>()
  for change, before in channel.ledgers(edit tx, changes) {
    var ledger = copy before
    ledger.move_record(channel.states, from, to)
    for at, state in ledger.history.marks {
      if at == to or before.history.marks.has(at) { continue }
      added.push(Mark {
        change_id: change,
        release_id: channel.releases[at].id,
        state,
        source_id: ledger.sources.get(at).map(lower => channel.releases[lower].id),
      })
    }
  }

  _ = tx.insert_all(access.add_service_landings(manager), added)
}
