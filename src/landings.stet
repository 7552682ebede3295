// Engineers record which releases contain a change.
import json { Json }
import sql { Row }
import server/db { Tx }
import server/http
import server/row_ids { Id }
import server/verbs { Verbs }
import ./access { Changes, Engineer, Member }
import ./changes
import ./channels { ChannelName, Location }
import ./corrections
import ./records
import ./timeline { Presence }
import ./versions { Version }

pub fn add_routes(edit router: http.Router<Text>) {
  router.query("GET /changes/:id/landings", list_landings)
  router.change("PUT /releases/:channel/:version/changes/:id", set_landing)
  router.change("DELETE /releases/:channel/:version/changes/:id", remove_landing)
}

data Landing is Json, Row { channel: Text, version: Text, state: Presence }

fn list_landings(_: Member, edit tx: Tx, id: Id<Changes>) -> List<Landing> {
  change = changes.find(edit tx, id)
  tx.all<Landing>("""
    select channel, version, landing.state
    from {access.landings()} join {access.releases()} on release.id = landing.release_id
    where change_id = {change.id} order by channel, sort_key
    """)
}

data NewLanding is Json { state: Presence }

fn set_landing(
  engineer: Engineer,
  edit tx: Tx,
  channel: ChannelName,
  version: Version,
  id: Id<Changes>,
  new: NewLanding,
) {
  here = channels.locate(edit tx, channel, version)
  here.require_not_canceled()
  record(engineer, edit tx, here, changes.find(edit tx, id).id, new.state)
}

fn remove_landing(
  engineer: Engineer,
  edit tx: Tx,
  channel: ChannelName,
  version: Version,
  id: Id<Changes>,
) {
  here = channels.locate(edit tx, channel, version)
  record(engineer, edit tx, here, changes.find(edit tx, id).id, none)
}

fn record(
  engineer: Engineer,
  edit tx: Tx,
  here: Location,
  change: Id<Changes>,
  presence: Presence?,
) {
  records.set(engineer, edit tx, here.channel, here.release().id, change, presence)

  // Only a record in a published release can change what one contains.
  if here.release().state == :published {
    affected = access.publications().where("{change} = any(needs)")
    corrections.publish_due(edit tx, here.channel, affected)
  }
}
