// Release managers plan the versions of each channel.
import error
import json { Json }
import sql
import server/db { Page, Tx }
import server/http { Created }
import server/owned
import server/verbs { Verbs }
import ./access { Manager, Member, Releases }
import ./channels { ChannelName, Release }
import ./versions { Version }

pub fn add_routes(edit router: http.Router<Text>) {
  router.read("GET /releases", list_releases)
  router.change("POST /releases", plan_release)
  router.change("POST /releases/:channel/:version/cancel", cancel_release)
}

pub data Filter is http.Query { channel: ChannelName? = none }
data Sorted is sql.Row { release: Release, sort_key: Text }

fn list_releases(_: Member, filter: Filter, paging: owned.Wanted<100>) -> Page<Release> {
  page_of(access.releases(), filter, paging.page())
}

pub fn page_of(
  take visible: sql.Rows<Releases>,
  filter: Filter,
  wanted: db.PageRequest,
) -> Page<Release> {
  var rows = visible
  if filter.channel is some(name) { rows = rows.where("channel = {name}") }
  page = db.page<Sorted>(rows, "channel, sort_key", wanted)
  Page { items: page.items.map(item => item.release), next: page.next }
}

data NewRelease is Json { channel: ChannelName, version: Version }

fn plan_release(manager: Manager, edit tx: Tx, new: NewRelease) -> Created<Release> {
  release = tx.execute_one<Release>("""
    insert into {access.edit_releases(manager)} (channel, version, sort_key)
    values ({new.channel}, {new.version}, {versions.sort_key(new.version)})
    on conflict (channel, sort_key) do nothing returning *
    """)
    else fail channels.version_taken()

  Created(release)
}

fn cancel_release(
  manager: Manager,
  edit tx: Tx,
  channel: ChannelName,
  version: Version,
) -> Release {
  release = channels.locate(edit tx, channel, version).release()
  if release.state == :published {
    fail error.conflict("A published release can't be canceled.", code: "release_published")
  }

  tx.must_change(
    "update {access.edit_releases(manager)} set state = 'canceled' where id = {release.id}"
  )
  Release { ..release, state: :canceled }
}
