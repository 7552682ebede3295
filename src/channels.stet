// Reads a channel's releases in order, which gives each the position that the rules know it by.
import error
import json { Json }
import sql { Row }
import server/db { Tx }
import server/row_ids { Id }
import ./access { Releases }
import ./timeline { State }
import ./versions { Version }

pub type ChannelName = Text where is_channel_name(it), "must be 1 to 40 of a-z, 0-9 and -"

fn is_channel_name(text: Str) -> Bool {
  1 <= text.size <= 40 and text.bytes.all(byte => byte is 'a'..='z' | '0'..='9' | '-')
}

pub data Release is Json, Row { id: Id<Releases>, channel: Text, version: Text, state: State }

pub type Channel {
  pub readonly name: Text,
  pub readonly releases: List<Release>,  // From the lowest version up.
  pub readonly states: List<State>,
  positions: Map<Id<Releases>, Size>,
}

pub fn names(edit tx: Tx) -> List<Text> {
  tx.all<Text>("select distinct channel from {access.releases()} order by channel")
}

pub fn load(edit tx: Tx, name: Str) -> Channel {
  in_order =
    tx.all<Release>("select * from {access.releases()} where channel = {name} order by sort_key")
  var positions = Map<Id<Releases>, Size>()
  for at, release in in_order { positions[release.id] = at }
  Channel { name, states: in_order.map(release => release.state), releases: in_order, positions }
}

pub fn Channel.position(self, release: Id<Releases>) -> Size {
  @positions.get(release) else panic("the release is in another channel")
}

pub fn Channel.version(self, release: Id<Releases>) -> Text {
  @releases[@position(release)].version
}

// One release, among the others of its channel.
pub data Location { channel: Channel, at: Size }

pub fn Location.release(self) -> Release { @channel.releases[@at] }

pub fn Location.require_not_canceled(self) {
  if @release().state == :canceled {
    fail error.conflict("That release was canceled.", code: "release_canceled")
  }
}

pub fn version_taken() -> error.Error {
  error.conflict("The channel already has that version.", code: "version_taken")
}

// Fails with 404 if there's no such release.
pub fn locate(edit tx: Tx, name: Str, version: Version) -> Location {
  id = error.found(tx.one<Id<Releases>>("""
    select id from {access.releases()}
    where channel = {name} and sort_key = {versions.sort_key(version)}
    """))

  channel = load(edit tx, name)
  Location { at: channel.position(id), channel }
}
