// Reads a channel's releases and landings into the form that timeline.stet's rules take.
import error
import json { Json }
import sql { Row }
import server/db { Tx }
import server/row_ids { Id }
import ./access { Changes, Releases }
import ./timeline { History, Presence, State }
import ./versions { Version }

pub type ChannelName = Text where is_channel_name(it), "must be 1 to 40 of a-z, 0-9 and -"

fn is_channel_name(text: Str) -> Bool {
  1 <= text.size <= 40 and text.bytes.all(byte => byte is 'a'..='z' | '0'..='9' | '-')
}

pub data Release is Json, Row { id: Id<Releases>, channel: Text, version: Text, state: State }

pub type Channel {
  pub readonly name: Text,
  pub readonly releases: List<Release>,  // From the lowest version up.
  pub readonly states: List<State>,
  positions: Map<Id<Releases>, Size>,
}

pub fn names(edit tx: Tx) -> List<Text> {
  tx.all<Text>("select distinct channel from {access.releases()} order by channel")
}

pub fn load(edit tx: Tx, name: Str) -> Channel {
  in_order =
    tx.all<Release>("select * from {access.releases()} where channel = {name} order by sort_key")
  var positions = Map<Id<Releases>, Size>()
  for at, release in in_order { positions[release.id] = at }
  Channel { name, states: in_order.map(release => release.state), releases: in_order, positions }
}

pub fn Channel.position(self, release: Id<Releases>) -> Size {
  @positions.get(release) else panic("the release is in another channel")
}

pub fn Channel.version(self, release: Id<Releases>) -> Text {
  @releases[@position(release)].version
}

// One release, among the others of its channel.
pub data Location { channel: Channel, at: Size }

pub fn Location.release(self) -> Release { @channel.releases[@at] }

pub fn Location.require_not_canceled(self) {
  if @release().state == :canceled {
    fail error.conflict("That release was canceled.", code: "release_canceled")
  }
}

pub fn version_taken() -> error.Error {
  error.conflict("The channel already has that version.", code: "version_taken")
}

// Fails with 404 if there's no such release.
pub fn locate(edit tx: Tx, name: Str, version: Version) -> Location {
  id = error.found(tx.one<Id<Releases>>("""
    select id from {access.releases()}
    where channel = {name} and sort_key = {versions.sort_key(version)}
    """))

  channel = load(edit tx, name)
  Location { at: channel.position(id), channel }
}

data Mark is Row {
  change_id: Id<Changes>,
  release_id: Id<Releases>,
  state: Presence,
  source_id: Id<Releases>?,
}

fn Channel.marks(self, edit tx: Tx, changes: [Id<Changes>]) -> List<Mark> {
  tx.all<Mark>("""
    select change_id, release_id, landing.state, source_id
    from {access.landings()} join {access.releases()} on release.id = landing.release_id
    where change_id = any({changes}) and release.channel = {@name}
    """)
}

// Has an entry for each of the changes, even one with no record in this channel.
pub fn Channel.histories(self, edit tx: Tx, changes: [Id<Changes>]) -> Map<Id<Changes>, History> {
  var histories = Map.of(changes, change => (change, History {}))
  for mark in @marks(edit tx, changes) {
    edit history = histories[mark.change_id]
    at = @position(mark.release_id)
    history.marks[at] = mark.state
    if mark.source_id is some(source) { history.sources[at] = @position(source) }
  }

  histories
}
