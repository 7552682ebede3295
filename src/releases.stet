// Release managers plan the versions of each channel.
import error
import json { Json }
import sql { Row }
import server/db { Tx }
import server/http { Created }
import server/row_ids { Id }
import server/verbs { Verbs }
import ./access { Manager, Releases }
import ./timeline { State }
import ./versions { Version }

pub fn add_routes(edit router: http.Router<Text>) { router.change("POST /releases", plan_release) }

pub type ChannelName = Text where is_channel_name(it), "must be 1 to 40 of a-z, 0-9 and -"

fn is_channel_name(text: Str) -> Bool {
  1 <= text.size <= 40 and text.bytes.all(byte => byte is 'a'..='z' | '0'..='9' | '-')
}

pub data Release is Json, Row { id: Id<Releases>, channel: Text, version: Text, state: State }

data NewRelease is Json { channel: ChannelName, version: Version }

fn plan_release(manager: Manager, edit tx: Tx, new: NewRelease) -> Created<Release> {
  release = tx.execute_one<Release>("""
    insert into {access.edit_releases(manager)} (channel, version, sort_key)
    values ({new.channel}, {new.version}, {versions.sort_key(new.version)})
    on conflict (channel, sort_key) do nothing returning *
    """)
    else fail error.conflict("The channel already has that version.", code: "version_taken")

  Created(release)
}
