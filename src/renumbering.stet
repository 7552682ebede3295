// A release manager gives a planned release another number. Its landings and reports go with it,
// since they name it by its id.
import error
import json { Json }
import server/db { Tx }
import server/http
import server/verbs { Verbs }
import ./access { Manager }
import ./channels { ChannelName, Release }
import ./records
import ./versions { Version }

pub fn add_routes(edit router: http.Router<Text>) {
  router.change("POST /releases/:channel/:version/renumber", renumber_release)
}

data NewNumber is Json { version: Version }

fn renumber_release(
  manager: Manager,
  edit tx: Tx,
  channel: ChannelName,
  version: Version,
  new: NewNumber,
) -> Release {
  here = channels.locate(edit tx, channel, version)
  here.require_not_canceled()
  release = here.release()
  if release.state == :published {
    fail error.conflict("A published release can't be renumbered.", code: "release_published")
  }

  sort_key = versions.sort_key(new.version)

  // Only the unique key notices a release that's planned at the same moment.
  _ = tx.try_execute("""
    update {access.edit_releases(manager)} set version = {new.version}, sort_key = {sort_key}
    where id = {release.id}
    """) catch e {
    fail if e.cause is :duplicate(..) { channels.version_taken() } else { e }
  }

  records.renumber(edit tx, here.channel, release.id, sort_key)
  Release { ..release, version: new.version }
}
