// Reads and writes changes' records. timeline.stet says how a History and a Lineage fit together.
import json
import sql { Row }
import server/db { Tx }
import server/row_ids { Id }
import ./access { Changes, Engineer, Landings, Releases }
import ./channels { Channel }
import ./timeline { Basis, History, Lineage, Presence, State }
import ./versions

data StoredLanding is Row {
  change_id: Id<Changes>,
  release_id: Id<Releases>,
  state: Presence,
  source_id: Id<Releases>?,
}

fn stored_landings(
  edit tx: Tx,
  channel: Channel,
  changes: [Id<Changes>],
  among: sql.Rows<Landings>,
) -> List<StoredLanding> {
  tx.all<StoredLanding>("""
    select change_id, release_id, landing.state, source_id
    from {among} join {access.releases()} on release.id = landing.release_id
    where change_id = any({changes}) and release.channel = {channel.name}
    """)
}

// Has an entry for each of the changes, even one with no record in this channel.
pub fn histories(
  edit tx: Tx,
  channel: Channel,
  changes: [Id<Changes>],
) -> Map<Id<Changes>, History> {
  var found = Map.of(changes, change => (change, History {}))
  for row in stored_landings(edit tx, channel, changes, access.landings()) {
    edit history = found[row.change_id]
    at = channel.position(row.release_id)
    history.marks[at] = row.state
    if row.source_id is some(source) { history.sources[at] = channel.position(source) }
  }

  found
}

// Sets an engineer's record, or removes a release's record. Fails with 404 if there's none to
// remove.
pub fn set(
  engineer: Engineer,
  edit tx: Tx,
  channel: Channel,
  release: Id<Releases>,
  change: Id<Changes>,
  presence: Presence?,
) {
  revise(edit tx, channel, [change], spare_keys: [], (same, batch) => {
    batch.lineages[change].record(batch.states, batch.positions[release], presence)
    rows = access.edit_landings(engineer)
    if presence is some(state) {
      same.execute("""
        insert into {rows} (change_id, release_id, state) values ({change}, {release}, {state})
        on conflict (change_id, release_id)
        do update set state = excluded.state, source_id = null, is_service = false
        """)
    } else {
      same.must_change("delete from {rows} where change_id = {change} and release_id = {release}")
    }
  })
}

// Takes a planned release's records to its new number. `channel` has to be in its old order. The
// engineers' rows name the release by its id, so they stay as they are.
pub fn renumber(edit tx: Tx, channel: Channel, release: Id<Releases>, sort_key: Text) {
  changes =
    tx.all<Id<Changes>>("select change_id from {access.landings()} where release_id = {release}")
  revise(edit tx, channel, changes, spare_keys: [sort_key], (_, batch) => {
    (from, to) = (batch.positions[release], batch.position_of(sort_key))
    if from == to { return }
    batch.releases[to] = release
    for _, edit lineage in batch.lineages { lineage.move_record(batch.states, from, to) }
  })
}

// Every write goes through here. `work` changes the lineages and any rows of the engineers', and
// the service's rows are then made to fit around those.
fn revise(
  edit tx: Tx,
  channel: Channel,
  changes: [Id<Changes>],
  spare_keys: [Text],
  work: fn(edit Tx, edit Batch),
) {
  var batch = load(edit tx, channel, changes, spare_keys)
  work(edit tx, edit batch)
  batch.save(edit tx)
}

// The lineages that one write works on, and what their positions stand for. Those are the channel's
// version numbers in order, with any vacant ones that the write or a basis names, which count as
// planned.
type Batch {
  sort_keys: List<Text>,
  states: List<State>,
  releases: Map<Size, Id<Releases>> = Map(),
  positions: Map<Id<Releases>, Size> = Map(),
  lineages: Map<Id<Changes>, Lineage> = Map(),
  with_bases: Set<Id<Changes>> = Set(),  // The changes that had one when they were read.
}

fn Batch.position_of(self, sort_key: Str) -> Size {
  @sort_keys.partition_point(other => other < sort_key)
}

data StoredBasis {
  change_id: Id<Changes>,
  release_id: Id<Releases>,
  floor_id: Id<Releases>?,
  ignored: List<Text>,
  kept: json.AsText<Map<Text, Presence>>,
  has_service_record: Bool,
}

StoredBasis is Row { has_service_record as "is_listed" }

fn load(edit tx: Tx, channel: Channel, changes: [Id<Changes>], spare_keys: [Text]) -> Batch {
  bases = tx.all<StoredBasis>("""
    select basis.* from {access.bases()} join {access.releases()} on release.id = basis.release_id
    where change_id = any({changes}) and release.channel = {channel.name}
    """)

  entered = stored_landings(edit tx, channel, changes, access.landings().where("not is_service"))
  var batch = lay_out(channel, spare_keys + bases.flat_map(basis => basis.kept.value.keys()))
  batch.lineages = Map.of(changes, change => (change, Lineage {}))
  for row in entered {
    batch.lineages[row.change_id].records[batch.positions[row.release_id]] = row.state
  }

  for row in bases {
    at = batch.positions[row.release_id]
    basis = Basis {
      start: if row.floor_id is some(floor) { batch.positions[floor] + 1 } else { 0 },
      ignored: Set.of(row.ignored.map(key => batch.position_of(key))),
      kept: Map.of_pairs(row.kept.value.map((key, said) => (batch.position_of(key), said))),
    }

    batch.lineages[row.change_id].bases[at] = basis
    if row.has_service_record { batch.lineages[row.change_id].with_service_record.add(at) }
    batch.with_bases.add(row.change_id)
  }

  batch
}

fn lay_out(channel: Channel, other_keys: [Text]) -> Batch {
  own_keys = channel.releases.map(release => versions.sort_key(release.version))
  sort_keys = Set.of(own_keys + other_keys).keys().sorted()
  var batch = Batch { states: List.filled(sort_keys.size, State.planned), sort_keys }
  for index, release in channel.releases {
    at = batch.position_of(own_keys[index])
    batch.states[at] = release.state
    batch.releases[at] = release.id
    batch.positions[release.id] = at
  }

  batch
}

data ServiceLanding is Row { row: StoredLanding, is_service: Bool }

// Replaces the bases and the service's records.
fn Batch.save(edit self, edit tx: Tx) {
  var bases = List<StoredBasis>(), landings = List<ServiceLanding>()
  for change_id, edit lineage in @lineages {
    if lineage.bases.is_empty() { continue }
    history = lineage.settle(@states)
    for at, basis in lineage.bases {
      release_id = @releases[at]
      bases.push(StoredBasis {
        change_id,
        release_id,
        floor_id: if basis.start > 0 { @releases[basis.start - 1] } else { none },
        ignored: basis.ignored.keys().map(lower => copy @sort_keys[lower]),
        kept: json.AsText(
          Map.of_pairs(basis.kept.map((lower, said) => (copy @sort_keys[lower], said)))
        ),
        has_service_record: lineage.with_service_record.has(at),
      })

      if lineage.records.has(at) { continue }
      state = history.marks.get(at) else continue
      source_id = history.sources.get(at).map(lower => @releases[lower])
      row = StoredLanding { change_id, release_id, state, source_id }
      landings.push(ServiceLanding { row, is_service: true })
    }
  }

  if not @with_bases.is_empty() {
    (changes, releases) = (@with_bases.keys(), @positions.keys())
    tx.execute("""
      delete from {access.edit_service_landings()}
      where change_id = any({changes}) and release_id = any({releases})
      """)

    tx.execute("""
      delete from {access.edit_bases()}
      where change_id = any({changes}) and release_id = any({releases})
      """)
  }

  _ = tx.insert_all(access.edit_bases(), bases)
  _ = tx.insert_all(access.edit_service_landings(), landings)
}
