// Reads changes' lineages, and saves what the service makes of them: each published release's
// basis, and the records of its own that let the pages read all that from the landings alone.
import json
import sql { Row }
import server/db { Tx }
import server/row_ids { Id }
import ./access { Changes, Releases }
import ./channels { Channel }
import ./timeline { Basis, Lineage, Presence, State }
import ./versions

// A channel's version numbers in order, with any vacant ones that a basis names, which count as
// planned.
pub type Chart {
  sort_keys: List<Text>,
  states: List<State>,
  releases: Map<Size, Id<Releases>> = Map(),
  positions: Map<Id<Releases>, Size> = Map(),
  lineages: Map<Id<Changes>, Lineage> = Map(),
  with_bases: Set<Id<Changes>> = Set(),  // The changes that had one when they were read.
}

pub fn Chart.record(edit self, change: Id<Changes>, release: Id<Releases>, presence: Presence?) {
  @lineages[change].record(@states, @positions[release], presence)
}

// Each of the changes has to have a record in the release, and the number has to be a spare key.
pub fn Chart.renumber(edit self, release: Id<Releases>, sort_key: Str) {
  (from, to) = (@positions[release], @position_of(sort_key))
  if from == to { return }
  @releases[to] = release
  for _, edit lineage in @lineages { lineage.move_record(@states, from, to) }
}

fn Chart.position_of(self, sort_key: Str) -> Size {
  @sort_keys.partition_point(other => other < sort_key)
}

data StoredBasis is Row {
  change_id: Id<Changes>,
  release_id: Id<Releases>,
  floor_id: Id<Releases>?,
  ignored: List<Text>,
  kept: json.AsText<Map<Text, Presence>>,
  is_listed: Bool,
}

data StoredLanding is Row {
  change_id: Id<Changes>,
  release_id: Id<Releases>,
  state: Presence,
  source_id: Id<Releases>?,
  is_service: Bool,
}

pub fn load(
  edit tx: Tx,
  channel: Channel,
  changes: [Id<Changes>],
  spare_keys: [Text] = [],
) -> Chart {
  bases = tx.all<StoredBasis>("""
    select basis.* from {access.bases()} join {access.releases()} on release.id = basis.release_id
    where change_id = any({changes}) and release.channel = {channel.name}
    """)

  records = tx.all<StoredLanding>("""
    select landing.* from {access.landings()}
    join {access.releases()} on release.id = landing.release_id
    where change_id = any({changes}) and release.channel = {channel.name} and not is_service
    """)

  var chart = lay_out(channel, spare_keys + bases.flat_map(basis => basis.kept.value.keys()))
  chart.lineages = Map.of(changes, change => (change, Lineage {}))
  for row in records {
    chart.lineages[row.change_id].records[chart.positions[row.release_id]] = row.state
  }

  for row in bases {
    at = chart.positions[row.release_id]
    basis = Basis {
      start: if row.floor_id is some(floor) { chart.positions[floor] + 1 } else { 0 },
      ignored: Set.of(row.ignored.map(key => chart.position_of(key))),
      kept: Map.of_pairs(row.kept.value.map((key, said) => (chart.position_of(key), said))),
    }

    chart.lineages[row.change_id].bases[at] = basis
    if row.is_listed { chart.lineages[row.change_id].listed.add(at) }
    chart.with_bases.add(row.change_id)
  }

  chart
}

fn lay_out(channel: Channel, other_keys: [Text]) -> Chart {
  own_keys = channel.releases.map(release => versions.sort_key(release.version))
  sort_keys = Set.of(own_keys + other_keys).keys().sorted()
  var chart = Chart { states: List.filled(sort_keys.size, State.planned), sort_keys }
  for index, release in channel.releases {
    at = chart.position_of(own_keys[index])
    chart.states[at] = release.state
    chart.releases[at] = release.id
    chart.positions[release.id] = at
  }

  chart
}

// Replaces the bases and the service's records. The caller has to save the engineers' first.
pub fn Chart.save(edit self, edit tx: Tx) {
  var bases = List<StoredBasis>(), landings = List<StoredLanding>()
  for change_id, edit lineage in @lineages {
    if lineage.bases.is_empty() { continue }
    history = lineage.settle(@states)
    for at, basis in lineage.bases {
      release_id = @releases[at]
      bases.push(StoredBasis {
        change_id,
        release_id,
        floor_id: if basis.start > 0 { @releases[basis.start - 1] } else { none },
        ignored: basis.ignored.keys().map(lower => copy @sort_keys[lower]),
        kept: json.AsText(
          Map.of_pairs(basis.kept.map((lower, said) => (copy @sort_keys[lower], said)))
        ),
        is_listed: lineage.listed.has(at),
      })

      if lineage.records.has(at) { continue }
      state = history.marks.get(at) else continue
      source_id = history.sources.get(at).map(lower => @releases[lower])
      landings.push(StoredLanding { change_id, release_id, state, source_id, is_service: true })
    }
  }

  if not @with_bases.is_empty() {
    (changes, releases) = (@with_bases.keys(), @positions.keys())
    tx.execute("""
      delete from {access.edit_service_landings()}
      where change_id = any({changes}) and release_id = any({releases})
      """)

    tx.execute("""
      delete from {access.edit_bases()}
      where change_id = any({changes}) and release_id = any({releases})
      """)
  }

  _ = tx.insert_all(access.edit_bases(), bases)
  _ = tx.insert_all(access.edit_service_landings(), landings)
}
