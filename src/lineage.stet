// How a published release goes on containing what it shipped with, while work goes on below it.
// A position here may also be a version number that no release has any more.
part of timeline

// The engineers' own records of one change, by position.
pub type Records = Map<Size, Presence>

// What a published release inherits one change from. It looks down through the positions from its
// own to `start`, and then takes after the published release just below those, if there is one.
//
// Say that 128 and 129 are published, and that 129 shipped with a landing in the planned 128.1. Its
// basis starts just above 128, and stores only how the records now differ from what it shipped
// with:
//
//   Work since 129 shipped                 ignored   kept
//   The landing is deleted                           128.1: landed
//   The landing is replaced by a backout   128.1     128.1: landed
//   A backout is recorded in 128.2         128.2
//   Any of those is undone
//
// In each case, 129 sees just the landing. A late record alters no basis, so 129 does see one in
// 128.2, unless it already ignores that position.
pub data Basis {
  start: Size,
  ignored: Set<Size> = Set(),         // Where it doesn't see the record that's there now.
  kept: Map<Size, Presence> = Map(),  // The records that it shipped with, and that have since gone.
}

// One change's records in a channel, as a write works on them. A published release gets a basis at
// the first work in the unpublished ones just below it. Until then, it's like the release before
// it.
pub data Lineage {
  records: Records = Map(),
  bases: Map<Size, Basis> = Map(),
  // Those that have a record of the service's, under any engineer's.
  with_service_record: Set<Size> = Set(),
}

spec fn is_sound(bases: Map<Size, Basis>, states: [State]) -> Bool {
  every shipped, basis in bases {
    basis.start <= shipped < states.size
      and states[shipped] == :published
      and (basis.start == 0 or states[basis.start - 1] == :published)
  }
}

// Records that are set or removed later, to ask what a release would contain then.
pub type Late = Map<Size, Presence?>

spec fn entered(records: Records, late: Late, at: Int) -> Presence? {
  if late.get(at) is some(mark) { mark } else { records.get(at) }
}

spec fn seen_at(records: Records, late: Late, basis: Basis, at: Int) -> Presence? {
  if basis.ignored.has(at) or entered(records, late, at) is none {
    basis.kept.get(at)
  } else {
    entered(records, late, at)
  }
}

spec fn nearest_seen(records: Records, late: Late, basis: Basis, at: Int) -> Presence? {
  if at < basis.start { return none }
  seen_at(records, late, basis, at) else nearest_seen(records, late, basis, at - 1)
}

spec fn holds(records: Records, late: Late, bases: Map<Size, Basis>, at: Int) -> Bool {
  decreases max(at + 1, 0)

  if at < 0 { return false }
  if entered(records, late, at) is some(said) { return said == :landed }
  if bases.get(at) is some(basis) and basis.start <= at {
    if nearest_seen(records, late, basis, at - 1) is some(said) { return said == :landed }
    return holds(records, late, bases, basis.start - 1)
  }

  holds(records, late, bases, at - 1)
}

spec fn would_contain(lineage: Lineage, late: Late, at: Int) -> Bool {
  holds(lineage.records, late, lineage.bases, at)
}

// Sets an engineer's record at one release, or removes it. If there's none, that removes the
// service's.
pub fn Lineage.record(edit self, states: [State], at: Size, mark: Presence?) {
  require at < states.size

  // No other record of an engineer's is touched.
  claim every other: Size {
    @records.get(other) == if other == at { mark } else { (old @records).get(other) }
  }

  claim if is_sound(old @bases, states) { is_sound(@bases, states) }

  // What lands in a higher version, or is backed out of it, makes no difference to a lower one.
  claim every late: Late, lower: Size {
    if lower < at {
      would_contain(self, late, lower) == would_contain(old self, late, lower)
    }
  } by {
    if lower < at { lower_is_untouched(old self, self, late, lower) }
  }

  // Work on an unpublished release never changes what a published one contains, or what it will
  // after any late records in other releases.
  claim every late: Late, shipped: Size {
    if states[at] != :published
        and states.get(shipped) is some(:published)
        and is_sound(old @bases, states)
        and not late.has(at) {
      would_contain(self, late, shipped) == would_contain(old self, late, shipped)
    }
  } by {
    work_is_unseen(states, old self, self, late, at, shipped)
  }

  // A late record alters no basis, so it leaves no trace once it's removed. Removing the service's
  // only takes that release's own.
  claim if states[at] == :published {
    every shipped: Size {
      if shipped != at or mark is not none or (old @records).has(at) {
        identical(@bases.get(shipped), (old @bases).get(shipped))
      }
    }
  }

  if states[at] != :published {
    @shield(states, at, mark)
  } else if mark is none and not @records.has(at) {
    _ = @bases.swap_remove(at)
    _ = @with_service_record.swap_remove(at)
  }

  if mark is some(said) { @records[at] = said } else { _ = @records.swap_remove(at) }
}

// Takes a planned release's record to its new number. `states` has the release at both numbers.
pub fn Lineage.move_record(edit self, states: [State], from: Size, to: Size) {
  require states.get(from) is some(:planned), states.get(to) is some(:planned)
  require @records.has(from), not @records.has(to)

  claim @records.get(to) == (old @records).get(from) and not @records.has(from)
  claim every other: Size {
    if other != from and other != to { @records.get(other) == (old @records).get(other) }
  }

  // No published release gains or loses the change, now or after any late records in other
  // releases.
  claim if is_sound(old @bases, states) {
    is_sound(@bases, states) and every late: Late, shipped: Size {
      if states.get(shipped) is some(:published) and not late.has(from) and not late.has(to) {
        would_contain(self, late, shipped) == would_contain(old self, late, shipped)
      }
    }
  }

  // In the other order, a published release above both numbers could get a needless record.
  @record(states, to, @records[from])
  @record(states, from, none)
}

// Has the published releases go on seeing what they do now at a position that's about to get
// `mark`.
fn Lineage.shield(edit self, states: [State], at: Size, mark: Presence?) {
  require at < states.size, states[at] != :published

  claim identical(@records, old @records)
  claim every lower in 0..at { identical(@bases.get(lower), (old @bases).get(lower)) }
  claim if is_sound(old @bases, states) { is_shielded(states, old self, @bases, at, mark) }

  next = next_published(states, at) else return
  if not @bases.has(next) {
    start = arrivals_start(states, next, :shipped)
    @bases[next] = Basis { start }
    if start > 0 and not @records.any((marked, _) => start <= marked < next) {
      @with_service_record.add(next)
    }
  }

  spec before = @bases
  for shipped, edit basis in @bases {
    invariant every other: Size {
      if before.get(other) is some(earlier)
          and earlier.start <= at < other
          and not _rest.has(other) {
        @bases.get(other) is some(now) and shows_same(earlier, now, at, @records.get(at), mark)
      } else {
        identical(@bases.get(other), before.get(other))
      }
    }

    if basis.start <= at < shipped { basis.hold(at, basis.sees(@records, at), mark) }
  }
}

fn Basis.sees(self, records: Records, at: Size) -> Presence? {
  if @ignored.has(at) { @kept.get(at) } else { records.get(at) else @kept.get(at) }
}

// Only a difference is stored, so work that's undone leaves nothing here.
fn Basis.hold(edit self, at: Size, seen: Presence?, mark: Presence?) {
  _ = @ignored.swap_remove(at)
  _ = @kept.swap_remove(at)
  if mark == seen { return }
  if mark is not none { @ignored.add(at) }
  if seen is some(said) { @kept[at] = said }
}

// The engineers' records together with the service's. A release gets one of those once it would
// otherwise inherit something else than its basis gives it, and then keeps it.
pub fn Lineage.settle(edit self, states: [State]) -> History {
  claim identical(@records, old @records) and identical(@bases, old @bases)

  // Pages read just what the lineage says.
  claim if is_sound(@bases, states) {
    is_in_step(result, states)
      and every at in 0..states.size { is_present(result, at) == would_contain(self, Map(), at) }
  }

  // No record of an engineer's is touched. The service's go in published releases, and are never
  // backouts.
  claim every at, said in @records {
    result.marks.get(at) == some(said) and not result.sources.has(at)
  }

  claim if is_sound(@bases, states) {
    every at, said in result.marks {
      @records.has(at) or (states.get(at) is some(:published) and said != :backed_out)
    }
  }

  var history = History { marks: @records }
  for at in 0..states.size {
    invariant every later in at..states.size { history.marks.get(later) == @records.get(later) }

    invariant every follower, _ in history.sources { follower < at }
    invariant if is_sound(@bases, states) {
      is_in_step(history, states) and every done in 0..at {
        is_present(history, done) == would_contain(self, Map(), done)
      }
    }

    spec before = history
    basis = @bases.get(at) else continue
    (said, source) = basis.inheritance(@records, history, at)
    if at > 0 and said != history.presence(at - 1) { @with_service_record.add(at) }
    if @with_service_record.has(at) and not @records.has(at) {
      history.marks[at] = if said == :landed { :landed } else { :absent }
      if source is some(lower) { history.sources[at] = lower }
    }

    prove every done in 0..at { nearest(history, done) == nearest(before, done) }
  }

  history
}

// What the release inherits, and from which position if that still says so. `settled` has the
// service's records below it.
fn Basis.inheritance(self, records: Records, settled: History, at: Size) -> (Presence, Size?) {
  claim if nearest_seen(records, Map(), self, at - 1) is some(said) {
    result.0 == said
      and if result.1 is some(lower) { lower < at and records.get(lower) == some(said) }
  } else {
    result.0 == nearest(settled, @start - 1) and (result.1 else -1) == @start - 1
  }

  for lower in reverse @start..at {
    said = @sees(records, lower) else continue
    is_there = records.has(lower) and not @ignored.has(lower)
    return (said, if is_there { lower } else { none })
  }

  if @start == 0 { (:absent, none) } else { (settled.presence(@start - 1), @start - 1) }
}

fn next_published(states: [State], after: Size) -> Size? {
  claim if result is some(next) { after < next < states.size and states[next] == :published }
  claim every skipped in after + 1..(result else states.size) { states[skipped] != :published }

  for at in after + 1..states.size {
    if states[at] == :published { return at }
  }

  none
}
