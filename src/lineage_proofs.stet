// The steps that prove the claims in lineage.stet. None of this runs.
part of timeline

// Whether `after` shows the same with `mark` at that position as `before` did with `was`.
spec fn shows_same(before: Basis, after: Basis, at: Size, was: Presence?, mark: Presence?) -> Bool {
  after.start == before.start
    and (if after.ignored.has(at) or mark is none { after.kept.get(at) } else { mark })
      == (if before.ignored.has(at) or was is none { before.kept.get(at) } else { was })
    and every other: Size {
      if other != at {
        after.ignored.has(other) == before.ignored.has(other)
          and after.kept.get(other) == before.kept.get(other)
      }
    }
}

// What Lineage.shield leaves: each basis shows what it did, now that the position has `mark`.
spec fn is_shielded(
  states: [State],
  before: Lineage,
  bases: Map<Size, Basis>,
  at: Size,
  mark: Presence?,
) -> Bool {
  every shipped: Size {
    if before.bases.get(shipped) is some(earlier) {
      bases.get(shipped) is some(basis)
        and if earlier.start <= at < shipped {
          shows_same(earlier, basis, at, before.records.get(at), mark)
        } else {
          identical(basis, earlier)
        }
    } else if is_next_published(states, at, shipped) {
      bases.get(shipped) is some(basis)
        and basis.start <= at
        and (basis.start == 0 or states[basis.start - 1] == :published)
        and (every between in basis.start..at { states[between] != :published })
        and shows_same(Basis { start: basis.start }, basis, at, before.records.get(at), mark)
    } else {
      not bases.has(shipped)
    }
  }
}

spec fn is_next_published(states: [State], at: Size, next: Int) -> Bool {
  at < next < states.size
    and states[next] == :published
    and every between in at..next { states[between] != :published }
}

proof fn same_is_seen(
  before: Records,
  after: Records,
  late: Late,
  earlier: Basis,
  basis: Basis,
  to: Int,
) {
  require basis.start == earlier.start
  require every at in basis.start..=to {
    seen_at(after, late, basis, at) == seen_at(before, late, earlier, at)
  }

  claim nearest_seen(after, late, basis, to) == nearest_seen(before, late, earlier, to)

  if to >= basis.start { same_is_seen(before, after, late, earlier, basis, to - 1) }
}

proof fn lower_is_untouched(before: Lineage, after: Lineage, late: Late, to: Int) {
  require every at in 0..=to {
    after.records.get(at) == before.records.get(at)
      and identical(after.bases.get(at), before.bases.get(at))
  }

  claim would_contain(after, late, to) == would_contain(before, late, to)
  decreases max(to + 1, 0)

  if to >= 0 {
    lower_is_untouched(before, after, late, to - 1)
    if before.bases.get(to) is some(basis) and basis.start <= to {
      same_is_seen(before.records, after.records, late, basis, basis, to - 1)
      lower_is_untouched(before, after, late, basis.start - 1)
    }
  }
}

// So it changes nothing to give a release a basis.
proof fn new_basis_sees_all(lineage: Lineage, late: Late, start: Size, to: Int) {
  require to >= start - 1, every at in start..=to { not lineage.bases.has(at) }
  claim would_contain(lineage, late, to)
    == if nearest_seen(lineage.records, late, Basis { start }, to) is some(said) {
      said == :landed
    } else {
      would_contain(lineage, late, start - 1)
    }

  if to >= start { new_basis_sees_all(lineage, late, start, to - 1) }
}

proof fn work_is_unseen(
  states: [State],
  before: Lineage,
  after: Lineage,
  late: Late,
  at: Size,
  to: Int,
) {
  require at < states.size, states[at] != :published, not late.has(at), to < states.size
  require is_sound(before.bases, states)
  require is_shielded(states, before, after.bases, at, after.records.get(at))
  require every other: Size {
    if other != at { after.records.get(other) == before.records.get(other) }
  }

  require to < at or any shipped in at..=to { states[shipped] == :published }
  claim would_contain(after, late, to) == would_contain(before, late, to)
  decreases max(to + 1, 0)

  if to < at {
    lower_is_untouched(before, after, late, to)
  } else if after.bases.get(to) is some(basis) {
    work_is_unseen(states, before, after, late, at, basis.start - 1)
    if before.bases.get(to) is some(earlier) {
      same_is_seen(before.records, after.records, late, earlier, basis, to - 1)
    } else {
      same_is_seen(before.records, after.records, late, Basis { start: basis.start }, basis, to - 1)
      new_basis_sees_all(before, late, basis.start, to - 1)
    }
  } else {
    work_is_unseen(states, before, after, late, at, to - 1)
  }
}
