// The rules for which releases correct a published note, and with what kind of correction.
// corrections.stet reads what they need, and stores their answers.
import ./timeline {
  History, Presence, Scope, State, has_fix, is_complete, is_in_scope, is_in_step, is_present,
  nearest,
}

// The nearest record, where one that follows a lower release stands for that release's own nearest.
spec fn origin(history: History, at: Int) -> Presence {
  decreases max(at + 1, 0)

  if at < 0 { return :absent }
  if history.sources.get(at) is some(source) and source < at { return origin(history, source) }
  history.marks.get(at) else origin(history, at - 1)
}

// The history as a correction reads it, with backouts showing through the service's own records.
pub fn traced(change: History, states: [State]) -> History {
  claim if is_in_step(change, states) {
    every at in 0..states.size { nearest(result, at) == origin(change, at) }
  }

  // So it can change a correction's kind, but not whether there is one.
  claim if is_in_step(change, states) {
    every at in 0..states.size { is_present(result, at) == is_present(change, at) }
  }

  // It makes up no backout, and takes none from a higher version.
  claim if is_in_step(change, states) {
    every at in 0..states.size {
      if nearest(result, at) == :backed_out {
        any lower in 0..=at { change.marks.get(lower) is some(:backed_out) }
      }
    }
  }

  var history = History { marks: change.marks }
  for follower in 0..states.size {
    invariant every later in follower..states.size {
      history.marks.get(later) == change.marks.get(later)
    }

    invariant if is_in_step(change, states) {
      every done in 0..follower { nearest(history, done) == origin(change, done) }
    }

    source = change.sources.get(follower) else continue
    spec before = history
    history.marks[follower] = history.presence(source)
    prove every done in 0..follower { nearest(history, done) == nearest(before, done) }
  }

  history
}

// A fix that's missing was backed out if any of its changes was.
fn presence_of(fix: [History], at: Size) -> Presence {
  if has_fix(fix, at) { return :landed }
  if fix.any(change => change.presence(at) == :backed_out) { :backed_out } else { :absent }
}

// `told` is what readers have been told of a note's fix, by the note and its corrections. This
// brings that into line with the facts, and returns the releases that took a new correction.
pub fn correct(
  edit told: History,
  states: [State],
  fix: [History],
  published_at: Size,
  scope: Scope,
) -> List<Size> {
  // No reader is left believing something false, from the note's release onward.
  claim every at in published_at..states.size {
    if states[at] == :published or (states[at] == :planned and scope == :upcoming) {
      is_present(told, at) == is_complete(fix, at)
    }
  }

  // There's no false alarm, and no correction for a release outside the scope.
  claim every at in result {
    published_at <= at < states.size
      and (states[at] == :published or (states[at] == :planned and scope == :upcoming))
      and told.marks.get(at) is some(said)
      and (said == :landed) == is_complete(fix, at)
  }

  // It tells of a backout just where that's the nearest record of one of the changes.
  claim every at in result {
    (told.marks.get(at) is some(:backed_out))
      == any change in fix { nearest(change, at) == :backed_out }
  }

  claim every at: Size {
    if not result.has(at) { told.marks.get(at) == (old told).marks.get(at) }
  }

  // What's already right isn't corrected again.
  claim if result.first() is some(at) { is_present(old told, at) != is_complete(fix, at) }

  // Nor is a correction repeated in later releases. Each one tells its readers something new.
  claim every at in result {
    (((old told).marks.get(at) else nearest(told, at - 1)) == :landed) != is_complete(fix, at)
  }

  var corrected = List<Size>()
  for at in published_at..states.size {
    invariant if corrected.first() is some(first) {
      is_present(old told, first) != is_complete(fix, first)
    } else {
      identical(told, old told)
    }

    invariant every done in corrected {
      0 <= done < at
        and (((old told).marks.get(done) else nearest(told, done - 1)) == :landed)
          != is_complete(fix, done)
    }

    invariant every later in at..states.size {
      told.marks.get(later) == (old told).marks.get(later)
    }

    if is_in_scope(scope, states[at]) and told.is_in(at) != has_fix(fix, at) {
      spec before = told
      told.marks[at] = presence_of(fix, at)
      corrected.push(at)

      // A correction leaves the earlier releases as they were, so one pass is enough.
      prove every done in 0..at { nearest(told, done) == nearest(before, done) }
    }
  }

  corrected
}
