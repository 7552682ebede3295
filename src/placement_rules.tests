import ./drawings { history }

const all_planned: List<State> = [:planned, :planned, :planned, :planned]

test "a note waits for all of its changes to be present together" {
  expect first_with(all_planned, [history("+..."), history("..+.")], :upcoming) == 2
  expect first_with(all_planned, [history("+-.+"), history("..+.")], :upcoming) == 3
  expect first_with(all_planned, [history("+-.."), history("..+.")], :upcoming) is none
  expect first_with(all_planned, [], :upcoming) is none
  expect first_with([], [history("+")], :upcoming) is none
}

test "a canceled release passes its changes on" {
  expect first_with([:canceled, :canceled, :planned], [history("+..")], :upcoming) == 2
  expect first_with([:planned, :canceled], [history(".+")], :upcoming) is none
}

test "a fix that a planned release has first is also listed by the first to ship it" {
  states: List<State> = [:planned, :canceled, :published, :published]
  gaps = List.filled_by(4, at => gap_in(states, [history("+...")], has_text: false, at))
  expect gaps == [some(:without_text), none, some(:unannounced), none]
}

test "a draft follows an uplift, and a published note doesn't" {
  expect place_note([:planned, :published], [history("++")], none) == 0
  expect place_note([:planned, :published], [history("++")], 1) == 1
}
