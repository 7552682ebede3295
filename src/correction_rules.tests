import ./drawings { history }

test "a backout shows through a chain of records that follow it, and through no other" {
  states: List<State> = [:published, :planned, :published, :planned, :published, :published]
  sources: List<(Size, Size)> = [(4, 2), (2, 0)]
  expect traced(history("-+o+oo", sources), states) == history("-+-+-o")
  expect traced(history(".-o-o.", sources), states) == history(".-o-o.")
}

test "a correction falls on the first release in scope that differs from what readers were told" {
  states: List<State> = [:published, :canceled, :planned, :published, :published]
  fix = [history("+-..+")]
  var shipped = history("+"), upcoming = history("+")
  expect correct(edit shipped, states, fix, 0, :shipped) == [3, 4]
  expect correct(edit shipped, states, fix, 0, :shipped) == []
  expect correct(edit upcoming, states, fix, 0, :upcoming) == [2, 4]
}
