test "versions sort by number, with previews before the final version" {
  rising: List<Version> = [
    "9", "99.0", "100.0a1", "100.0b2", "100.0b10", "100.0rc1", "100.0", "100.0.1", "100.0.6099.71",
    "100.2", "100.10", "999999999",
  ]

  for at in 1..rising.size { expect sort_key(rising[at - 1]) < sort_key(rising[at]) }
}

expect sort_key("128") == sort_key("128.0.0")

test "other text isn't a version" {
  text = each("", "b1", "1.", ".1", "1b", "1.-2", "+1", "1.2.3.4.5", "1a1b1", "1x", "1234567890")
  expect parse(text) is none
}

test "any text is either refused or given a key of the usual width" (text: Text) {
  if Version.of(text) is some(version) { expect sort_key(version).size == sort_key("1").size }
}
