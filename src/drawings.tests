// Lets the tests of the rules draw a change's records.
import ./timeline { History, Presence }

// Reads a character for each release: + for landed, - for backed out, o for absent and . for no
// record.
pub fn history(drawn: Str, sources: [(Size, Size)] = []) -> History {
  var marks = Map<Size, Presence>()
  for at, mark in drawn.bytes {
    marks[at] = match mark {
      '+' => :landed
      '-' => :backed_out
      'o' => :absent
      else => continue
    }
  }

  History { marks, sources: Map.of_pairs(sources) }
}
