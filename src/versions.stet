// A browser's version numbers, and their order.

// One to four numbers, and perhaps a preview's stage and number: 128, 128.0.1 or 129.0b3.
pub type Version = Text where parse(it) is not none, "must be a version such as 128.0.1 or 129.0b3"

const max_numbers = 4
const max_digits = 9

// In the order that they come out. The final version follows them all.
const preview_stages: List<Text> = ["a", "b", "rc"]

// Text that sorts as the versions do. It's the same for two spellings of one, such as 128 and
// 128.0.
pub fn sort_key(version: Version) -> Text {
  numbers = parse(version) else panic("a Version always parses")
  numbers.map(number => number.zero_pad(max_digits)).join(".")
}

// Returns the version's four numbers, then its stage, and then its number within that stage.
fn parse(text: Str) -> List<Int>? {
  for stage, name in preview_stages {
    (dotted, preview) = text.cut_text(name)
    if preview is some(digits) {
      return (try parse_dotted(dotted)) + [stage, try parse_number(digits)]
    }
  }

  (try parse_dotted(text)) + [preview_stages.size, 0]
}

fn parse_dotted(text: Str) -> List<Int>? {
  var numbers = List<Int>()
  for digits in text.split('.') { numbers.push(try parse_number(digits)) }
  if numbers.size > max_numbers { return none }
  numbers.grow_to(max_numbers, 0)
  numbers
}

fn parse_number(digits: Str) -> Int? {
  if digits.size > max_digits or not digits.bytes.all(byte => byte.is_digit()) { return none }
  digits.to_int()
}
