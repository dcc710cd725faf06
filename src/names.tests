import json
import random { Rng }
import ./bad_input { BadInput }
import ./plan_file { read, sample }

fn with_assistants(more: [Text]) -> Text {
  sample.replace(`"José"]`, "\"José\", {more.map(name => json.quote(name)).join(", ")}]")
}

// Draws one of the characters that have a Unicode property, and that a name may hold.
fn draw_char(edit rng: Rng, property: Str) -> Char {
  ranges = unicode.property_ranges(property) else panic("a property")
  loop {
    at = 2 * rng.below(ranges.size / 2)
    code = ranges[at] + rng.below(ranges[at + 1] - ranges[at] + 1)
    char = Char.of(u32(code)) else panic("a character")
    if not char.is_unsafe_to_print() { return char }
  }
}

// Writes a name in another way that a person would read as the same name.
fn respell(edit rng: Rng, name: Str) -> Text {
  padded = " ".repeat(rng.below(2)) + name + " ".repeat(rng.below(2))
  encoded = if rng.below(2) == 0 { unicode.nfd(padded) } else { padded }
  var text = ""
  for char in encoded.chars {
    if char == ' ' {
      for _ in 0..=rng.below(2) { text.push_char(draw_char(edit rng, "White_Space")) }
    } else {
      text.push_char(if rng.below(4) == 0 { unicode.upper_char(char) } else { char })
    }

    if rng.below(4) == 0 {
      text.push_char(draw_char(edit rng, "Default_Ignorable_Code_Point"))
    }
  }

  text
}

const people: List<Text> = [
  "Ana Dela Cruz", "Ana De la Cruz", "Niño", "Nino", "Việt", "민수", "민서",
]

test "however they're written, two names are refused just when they read the same" (seed: u64) {
  var rng = random.new(seed)
  for one in people {
    for other in people {
      text = with_assistants([respell(edit rng, one), respell(edit rng, other)])
      if one == other { expect read(text) fails BadInput { .. } } else { _ = read(text) }
    }
  }
}

test "however it's written, a blank name is refused" (seed: u64) {
  var rng = random.new(seed)
  expect read(with_assistants([respell(edit rng, " ")])) fails BadInput { .. }
}
