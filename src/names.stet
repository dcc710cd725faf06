// The names of assistants and clients, and when two of them count as the same.
import unicode
import ./bad_input { refuse }

// A tab or a line break in a name would break the roster's lines.
pub type Name = Text where is_name(it), "must not be blank or have control characters"

fn is_name(text: Str) -> Bool {
  not visible_key(text).is_empty() and not text.chars.any(char => char.is_unsafe_to_print())
}

// Two names have the same key if they differ only in case, in invisible characters, in outer
// spaces, in the kind or number of spaces between words, or in how an accent is encoded.
fn visible_key(name: Str) -> Text {
  var visible = ""
  for char in unicode.name_key(name).chars {
    if not unicode.is_default_ignorable(char) { visible.push_char(char) }
  }

  // An invisible character may have kept a letter apart from its accent.
  unicode.nfc(unicode.words(visible).join(" "))
}

// The first half doesn't rely on `visible_key`, which the code calls too.
pub spec fn is_same_name(one: Str, other: Str) -> Bool {
  unicode.name_key(one) == unicode.name_key(other) or visible_key(one) == visible_key(other)
}

// One person under two spellings could be booked twice with no clash.
pub fn check_distinct(list: Str, names: [Name]) {
  claim fails == any later in 0..names.size {
    any earlier in 0..later { is_same_name(names[earlier], names[later]) }
  }

  var seen = Set<Text>()
  for index, name in names {
    if not seen.add(visible_key(name)) { refuse(list, index, "{name} is already listed") }
  }
}
