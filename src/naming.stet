// People and plant types are known on the screen only by their names.
import unicode

// Two names are the same if they differ only in capitals, spacing or invisible characters.
pub fn are_same(one: Str, other: Str) -> Bool { as_read(one) == as_read(other) }

fn as_read(name: Str) -> Text {
  var visible = ""
  for letter in unicode.name_key(name).chars {
    if not unicode.is_default_ignorable(letter) { visible.push_char(letter) }
  }

  unicode.words(visible).join(" ")
}

expect are_same("Ann Lee", each(" ann lee", "Ann  Lee", "Ann\u{a0}Lee", "An\u{200b}n Lee"))
expect not are_same("Ann Lee", each("Anne Lee", "Ann Lée", "Ann Lee 2"))
