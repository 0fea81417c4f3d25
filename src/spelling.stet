// Which names are one town. Pupils' and lessons' names are matched exactly.
import unicode

// Two names have the same key if they differ only in case, letter by letter, or in their
// apostrophes. It may be longer than a Name, and is never saved.
pub fn town_key(name: Str) -> Text {
  var key = ""
  for letter in name.chars { key.push_char(plain(letter)) }

  key
}

// Going by way of upper case joins ς to σ. Unlike case folding, it also joins ı and İ to i.
fn plain(letter: Char) -> Char {
  if letter is '\u{2019}' | '\u{2bc}' {
    '\''
  } else {
    unicode.lower_char(unicode.upper_char(letter))
  }
}
