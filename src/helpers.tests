// What several test files share.

pub const english: Str = embed "../languages/english.numerals"

// A grammar over the letters a to d, whose first rule is `top`. A semicolon separates its lines.
pub fn tiny(lines: Str) -> Text { "alphabet a b c d\nrule top\n{lines.replace(";", "\n")}" }

// The places in the alphabet of a name's letters, taking the longest letter each time.
pub fn sort_key(name: Str, letters: [Text]) -> List<Int> {
  var key = List<Int>(), rest = name
  while not rest.is_empty() {
    longest = letters.filter(letter => rest.starts_with(letter)).max_by(letter => letter.size)
      else panic("the name isn't in the alphabet")

    key.push(letters.find(longest) else panic("it's one of them"))
    rest = rest[longest.size..]
  }

  key
}
