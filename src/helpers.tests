// What several test files share.
import random
import ./alphabet { Alphabet }
import ./dfa { Dfa }
import ./filter { Filter, Wording }
import ./refusal { Refusal }

pub const english: Str = embed "../languages/english.numerals"
pub const dunnish: Str = embed "../languages/dunnish.numerals"
pub const tlachi: Str = embed "../languages/tlachi.numerals"
pub const tweet: Str = embed "../languages/tweet.numerals"
pub const zigguri: Str = embed "../languages/zigguri.numerals"
pub const samples: [Str; 5] = [english, dunnish, tlachi, tweet, zigguri]

// Numbers of every length below a quadrillion, and round ones in each sample's base.
pub fn sample_numbers() -> List<Int> {
  var rng = random.new(1), found = List<Int>()
  for digits in 0..=15 {
    found.append(List.filled_by(20, _ => rng.below(10.pow(digits))))
    found.push(10.pow(digits) - 1)
  }

  for base in [10, 12, 16, 20, 60] {
    for power in 0..=8 { found.extend([base.pow(power), 2 * base.pow(power) + 1]) }
  }

  found
}

// A grammar over the letters a to d, whose first rule is `top`. A semicolon separates its lines.
pub fn tiny(lines: Str) -> Text { "alphabet a b c d\nrule top\n{lines.replace(";", "\n")}" }

// Each name is binary digits, with an extra "a" put in ahead of the last `digits` of them. To find
// the end, a deterministic automaton has to remember that many digits.
pub fn hard_to_determinize(digits: Int) -> Text {
  var lines = "0..<2^{digits} by 2^{digits}: \"a\{d{digits} r}\"; 0.. by 2^{digits}: \"\{high q}a\{d{digits} r}\""
  lines += `; rule high; 1: b; 2.. by 2: "{q}{d1 r}"; rule d1; 0..1: a b`
  for i in 2..=digits { lines += "; rule d{i}; 0.. by 2: \"\{d{i - 1} q}\{d1 r}\"" }
  tiny(lines)
}

// A run of different characters, from the one with this code on.
pub fn characters_from(code: Int, count: Int) -> List<Text> {
  List.filled_by(count, i => "{Char.of(u32(code + i)) else panic("it's a character")}")
}

// Runs a stage of the compiler, and returns "accepted" or the reason that it refused.
pub fn verdict<T>(stage: fn() -> T fails Refusal) -> Text {
  _ = stage() catch reason { return reason.text() }
  "accepted"
}

// The reason for outgrowing the state limit.
pub fn outgrows(max_states: Int) -> Text {
  "its automaton outgrows the limit of {max_states} states, which --max-states raises"
}

// The options have to be sound, and able to leave a name out.
pub fn filter_of(wording: Wording, letters: Alphabet, shelf: Dfa) -> Filter {
  parsed = filter.parse(wording, letters, shelf) catch bad { panic("{bad.reason}") }
  parsed else panic("no option is given")
}

// The alphabet line of a sample, read without the tool's help.
pub fn letters_of(source: Str) -> List<Text> {
  line = source.lines().first_where(each => each.starts_with("alphabet ")) else panic("it has one")
  line.replace(`" "`, "_").split(' ').list()[1..].map(letter => letter.replace("_", " "))
}

// The listed letters, and then each character that's listed only inside them.
pub fn all_letters(listed: [Text]) -> List<Text> {
  var letters = copy listed
  for character in listed.join("").chars { letters.push_unique("{character}") }
  letters
}

// The place in the alphabet of the longest letter that the text starts with.
pub fn first_letter(text: Str, letters: [Text]) -> Int {
  longest = letters.filter(letter => text.starts_with(letter)).max_by(letter => letter.size)
    else panic("the text isn't in the alphabet")

  letters.find(longest) else panic("it's one of them")
}

// The places in the alphabet of a name's letters, taking the longest letter each time.
pub fn sort_key(name: Str, letters: [Text]) -> List<Int> {
  var key = List<Int>(), rest = name
  while not rest.is_empty() {
    letter = first_letter(rest, letters)
    key.push(letter)
    rest = rest[letters[letter].size..]
  }

  key
}
