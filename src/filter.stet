// What a puzzle asks of a name, and what it still asks once some letters have been read.

import ./alphabet { Alphabet, Letter }
import ./bounds { Bounds }
import ./dfa { Dfa }
import ./mistake { Mistake }
import ./pattern { Pattern, Spot, parse_letters }
import ./ranges
import ./strays

// The options as they were typed.
pub data Wording {
  shape: Text? = none,
  required: Text? = none,
  forbidden: Text? = none,
  lengths: Text? = none,
  ignored: Text? = none,
}

pub data BadOption { reason: Text }

pub data Filter {
  shape: Pattern,
  required: Set<Letter>,
  forbidden: Set<Letter>,
  lengths: Bounds,
  ignored: Set<Letter>,
}

// What it is to be selected.
pub spec fn Filter.passes(self, name: [Letter]) -> Bool {
  @shape.fits_from(0, @visible(name))
    and (every letter in @required { name.has(letter) })
    and (every letter in name { not @forbidden.has(letter) })
    and @lengths.has(@visible(name).size)
}

pub spec fn Filter.visible(self, name: [Letter]) -> [Letter] {
  name.filter(letter => not @ignored.has(letter))
}

// Returns none if no option is given that could leave a name out.
pub fn parse(wording: Wording, letters: Alphabet, shelf: Dfa) -> Filter? fails BadOption {
  parsed = Filter {
    shape: in_option("--match", () => pattern.parse(wording.shape else "*", letters)),
    required: parse_set("--with", wording.required, letters),
    forbidden: parse_set("--without", wording.forbidden, letters),
    lengths: parse_lengths(wording.lengths else "0.."),
    ignored: parse_set("--ignore", wording.ignored, letters),
  }

  check_letters("--match", parsed.shape.letters(), letters, shelf)
  check_letters("--with", parsed.required.keys(), letters, shelf)
  check_letters("--without", parsed.forbidden.keys(), letters, shelf)
  check_letters("--ignore", parsed.ignored.keys(), letters, shelf)
  if parsed.shape.letters().first_where(letter => parsed.ignored.has(letter)) is some(named) {
    fail BadOption { reason: "--match: \"{letters.text_of(named)}\" is an ignored letter" }
  }

  if wording == (Wording { ignored: wording.ignored }) { none } else { parsed }
}

fn parse_set(option: Str, text: Text?, letters: Alphabet) -> Set<Letter> fails BadOption {
  Set.of(in_option(option, () => parse_letters(text else "", letters)))
}

fn check_letters(option: Str, named: [Letter], letters: Alphabet, shelf: Dfa) fails BadOption {
  character = strays.among(named, letters, shelf) else return
  fail BadOption {
    reason: "{option}: \"{character}\" isn't in the alphabet, except inside longer letters",
  }
}

fn parse_lengths(text: Str) -> Bounds fails BadOption {
  range = in_option("--length", () => ranges.parse(text))
  Bounds { least: range.low, most: range.high - 1 }
}

// Says which option has the mistake.
fn in_option<T>(option: Str, read: fn() -> T fails Mistake) -> T fails BadOption {
  read() catch mistake { fail BadOption { reason: "{option}: {mistake.message}" } }
}

// The rest of a name has to fit the pattern from one of the spots on, have each missing letter, and
// be of one of the lengths.
pub data Needs { spots: List<Spot>, missing: List<Letter>, lengths: Bounds }

pub spec fn Filter.meets(self, needs: Needs, rest: [Letter]) -> Bool {
  @shape.fits_any(needs.spots, @visible(rest))
    and (every letter in needs.missing { rest.has(letter) })
    and (every letter in rest { not @forbidden.has(letter) })
    and needs.lengths.has(@visible(rest).size)
}

pub fn Filter.first_needs(self) -> Needs {
  claim every name: List<Letter> { @meets(result, name) == @passes(name) }

  Needs { spots: [0], missing: @required.keys(), lengths: @lengths }
}

// Returns none if this letter rules the name out.
pub fn Filter.after(self, needs: Needs, letter: Letter) -> Needs? {
  claim every rest: List<Letter> {
    @meets(needs, [letter] + rest) == (result is some(next) and @meets(next, rest))
  }

  if @forbidden.has(letter) { return none }
  missing = needs.missing.filter(each => each != letter)
  if @ignored.has(letter) { return Needs { ..needs, missing } }
  spots = @shape.after(needs.spots, letter)
  if spots.is_empty() { none } else { Needs { spots, missing, lengths: needs.lengths.plus(-1) } }
}

pub fn Filter.can_end(self, needs: Needs) -> Bool {
  claim result == @meets(needs, [])

  @shape.can_end(needs.spots)
    and needs.missing.is_empty()
    and needs.lengths.least <= 0 <= needs.lengths.most
}
