// What a puzzle asks of a name, and what it still asks once some letters have been read.

import ./alphabet { Alphabet, Letter }
import ./bounds { Bounds }
import ./dfa { Dfa }
import ./mistake { Mistake }
import ./pattern { Pattern, Spot, parse_letters }
import ./ranges
import ./strays

// The options as they were typed.
pub data Wording {
  shape: Text? = none,
  required: Text? = none,
  forbidden: Text? = none,
  lengths: Text? = none,
  ignored: Text? = none,
}

pub data BadOption { reason: Text }

pub data Filter {
  shape: Pattern,
  required: Set<Letter>,
  forbidden: Set<Letter>,
  lengths: Bounds,
  ignored: Set<Letter>,
}

// What it is to be selected.
pub spec fn Filter.passes(self, name: [Letter]) -> Bool {
  @shape.fits_from(0, @visible(name))
    and (every letter in @required { name.has(letter) })
    and (every letter in name { not @forbidden.has(letter) })
    and @lengths.has(@visible(name).size)
}

pub spec fn Filter.visible(self, name: [Letter]) -> [Letter] {
  name.filter(letter => not @ignored.has(letter))
}

// Returns none if no option is given that could leave a name out.
pub fn parse(wording: Wording, letters: Alphabet, shelf: Dfa) -> Filter? fails BadOption {
  var reader = Reader { letters }
  parsed = Filter {
    shape: reader.read_pattern("--match", wording.shape else "*"),
    required: reader.read_set("--with", wording.required else ""),
    forbidden: reader.read_set("--without", wording.forbidden else ""),
    lengths: read_lengths("--length", wording.lengths else "0.."),
    ignored: reader.read_set("--ignore", wording.ignored else ""),
  }

  reader.check_named(shelf)
  if parsed.shape.letters().first_where(letter => parsed.ignored.has(letter)) is some(named) {
    fail BadOption { reason: "--match: \"{letters.text_of(named)}\" is an ignored letter" }
  }

  if wording.can_leave_a_name_out() { parsed } else { none }
}

// By itself, --ignore can't, since it only changes what a pattern or a length sees.
fn Wording.can_leave_a_name_out(self) -> Bool {
  @shape is not none or @required is not none or @forbidden is not none or @lengths is not none
}

// Keeps the letters that each option names, to be checked once all have been read. So text that
// can't be read is reported ahead of a fragment of a letter, whichever options have them.
type Reader { letters: read Alphabet, named: List<(Text, List<Letter>)> = [] }

fn Reader.read_pattern(edit self, option: Str, text: Str) -> Pattern fails BadOption {
  shape = in_option(option, () => pattern.parse(text, @letters))
  @named.push((option, shape.letters()))
  shape
}

fn Reader.read_set(edit self, option: Str, text: Str) -> Set<Letter> fails BadOption {
  set = Set.of(in_option(option, () => parse_letters(text, @letters)))
  @named.push((option, set.keys()))
  set
}

fn Reader.check_named(self, shelf: Dfa) fails BadOption {
  for (option, named) in @named {
    character = strays.among(named, @letters, shelf) else continue
    fail BadOption {
      reason: "{option}: \"{character}\" isn't in the alphabet, except inside longer letters",
    }
  }
}

fn read_lengths(option: Str, text: Str) -> Bounds fails BadOption {
  range = in_option(option, () => ranges.parse(text))
  Bounds { least: range.low, most: range.high - 1 }
}

// Says which option has the mistake.
fn in_option<T>(option: Str, read: fn() -> T fails Mistake) -> T fails BadOption {
  read() catch mistake { fail BadOption { reason: "{option}: {mistake.message}" } }
}

// The rest of a name has to fit the pattern from one of the spots on, have each missing letter, and
// be of one of the lengths.
pub data Needs { spots: List<Spot>, missing: List<Letter>, lengths: Bounds }

pub spec fn Filter.meets(self, needs: Needs, rest: [Letter]) -> Bool {
  @shape.fits_any(needs.spots, @visible(rest))
    and (every letter in needs.missing { rest.has(letter) })
    and (every letter in rest { not @forbidden.has(letter) })
    and needs.lengths.has(@visible(rest).size)
}

pub fn Filter.first_needs(self) -> Needs {
  claim every name: List<Letter> { @meets(result, name) == @passes(name) }

  Needs { spots: [0], missing: @required.keys(), lengths: @lengths }
}

// Returns none if this letter rules the name out.
pub fn Filter.after(self, needs: Needs, letter: Letter) -> Needs? {
  claim every rest: List<Letter> {
    @meets(needs, [letter] + rest) == (result is some(next) and @meets(next, rest))
  }

  if @forbidden.has(letter) { return none }
  missing = needs.missing.filter(each => each != letter)
  if @ignored.has(letter) { return Needs { ..needs, missing } }
  spots = @shape.after(needs.spots, letter)
  if spots.is_empty() { none } else { Needs { spots, missing, lengths: needs.lengths.plus(-1) } }
}

pub fn Filter.can_end(self, needs: Needs) -> Bool {
  claim result == @meets(needs, [])

  @shape.can_end(needs.spots)
    and needs.missing.is_empty()
    and needs.lengths.least <= 0 <= needs.lengths.most
}
