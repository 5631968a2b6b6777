// Patterns such as "s?x*[ne]", which are matched a letter at a time.

part pattern_proofs

import scan
import ./alphabet { Alphabet, Letter }
import ./mistake { Mistake }
import ./strays

pub type Slot = any_run | any_letter | one_of(Set<Letter>)

// Two stars in a row are kept as one.
pub type Pattern { slots: List<Slot> }
  claim has_single_stars(@slots)

// A place in a pattern, which is the number of slots before it.
pub type Spot = Size

const marks = ascii_set("?*[")

pub fn parse(text: Str, letters: Alphabet) -> Pattern fails Mistake {
  var input = scan.new(text), slots = List<Slot>()
  while not input.is_at_end() {
    invariant has_single_stars(slots)

    if input.eat("*") {
      if slots.last() is not some(:any_run) { slots.push(:any_run) }
    } else if input.eat("?") {
      slots.push(:any_letter)
    } else if input.eat("[") {
      inside = input.eat_until(']')
      if not input.eat("]") { fail Mistake { message: "a [ is never closed" } }
      choices = parse_letters(inside, letters)
      if choices.is_empty() { fail Mistake { message: "a pair of brackets is empty" } }
      slots.push(:one_of(Set.of(choices)))
    } else {
      for letter in parse_letters(input.eat_until_one_of(marks), letters) {
        slots.push(:one_of(Set.of([letter])))
      }
    }
  }

  Pattern { slots }
}

// Splits the text as a name is split, except that no letter reaches across a "|".
pub fn parse_letters(text: Str, letters: Alphabet) -> List<Letter> fails Mistake {
  var found = List<Letter>()
  for run in text.split('|') {
    found.append(letters.split(run) else fail foreign(run, letters))
  }

  found
}

fn foreign(text: Str, letters: Alphabet) -> Mistake {
  character = strays.first_foreign(text, letters) else panic("the text couldn't be split")
  Mistake { message: "\"{character}\" isn't in the alphabet" }
}

// The letters that are written in it.
pub fn Pattern.letters(self) -> List<Letter> {
  @slots.flat_map(slot => if slot is :one_of(choices) { choices.keys() } else { [] })
}

// Returns the spots that a match can be at after this letter, given those before it.
pub fn Pattern.after(self, spots: [Spot], letter: Letter) -> List<Spot> {
  claim every rest: List<Letter> { @fits_any(result, rest) == @fits_any(spots, [letter] + rest) }

  var next = List<Spot>()
  for done, spot in spots {
    // Each spot so far has gone wherever the letter can take it, and nowhere else.
    invariant @are_next(spots[..done], letter, next)

    if @is_star(spot) { next.push(spot) }
    if @takes(@past_star(spot), letter) { next.push(@past_star(spot) + 1) }
  }

  // A star can take whatever the slots before it would, so those spots would only add states.
  spec all = next
  if next.last_where(spot => @is_star(spot)) is some(star) { next.retain(spot => spot >= star) }
  prove every rest: List<Letter> { @fits_any(next, rest) == @fits_any(spots, [letter] + rest) } by {
    spots_follow_a_letter(self, spots, letter, all, rest)
    earlier_spots_add_nothing(self, all, next, rest)
  }

  next
}

pub fn Pattern.can_end(self, spots: [Spot]) -> Bool {
  claim result == @fits_any(spots, [])

  spots.any(spot => @past_star(spot) == @slots.size)
}

fn Pattern.is_star(self, spot: Spot) -> Bool { @slots.get(spot) is some(:any_run) }

fn Pattern.past_star(self, spot: Spot) -> Spot {
  if @is_star(spot) { spot + 1 } else { spot }
}

fn Pattern.takes(self, spot: Spot, letter: Letter) -> Bool {
  match @slots.get(spot) {
    none => false
    some(:one_of(choices)) => choices.has(letter)
    some(:any_letter | :any_run) => true
  }
}
