// Decides what counts as a letter of the language, and finds the character that doesn't.
//
// A listed letter always counts. A *foreign* character, which is in no letter, never does. That
// leaves a *fragment*, which is listed only inside longer letters. It can't stand alone in a word,
// but a join can strand it, as "n" + "gh" does when "ng" is a letter. So it counts just if it's
// stranded in some name on the shelf.

import ./alphabet { Alphabet, Letter }
import ./dfa { Dfa }

// Returns a character that keeps the word from being split into listed letters.
pub fn in_word(word: Str, letters: Alphabet) -> Char? {
  found = letters.split(word) else return first_foreign(word, letters)
  first_fragment(found, letters, is_stranded: _ => false)
}

// Returns one of these that isn't a letter of the language.
pub fn among(named: [Letter], letters: Alphabet, shelf: Dfa) -> Char? {
  // Finding what's stranded takes a pass over the whole shelf, so it waits until it's needed.
  if first_fragment(named, letters, is_stranded: _ => false) is none { return none }
  in_use = shelf.letters()
  first_fragment(named, letters, is_stranded: letter => in_use.has(letter))
}

// Only a foreign character keeps a text from being split at all.
pub fn first_foreign(text: Str, letters: Alphabet) -> Char? {
  text.char_list().first_where(character => not letters.has_character(character))
}

// Passes over those that are stranded.
fn first_fragment(found: [Letter], letters: Alphabet, is_stranded: fn(Letter) -> Bool) -> Char? {
  fragment = try found.first_where(each => not (letters.is_listed(each) or is_stranded(each)))
  letters.text_of(fragment).char_list()[0]
}

// Each word either joins the one before it or goes on with it as one word. Returns the most of
// them, from the first, for which some such choice splits every word into listed letters. That's 0
// if any has a foreign character.
pub fn count_sound(words: [Str], letters: Alphabet) -> Size {
  characters = letters.characters(words.join("")) else return 0

  // All choices are tried at once. For each point that some split gets to, this has the furthest
  // point at which the word in progress can end.
  var furthest_ends: List<Size?> = List.filled(characters.size + 1, none)
  furthest_ends[0] = characters.size
  var start = 0, sound: Size = 0
  for i, word in words {
    stop = start + word.char_count()
    for at in start..stop { take_a_letter(characters, at, edit furthest_ends, letters) }

    // If a split gets here, this can be a join, and the word after it can end anywhere.
    if furthest_ends[stop] is not none {
      furthest_ends[stop] = characters.size
      sound = i + 1
    }

    start = stop
  }

  sound
}

// Takes the splits that get to `at` on by each listed letter that could be the longest there.
inline fn take_a_letter(
  characters: [Letter],
  at: Size,
  edit furthest_ends: [Size?],
  letters: Alphabet,
) {
  var end = furthest_ends[at] else return
  for letter in letters.starting_with[characters[at]] {
    next = at + letters.spellings[letter].size
    if next > end or characters[at..next] != letters.spellings[letter] { continue }
    if letters.is_listed(letter) { furthest_ends[next] = max(furthest_ends[next] else end, end) }

    // The letters still to come are shorter, so they need the word to end before this one would.
    end = next - 1
  }
}
