// Decides what counts as a letter of the language, and finds the character that doesn't.
//
// A listed letter always counts. A *foreign* character, which is in no letter, never does. That
// leaves a *fragment*, which is listed only inside longer letters. It can't stand alone in a word,
// but a join can strand it, as "n" + "gh" does when "ng" is a letter. So it counts just if it's
// stranded in some name on the shelf.

import ./alphabet { Alphabet, Letter }
import ./dfa { Dfa }

// Returns a character that keeps the word from being split into listed letters.
pub fn in_word(word: Str, letters: Alphabet) -> Char? {
  found = letters.split(word) else return first_foreign(word, letters)
  first_fragment(found, letters, stranded: Set())
}

// Returns one of these that isn't a letter of the language.
pub fn among(named: [Letter], letters: Alphabet, shelf: Dfa) -> Char? {
  // Finding what's stranded takes a pass over the whole shelf, so it waits until it's needed.
  if first_fragment(named, letters, stranded: Set()) is none { return none }
  first_fragment(named, letters, stranded: shelf.letters())
}

// Only a foreign character keeps a text from being split at all.
pub fn first_foreign(text: Str, letters: Alphabet) -> Char? {
  text.char_list().first_where(character => not letters.has_character(character))
}

// Passes over those that are stranded.
fn first_fragment(found: [Letter], letters: Alphabet, stranded: Set<Letter>) -> Char? {
  fragment = try found.first_where(each => not (letters.is_listed(each) or stranded.has(each)))
  letters.text_of(fragment).char_list()[0]
}
