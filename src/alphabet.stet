// A language's letters, in the language's own order.

// A letter's place in its alphabet, so comparing two Letters compares them alphabetically.
pub type Letter = u32

pub type Alphabet { letters: List<Text>, by_character: Map<Char, Letter> }

pub type BadLetter = empty | repeated(Text) | reserved(Char) | unprintable | too_long(Text)

pub BadLetter is Shown {
  fn text(self) -> Text {
    match self {
      :empty => "a letter can't be empty"
      :repeated(letter) => "the letter \"{letter}\" is listed twice"
      :reserved(character) => "{character} has a meaning in templates, so it can't be in a letter"
      :unprintable => "a letter can't have a tab or another control character"
      :too_long(letter) => "the letter \"{letter}\" is more than one character"
    }
  }
}

pub fn Alphabet.new(letters: [Str]) -> Alphabet {
  var alphabet = Alphabet { letters: [], by_character: Map() }
  for letter in letters {
    check_letter(letter)
    [character] = letter.char_list() else fail BadLetter.too_long(letter)
    if alphabet.by_character.has(character) { fail BadLetter.repeated(letter) }
    alphabet.by_character[character] = u32(alphabet.letters.size)
    alphabet.letters.push(letter)
  }

  alphabet
}

fn check_letter(letter: Str) {
  if letter.is_empty() { fail BadLetter.empty }
  for character in letter.chars {
    if character is '{' | '}' | '[' | ']' | '|' | '"' { fail BadLetter.reserved(character) }
    if character.is_unsafe_to_print() { fail BadLetter.unprintable }
  }
}

// Returns a Letter for each character, or none if one isn't in the alphabet.
pub fn Alphabet.characters(self, text: Str) -> List<Letter>? {
  var characters = List<Letter>()
  characters.reserve(text.size)
  for character in text.chars { characters.push(try @by_character.get(character)) }
  characters
}

// Returns the first character that keeps the word from being written in this alphabet.
pub fn Alphabet.foreign_character(self, word: Str) -> Char? {
  for character in word.chars {
    if not @by_character.has(character) { return character }
  }

  none
}

pub fn Alphabet.write(self, letters: [Letter]) -> Text {
  var text = ""
  for letter in letters { text.add(@letters[letter]) }
  text
}
