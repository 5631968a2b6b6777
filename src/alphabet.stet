// A language's letters, in the language's own order.
//
// A letter may be several characters, such as "ng". A name is split into letters from left to
// right, taking the longest each time. That can strand a character that's only listed as a part of
// longer letters, so each of those is a letter too, and comes after all that are listed.

// A letter's place in its alphabet, so comparing two Letters compares them alphabetically.
pub type Letter = u32

pub type Alphabet {
  letters: List<Text>,
  listed: Size,
  by_character: Map<Char, Letter>,

  // For each letter, its characters.
  pub readonly spellings: List<List<Letter>>,

  // For each one-character letter, the letters that begin with it, longest first.
  pub readonly starting_with: List<List<Letter>>,
}

pub type BadLetter = empty | repeated(Text) | reserved(Char) | unprintable

pub BadLetter is Shown {
  fn text(self) -> Text {
    match self {
      :empty => "a letter can't be empty"
      :repeated(letter) => "the letter \"{letter}\" is listed twice"
      :reserved(character) => "{character} has a meaning in templates, so it can't be in a letter"
      :unprintable => "a letter can't have a tab or another control character"
    }
  }
}

pub fn Alphabet.new(listed: [Str]) -> Alphabet {
  var distinct = Set<Text>()
  for letter in listed {
    check_letter(letter)
    if distinct.has(letter) { fail BadLetter.repeated(letter) }
    distinct.add(letter)
  }

  for letter in listed {
    for character in letter.chars { distinct.add("{character}") }
  }

  letters = distinct.keys()
  var by_character = Map<Char, Letter>()
  for place, letter in letters {
    if letter.char_list() is [character] { by_character[character] = Letter(place) }
  }

  spellings = letters.map(letter => letter.char_list().map(character => by_character[character]))
  var starting_with = List.filled(letters.size, List<Letter>())
  for place, spelling in spellings { starting_with[spelling[0]].push(Letter(place)) }
  for edit group in starting_with { group.sort_by(letter => -spellings[letter].size) }
  Alphabet { letters, listed: listed.size, by_character, spellings, starting_with }
}

fn check_letter(letter: Str) {
  if letter.is_empty() { fail BadLetter.empty }
  for character in letter.chars {
    if character is '{' | '}' | '[' | ']' | '|' | '"' { fail BadLetter.reserved(character) }
    if character.is_unsafe_to_print() { fail BadLetter.unprintable }
  }
}

// Returns a Letter for each character, or none if one isn't in the alphabet.
pub fn Alphabet.characters(self, text: Str) -> List<Letter>? {
  var characters = List<Letter>()
  characters.reserve(text.size)
  for character in text.chars { characters.push(try @by_character.get(character)) }
  characters
}

pub fn Alphabet.has_digraphs(self) -> Bool { @letters.size > @by_character.size }

// Returns the letters that the text is sorted by, or none if a character isn't in the alphabet.
pub fn Alphabet.split(self, text: Str) -> List<Letter>? {
  characters = try @characters(text)
  if not @has_digraphs() { return characters }

  var letters = List<Letter>(), at = 0
  while at < characters.size {
    longest = @starting_with[characters[at]].first_where(letter => {
      characters[at..].first_items(@spellings[letter].size) == @spellings[letter]
    }) else panic("each character is a letter by itself")

    letters.push(longest)
    at += @spellings[longest].size
  }

  letters
}

// Returns a character that keeps the word from being split into listed letters.
pub fn Alphabet.foreign_character(self, word: Str) -> Char? {
  letters =
    @split(word) else return word.char_list().first_where(each => not @by_character.has(each))
  stranded = try letters.first_where(letter => letter >= @listed)
  @letters[stranded].char_list()[0]
}

pub fn Alphabet.write(self, letters: [Letter]) -> Text {
  var text = ""
  for letter in letters { text.add(@letters[letter]) }
  text
}

pub fn Alphabet.text_of(self, letter: Letter) -> Str { @letters[letter] }
