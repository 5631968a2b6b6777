// A language's letters, in the language's own order.
//
// A letter may be several characters, such as "ng". A name is split into letters from left to
// right, taking the longest each time. That can strand a character that's only listed as a part of
// longer letters. So that any name can be sorted, each such fragment has a Letter too, after all
// that are listed. That doesn't make it a letter of the language, which is for strays.stet to
// decide.

part alphabet_proofs

// A letter's place in its alphabet, so comparing two Letters compares them alphabetically.
pub type Letter = u32

pub type Alphabet {
  letters: List<Text>,
  listed: Size,
  by_character: Map<Char, Letter>,

  // Whether any letter is more than one character.
  pub readonly has_digraphs: Bool,

  // For each letter, its characters.
  pub readonly spellings: List<List<Letter>>,

  // For each one-character letter, the letters that begin with it, longest first.
  pub readonly starting_with: List<List<Letter>>,
}
  claim are_distinct(@letters) and finds_letters(@by_character, @letters)
  claim are_spellings(@spellings, @letters, @by_character)
  claim are_groups(@starting_with, @spellings)
  claim @has_digraphs or every spelling in @spellings { spelling.size == 1 }

pub type BadLetter = empty | repeated(Text) | reserved(Char) | unprintable

pub BadLetter is Shown {
  fn text(self) -> Text {
    match self {
      :empty => "a letter can't be empty"
      :repeated(letter) => "the letter \"{letter}\" is listed twice"
      :reserved(character) => "{character} has a meaning in templates, so it can't be in a letter"
      :unprintable => "a letter can't have a tab or another control character"
    }
  }
}

pub fn Alphabet.new(listed: [Str]) -> Alphabet {
  // The shelf is sorted by Letter, so this is what makes its order the grammar's own.
  claim if succeeds {
    every i, letter in listed { i < result.letters.size and result.letters[i] == letter }
  }

  var distinct = Set<Text>()
  for done, letter in listed {
    invariant distinct.size == done and every i in 0..done { distinct.keys()[i] == listed[i] }

    check_letter(letter)
    if distinct.has(letter) { fail BadLetter.repeated(letter) }
    distinct.add(letter)
  }

  for letter in listed {
    for character in letter.chars { distinct.add("{character}") }
  }

  letters = distinct.keys()
  by_character = one_character_letters(letters)
  spellings = spellings_of(letters, by_character)
  Alphabet {
    letters,
    listed: listed.size,
    by_character,
    has_digraphs: spellings.any(spelling => spelling.size > 1),
    starting_with: group_by_start(spellings),
    spellings,
  }
}

fn one_character_letters(letters: [Text]) -> Map<Char, Letter> {
  claim finds_letters(result, letters)

  var by_character = Map<Char, Letter>()
  for place, letter in letters {
    if letter.char_list() is [character] {
      proof is_one_character(letter, character)
      by_character[character] = Letter(place)
    }
  }

  by_character
}

fn spellings_of(letters: [Text], by_character: Map<Char, Letter>) -> List<List<Letter>> {
  proved require finds_letters(by_character, letters)
  proved require every letter in letters { letter.size > 0 }
  claim are_spellings(result, letters, by_character)

  var spellings = List<List<Letter>>()
  for done, letter in letters {
    invariant spellings.size == done

    spelling = look_up(letter, by_character) else panic("each character has a Letter of its own")
    proof spells_its_characters(spelling, letter, letters, by_character)
    spellings.push(spelling)
  }

  spellings
}

fn group_by_start(spellings: [List<Letter>]) -> List<List<Letter>> {
  claim are_groups(result, spellings)

  var groups = List.filled(spellings.size, List<Letter>())
  for place, spelling in spellings {
    invariant every i in 0..place { is_in_group(groups, spellings, i) }
    invariant all_start_right(groups, spellings)

    groups[spelling[0]].push(Letter(place))
  }

  for done in 0..groups.size { groups[done].sort_by(letter => -spellings[letter].size) }

  groups
}

fn check_letter(letter: Str) {
  claim if succeeds { letter.size > 0 }

  if letter.is_empty() { fail BadLetter.empty }
  for character in letter.chars {
    if character is '{' | '}' | '[' | ']' | '|' | '"' { fail BadLetter.reserved(character) }
    if character.is_unsafe_to_print() { fail BadLetter.unprintable }
  }
}

// Returns a Letter for each character, or none if one isn't in the alphabet.
pub fn Alphabet.characters(self, text: Str) -> List<Letter>? {
  claim if result is some(found) { @are_characters(found) and @written(found) == text.bytes }
  claim every characters: List<Letter> {
    if @are_characters(characters) and @written(characters) == text.bytes { result == characters }
  }

  found = look_up(text, @by_character)
  proof if found is some(spelling) {
    spells_its_characters(spelling, text, @letters, @by_character)
  }

  prove every characters: List<Letter> {
    if @are_characters(characters) and @written(characters) == text.bytes {
      stand_for(characters, text.chars.remaining(), @by_character)
    }
  } by {
    stands_for_its_text(characters, text, @letters, @by_character)
  }

  found
}

fn look_up(text: Str, by_character: Map<Char, Letter>) -> List<Letter>? {
  spec all = text.chars.remaining()
  claim if result is some(found) { stand_for(found, all, by_character) }
  claim if result is none {
    any character in all { not by_character.has(character) }
  }

  var found = List<Letter>()
  found.reserve(text.size)
  for character in text.chars {
    invariant found.size <= all.size and _rest.chars.remaining() == all[found.size..]

    found.push(try by_character.get(character))
  }

  found
}

// Returns the letters that the text is sorted by, or none if a character isn't in the alphabet.
pub fn Alphabet.split(self, text: Str) -> List<Letter>? {
  claim if result is some(found) { @takes_longest(found) and @written(found) == text.bytes }

  // No other split takes the longest letter each time, so this undoes `write`.
  claim every letters: List<Letter> {
    if @takes_longest(letters) and @written(letters) == text.bytes { result == letters }
  }

  prove every letters: List<Letter> {
    if @written(letters) == text.bytes { @characters(text) == @spelled(letters) }
  } by {
    spelling_keeps_text(self, letters)
  }

  found = @regroup(try @characters(text))
  prove every letters: List<Letter> {
    if @takes_longest(letters) and @spelled(letters) == @spelled(found) { letters == found }
  } by {
    longest_split_is_unique(self, letters, found)
  }

  proof spelling_keeps_text(self, found)
  found
}

fn Alphabet.regroup(self, take characters: List<Letter>) -> List<Letter> {
  proved require @are_characters(characters)
  claim @takes_longest(result) and @spelled(result) == old characters

  if not @has_digraphs {
    proof characters_are_letters(self, characters)
    return characters
  }

  var letters = List<Letter>(), at = 0
  while at < characters.size {
    invariant @takes_longest_before(letters, characters[at..])

    longest = @longest_letter(characters[at..])
    proof one_more_letter(self, letters, longest, characters[at + @spellings[longest].size..])
    letters.push(longest)
    at += @spellings[longest].size
  }

  letters
}

fn Alphabet.longest_letter(self, characters: [Letter]) -> Letter {
  claim @is_longest(result, characters) and @spellings[result].is_prefix_of(characters)

  @starting_with[characters[0]].first_where(letter => {
    characters.first_items(@spellings[letter].size) == @spellings[letter]
  }) else panic("each character has a Letter of its own")
}

pub fn Alphabet.is_listed(self, letter: Letter) -> Bool { letter < @listed }

// Whether any letter has this character.
pub fn Alphabet.has_character(self, character: Char) -> Bool { @by_character.has(character) }

pub fn Alphabet.write(self, letters: [Letter]) -> Text {
  proved require every letter in letters { letter < @spellings.size }
  claim result.bytes == @written(letters)
  claim never panics

  var text = ""
  for letter in letters { text.add(@letters[letter]) }
  text
}

pub fn Alphabet.text_of(self, letter: Letter) -> Str {
  claim result.bytes == @written([letter]) and result.size > 0

  @letters[letter]
}
