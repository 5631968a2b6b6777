// Why splitting a text into letters and writing those letters undo each other.

part of alphabet

// The text of some letters.
pub spec fn Alphabet.written(self, name: [Letter]) -> [u8] { text_in(name, @letters) }

// The characters of some letters.
pub spec fn Alphabet.spelled(self, name: [Letter]) -> [Letter] {
  name.flat_map(letter => @spellings.get(letter) else [])
}

pub spec fn Alphabet.are_characters(self, name: [Letter]) -> Bool {
  every letter in name { is_character(letter, @by_character) }
}

// No longer letter fits at the start of these characters.
pub spec fn Alphabet.is_longest(self, letter: Letter, characters: [Letter]) -> Bool {
  letter < @spellings.size and every rival in @spellings {
    if rival.is_prefix_of(characters) { rival.size <= @spellings[letter].size }
  }
}

// Each letter is the longest that fits where it stands.
pub spec fn Alphabet.takes_longest(self, name: [Letter]) -> Bool { @takes_longest_before(name, []) }

pub spec fn Alphabet.takes_longest_before(self, name: [Letter], rest: [Letter]) -> Bool {
  claim if result {
    every letter in name { letter < @spellings.size }
  }

  name.size == 0
    or (@is_longest(name[0], @spelled(name) + rest) and @takes_longest_before(name[1..], rest))
}

spec fn text_in(name: [Letter], letters: [Text]) -> [u8] {
  name.flat_map(letter => if letter < letters.size { letters[letter].bytes } else { [] })
}

spec fn is_character(letter: Letter, by_character: Map<Char, Letter>) -> Bool {
  any _, place in by_character { place == letter }
}

spec fn are_distinct(letters: [Text]) -> Bool {
  every j in 0..letters.size {
    every i in 0..j { letters[i] != letters[j] }
  }
}

spec fn finds_letters(by_character: Map<Char, Letter>, letters: [Text]) -> Bool {
  every character, place in by_character {
    place < letters.size and letters[place].bytes == utf8_of(Int(character))
  }
}

spec fn is_spelling(
  spelling: [Letter],
  text: [u8],
  letters: [Text],
  by_character: Map<Char, Letter>,
) -> Bool {
  (every letter in spelling { is_character(letter, by_character) })
    and text_in(spelling, letters) == text
}

spec fn are_spellings(
  spellings: [List<Letter>],
  letters: [Text],
  by_character: Map<Char, Letter>,
) -> Bool {
  spellings.size == letters.size and every i in 0..letters.size {
    letters[i].size > 0
      and spellings[i].size > 0
      and is_spelling(spellings[i], letters[i], letters, by_character)
  }
}

spec fn is_in_group(groups: [List<Letter>], spellings: [List<Letter>], letter: Int) -> Bool {
  0 <= letter < spellings.size
    and spellings[letter].size > 0
    and spellings[letter][0] < groups.size
    and any member in groups[spellings[letter][0]] { member == letter }
}

spec fn is_longest_first(group: [Letter], spellings: [List<Letter>]) -> Bool {
  (every letter in group { letter < spellings.size }) and every j in 0..group.size {
    every i in 0..j { spellings[group[i]].size >= spellings[group[j]].size }
  }
}

spec fn all_start_right(groups: [List<Letter>], spellings: [List<Letter>]) -> Bool {
  every character, group in groups {
    every letter in group {
      letter < spellings.size and spellings[letter].size > 0 and spellings[letter][0] == character
    }
  }
}

spec fn are_groups(groups: [List<Letter>], spellings: [List<Letter>]) -> Bool {
  groups.size == spellings.size
    and all_start_right(groups, spellings)
    and (every letter in 0..spellings.size { is_in_group(groups, spellings, letter) })
    and every group in groups { is_longest_first(group, spellings) }
}

spec fn stand_for(name: [Letter], characters: [Char], by_character: Map<Char, Letter>) -> Bool {
  name.size == characters.size
    and every i in 0..name.size { by_character.get(characters[i]) == name[i] }
}

proof fn chars_are_code_points(text: Str) {
  claim text.chars.remaining().map(character => Int(character)) == utf8_chars(text)
}

proof fn is_one_character(text: Str, character: Char) {
  require text.chars.remaining() == [character]
  claim text.bytes == utf8_of(Int(character))
}

proof fn decodes(
  name: [Letter],
  characters: [Char],
  letters: [Text],
  by_character: Map<Char, Letter>,
) {
  require finds_letters(by_character, letters), stand_for(name, characters, by_character)
  claim is_utf8(text_in(name, letters))
  claim utf8_chars(text_in(name, letters)) == characters.map(character => Int(character))
  decreases name.size

  if name.size > 0 {
    last = name.size - 1
    decodes(name[..last], characters[..last], letters, by_character)
    utf8_push(text_in(name[..last], letters), Int(characters[last]))
  }
}

proof fn spells_its_characters(
  name: [Letter],
  text: Str,
  letters: [Text],
  by_character: Map<Char, Letter>,
) {
  require finds_letters(by_character, letters),
    stand_for(name, text.chars.remaining(), by_character)
  claim is_spelling(name, text, letters, by_character)

  decodes(name, text.chars.remaining(), letters, by_character)
  chars_are_code_points(text)
  utf8_back(text, text_in(name, letters))
}

spec fn character_of(letter: Letter, by_character: Map<Char, Letter>) -> Char {
  claim if is_character(letter, by_character) { by_character.get(result) == letter }

  by_character.entry_list().first_where(entry => entry.value == letter)?.key else ' '
}

proof fn stands_for_its_text(
  name: [Letter],
  text: Str,
  letters: [Text],
  by_character: Map<Char, Letter>,
) {
  require finds_letters(by_character, letters), is_spelling(name, text, letters, by_character)
  claim stand_for(name, text.chars.remaining(), by_character)

  characters = name.map(letter => character_of(letter, by_character))
  decodes(name, characters, letters, by_character)
  chars_are_code_points(text)
}

pub proof fn writing_joins(alphabet: Alphabet, first: [Letter], second: [Letter]) {
  claim alphabet.written(first + second) == alphabet.written(first) + alphabet.written(second)
  claim alphabet.spelled(first + second) == alphabet.spelled(first) + alphabet.spelled(second)
}

pub proof fn letters_take_room(alphabet: Alphabet, name: [Letter]) {
  require every letter in name { letter < alphabet.spellings.size }
  claim name.size <= alphabet.written(name).size
  decreases name.size

  if name.size > 0 { letters_take_room(alphabet, name[1..]) }
}

pub proof fn spelling_keeps_text(alphabet: Alphabet, name: [Letter]) {
  claim alphabet.are_characters(alphabet.spelled(name))
  claim alphabet.written(alphabet.spelled(name)) == alphabet.written(name)
  claim alphabet.spelled(name).size <= alphabet.written(name).size
  decreases name.size

  prove alphabet.are_characters(alphabet.spelled(name)) by {
    if name.size > 0 {
      spelling_keeps_text(alphabet, name[1..])
      writing_joins(alphabet, [name[0]], name[1..])
    }
  }

  letters_take_room(alphabet, alphabet.spelled(name))
  if name.size > 0 { spelling_keeps_text(alphabet, name[1..]) }
}

proof fn longest_split_is_unique(alphabet: Alphabet, a: [Letter], b: [Letter]) {
  require alphabet.takes_longest(a), alphabet.takes_longest(b)
  require alphabet.spelled(a) == alphabet.spelled(b)
  claim a == b
  decreases a.size

  if a.size > 0 { writing_joins(alphabet, [a[0]], a[1..]) }
  if b.size > 0 { writing_joins(alphabet, [b[0]], b[1..]) }
  if a.size > 0 and b.size > 0 {
    prove alphabet.spellings[a[0]] == alphabet.spellings[b[0]]
    longest_split_is_unique(alphabet, a[1..], b[1..])
  }
}

pub proof fn characters_are_letters(alphabet: Alphabet, name: [Letter]) {
  require not alphabet.has_digraphs, alphabet.are_characters(name)
  claim alphabet.spelled(name) == name and alphabet.takes_longest(name)
  decreases name.size

  if name.size > 0 {
    characters_are_letters(alphabet, name[1..])
    prove alphabet.spellings[name[0]] == [name[0]]
  }
}

proof fn one_more_letter(alphabet: Alphabet, name: [Letter], letter: Letter, rest: [Letter]) {
  require alphabet.is_longest(letter, alphabet.spelled([letter]) + rest)
  require alphabet.takes_longest_before(name, alphabet.spelled([letter]) + rest)
  claim alphabet.takes_longest_before(name + [letter], rest)
  decreases name.size

  if name.size > 0 { one_more_letter(alphabet, name[1..], letter, rest) }
}

pub proof fn a_text_has_one_split(alphabet: Alphabet, a: [Letter], b: [Letter]) {
  require alphabet.takes_longest(a), alphabet.takes_longest(b)
  require alphabet.written(a) == alphabet.written(b)
  claim a == b

  spelling_keeps_text(alphabet, a)
  spelling_keeps_text(alphabet, b)
  a_text_has_one_spelling(alphabet, alphabet.spelled(a), alphabet.spelled(b))
  longest_split_is_unique(alphabet, a, b)
}

proof fn a_text_has_one_spelling(alphabet: Alphabet, a: [Letter], b: [Letter]) {
  require alphabet.are_characters(a), alphabet.are_characters(b)
  require alphabet.written(a) == alphabet.written(b)
  claim a == b

  x = a.map(letter => character_of(letter, alphabet.by_character))
  y = b.map(letter => character_of(letter, alphabet.by_character))
  decodes(a, x, alphabet.letters, alphabet.by_character)
  decodes(b, y, alphabet.letters, alphabet.by_character)
}
