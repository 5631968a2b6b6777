// Makes up grammars for the model: small ones, large ones, and ones that are full of brackets.
import random { Rng }
import ./model { Atom, Element, Language, Line, strands_a_character, written }
import ./numbers { quadrillion }

// Makes up the parts of one language. Its words are strung together from the `syllables`.
pub type Inventor { pub rng: Rng, letters: List<Text>, syllables: List<Text>, rule_count: Int }

// Four characters, each a letter, and some letters that are made of them.
pub fn plain_inventor(seed: Int) -> Inventor {
  var rng = random.new(seed), letters: List<Text> = ["a", "b", "c", "d"]
  for digraph in ["aa", "ab", "ba", "abc", "bcd", "dddd"] {
    if rng.below(4) == 0 { letters.push(digraph) }
  }

  rng.shuffle(edit letters)
  rule_count = 1 + rng.below(3)
  Inventor { rng, letters, syllables: ["a", "b", "c", "d"], rule_count }
}

// Characters of one to four bytes, several of which differ only in their last. Some may be listed
// only inside longer letters, so that a join can strand them.
pub fn exotic_inventor(seed: Int) -> Inventor {
  var rng = random.new(seed)
  var characters: List<Text> = ["a", " ", "é", "è", "ĩ", "ᚠ", "ᚢ", "語", "𐌰", "𐌱"]
  rng.shuffle(edit characters)
  var letters = copy characters[..3 + rng.below(2)]
  for _ in 0..rng.below(7) {
    letters.push_unique(List.filled_by(2 + rng.below(2), _ => characters[rng.below(5)]).join(""))
  }

  // After a word that ends in the first character, this takes the start of a letter from the next.
  if rng.below(2) == 0 {
    letters.push_unique(characters[0] + characters[5])
    letters.push_unique(characters[5] + characters[6])
  }

  rng.shuffle(edit letters)
  rule_count = 1 + rng.below(3)
  Inventor { rng, syllables: letters, letters, rule_count }
}

pub fn Inventor.below(edit self, limit: Int) -> Int { @rng.below(limit) }

// Every length is as likely as another.
pub fn Inventor.number_below(edit self, size: Int) -> Int {
  @below(max(size >> @below(size.bit_width()), 1))
}

fn Inventor.word(edit self, longest: Int, shortest: Int = 1) -> Atom {
  loop {
    word = List
      .filled_by(
        shortest + @below(longest + 1 - shortest),
        _ => @syllables[@rng.below(@syllables.size)],
      )
      .join("")
    if not strands_a_character(word, @letters) { return :word(word) }
  }
}

pub fn Inventor.language(edit self) -> Language {
  Language { letters: copy @letters, rules: List.filled_by(@rule_count, _ => @rule()) }
}

// Mostly a word for each digit, and then lines that divide, with the odd exception, gap or loop.
fn Inventor.rule(edit self) -> List<Line> {
  var lines = List<Line>()
  for _ in 0..@below(3) {
    first = @below(40)
    atom = match @below(10) {
      0 => Atom.word("")
      1 | 2 | 3 => Atom.call(@below(@rule_count), 'n')
      else => @word(6)
    }

    last = if atom is :call(..) { first + @below(9) } else { first }
    lines.push(Line { first, last, divisor: none, elements: [:plain(atom)] })
  }

  var next = 2 + @below(4)
  for digit in 0..next {
    elements: List<Element> = [:plain(@word(5))]
    lines.push(Line { first: digit, last: digit, divisor: none, elements })
  }

  while next < 200 {
    last = next + @below(100)
    divisor = if @below(30) == 0 { next + 1 } else { 2 + @below(next - 1) }
    lines.push(Line { first: next, last, divisor, elements: @dividing_elements() })

    next = if @below(20) == 0 { last + 2 } else { last + 1 }
  }

  lines
}

fn Inventor.dividing_elements(edit self) -> List<Element> {
  quotient = Atom.call(@below(@rule_count), 'q')
  remainder = Atom.call(@below(@rule_count), 'r')
  (joint, ending) = (@word(2), @word(2))
  var elements: List<Element> = match @below(6) {
    0 => [:plain(quotient), :plain(remainder), :plain(joint)]
    1 => [:plain(quotient), :optional([remainder], []), :plain(joint)]
    2 => [:plain(quotient), :optional([remainder, joint], []), :plain(ending)]
    3 => [:plain(quotient), :optional([joint, remainder], [ending])]
    4 => [:plain(quotient), :plain(remainder), :optional([joint], [ending])]
    else => [:optional([remainder, joint, quotient], [quotient, ending])]
  }

  @rng.shuffle(edit elements)
  if @below(20) == 0 { elements.pop() }
  if @below(20) == 0 { elements.append(@broken_word()) }
  elements
}

// A word that's broken anywhere, even inside a letter, by a bracket that may leave its start out.
fn Inventor.broken_word(edit self) -> List<Element> {
  characters = written([@word(3)]).char_list().map(character => "{character}")
  at = @below(characters.size + 1)
  (start, end) = (Atom.word(characters[..at].join("")), Atom.word(characters[at..].join("")))
  [:optional([start], if @below(2) == 0 { [start] } else { [] }), :plain(end)]
}

pub fn Inventor.large_language(edit self, size: Int) -> Language {
  var powers: List<Int> = [2 + @below(11)], power = powers[0]
  loop {
    power *= 2 + @below(min(power - 1, if @below(3) == 0 { 9000 } else { 30 }))
    if power >= size { break }
    powers.push(power)
  }

  @rule_count = min(@rule_count, 2)
  rules = List.filled_by(@rule_count, _ => @large_rule(powers, size))
  Language { letters: @letters, rules }
}

// A word for each digit, and then a line for each power up to `size`. A power's quotients may be
// too many to keep ready-made, and a few numbers of any length are irregular.
fn Inventor.large_rule(edit self, powers: [Int], size: Int) -> List<Line> {
  var lines = List<Line>()
  for _ in 0..@below(3) {
    number = @number_below(size)
    elements: List<Element> = [:plain(@long_word())]
    lines.push(Line { first: number, last: number, divisor: none, elements })
  }

  for digit in 0..powers[0] {
    elements: List<Element> = [:plain(@long_word())]
    lines.push(Line { first: digit, last: digit, divisor: none, elements })
  }

  for i, power in powers {
    last = (powers.get(i + 1) else quadrillion) - if @below(200) == 0 { 2 } else { 1 }
    lines.push(Line { first: power, last, divisor: power, elements: @large_elements() })
  }

  lines
}

// Long enough that a clash is rare, and now and then longer than the blocks that are copied.
fn Inventor.long_word(edit self) -> Atom {
  @word(if @below(12) == 0 { 40 } else { 7 }, shortest: 4)
}

fn Inventor.large_elements(edit self) -> List<Element> {
  quotient = Atom.call(@below(@rule_count), 'q')
  remainder = Atom.call(@below(@rule_count), 'r')
  (power, joint) = (@long_word(), @word(2))
  match @below(5) {
    0 => [:plain(quotient), :plain(power), :optional([remainder], [])]
    1 => [:plain(quotient), :plain(power), :optional([joint, remainder], [@word(2)])]
    2 => [:optional([remainder, joint], []), :plain(power), :plain(quotient), :plain(@long_word())]
    3 => [:plain(power), :plain(quotient), :plain(joint), :plain(remainder)]
    else => [:plain(power), :plain(remainder), :plain(joint), :plain(quotient)]
  }
}

// Up to four pairs of brackets, with any characters in and around them, so most strand one. It
// names the numbers below 4.
pub fn bracket_language(seed: Int) -> Language {
  var rng = random.new(seed), letters: List<Text> = ["x", "y"]
  for _ in 0..3 + rng.below(5) { letters.push_unique(babble(1 + rng.below(3), edit rng)) }

  var elements: List<Element> = [:plain(:call(0, 'q'))]
  for _ in 0..1 + rng.below(4) {
    [first, second, after] =
      List.filled_by(3, _ => Atom.word(scrap(letters[2..], edit rng))) else panic("there are three")
    elements.extend([:optional([first], [second]), :plain(after)])
  }

  digits = List.filled_by(2, n => Line {
    first: n,
    last: n,
    divisor: none,
    elements: [:plain(:word(letters[n]))],
  })

  line = Line { first: 2, last: 3, divisor: 2, elements }
  Language { letters, rules: [digits + [line]] }
}

fn babble(size: Int, edit rng: Rng) -> Text {
  List.filled_by(size, _ => ["a", "b", "c"][rng.below(3)]).join("")
}

// Mostly a whole letter, or else a part of one, or nothing.
fn scrap(letters: [Text], edit rng: Rng) -> Text {
  letter = letters[rng.below(letters.size)]
  at = rng.below(letter.size + 1)
  match rng.below(6) {
    0 => letter[..at]
    1 => letter[at..]
    else => letter
  }
}
