// Makes up grammars, and compares the tool with spelling every number and sorting. Where a shelf is
// too large for that, positions come from a census.
//
// The model works from the made-up grammar itself, and the tool from its text, so they share no
// code.
import random { Rng }
import ./agreement {
  check_answers, check_entries, check_rows, check_spelling, found, questions_about,
}
import ./census { names_before }
import ./express { Express }
import ./helpers { all_letters, sort_key }
import ./library { Entry, Library, compile }
import ./numbers { quadrillion }
import ./puzzles { check_puzzle }
import ./refusal { Refusal }

type Atom = word(Text) | call(rule: Int, part: Char)

// An atom that's always said, or the two sides of a pair of brackets.
type Element = plain(Atom) | optional(unless_round: List<Atom>, if_round: List<Atom>)

data Line { first: Int, last: Int, divisor: Int?, elements: List<Element> }
data Language { letters: List<Text>, rules: List<List<Line>> }

// Makes up the parts of one language. Its words are strung together from the `syllables`.
type Inventor { rng: Rng, letters: List<Text>, syllables: List<Text>, rule_count: Int }

// Four characters, each a letter, and some letters that are made of them.
fn plain_inventor(seed: Int) -> Inventor {
  var rng = random.new(seed), letters: List<Text> = ["a", "b", "c", "d"]
  for digraph in ["aa", "ab", "ba", "abc", "bcd", "dddd"] {
    if rng.below(4) == 0 { letters.push(digraph) }
  }

  rng.shuffle(edit letters)
  rule_count = 1 + rng.below(3)
  Inventor { rng, letters, syllables: ["a", "b", "c", "d"], rule_count }
}

// Characters of one to four bytes, several of which differ only in their last. Some may be listed
// only inside longer letters, so that a join can strand them.
fn exotic_inventor(seed: Int) -> Inventor {
  var rng = random.new(seed)
  var characters: List<Text> = ["a", " ", "é", "è", "ĩ", "ᚠ", "ᚢ", "語", "𐌰", "𐌱"]
  rng.shuffle(edit characters)
  var letters = copy characters[..3 + rng.below(2)]
  for _ in 0..rng.below(7) {
    letters.push_unique(List.filled_by(2 + rng.below(2), _ => characters[rng.below(5)]).join(""))
  }

  // After a word that ends in the first character, this takes the start of a letter from the next.
  if rng.below(2) == 0 {
    letters.push_unique(characters[0] + characters[5])
    letters.push_unique(characters[5] + characters[6])
  }

  rng.shuffle(edit letters)
  rule_count = 1 + rng.below(3)
  Inventor { rng, syllables: letters, letters, rule_count }
}

fn strands_a_character(text: Str, listed: [Text]) -> Bool {
  sort_key(text, all_letters(listed)).any(letter => letter >= listed.size)
}

fn Inventor.below(edit self, limit: Int) -> Int { @rng.below(limit) }

fn Inventor.word(edit self, longest: Int, shortest: Int = 1) -> Atom {
  loop {
    word = List
      .filled_by(
        shortest + @below(longest + 1 - shortest),
        _ => @syllables[@rng.below(@syllables.size)],
      )
      .join("")
    if not strands_a_character(word, @letters) { return :word(word) }
  }
}

fn Inventor.dividing_elements(edit self) -> List<Element> {
  quotient = Atom.call(@below(@rule_count), 'q')
  remainder = Atom.call(@below(@rule_count), 'r')
  (joint, ending) = (@word(2), @word(2))
  var elements: List<Element> = match @below(6) {
    0 => [:plain(quotient), :plain(remainder), :plain(joint)]
    1 => [:plain(quotient), :optional([remainder], []), :plain(joint)]
    2 => [:plain(quotient), :optional([remainder, joint], []), :plain(ending)]
    3 => [:plain(quotient), :optional([joint, remainder], [ending])]
    4 => [:plain(quotient), :plain(remainder), :optional([joint], [ending])]
    else => [:optional([remainder, joint, quotient], [quotient, ending])]
  }

  @rng.shuffle(edit elements)
  if @below(20) == 0 { elements.pop() }
  if @below(20) == 0 { elements.append(@broken_word()) }
  elements
}

// A word that's broken anywhere, even inside a letter, by a bracket that may leave its start out.
fn Inventor.broken_word(edit self) -> List<Element> {
  characters = written([@word(3)]).char_list().map(character => "{character}")
  at = @below(characters.size + 1)
  (start, end) = (Atom.word(characters[..at].join("")), Atom.word(characters[at..].join("")))
  [:optional([start], if @below(2) == 0 { [start] } else { [] }), :plain(end)]
}

// Mostly a word for each digit, and then lines that divide, with the odd exception, gap or loop.
fn Inventor.rule(edit self) -> List<Line> {
  var lines = List<Line>()
  for _ in 0..@below(3) {
    first = @below(40)
    atom = match @below(10) {
      0 => Atom.word("")
      1 | 2 | 3 => Atom.call(@below(@rule_count), 'n')
      else => @word(6)
    }

    last = if atom is :call(..) { first + @below(9) } else { first }
    lines.push(Line { first, last, divisor: none, elements: [:plain(atom)] })
  }

  var next = 2 + @below(4)
  for digit in 0..next {
    elements: List<Element> = [:plain(@word(5))]
    lines.push(Line { first: digit, last: digit, divisor: none, elements })
  }

  while next < 200 {
    last = next + @below(100)
    divisor = if @below(30) == 0 { next + 1 } else { 2 + @below(next - 1) }
    lines.push(Line { first: next, last, divisor, elements: @dividing_elements() })

    next = if @below(20) == 0 { last + 2 } else { last + 1 }
  }

  lines
}

fn Inventor.language(edit self) -> Language {
  Language { letters: copy @letters, rules: List.filled_by(@rule_count, _ => @rule()) }
}

// A word for each digit, and then a line for each power up to `size`. A power's quotients may be
// too many to keep ready-made, and a few numbers of any length are irregular.
fn Inventor.large_rule(edit self, powers: [Int], size: Int) -> List<Line> {
  var lines = List<Line>()
  for _ in 0..@below(3) {
    number = @number_below(size)
    elements: List<Element> = [:plain(@long_word())]
    lines.push(Line { first: number, last: number, divisor: none, elements })
  }

  for digit in 0..powers[0] {
    elements: List<Element> = [:plain(@long_word())]
    lines.push(Line { first: digit, last: digit, divisor: none, elements })
  }

  for i, power in powers {
    last = (powers.get(i + 1) else quadrillion) - if @below(200) == 0 { 2 } else { 1 }
    lines.push(Line { first: power, last, divisor: power, elements: @large_elements() })
  }

  lines
}

// Long enough that a clash is rare, and now and then longer than the blocks that are copied.
fn Inventor.long_word(edit self) -> Atom {
  @word(if @below(12) == 0 { 40 } else { 7 }, shortest: 4)
}

fn Inventor.large_elements(edit self) -> List<Element> {
  quotient = Atom.call(@below(@rule_count), 'q')
  remainder = Atom.call(@below(@rule_count), 'r')
  (power, joint) = (@long_word(), @word(2))
  match @below(5) {
    0 => [:plain(quotient), :plain(power), :optional([remainder], [])]
    1 => [:plain(quotient), :plain(power), :optional([joint, remainder], [@word(2)])]
    2 => [:optional([remainder, joint], []), :plain(power), :plain(quotient), :plain(@long_word())]
    3 => [:plain(power), :plain(quotient), :plain(joint), :plain(remainder)]
    else => [:plain(power), :plain(remainder), :plain(joint), :plain(quotient)]
  }
}

fn Inventor.large_language(edit self, size: Int) -> Language {
  var powers: List<Int> = [2 + @below(11)], power = powers[0]
  loop {
    power *= 2 + @below(min(power - 1, if @below(3) == 0 { 9000 } else { 30 }))
    if power >= size { break }
    powers.push(power)
  }

  @rule_count = min(@rule_count, 2)
  rules = List.filled_by(@rule_count, _ => @large_rule(powers, size))
  Language { letters: @letters, rules }
}

// Every length is as likely as another.
fn Inventor.number_below(edit self, size: Int) -> Int {
  @below(max(size >> @below(size.bit_width()), 1))
}

fn written(atoms: [Atom]) -> Text {
  atoms
    .map(atom => match atom {
      :word(word) => word
      :call(rule, part) => "\{rule{rule} {part}}"
    })
    .join("")
}

fn Language.source(self) -> Text {
  var source = "alphabet \"{@letters.join(`" "`)}\"\n"
  for id, lines in @rules {
    source += "rule rule{id}\n"
    for line in lines {
      by = if line.divisor is some(divisor) { " by {divisor}" } else { "" }
      template = line.elements.map(element => match element {
        :plain(atom) => written([atom])
        :optional(unless_round, if_round) => "[{written(unless_round)}|{written(if_round)}]"
      })

      source += "{line.first}..{line.last}{by}: \"{template.join("")}\"\n"
    }
  }

  source
}

// Returns none if the number meets a gap or a loop. These grammars have at most 3 rules, and a
// number can shrink at most 50 times, so only a loop goes 160 deep.
fn Language.name(self, rule: Int, number: Int, depth: Int = 0) -> Text? {
  if depth > 160 { return none }
  line = try @rules[rule].first_where(each => each.first <= number <= each.last)
  divisor = line.divisor else 1
  var name = ""
  for atom in line.atoms(is_round: number % divisor == 0) {
    name += match atom {
      :word(word) => word
      :call(inner, 'q') => try @name(inner, number / divisor, depth + 1)
      :call(inner, 'r') => try @name(inner, number % divisor, depth + 1)
      :call(inner, _) => try @name(inner, number, depth + 1)
    }
  }

  name
}

fn Line.atoms(self, is_round: Bool) -> List<Atom> {
  @elements.flat_map(element => match element {
    :plain(atom) => [atom]
    :optional(unless_round, if_round) => if is_round { if_round } else { unless_round }
  })
}

fn check_shelf(shelved: Library, names: [Text], letters: [Text]) {
  var order = List.filled_by(names.size, number => number)
  order.sort_by(number => sort_key(names[number], letters))
  for index, number in order {
    name = names[number]
    expect shelved.spell(number) == name
    expect shelved.entry_at(index + 1) == Entry { position: index + 1, number, name }
    expect shelved.position_of(number) == index + 1
    for text in near_misses(name, letters) {
      expect shelved.parse(text) == names.find(text)
      expect parsed_with_no_tracer(shelved, text) == names.find(text)
      expect found(shelved, text) == order.find_where(n => names[n] == text).map(i => "{i + 1}")
    }
  }
}

fn parsed_with_no_tracer(shelved: Library, text: Str) -> Int? {
  shelved.shared.parse_by_backtracking(try shelved.grammar.alphabet.characters(text))
}

// The name itself, and the name with a little more or less at either end.
fn near_misses(name: Str, letters: [Text]) -> List<Text> {
  characters = name.char_list().map(character => "{character}")
  (headless, tailless) = (characters[1..].join(""), characters[..characters.size - 1].join(""))
  [name, name + "a", "b" + name, name + letters[0], letters[1] + name, headless, tailless]
}

// Words are side by side only at the ends of brackets. Each of those may be a join or not, and some
// choice has to leave no character stranded inside a word.
fn Line.has_bad_word(self, letters: [Text]) -> Bool {
  [false, true].any(is_round => {
    runs = @atoms(is_round).split_where(atom => atom is :call(..))
    runs.any(words => not can_be_cut(words, letters))
  })
}

fn can_be_cut(words: [Atom], letters: [Text]) -> Bool {
  for size in 1..=words.size {
    if not strands_a_character(written(words[..size]), letters)
        and can_be_cut(words[size..], letters) {
      return true
    }
  }

  words.is_empty()
}

// The number of the first line in the source that has such a word.
fn Language.first_bad_line(self) -> Int? {
  var line_number = 1
  for lines in @rules {
    line_number += 1
    for line in lines {
      line_number += 1
      if line.has_bad_word(@letters) { return line_number }
    }
  }

  none
}

// Returns the kind of refusal, once the model has shown the same fault.
fn check_refusal(language: Language, size: Int, reason: Refusal) -> Text {
  match reason {
    :bad_line(line_number, _) => {
      expect language.first_bad_line() == line_number
      "bad word"
    }
    :unnamed(request) | :endless(request) => {
      expect 0 <= request.number < size and language.name(0, request.number) is none
      if reason is :unnamed(_) { "gap" } else { "loop" }
    }
    :empty_name(number) => {
      expect 0 <= number < size and language.name(0, number) == ""
      "empty"
    }
    :same_name(first, second, name) => {
      expect 0 <= first < second < size
      expect language.name(0, first) == name and language.name(0, second) == name
      "clash"
    }
    else => panic("a grammar was refused for no good reason: {reason}")
  }
}

// Returns the kind of verdict, once it has been checked.
fn check_one(take inventor: Inventor) -> Text {
  language = inventor.language()
  size = 1 + inventor.below(if inventor.below(2) == 0 { 20 } else { 200 })
  shelved = compile(language.source(), size) catch reason {
    return check_refusal(language, size, reason)
  }

  expect language.first_bad_line() is none
  names = List.filled_by(size, number => language.name(0, number))
  proper = names.filter_map(name => name).filter(name => not name.is_empty())
  expect Set.of(proper).size == size
  check_shelf(shelved, proper, all_letters(language.letters))
  all = List.filled_by(size, number => number)
  check_spelling(shelved, all)
  check_answers(shelved, inventor.below(200), questions_about(shelved, all))
  automaton = Express.of(shelved, worth: inventor.below(200)) else panic("it's small")
  check_rows(shelved, automaton, 1, size)
  check_rows(shelved, automaton, 1 + inventor.below(size), 3)
  if proper.any(name => strands_a_character(name, language.letters)) { "stranded" } else { "sound" }
}

test "the tool agrees with the model" (seed: u32) { _ = check_one(plain_inventor(seed)) }

test "and the made-up grammars reach every verdict" {
  var verdicts = Map<Text, Int>()
  for seed in 0..1500 { verdicts.increment(check_one(plain_inventor(seed))) }
  expect verdicts["sound"] > 500 and verdicts["clash"] > 100
  expect verdicts["gap"] > 10 and verdicts["loop"] > 10 and verdicts["empty"] > 10
}

test "it agrees on characters of several bytes" (seed: u32) { _ = check_one(exotic_inventor(seed)) }

test "and those grammars often strand one" {
  var verdicts = Map<Text, Int>()
  for seed in 0..600 { verdicts.increment(check_one(exotic_inventor(seed))) }
  expect verdicts["sound"] > 200 and verdicts["stranded"] > 30 and verdicts["bad word"] > 2
}

// Returns how much each of a few selections kept, or nothing if the grammar is refused.
fn check_selections(seed: Int) -> List<Text> {
  var inventor = if seed % 2 == 0 { plain_inventor(seed) } else { exotic_inventor(seed) }
  language = inventor.language()
  size = 1 + inventor.below(200)
  shelved = compile(language.source(), size) catch reason {
    _ = check_refusal(language, size, reason)
    return []
  }

  names = List.filled_by(size, n => language.name(0, n) else panic("{n} has no name"))
  List.filled_by(4, _ => check_puzzle(shelved, names, language.letters, edit inventor.rng))
}

test "it agrees on selections" (seed: u32) { _ = check_selections(seed) }

test "and those often keep a part of the shelf" {
  set_time_limit(120s)
  var verdicts = Map<Text, Int>()
  for seed in 0..600 {
    for verdict in check_selections(seed) { verdicts.increment(verdict) }
  }

  expect verdicts["some"] > 300 and verdicts["few"] > 100 and verdicts["all"] > 30
  expect verdicts["refused"] > 10 and verdicts["no letter"] > 10
}

// The same for a shelf that's too large to list, on a sample of its numbers.
fn check_large(take inventor: Inventor) -> Text {
  size = if inventor.below(3) == 0 { quadrillion } else { 3000 + inventor.number_below(10.pow(14)) }
  language = inventor.large_language(size)
  shelved = compile(language.source(), size) catch reason {
    return check_refusal(language, size, reason)
  }

  // Mistakes are likeliest where one line gives way to another.
  borders = language.rules[0].flat_map(line => [line.first, line.last]).filter(each => each < size)
  numbers = List.filled_by(150, _ => inventor.number_below(size)) + borders + [size - 1]
  names = numbers.map(number => language.name(0, number) else panic("{number} has no name"))
  letters = all_letters(language.letters)
  for i, name in names {
    expect shelved.spell(numbers[i]) == name and shelved.parse(name) == numbers[i]
    for text in near_misses(name, letters) {
      if shelved.parse(text) is some(number) { expect language.name(0, number) == text }
    }
  }

  step_worth = inventor.below(5000)
  check_answers(shelved, step_worth, questions_about(shelved, numbers))
  check_entries(shelved, step_worth, List.filled_by(10, i => Entry {
    position: names_before(shelved.grammar, letters, size, names[i]) + 1,
    number: numbers[i],
    name: names[i],
  }))

  if names.any(name => strands_a_character(name, language.letters)) { "stranded" } else { "sound" }
}

test "it agrees on large shelves" (seed: u32) { _ = check_large(exotic_inventor(seed)) }

test "and most of those are accepted" {
  var verdicts = Map<Text, Int>()
  for seed in 0..40 { verdicts.increment(check_large(exotic_inventor(seed))) }
  expect verdicts["sound"] > 10 and verdicts["stranded"] > 10
}

// Up to four pairs of brackets, with any characters in and around them, so most strand one.
fn check_brackets(seed: Int) -> Text {
  var rng = random.new(seed), letters: List<Text> = ["x", "y"]
  for _ in 0..3 + rng.below(5) { letters.push_unique(babble(1 + rng.below(3), edit rng)) }

  var elements: List<Element> = [:plain(:call(0, 'q'))]
  for _ in 0..1 + rng.below(4) {
    [first, second, after] =
      List.filled_by(3, _ => Atom.word(scrap(letters[2..], edit rng))) else panic("there are three")
    elements.extend([:optional([first], [second]), :plain(after)])
  }

  digits = List.filled_by(2, n => Line {
    first: n,
    last: n,
    divisor: none,
    elements: [:plain(:word(letters[n]))],
  })

  line = Line { first: 2, last: 3, divisor: 2, elements }
  language = Language { letters, rules: [digits + [line]] }
  shelved = compile(language.source(), 4) catch reason { return check_refusal(language, 4, reason) }
  expect language.first_bad_line() is none
  names = List.filled_by(4, n => language.name(0, n) else panic("{n} has no name"))
  check_shelf(shelved, names, all_letters(letters))
  if names.any(name => strands_a_character(name, letters)) { "stranded" } else { "sound" }
}

fn babble(size: Int, edit rng: Rng) -> Text {
  List.filled_by(size, _ => ["a", "b", "c"][rng.below(3)]).join("")
}

// Mostly a whole letter, or else a part of one, or nothing.
fn scrap(letters: [Text], edit rng: Rng) -> Text {
  letter = letters[rng.below(letters.size)]
  at = rng.below(letter.size + 1)
  match rng.below(6) {
    0 => letter[..at]
    1 => letter[at..]
    else => letter
  }
}

test "a template is accepted exactly if its brackets' ends can be joins that leave its words whole" {
  var verdicts = Map<Text, Int>()
  for seed in 0..3000 { verdicts.increment(check_brackets(seed)) }
  expect verdicts["sound"] > 300 and verdicts["stranded"] > 100 and verdicts["bad word"] > 300
}
