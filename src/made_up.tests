// Compares the tool with the model on made-up grammars, by spelling every number and sorting. Where
// a shelf is too large for that, positions come from a census.
import ./agreement {
  check_answers, check_entries, check_rows, check_spelling, found, questions_about,
}
import ./census { names_before }
import ./express { Express }
import ./helpers { all_letters, sort_key }
import ./inventors { Inventor, bracket_language, exotic_inventor, plain_inventor }
import ./library { Entry, Library, compile }
import ./model { Language, strands_a_character }
import ./numbers { quadrillion }
import ./puzzles { check_puzzle }
import ./refusal { Refusal }

// How often each verdict comes up, over this many seeds.
fn count_verdicts<E>(seeds: Int, check: fn(Int) -> List<Text> fails E) -> Map<Text, Int> {
  var counts = Map<Text, Int>()
  for seed in 0..seeds {
    for verdict in check(seed) { counts.increment(verdict) }
  }

  counts
}

fn check_shelf(shelved: Library, names: [Text], letters: [Text]) {
  var order = List.filled_by(names.size, number => number)
  order.sort_by(number => sort_key(names[number], letters))
  for index, number in order {
    name = names[number]
    expect shelved.spell(number) == name
    expect shelved.entry_at(index + 1) == Entry { position: index + 1, number, name }
    expect shelved.position_of(number) == index + 1
    for text in near_misses(name, letters) {
      expect shelved.parse(text) == names.find(text)
      expect parsed_with_no_tracer(shelved, text) == names.find(text)
      expect found(shelved, text) == order.find_where(n => names[n] == text).map(i => "{i + 1}")
    }
  }
}

fn parsed_with_no_tracer(shelved: Library, text: Str) -> Int? {
  shelved.shared.parse_by_backtracking(try shelved.grammar.alphabet.characters(text))
}

// The name itself, and the name with a little more or less at either end.
fn near_misses(name: Str, letters: [Text]) -> List<Text> {
  characters = name.char_list().map(character => "{character}")
  (headless, tailless) = (characters[1..].join(""), characters[..characters.size - 1].join(""))
  [name, name + "a", "b" + name, name + letters[0], letters[1] + name, headless, tailless]
}

// Returns the kind of refusal, once the model has shown the same fault.
fn check_refusal(language: Language, size: Int, reason: Refusal) -> Text {
  match reason {
    :bad_line(line_number, _) => {
      expect language.first_bad_line() == line_number
      "bad word"
    }
    :unnamed(request) | :endless(request) => {
      expect 0 <= request.number < size and language.name(0, request.number) is none
      if reason is :unnamed(_) { "gap" } else { "loop" }
    }
    :empty_name(number) => {
      expect 0 <= number < size and language.name(0, number) == ""
      "empty"
    }
    :same_name(first, second, name) => {
      expect 0 <= first < second < size
      expect language.name(0, first) == name and language.name(0, second) == name
      "clash"
    }
    else => panic("a grammar was refused for no good reason: {reason}")
  }
}

// Returns the kind of verdict, once it has been checked.
fn check_one(take inventor: Inventor) -> Text {
  language = inventor.language()
  size = 1 + inventor.below(if inventor.below(2) == 0 { 20 } else { 200 })
  shelved = compile(language.source(), size) catch reason {
    return check_refusal(language, size, reason)
  }

  expect language.first_bad_line() is none
  names = List.filled_by(size, number => language.name(0, number))
  proper = names.filter_map(name => name).filter(name => not name.is_empty())
  expect Set.of(proper).size == size
  check_shelf(shelved, proper, all_letters(language.letters))
  all = List.filled_by(size, number => number)
  check_spelling(shelved, all)
  check_answers(shelved, inventor.below(200), questions_about(shelved, all))
  automaton = Express.of(shelved, worth: inventor.below(200)) else panic("it's small")
  check_rows(shelved, automaton, 1, size)
  check_rows(shelved, automaton, 1 + inventor.below(size), 3)
  if proper.any(name => strands_a_character(name, language.letters)) { "stranded" } else { "sound" }
}

test "the tool agrees with the model" (seed: u32) { _ = check_one(plain_inventor(seed)) }

test "and the made-up grammars reach every verdict" {
  verdicts = count_verdicts(1500, seed => [check_one(plain_inventor(seed))])
  expect verdicts["sound"] > 500 and verdicts["clash"] > 100
  expect verdicts["gap"] > 10 and verdicts["loop"] > 10 and verdicts["empty"] > 10
}

test "it agrees on characters of several bytes" (seed: u32) { _ = check_one(exotic_inventor(seed)) }

test "and those grammars often strand one" {
  verdicts = count_verdicts(600, seed => [check_one(exotic_inventor(seed))])
  expect verdicts["sound"] > 200 and verdicts["stranded"] > 30 and verdicts["bad word"] > 2
}

// Returns how much each of a few selections kept, or nothing if the grammar is refused.
fn check_selections(seed: Int) -> List<Text> {
  var inventor = if seed % 2 == 0 { plain_inventor(seed) } else { exotic_inventor(seed) }
  language = inventor.language()
  size = 1 + inventor.below(200)
  shelved = compile(language.source(), size) catch reason {
    _ = check_refusal(language, size, reason)
    return []
  }

  names = List.filled_by(size, n => language.name(0, n) else panic("{n} has no name"))
  List.filled_by(4, _ => check_puzzle(shelved, names, language.letters, edit inventor.rng))
}

test "it agrees on selections" (seed: u32) { _ = check_selections(seed) }

test "and those often keep a part of the shelf" {
  set_time_limit(120s)
  verdicts = count_verdicts(600, check_selections)
  expect verdicts["some"] > 300 and verdicts["few"] > 100 and verdicts["all"] > 30
  expect verdicts["refused"] > 10 and verdicts["no letter"] > 10
}

// The same for a shelf that's too large to list, on a sample of its numbers.
fn check_large(take inventor: Inventor) -> Text {
  size = if inventor.below(3) == 0 { quadrillion } else { 3000 + inventor.number_below(10.pow(14)) }
  language = inventor.large_language(size)
  shelved = compile(language.source(), size) catch reason {
    return check_refusal(language, size, reason)
  }

  // Mistakes are likeliest where one line gives way to another.
  borders = language.rules[0].flat_map(line => [line.first, line.last]).filter(each => each < size)
  numbers = List.filled_by(150, _ => inventor.number_below(size)) + borders + [size - 1]
  names = numbers.map(number => language.name(0, number) else panic("{number} has no name"))
  letters = all_letters(language.letters)
  for i, name in names {
    expect shelved.spell(numbers[i]) == name and shelved.parse(name) == numbers[i]
    for text in near_misses(name, letters) {
      if shelved.parse(text) is some(number) { expect language.name(0, number) == text }
    }
  }

  step_worth = inventor.below(5000)
  check_answers(shelved, step_worth, questions_about(shelved, numbers))
  check_entries(shelved, step_worth, List.filled_by(10, i => Entry {
    position: names_before(shelved.grammar, letters, size, names[i]) + 1,
    number: numbers[i],
    name: names[i],
  }))

  if names.any(name => strands_a_character(name, language.letters)) { "stranded" } else { "sound" }
}

test "it agrees on large shelves" (seed: u32) { _ = check_large(exotic_inventor(seed)) }

test "and most of those are accepted" {
  verdicts = count_verdicts(40, seed => [check_large(exotic_inventor(seed))])
  expect verdicts["sound"] > 10 and verdicts["stranded"] > 10
}

fn check_brackets(seed: Int) -> Text {
  language = bracket_language(seed)
  letters = language.letters
  shelved = compile(language.source(), 4) catch reason { return check_refusal(language, 4, reason) }
  expect language.first_bad_line() is none
  names = List.filled_by(4, n => language.name(0, n) else panic("{n} has no name"))
  check_shelf(shelved, names, all_letters(letters))
  if names.any(name => strands_a_character(name, letters)) { "stranded" } else { "sound" }
}

test "a template is accepted exactly if its brackets' ends can be joins that leave its words whole" {
  verdicts = count_verdicts(3000, seed => [check_brackets(seed)])
  expect verdicts["sound"] > 300 and verdicts["stranded"] > 100 and verdicts["bad word"] > 300
}
