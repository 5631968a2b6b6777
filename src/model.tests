// Makes up small grammars, and compares the tool with spelling every number and sorting.
//
// The model works from the made-up grammar itself, and the tool from its text, so they share no
// code.
import random { Rng }
import ./agreement { check_answers, check_rows, check_spelling, questions_about }
import ./express { Express }
import ./helpers { sort_key }
import ./library { Entry, Library, compile }

type Atom = word(Text) | call(rule: Int, part: Char)

// An atom that's always said, or the two sides of a pair of brackets.
type Element = plain(Atom) | optional(unless_round: List<Atom>, if_round: List<Atom>)

data Line { first: Int, last: Int, divisor: Int?, elements: List<Element> }
data Language { letters: List<Text>, rules: List<List<Line>> }

fn some_word(edit rng: Rng, longest: Int) -> Atom {
  :word(List.filled_by(1 + rng.below(longest), _ => "{Char("abcd"[rng.below(4)])}").join(""))
}

fn dividing_elements(edit rng: Rng, rule_count: Int) -> List<Element> {
  quotient = Atom.call(rng.below(rule_count), 'q')
  remainder = Atom.call(rng.below(rule_count), 'r')
  (joint, ending) = (some_word(edit rng, 2), some_word(edit rng, 2))
  var elements: List<Element> = match rng.below(6) {
    0 => [:plain(quotient), :plain(remainder), :plain(joint)]
    1 => [:plain(quotient), :optional([remainder], []), :plain(joint)]
    2 => [:plain(quotient), :optional([remainder, joint], []), :plain(ending)]
    3 => [:plain(quotient), :optional([joint, remainder], [ending])]
    4 => [:plain(quotient), :plain(remainder), :optional([joint], [ending])]
    else => [:optional([remainder, joint, quotient], [quotient, ending])]
  }

  rng.shuffle(edit elements)
  if rng.below(20) == 0 { elements.pop() }
  elements
}

// Mostly a word for each digit, and then lines that divide, with the odd exception, gap or loop.
fn some_rule(edit rng: Rng, rule_count: Int) -> List<Line> {
  var lines = List<Line>()
  for _ in 0..rng.below(3) {
    first = rng.below(40)
    atom = match rng.below(10) {
      0 => Atom.word("")
      1 | 2 | 3 => Atom.call(rng.below(rule_count), 'n')
      else => some_word(edit rng, 6)
    }

    last = if atom is :call(..) { first + rng.below(9) } else { first }
    lines.push(Line { first, last, divisor: none, elements: [:plain(atom)] })
  }

  var next = 2 + rng.below(4)
  for digit in 0..next {
    elements: List<Element> = [:plain(some_word(edit rng, 5))]
    lines.push(Line { first: digit, last: digit, divisor: none, elements })
  }

  while next < 200 {
    last = next + rng.below(100)
    divisor = if rng.below(30) == 0 { next + 1 } else { 2 + rng.below(next - 1) }
    lines.push(Line {
      first: next,
      last,
      divisor,
      elements: dividing_elements(edit rng, rule_count),
    })

    next = if rng.below(20) == 0 { last + 2 } else { last + 1 }
  }

  lines
}

fn some_language(edit rng: Rng) -> Language {
  var letters: List<Text> = ["a", "b", "c", "d"]
  for digraph in ["aa", "ab", "ba", "abc", "bcd", "dddd"] {
    if rng.below(4) == 0 { letters.push(digraph) }
  }

  rng.shuffle(edit letters)
  rule_count = 1 + rng.below(3)
  Language { letters, rules: List.filled_by(rule_count, _ => some_rule(edit rng, rule_count)) }
}

fn written(atoms: [Atom]) -> Text {
  atoms
    .map(atom => match atom {
      :word(word) => word
      :call(rule, part) => "\{rule{rule} {part}}"
    })
    .join("")
}

fn Language.source(self) -> Text {
  var source = "alphabet {@letters.join(" ")}\n"
  for id, lines in @rules {
    source += "rule rule{id}\n"
    for line in lines {
      by = if line.divisor is some(divisor) { " by {divisor}" } else { "" }
      template = line.elements.map(element => match element {
        :plain(atom) => written([atom])
        :optional(unless_round, if_round) => "[{written(unless_round)}|{written(if_round)}]"
      })

      source += "{line.first}..{line.last}{by}: \"{template.join("")}\"\n"
    }
  }

  source
}

// Returns none if the number meets a gap or a loop. These grammars have at most 3 rules, and a
// number can shrink at most 16 times, so only a loop goes 60 deep.
fn Language.name(self, rule: Int, number: Int, depth: Int = 0) -> Text? {
  if depth > 60 { return none }
  line = try @rules[rule].first_where(each => each.first <= number <= each.last)
  divisor = line.divisor else 1
  var name = ""
  for element in line.elements {
    atoms: List<Atom> = match element {
      :plain(atom) => [atom]
      :optional(unless_round, if_round) => if number % divisor == 0 {
        if_round
      } else {
        unless_round
      }
    }

    for atom in atoms {
      name += match atom {
        :word(word) => word
        :call(inner, 'q') => try @name(inner, number / divisor, depth + 1)
        :call(inner, 'r') => try @name(inner, number % divisor, depth + 1)
        :call(inner, _) => try @name(inner, number, depth + 1)
      }
    }
  }

  name
}

fn check_shelf(shelved: Library, names: [Text], letters: [Text]) {
  var order = List.filled_by(names.size, number => number)
  order.sort_by(number => sort_key(names[number], letters))
  for index, number in order {
    name = names[number]
    expect shelved.spell(number) == name
    expect shelved.entry_at(index + 1) == Entry { position: index + 1, number, name }
    expect shelved.position_of(number) == index + 1
    for text in [name, name + "a", "b" + name, copy name[1..], copy name[..name.size - 1]] {
      expect shelved.parse(text) == names.find(text)
    }
  }
}

// Returns the kind of verdict, once it has been checked.
fn check_one(seed: Int) -> Str {
  var rng = random.new(seed)
  language = some_language(edit rng)
  size = 1 + rng.below(if rng.below(2) == 0 { 20 } else { 200 })
  names = List.filled_by(size, number => language.name(0, number))
  shelved = compile(language.source(), size) catch reason {
    match reason {
      :unnamed(request) | :endless(request) => {
        expect names[request.number] is none
        return if reason is :unnamed(_) { "gap" } else { "loop" }
      }
      :empty_name(number) => {
        expect names[number] == ""
        return "empty"
      }
      :same_name(first, second, name) => {
        expect first != second and names[first] == name and names[second] == name
        return "clash"
      }
      else => panic("a small grammar was refused for no good reason: {reason}")
    }
  }

  proper = names.filter_map(name => name).filter(name => not name.is_empty())
  expect Set.of(proper).size == size
  check_shelf(shelved, proper, language.letters)
  all = List.filled_by(size, number => number)
  check_spelling(shelved, all)
  check_answers(shelved, rng.below(200), questions_about(shelved, all))
  automaton = Express.of(shelved, worth: rng.below(200)) else panic("it's small")
  check_rows(shelved, automaton, 1, size)
  check_rows(shelved, automaton, 1 + rng.below(size), 3)
  "sound"
}

test "the tool agrees with the model" (seed: u32) { _ = check_one(seed) }

test "and the made-up grammars reach every verdict" {
  var verdicts = Map<Text, Int>()
  for seed in 0..1500 { verdicts.increment(check_one(seed)) }
  expect verdicts["sound"] > 500 and verdicts["clash"] > 100
  expect verdicts["gap"] > 10 and verdicts["loop"] > 10 and verdicts["empty"] > 10
}
