// The sample languages, at their full size.
import random
import ./agreement { check_entries }
import ./census { names_before }
import ./helpers { dunnish, letters_of, sample_numbers, samples, sort_key, tlachi, tweet, zigguri }
import ./library { Entry, Library, compile }
import ./numbers { quadrillion }
import ./puzzles { check_puzzle }

test "Dunnish says units before dozens" {
  shelved = compile(dunnish)
  expect shelved.spell(1) == "enna" and shelved.spell(13) == "bakar"
  expect shelved.spell(14) == "tvaundduz"
  expect shelved.spell(1728 + 2 * 144 + 4 * 12 + 1) == "en mang tvagros enundfiorduz"
}

test "Tlachi counts in twenties" {
  shelved = compile(tlachi)
  expect shelved.spell(40) == "onpoalli"
  expect shelved.spell(3 * 400 + 7 * 20 + 19) == "yettzon makumepoal kaxpoa"
}

test "Zigguri counts in sixties, from the small end" {
  shelved = compile(zigguri)
  expect shelved.spell(61) == "aš u ĝeš"
  expect shelved.spell(2 * 3600 + 60 + 23) == "eš-niš u ĝeš u min šar"
}

test "Tweet nests squares" { expect compile(tweet).spell(5 * 16 + 3) == "tuu ti wit pii" }

fn check_position(shelved: Library, letters: [Text], position: Int) {
  entry = shelved.entry_at(position) else panic("it's on the shelf")
  expect shelved.spell(entry.number) == entry.name
  expect shelved.position_of(entry.number) == position
  if shelved.entry_at(position + 1) is some(next) {
    expect sort_key(entry.name, letters) < sort_key(next.name, letters)
  }
}

test "numbers and positions of every size make the round trip, and neighbors are in order" {
  source = each(samples)
  (shelved, letters) = (compile(source), letters_of(source))
  var rng = random.new(1)
  for digits in 0..=15 {
    top = 10.pow(digits)
    for number in List.filled_by(30, _ => rng.below(top)) + [top - 1] {
      expect shelved.parse(shelved.spell(number) else panic("it's on the shelf")) == number
      position = shelved.position_of(number) else panic("it's on the shelf")
      expect shelved.entry_at(position)?.number == number
      check_position(shelved, letters, number + 1)
      check_position(shelved, letters, quadrillion - number)
    }
  }
}

test "a small shelf is in the order that spelling and sorting give" {
  source = each(samples)
  size = each(1, 61, 9001)
  (shelved, letters) = (compile(source, size), letters_of(source))
  var named = List.filled_by(size, n => (n, shelved.spell(n) else panic("it's on the shelf")))
  named.sort_by(((_, name)) => sort_key(name, letters))
  for index, (number, name) in named {
    expect shelved.entry_at(index + 1) == Entry { position: index + 1, number, name }
    expect shelved.position_of(number) == index + 1
  }
}

test "a selection from a small shelf is what sorting and filtering give" {
  set_time_limit(120s)
  source = each(samples)
  (shelved, letters) = (compile(source, 700), letters_of(source))
  names = List.filled_by(700, n => shelved.spell(n) else panic("it's on the shelf"))
  var rng = random.new(1)
  verdicts = List.filled_by(15, _ => check_puzzle(shelved, names, letters, edit rng))
  expect verdicts.count(verdict => verdict == "some") > 5
}

test "positions on a large shelf are those that a census of the grammar gives" {
  source = each(samples)
  size = each(quadrillion, 987_654_321_987)
  (shelved, letters) = (compile(source, size), letters_of(source))
  check_entries(shelved, 10_000, sample_numbers().filter(number => number < size).map(number => {
    name = shelved.grammar.spell(number)
    Entry { position: names_before(shelved.grammar, letters, size, name) + 1, number, name }
  }))
}
