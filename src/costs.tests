// The state limit has to keep a grammar or a selection from taking much time or memory, even with
// few states.
import random { Rng }
import tasks
import ./filter { Wording }
import ./helpers { characters_from, filter_of, outgrows, tiny, verdict }
import ./library { Library, ShelfSize, compile }
import ./queries

const max_states = 3000
const outgrown = outgrows(max_states)

// Many times what that many states should take.
const allowance = tasks.Limits { cpu: :total(5s), memory: 32 << 20 }

fn verdict_in_allowance(source: Str, size: ShelfSize) -> Text {
  tasks.isolated(limits: allowance, () => verdict(() => compile(source, size, max_states)))
}

fn ideographs(count: Int) -> List<Text> { characters_from(0x4e00, count) }

// The letters are a, aa, aaa and so on, and the longest is the name of zero.
fn nested_letters(count: Int) -> Text {
  letters = List.filled_by(count, i => "a".repeat(i + 1))
  "alphabet {letters.join(" ")}\nrule top\n0: {"a".repeat(count)}"
}

// Each number is a letter, and all of those start with the same character.
fn rival_letters(count: Int) -> Text {
  letters = ideographs(count).map(character => "a{character}").join(" ")
  "alphabet {letters}\nrule top\n0..<{count}: {letters}"
}

// The name of zero doubles some times, and each of its letters is at the end of a chain of calls.
fn doubled_chain(doublings: Int, calls: Int) -> Text {
  lines = List.filled_by(doublings + calls, i => {
    "0 by 2: \"\{r{i} q}{if i < doublings { "\{r{i} r}" } else { "" }}\"; rule r{i}; "
  })

  tiny(lines.join("") + "0: a")
}

test "letters that nest are refused before they fill the memory" {
  expect verdict_in_allowance(nested_letters(10), 1) == "accepted"
  expect verdict_in_allowance(nested_letters(700), 1) == outgrown
}

test "comparing letters that start alike counts as work" {
  expect verdict_in_allowance(rival_letters(100), 100) == "accepted"
  expect verdict_in_allowance(rival_letters(900), 900) == outgrown
}

test "so does a call that makes no state" {
  expect verdict_in_allowance(doubled_chain(9, 10), 1) == "accepted"
  expect verdict_in_allowance(doubled_chain(9, 900), 1) == outgrown
}

test "a grammar of any of those shapes gets its verdict within the allowance" (seed: u32) {
  var rng = random.new(seed)
  count = 1 + rng.below(1 << rng.below(11)) % 960
  (source, size) = match rng.below(3) {
    0 => (nested_letters(count), 1)
    1 => (rival_letters(3 * count), 3 * count)
    else => (doubled_chain(rng.below(30), count), 1)
  }

  expect ["accepted", outgrown].has(verdict_in_allowance(source, size))
}

// What `count` says, under the same limit and allowance.
fn count_of(source: Str, size: ShelfSize, wording: Wording) -> Text {
  tasks.isolated(limits: allowance, () => {
    whole = compile(source, size) catch reason { panic("the grammar is refused: {reason}") }
    wanted = filter_of(wording, whole.grammar.alphabet, whole.shelf)
    queries.tally(whole.select(wanted, max_states), max_states) catch reason { reason.text() }
  })
}

const binary = `0..1: a b; 2.. by 2: "{q}{r}"`

// To know what is this far from the end, an automaton has to remember all the letters since.
fn a_before_the_last(count: Int) -> Wording { Wording { shape: "*a{"?".repeat(count)}" } }

test "a pattern that has to remember many letters is refused" {
  expect count_of(tiny(binary), 1 << 20, a_before_the_last(1)) == "524286\t4\t1048573"
  expect count_of(tiny(binary), 1 << 49, a_before_the_last(25)) == outgrown
}

test "following many spots in a pattern counts as work" {
  source = tiny("0: {"a".repeat(2000)}")
  expect count_of(source, 1, a_before_the_last(20)) == "1\t0\t0"
  expect count_of(source, 1, a_before_the_last(60)) == outgrown
}

test "so does waiting for many letters" {
  letters = ideographs(900)
  source = "alphabet {letters.join(" ")}\nrule top\n0: {letters.join("")}"
  expect count_of(source, 1, Wording { required: letters[..100].join("") }) == "1\t0\t0"
  expect count_of(source, 1, Wording { required: letters.join("") }) == outgrown
}

test "and finding the smallest and largest numbers of a selection that fits" {
  whole = compile(tiny(binary))
  wanted = filter_of(a_before_the_last(3), whole.grammar.alphabet, whole.shelf)
  expect whole.select(wanted, max_states) succeeds
  expect count_of(tiny(binary), whole.size, a_before_the_last(3)) == outgrown
}

// Thousands of words, in no order. They may be in few letters or many, and may all start or end
// alike. One time in four they're tally marks, so that each begins all of the longer ones.
fn many_words(edit rng: Rng) -> (List<Text>, List<Text>) {
  letter_count = [2, 5, 30, 20_000][rng.below(4)]
  letters = ideographs(letter_count)
  (start, end) = (letters[0].repeat(rng.below(3)), letters[1].repeat(rng.below(3)))
  var words = if rng.below(4) == 0 {
    List.filled_by(500 + rng.below(500), i => letters[0].repeat(i + 1))
  } else {
    List.filled_by(17_000 + rng.below(3000), i => start + digits_of(i, letters) + end)
  }

  rng.shuffle(edit words)
  (letters, words)
}

fn digits_of(number: Int, digits: [Text]) -> Text {
  last = digits[number % digits.size]
  if number < digits.size { last } else { digits_of(number / digits.size, digits) + last }
}

// A name is one of the words, or else two in either order.
fn wordy_library(seed: Int) -> Library {
  var rng = random.new(seed)
  (letters, words) = many_words(edit rng)
  (base, pair) = (words.size, [`{q}-{r}`, `{r}-{q}`][rng.below(2)])
  lines = "0..<{base}: {words.join(" ")}\n{base}.. by {base}: {pair}"
  compile("alphabet - {letters.join(" ")}\nrule top\n{lines}", base.pow(1 + rng.below(2)))
}

test "a search costs only as much as its name is long, however many words there are" {
  set_time_limit(120s)
  seed = each(0..16)
  shelved = wordy_library(seed)

  // This is many times what it should take to search for 100,000 letters in each way.
  tasks.isolated(limits: tasks.Limits { cpu: :total(1s) }, () => {
    var rng = random.new(seed), searched = 0
    while searched < 100_000 {
      position = 1 + rng.below(shelved.size)
      entry = shelved.entry_at(position) else panic("it's on the shelf")
      expect shelved.parse(entry.name) == entry.number and shelved.parse(entry.name + "-") is none
      expect queries.answer(shelved, :find, entry.name) == "{position}"
      searched += entry.name.char_count()
    }
  })
}
