// The state limit has to keep a grammar from taking much time or memory, even with few states.
import random
import tasks
import ./helpers { tiny }
import ./library { ShelfSize, compile }

const max_states = 3000
const outgrown = "its automaton outgrows the limit of 3000 states"

// Many times what that many states should take.
const allowance = tasks.Limits { cpu: :total(5s), memory: 32 << 20 }

fn verdict_on(source: Str, size: ShelfSize) -> Text {
  tasks.isolated(limits: allowance, () => {
    _ = compile(source, size, max_states) catch reason { return reason.text() }
    "accepted"
  })
}

// The letters are a, aa, aaa and so on, and the longest is the name of zero.
fn nested_letters(count: Int) -> Text {
  letters = List.filled_by(count, i => "a".repeat(i + 1))
  "alphabet {letters.join(" ")}\nrule top\n0: {"a".repeat(count)}"
}

// Each number is a letter, and all of those start with the same character.
fn rival_letters(count: Int) -> Text {
  letters = List
    .filled_by(count, i => "a{Char.of(u32(0x4e00 + i)) else panic("it's a character")}")
    .join(" ")

  "alphabet {letters}\nrule top\n0..<{count}: {letters}"
}

// The name of zero doubles some times, and each of its letters is at the end of a chain of calls.
fn doubled_chain(doublings: Int, calls: Int) -> Text {
  lines = List.filled_by(doublings + calls, i => {
    "0 by 2: \"\{r{i} q}{if i < doublings { "\{r{i} r}" } else { "" }}\"; rule r{i}; "
  })

  tiny(lines.join("") + "0: a")
}

test "letters that nest are refused before they fill the memory" {
  expect verdict_on(nested_letters(10), 1) == "accepted"
  expect verdict_on(nested_letters(700), 1) == outgrown
}

test "comparing letters that start alike counts as work" {
  expect verdict_on(rival_letters(100), 100) == "accepted"
  expect verdict_on(rival_letters(900), 900) == outgrown
}

test "so does a call that makes no state" {
  expect verdict_on(doubled_chain(9, 10), 1) == "accepted"
  expect verdict_on(doubled_chain(9, 900), 1) == outgrown
}

test "a grammar of any of those shapes gets its verdict within the allowance" (seed: u32) {
  var rng = random.new(seed)
  count = 1 + rng.below(1 << rng.below(11)) % 960
  (source, size) = match rng.below(3) {
    0 => (nested_letters(count), 1)
    1 => (rival_letters(3 * count), 3 * count)
    else => (doubled_chain(rng.below(30), count), 1)
  }

  expect ["accepted", outgrown].has(verdict_on(source, size))
}
