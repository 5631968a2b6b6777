// A long job has to print the same whether or not its tables can be built. Each test here has a
// grammar that's past one of their size limits, and runs the real main on it.
import system { FakeStdin, FakeStdout }
import server/scenarios { run_command, write_file }
import ./agreement { questions_about }
import ./byte_automaton { ByteAutomaton }
import ./helpers { characters_from, hard_to_determinize, tiny }
import ./junctions { Graph }
import ./library { compile }
import ./main
import ./skimmer { Skimmer }

type Limit = runs | graph | leaps | byte_steps | glances

// Says which table can't be built, so that a test notices if its grammar stops being too large.
fn first_limit(shelved: Library) -> Limit? {
  if shelved.tracer is none { return :runs }
  if Express.of(shelved, list_step_worth) is none {
    return if Graph.of(shelved, express.max_graph_size) is none { :graph } else { :leaps }
  }

  by_bytes = ByteAutomaton.of(shelved) else return :byte_steps
  if Skimmer.of(by_bytes) is none { :glances } else { none }
}

fn check_long_jobs(source: Str, size: Int, limit: Limit?) {
  shelved = compile(source, size)
  expect first_limit(shelved) == limit

  job = shelved.shelf.states.size / 4
  expect job >= small_job(shelved)

  // Blank lines are the cheapest way to make a job long.
  var input = Sheet {}, expected = Replies {}
  input.add("\n".repeat(job))
  input.add(questions_about(shelved, List.filled_by(100, i => (size - 1) * i / 99)))
  expected.add_all_plainly(shelved, input)
  count = min(job + 1, size - 1)
  scenarios.run(main.main, autostart: false, () => {
    write_file("grammar", source)
    asked = run_command("grammar ask --below {size}", input: input.written())
    expect asked.stdout == expected.text.written().utf8() and asked.exit_code == 1
    expect asked.stderr
      == "librarian: {expected.unanswered.with_commas()} questions had no answer\n"

    listed = run_command("grammar list --below {size} --from 2 --count {job + 1}")
    rows = listed.stdout.lines()
    expect rows.size == count and listed.exit_code == 0
    for i in 0..100 {
      row = (count - 1) * i / 99
      expect rows[row] == queries.answer(shelved, :at, "{row + 2}")
    }
  })
}

test "a long job is right past the tracer's limit on runs" with scenarios {
  set_time_limit(120s)
  check_long_jobs(hard_to_determinize(14), 1 << 31, :runs)
}

test "past the limit on the graph of junctions" with scenarios {
  set_time_limit(120s)

  // Every run of five digits is a letter, so a junction has 32 roads, each with its own hops.
  runs = List.filled_by(32, n => (32 + n).to_radix(2, 6)[1..].replace("0", "a").replace("1", "b"))
  check_long_jobs(hard_to_determinize(11).replace("c d", runs.join(" ")), 1 << 27, :graph)
}

test "past the limit on one hub's leaps" with scenarios {
  set_time_limit(120s)
  size = 1 << 16
  letters = characters_from(0x2_0000, size)
  words = letters.reversed().join(" ")
  check_long_jobs("alphabet {letters.join(" ")}\nrule top\n0..<{size}: {words}", size, :leaps)
}

// Binary numbers, except that one which isn't asked about has a name of this many bytes.
fn with_long_name(bytes: Int) -> Text {
  "alphabet a b 𐌰\nrule top\n12_345: {"𐌰".repeat(bytes / 4)}\n0..: \"\{bits n}\"\n"
    + "rule bits\n0..1: a b\n2.. by 2: \{q}\{r}"
}

test "past the limit on the automaton of bytes" with scenarios {
  set_time_limit(120s)
  check_long_jobs(with_long_name(1 << 20), 1 << 17, :byte_steps)
}

test "past the skimmer's limit on glances" with scenarios {
  set_time_limit(120s)
  check_long_jobs(hard_to_determinize(11), 1 << 27, :glances)
}

test "past the skimmer's limit on states" {
  set_time_limit(120s)

  // Only one name, of just this length, passes that limit and not the one on the automaton of
  // bytes.
  name = "𐌰".repeat(1 << 18)
  shelved = compile("alphabet 𐌰\nrule top\n0: {name}", 1)
  expect first_limit(shelved) == :glances
    and ByteAutomaton.of(shelved)?.states.size == (1 << 20) + 1
  blanks = small_job(shelved) + 1
  with Stdin = FakeStdin("{"\n".repeat(blanks)}parse {name}\nfind 0\nat 1"), Stdout = FakeStdout() {
    expect ask(shelved) == blanks
    expect Stdout.out.ends_with("POSITION\n0\n1\n1\t0\t{name}\n")
  }
}

test "where the skimmer has no perfect hash" with scenarios {
  // The first name and the end of the second were chosen so that their glances have the same hash.
  start = "~".repeat(228)
  names = "!@@@!!!$ {start}Atbhjj0y {start}y"
  source = "alphabet ! @ $ A t b h j 0 y ~\nrule top\n0..2: {names}"
  check_long_jobs(source, 3, :glances)
}

test "and where the tables fit, but their states are too many for the ranker to name"
    with scenarios {
  set_time_limit(120s)
  long_name = "c".repeat(17_000)
  lines = `0..1: a b; 2.. by 2: "{bits q}{bits r}"`
  check_long_jobs(tiny("0: {long_name}; {lines}; rule bits; {lines}"), 1 << 17, none)
}

// Repeats a question about a shelf with just one name. What is written at once was held at once.
fn check_held_answers(name_size: Int, letter_size: Int, question: Str, count: Int) {
  letter = "b".pad_end(letter_size, 'a')
  shelved = compile("alphabet {letter}\nrule top\n0: {letter.repeat(name_size / letter_size)}", 1)
  with Stdin = FakeStdin("{question}\n".repeat(count)), Stdout = FakeStdout() {
    expect ask(shelved) == 0
    expect Stdout.out == "{queries.answer_line(shelved, question)}\n".repeat(count).bytes
    expect Stdout.write.calls.all(call => call.args.data.size <= 5 << 20)
  }
}

test "ask doesn't pile up answers that are far longer than their questions" {
  check_held_answers(4000, letter_size: 4000, "at 1", count: 2000)
}

test "whatever the name's length, the question, and the kind of search" {
  size = each(2000, 30_000, 200_000)

  // A name of many letters has many states, which keeps a job with the plain searches for longer.
  letter_size = each(1, 100)
  check_held_answers(size, letter_size, each("at 1", "spell 0"), (6 << 20) / size)
}
