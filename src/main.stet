// The command line: reads a grammar, compiles it, and answers from the result.

import cli
import io
import system
import ./bulk
import ./filter { BadOption, Wording }
import ./library { Library, StateLimit }
import ./numbers { Written }
import ./queries { Unanswered }
import ./refusal { Refusal }

// Shelves every number below a quadrillion alphabetically, by its name in an invented language.
data Options {
  grammar: cli.File,
  below: Bound?,  // shelve only the numbers below this (default: 10^15)
  max_states: StateLimit = library.default_max_states,  // refuse a larger automaton
  shape: Once,  // select names that fit: ? is a letter, * any run, and [aei] one of those
  required: Once,  // select names that have each of these letters
  forbidden: Once,  // select names that have none of these letters
  lengths: Once,  // select names with this many letters: 7, 7..9, 7..<10 or 7..
  ignored: Once,  // have --match and --length pass over these letters
  command: Command,
}

// As an optional, an option that's given twice would silently lose its first value.
type Once = List<cli.AnyText> where it.size <= 1, "was given twice"

type Bound = Written where it.value > 0, "has to be at least 1"

type Command =
  | spell(number: Text)         // print a number's name
  | parse(name: Text)           // print the number that a name means
  | find(number_or_name: Text)  // print the position of a number, or of a name
  | at(position: Text)          // print the entry at a position, counting from 1
  | list(Stretch)               // print a run of entries, in order
  | count                       // print how many entries are selected, and the smallest and largest
  | ask                         // answer spell, parse, find and at lines from standard input
  | check                       // say that the grammar is sound, or why it isn't

// A command that answers for the whole shelf doesn't build the selection, which would take time and
// could be refused for its size. The options still have to be sound.
fn Command.uses_selection(self) -> Bool {
  match self {
    :find(_) | :at(_) | :list(_) | :count | :ask => true
    :spell(_) | :parse(_) | :check => false
  }
}

data Stretch {
  from: Written?,   // the first position (default: 1)
  count: Written?,  // how many entries (default: 20)
}

const default_count = 20

Stretch is cli.Cli { from as "--from POSITION", count as "--count N" }

Options is cli.Cli {
  grammar as "GRAMMAR",
  below as "--below N",
  shape as "--match PATTERN",
  required as "--with LETTERS",
  forbidden as "--without LETTERS",
  lengths as "--length RANGE",
  ignored as "--ignore LETTERS",
  command as "COMMAND"
}

fn Options.wording(self) -> Wording {
  Wording {
    shape: @shape.first()?.text(),
    required: @required.first()?.text(),
    forbidden: @forbidden.first()?.text(),
    lengths: @lengths.first()?.text(),
    ignored: @ignored.first()?.text(),
  }
}

data RefusedSelection { reason: Refusal }

const unanswered_code: u8 = 1
const bad_option_code: u8 = 2
const unreadable_code: u8 = 2
const refused_code: u8 = 3

// The runtime gives this code for lost output too, but only where main would have returned 0.
const lost_output_code: u8 = 101

fn main() -> u8 {
  options = cli.read<Options>("librarian", prints_help: false) catch e {
    if e.reason is not :help { return cli.report(e) }
    print_help(e)
    return 0
  }

  run(options) catch failure {
    if Stdout.flush() is :failed(_) {
      return report(lost_output_code, "couldn't write to standard output")
    }

    return match failure {
      Unanswered(e) => report(unanswered_code, e.reason)
      BadOption(e) => report(bad_option_code, e.reason)
      io.Error(e) => report(unreadable_code, "{e}")
      Refusal(e) => report(refused_code, "{options.grammar.text()} is refused: {e}")
      RefusedSelection(e) => report(refused_code, "the selection is refused: {e.reason}")
    }
  }

  0
}

// The generated help says that any List can be repeated, and that's untrue of a Once.
fn print_help(request: cli.Error) {
  for line in request.help { Console.print("{line}".trim_suffix(" (can be repeated)")) }
}

fn run(options: Options) {
  shelved = open_library(options)
  match options.command {
    :spell(number) => Console.print(queries.answer(shelved, :spell, number))
    :parse(name) => Console.print(queries.answer(shelved, :parse, name))
    :find(subject) => Console.print(queries.answer(shelved, :find, subject))
    :at(position) => Console.print(queries.answer(shelved, :at, position))
    :list(stretch) => {
      if stretch.from is none and shelved.count() == 0 { return }
      (from, count) = (stretch.from?.value else 1, stretch.count?.value else default_count)
      bulk.list(shelved, from, count)
    }
    :count => Console.print(queries.tally(shelved, options.max_states) catch reason {
      fail RefusedSelection { reason }
    })
    :ask => answer_input(shelved)
    :check => {
      for line_number in shelved.grammar.hidden_lines { warn_of_hidden(line_number) }
      Console.print(queries.summary(shelved))
    }
  }
}

fn open_library(options: Options) -> Library {
  size = options.below?.value else numbers.quadrillion
  shelved = library.compile(io.read_text(options.grammar.path()), size, options.max_states)
  wanted =
    filter.parse(options.wording(), shelved.grammar.alphabet, shelved.shelf) else return shelved
  if not options.command.uses_selection() { return shelved }
  shelved.select(wanted, options.max_states) catch reason { fail RefusedSelection { reason } }
}

fn answer_input(shelved: Library) {
  unanswered = bulk.ask(shelved)
  if unanswered > 0 {
    fail Unanswered { reason: "{unanswered.with_noun("question")} had no answer" }
  }
}

fn warn_of_hidden(line_number: Int) {
  io.print_error(
    "librarian: warning: line {line_number} is never used, "
      + "because earlier ones in its rule cover its whole range"
  )
}

fn report(exit_code: u8, message: Str) -> u8 {
  io.report(exit_code, "librarian: {system.unquoted_line(message)}")
}
