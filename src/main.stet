// The command line: reads a grammar, compiles it, and answers from the result.

import cli
import io
import system
import ./library { Library, StateLimit }
import ./numbers { Written }
import ./queries { Question, Unanswered }
import ./refusal { Refusal }

// Shelves every number below a quadrillion alphabetically, by its name in an invented language.
data Options {
  grammar: cli.File,
  below: Bound?,  // shelve only the numbers below this (default: 10^15)
  max_states: StateLimit = library.default_max_states,  // refuse a larger automaton
  command: Command,
}

type Bound = Written where it.value > 0, "has to be at least 1"

type Command =
  | spell(number: Text)  // print a number's name
  | parse(name: Text)    // print the number that a name means
  | find(number: Text)   // print a number's position on the shelf
  | at(position: Text)   // print the entry at a position, counting from 1

Options is cli.Cli {
  grammar as "GRAMMAR", below as "--below N", command as "COMMAND"
}

const unanswered_code: u8 = 1
const unreadable_code: u8 = 2
const refused_code: u8 = 3

fn main() -> u8 {
  options = cli.read<Options>("librarian") catch e { return cli.report(e) }
  run(options) catch failure {
    return match failure {
      Unanswered(e) => report(unanswered_code, e.reason)
      io.Error(e) => report(unreadable_code, "{e}")
      Refusal(e) => report(refused_code, "{options.grammar.text()} is refused: {e}")
    }
  }

  0
}

fn run(options: Options) {
  size = options.below?.value else numbers.quadrillion
  shelved = library.compile(io.read_text(options.grammar.path()), size, options.max_states)
  match options.command {
    :spell(number) => Console.print(queries.answer(shelved, :spell, number))
    :parse(name) => Console.print(queries.answer(shelved, :parse, name))
    :find(number) => Console.print(queries.answer(shelved, :find, number))
    :at(position) => Console.print(queries.answer(shelved, :at, position))
  }
}

fn report(exit_code: u8, message: Str) -> u8 {
  io.report(exit_code, "librarian: {system.unquoted_line(message)}")
}
