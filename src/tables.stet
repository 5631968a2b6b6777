// All the tables that the fast searches need for a long `ask`.

import parallel
import ./byte_automaton { ByteAutomaton }
import ./express { Express }
import ./library { Library }
import ./numbers { Amount }
import ./phrasebook { Phrasebook }
import ./skimmer { Skimmer }

// `longest` is the size in bytes of the longest name.
pub type Tables {
  pub readonly size: Amount,
  pub readonly longest: Size,
  pub readonly book: Phrasebook,
  pub readonly automaton: Express,
  pub readonly by_bytes: ByteAutomaton,
  pub readonly reader: Skimmer,
}
  claim @automaton.is_sound() and @size == @automaton.source.size
  claim @book.is_sound()
    and @book.glossary.size == @size
    and identical(@book.glossary.language, @automaton.source.grammar)
  claim @by_bytes.is_sound() and identical(@by_bytes.source, @automaton.source)
  claim every index in 0..@size { @automaton.source.text_at(index).size <= @longest }

pub spec fn Tables.source(self) -> Library { @automaton.source }

// Returns none for a language whose tables would be too large to help, and for a selection.
pub fn Tables.of(shelved: Library, step_worth: Int) -> Tables? {
  claim if result is some(tables) { identical(tables.source(), shelved) }

  if shelved.selection is not none { return none }
  (automaton, (skimming, book)) = parallel.both_complete(
    () => Express.of(shelved, step_worth),
    () => parallel.both_complete(
      () => skimmer_of(shelved),
      () => Phrasebook(shelved.grammar, shelved.size),
    ),
  )

  (by_bytes, reader) = try skimming
  Tables {
    size: shelved.size,
    longest: shelved.longest_name(),
    book,
    automaton: try automaton,
    by_bytes,
    reader,
  }
}

fn skimmer_of(shelved: Library) -> (ByteAutomaton, Skimmer)? {
  by_bytes = try ByteAutomaton.of(shelved)
  reader = try Skimmer.of(by_bytes)
  (by_bytes, reader)
}
