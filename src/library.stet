// A compiled language, and the four questions that it can answer.

import ./determinize { Clash, determinize }
import ./dfa { Dfa }
import ./digraphs
import ./grammar { Grammar }
import ./minimize { minimize }
import ./nfa { Nfa }
import ./notation
import ./numbers
import ./plan
import ./refusal { Refusal }
import ./tracer { Tracer }

pub type ShelfSize = Int where 1 <= it <= numbers.quadrillion

// A state's id is 32 bits wide.
pub type StateLimit = Int where 1 <= it <= 4_000_000_000

pub const default_max_states = 1_000_000

// Every number below `size` has a name, and no two have the same one.
pub type Library {
  pub readonly size: ShelfSize,
  pub readonly grammar: Grammar,
  parser: Nfa,
  pub readonly shelf: Dfa,
  pub readonly tracer: Tracer?,
}

// Positions start at 1.
pub data Entry { position: Int, number: Int, name: Text }

pub fn compile(
  source: Str,
  size: ShelfSize = numbers.quadrillion,
  max_states: StateLimit = default_max_states,
) -> Library fails Refusal {
  language = notation.parse(source)
  parser = nfa.build(plan.make(language, size, max_states), language.alphabet, max_states)
  sets = determinize(parser, max_states) catch Clash(clash) {
    fail :same_name(clash.first, clash.second, language.spell(clash.first))
  }

  if parser.parse([]) is some(number) { fail :empty_name(number) }
  var shelf = minimize(sets.draft)
  if language.alphabet.has_digraphs {
    shelf = minimize(digraphs.regroup(shelf, language.alphabet, max_states))
  }

  if shelf.count() != size { panic("the shelf should have one name for each number") }
  Library { size, grammar: language, parser, shelf, tracer: sets.tracer }
}

pub data StateCounts { shared: Int, deterministic: Int }

pub fn Library.state_counts(self) -> StateCounts {
  StateCounts { shared: @parser.states.size, deterministic: @shelf.states.size }
}

// Its size in bytes.
pub fn Library.longest_name(self) -> Size {
  var beyond = List<Size>()
  for state in @shelf.states {
    var longest = 0
    for edge in state.edges {
      longest = max(longest, @grammar.alphabet.text_of(edge.letter).size + beyond[edge.target])
    }

    beyond.push(longest)
  }

  beyond[beyond.size - 1]
}

// Returns none if the number isn't on the shelf.
pub fn Library.spell(self, number: Int) -> Text? {
  if 0 <= number < @size { @grammar.spell(number) } else { none }
}

// Returns none if no number on the shelf has this name.
pub fn Library.parse(self, name: Str) -> Int? {
  @parser.parse(try @grammar.alphabet.characters(name))
}

// Returns none if the number isn't on the shelf.
pub fn Library.position_of(self, number: Int) -> Int? {
  letters = @grammar.alphabet.split(try @spell(number)) else panic("a name uses the alphabet")
  1 + (@shelf.index_of(letters) else panic("every name is on the shelf"))
}

// Returns none if the shelf has no such position.
pub fn Library.entry_at(self, position: Int) -> Entry? {
  if not 1 <= position <= @size { return none }
  name = @grammar.alphabet.write(@shelf.name_at(position - 1))
  number = @parse(name) else panic("every name on the shelf is a number's")
  Entry { position, number, name }
}
