// A compiled language, and the four questions that it can answer.

part library_proofs

import ./alphabet { Alphabet, Letter }
import ./bounds { Bounds, Limits }
import ./determinize { Clash, determinize }
import ./dfa { Dfa }
import ./digraphs
import ./extremes
import ./filter { Filter }
import ./grammar { Grammar }
import ./minimize { drafted, minimize }
import ./nfa { Nfa, Route }
import ./notation
import ./numbers
import ./plan
import ./refusal { Refusal }
import ./selection { narrow }
import ./tracer { Tracer }

pub type ShelfSize = Int where 1 <= it <= numbers.quadrillion

// A state's id is 32 bits wide.
pub type StateLimit = Int where 1 <= it <= 4_000_000_000

pub const default_max_states = 1_000_000

// Every number below `size` has a name, and no two have the same one.
pub type Library {
  pub readonly size: ShelfSize,
  pub readonly grammar: Grammar,

  // The shared automaton has a path for each number, and says what its name means. The shelf has
  // the same names, and says where each stands.
  pub readonly shared: Nfa,
  pub readonly shelf: Dfa,

  // This is what parses names. There's none for a language that's too large to trace.
  pub readonly tracer: Tracer?,

  // The names that positions are counted among, unless that's the whole shelf.
  pub readonly selection: Dfa? = none,
}
  claim reads_only_names(@shared, @grammar, @size)
  claim @shelf.count() == @size and has_only_paths(@shelf, @shared, @grammar.alphabet)
  claim if @tracer is some(record) {
    record.is_true_to(@shared) and traces_all(record, @shelf, @grammar.alphabet)
  }
  claim if @selection is some(kept) { is_part_of(kept, @shelf) }

// Positions start at 1.
pub data Entry { position: Int, number: Int, name: Text }

pub fn compile(
  source: Str,
  size: ShelfSize = numbers.quadrillion,
  max_states: StateLimit = default_max_states,
) -> Library fails Refusal {
  claim if succeeds { result.size == size }

  language = notation.parse(source)
  shared = nfa.build(plan.make(language, size, max_states), language.alphabet, max_states)
  sets = determinize(shared, max_states) catch Clash(clash) {
    fail :same_name(clash.first, clash.second, language.spell(clash.first))
  }

  if shared.parse_by_backtracking([]) is some(number) { fail :empty_name(number) }
  by_character = minimize(sets.draft)
  spec spelled_shelf = by_character
  shelf = in_letters(by_character, proof_only(shared), language.alphabet, max_states)
  if shelf.count() != size { panic("the shelf should have one name for each number") }
  prove every name: List<Letter> {
    if shelf.has(name) { drafted(sets.draft, 0, language.alphabet.spelled(name)) }
  } by {
    dfa.names_are_short(
      spelled_shelf,
      spelled_shelf.states.size - 1,
      language.alphabet.spelled(name),
    )
  }

  Library { size, grammar: language, shared, shelf, tracer: sets.tracer }
}

// Turns an automaton that reads characters into one that reads the alphabet's letters.
fn in_letters(
  take by_character: Dfa,
  shared: ProofOnly<Nfa>,
  letters: Alphabet,
  max_states: Int,
) -> Dfa fails Refusal {
  proved require every name: List<Letter> {
    if by_character.has(name) { shared.can_finish(shared.start, name) }
  }

  proved require every route: Route {
    if shared.reads(route.name, route.number) { letters.are_characters(route.name) }
  }

  claim if succeeds { has_only_paths(result, shared, letters) }
  claim if succeeds { has_only_names(result, old by_character, letters) }

  if not letters.has_digraphs {
    prove every name: List<Letter> {
      if by_character.has(name) {
        is_a_path(name, shared, letters) and letters.spelled(name) == name
      }
    } by {
      route = Route { name, number: shared.weight_from(shared.start, name) }
      prove shared.reads(route.name, route.number)
      alphabet.characters_are_letters(letters, name)
    }

    return by_character
  }

  shelf = minimize(digraphs.regroup(by_character, letters, max_states))
  prove every name: List<Letter> {
    if shelf.has(name) { is_a_path(name, shared, letters) }
  } by {
    dfa.names_are_short(by_character, by_character.states.size - 1, letters.spelled(name))
  }

  shelf
}

// Returns the library with positions that count only the names which pass the filter.
pub fn Library.select(take self, wanted: Filter, max_states: StateLimit) -> Library fails Refusal {
  claim if succeeds {
    identical(result, Library { ..old self, selection: result.selection })
      and result.is_selected_by(wanted)
  }

  kept = narrow(@shelf, wanted, max_states)
  Library { ..self, selection: kept }
}

pub fn Library.selected(self) -> read Dfa { @selection else @shelf }

// How many entries are selected.
pub fn Library.count(self) -> numbers.Amount { @selected().count() }

// The smallest and largest numbers that are selected, or none if there are none.
pub fn Library.number_bounds(self, max_states: StateLimit) -> Bounds? fails Refusal {
  claim if succeeds { (result is none) == (@count() == 0) }
  claim if succeeds and result is some(found) { @are_extremes(found.least, found.most) }

  kept = @selection else return Bounds { least: 0, most: @size - 1 }
  found = extremes.find(@shared, kept, @grammar.alphabet, max_states)
  proof the_narrowest_bounds_are_selected(self, kept, found)
  found
}

pub data StateCounts { shared: Int, deterministic: Int }

pub fn Library.state_counts(self) -> StateCounts {
  StateCounts { shared: @shared.states.size, deterministic: @shelf.states.size }
}

// Its size in bytes.
pub fn Library.longest_name(self) -> Size {
  claim every index in 0..@size { @text_at(index).size <= result }

  var beyond = List<Size>()
  for at, state in @shelf.states {
    var longest = 0
    for done, edge in state.edges {
      invariant longest >= 0 and every i in 0..done {
        @grammar.alphabet.written([state.edges[i].letter]).size + beyond[state.edges[i].target]
          <= longest
      }

      longest = max(longest, @grammar.alphabet.text_of(edge.letter).size + beyond[edge.target])
    }

    proof a_name_takes_an_edge(self, at, beyond, longest)
    beyond.push(longest)
  }

  beyond[beyond.size - 1]
}

// Returns none if the number isn't on the shelf.
pub fn Library.spell(self, number: Int) -> Text? {
  claim (result is not none) == (0 <= number < @size)
  claim if result is some(name) { @is_named(number, name) }

  if not 0 <= number < @size { return none }
  proof every_number_is_shelved(self, number)
  @grammar.spell(number)
}

// Returns none if no number on the shelf has this name. It traces the name, and falls back on
// backtracking through the shared automaton only if there's no tracer.
pub fn Library.parse(self, name: Str) -> Int? {
  claim every number: Int { (result == number) == @is_named(number, name) }

  prove every number: Int {
    if @is_named(number, name) {
      @grammar.alphabet.characters(name) == @characters_of(number)
        and @shared.can_finish(@shared.start, @characters_of(number))
        and if @tracer is some(record) { drafted(record.draft, 0, @characters_of(number)) }
    }
  } by {
    a_name_is_a_path(self, number, name)
  }

  characters = try @grammar.alphabet.characters(name)
  number = try match @tracer {
    some(record) => record.number_of(characters, proof_only(@shared))
    none => @shared.parse_by_backtracking(characters)
  }

  // The path's weight is a number with this name, and no other number has it.
  proof a_path_is_a_name(self, Route { name: characters, number })
  prove every other: Int {
    if @is_named(other, name) { other == number }
  } by {
    no_two_numbers_share_a_name(self, other, number, name)
  }

  number
}

// Returns none if the number isn't selected.
pub fn Library.position_of(self, number: Int) -> Int? {
  claim (result is not none) == @is_selected(number)
  claim if result is some(position) {
    1 <= position <= @count() and @is_named(number, @text_at(@shelf_index(position)))
  }

  claim never panics except [Grammar.say, "deep recursion"]

  name = try @spell(number)
  proof a_name_is_a_path(self, number, name)
  letters = @grammar.alphabet.split(name) else panic("a name uses the alphabet")
  proof if @selected().has(letters) { dfa.a_name_is_the_entry_at_its_rank(@selected(), letters) }
  1 + (try @selected().index_of(letters))
}

// Returns none if the selection has no such position.
pub fn Library.entry_at(self, position: Int) -> Entry? {
  claim (result is not none) == (1 <= position <= @count())
  claim if result is some(entry) {
    entry.position == position
      and entry.name.bytes == @text_at(@shelf_index(position))
      and @is_named(entry.number, entry.name)
  }

  claim never panics except [Nfa.parse_by_backtracking, Tracer.trace_back, Tracer.hop_back]

  if not 1 <= position <= @count() { return none }
  proof a_position_is_on_the_shelf(self, position)
  proof every_entry_is_a_name(self, @shelf_index(position))
  name = @grammar.alphabet.write(@selected().name_at(position - 1))
  Entry { position, number: @meaning_of(name), name }
}

fn Library.meaning_of(self, name: Str) -> Int {
  proved require any number: Int { @is_named(number, name) }
  claim @is_named(result, name)
  claim never panics except [Nfa.parse_by_backtracking, Tracer.trace_back, Tracer.hop_back]

  @parse(name) else panic("every name on the shelf is a number's")
}
