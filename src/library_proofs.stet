// The rules that users rely on, and why they follow from what each stage of the compiler claims.
//
// No stage adds a name, so each entry on the shelf is some number's. The shelf has as many entries
// as there are numbers, so then each number has one entry, and no two have the same name.

part of library

// The number is on the shelf, and this is what the grammar calls it.
pub spec fn Library.is_named(self, number: Int, text: [u8]) -> Bool {
  0 <= number < @size and @grammar.names(0, number, text)
}

// The name at this index on the shelf, counting from 0.
pub spec fn Library.text_at(self, index: Int) -> [u8] {
  @grammar.alphabet.written(@shelf.entry(index))
}

pub spec fn Library.is_selected(self, number: Int) -> Bool {
  0 <= number < @size and if @selection is some(kept) { kept.has(@shelf.entry(@index_for(number))) }
}

// Where the entry at this position of the selection is on the whole shelf.
pub spec fn Library.shelf_index(self, position: Int) -> Int {
  kept = @selection else return position - 1
  @shelf.rank(kept.entry(position - 1))
}

pub proof fn parsing_a_spelling_gives_its_number(shelved: Library, number: Int) {
  claim if shelved.spell(number) returns some(name) and shelved.parse(name) returns meaning {
    meaning == number
  }
}

pub proof fn only_a_spelling_has_a_meaning(shelved: Library, text: Str) {
  claim if shelved.parse(text) returns some(number) and shelved.spell(number) returns name {
    name == text
  }

  // Both are the number's name.
  if shelved.parse(text) returns some(number) and shelved.spell(number) returns some(name) {
    grammar.a_number_has_one_name(shelved.grammar, number, text, name)
  }
}

pub proof fn a_number_is_the_entry_at_its_position(shelved: Library, number: Int) {
  claim if shelved.position_of(number) returns some(position)
      and shelved.entry_at(position) returns entry {
    entry?.number == number
  }

  // Both numbers have the name at that position.
  if shelved.position_of(number) returns some(position)
      and shelved.entry_at(position) returns some(entry) {
    no_two_numbers_share_a_name(shelved, number, entry.number, entry.name)
  }
}

pub spec fn Library.is_selected_by(self, wanted: Filter) -> Bool {
  every name: List<Letter> {
    @selected().has(name) == (@shelf.has(name) and wanted.passes(name))
  }
}

pub proof fn a_selection_has_just_the_entries_that_pass(
  shelved: Library,
  wanted: Filter,
  index: Int,
) {
  require shelved.is_selected_by(wanted), 0 <= index < shelved.size

  spec name = shelved.shelf.entry(index)
  claim wanted.passes(name)
    == any position in 1..shelved.count() + 1 { shelved.shelf_index(position) == index }

  every_entry_is_a_name(shelved, index)
  if wanted.passes(name) {
    dfa.a_name_is_the_entry_at_its_rank(shelved.selected(), name)
  } else {
    prove every position in 1..shelved.count() + 1 { shelved.shelf_index(position) != index }
  }
}

pub proof fn a_selection_is_in_the_shelfs_order(shelved: Library, earlier: Int, later: Int) {
  require 1 <= earlier < later <= shelved.count()
  claim shelved.shelf_index(earlier) < shelved.shelf_index(later)

  (a, b) = (shelved.selected().entry(earlier - 1), shelved.selected().entry(later - 1))
  a_position_is_on_the_shelf(shelved, earlier)
  dfa.ranks_are_in_dictionary_order(shelved.selected(), a, b)

  // The shelf is in dictionary order too.
  dfa.ranks_are_in_dictionary_order(shelved.shelf, a, b)
}

pub proof fn a_position_is_on_the_shelf(shelved: Library, position: Int) {
  require 1 <= position <= shelved.count()

  spec name = shelved.selected().entry(position - 1)
  claim shelved.selected().has(name) and shelved.selected().rank(name) == position - 1
  claim 0 <= shelved.shelf_index(position) < shelved.size
    and shelved.shelf.entry(shelved.shelf_index(position)) == name

  dfa.entries_have_their_rank(shelved.selected(), shelved.selected().states.size - 1, position - 1)
  dfa.a_name_is_the_entry_at_its_rank(shelved.shelf, name)
}

// These are the smallest and the largest of the numbers that are selected.
pub spec fn Library.are_extremes(self, least: Int, most: Int) -> Bool {
  @is_selected(least) and @is_selected(most) and @selects_within(least, most)
}

spec fn Library.selects_within(self, least: Int, most: Int) -> Bool {
  every number in 0..@size {
    if @is_selected(number) { least <= number <= most }
  }
}

proof fn the_narrowest_bounds_are_selected(shelved: Library, kept: Dfa, found: Bounds?) {
  require shelved.selection is some(own) and identical(own, kept)
  require every limits: Limits {
    limits.take_in(found)
      == extremes.are_within(limits, shelved.shared, kept, shelved.grammar.alphabet)
  }

  claim (found is none) == (shelved.count() == 0)
  claim if found is some(ends) { shelved.are_extremes(ends.least, ends.most) }

  paths_are_the_selected_numbers(shelved, kept, Limits { least: 1, most: 0 })
  if shelved.count() > 0 { a_kept_name_is_selected(shelved, kept, kept.entry(0)) }

  if found is some(ends) {
    paths_are_the_selected_numbers(shelved, kept, Limits { least: ends.least, most: ends.most })
    paths_are_the_selected_numbers(shelved, kept, Limits { least: ends.least + 1, most: ends.most })
    paths_are_the_selected_numbers(shelved, kept, Limits { least: ends.least, most: ends.most - 1 })
  }
}

proof fn paths_are_the_selected_numbers(shelved: Library, kept: Dfa, limits: Limits) {
  require shelved.selection is some(own) and identical(own, kept)

  spec letters = shelved.grammar.alphabet
  claim extremes.are_within(limits, shelved.shared, kept, letters)
    == shelved.selects_within(limits.least, limits.most)

  prove every route: Route {
    if kept.has(route.name) and shelved.shared.reads(letters.spelled(route.name), route.number) {
      shelved.is_selected(route.number)
    }
  } by {
    a_kept_name_is_selected(shelved, kept, route.name)
    a_path_is_a_name(shelved, Route { name: letters.spelled(route.name), number: route.number })
    alphabet.spelling_keeps_text(letters, route.name)
    an_entry_has_one_number(shelved, shelved.shelf.rank(route.name), route.number)
  }

  prove every number in 0..shelved.size {
    if shelved.is_selected(number) and extremes.are_within(limits, shelved.shared, kept, letters) {
      limits.least <= number <= limits.most
    }
  } by {
    every_number_is_shelved(shelved, number)
    every_entry_is_a_name(shelved, shelved.index_for(number))
    route = Route { name: shelved.shelf.entry(shelved.index_for(number)), number }
    prove extremes.are_letters(route.name, letters)
      and shelved.shared.reads(letters.spelled(route.name), route.number)
  }
}

proof fn a_kept_name_is_selected(shelved: Library, kept: Dfa, name: [Letter]) {
  require shelved.selection is some(own) and identical(own, kept), kept.has(name)

  spec index = shelved.shelf.rank(name)
  claim 0 <= index < shelved.size and shelved.shelf.entry(index) == name
  claim shelved.is_selected(shelved.number_for(index))

  dfa.names_are_short(kept, kept.states.size - 1, name)
  dfa.a_name_is_the_entry_at_its_rank(shelved.shelf, name)
  every_number_is_shelved(shelved, shelved.number_for(index))
  entries_differ(shelved, index, shelved.index_for(shelved.number_for(index)))
}

// However two entries are split into the longest letters, the earlier is first in dictionary order.
pub proof fn the_shelf_is_in_dictionary_order(
  shelved: Library,
  i: Int,
  j: Int,
  a: [Letter],
  b: [Letter],
) {
  spec letters = shelved.grammar.alphabet

  require 0 <= i < j < shelved.size
  require letters.takes_longest(a), letters.written(a) == shelved.text_at(i)
  require letters.takes_longest(b), letters.written(b) == shelved.text_at(j)

  claim dfa.precedes(a, b)

  every_entry_is_a_name(shelved, i)
  every_entry_is_a_name(shelved, j)
  alphabet.a_text_has_one_split(letters, a, shelved.shelf.entry(i))
  alphabet.a_text_has_one_split(letters, b, shelved.shelf.entry(j))
  dfa.ranks_are_in_dictionary_order(shelved.shelf, a, b)
}

pub proof fn no_two_numbers_share_a_name(shelved: Library, a: Int, b: Int, text: [u8]) {
  require shelved.is_named(a, text), shelved.is_named(b, text)
  claim a == b

  a_name_is_a_path(shelved, a, text)
  a_name_is_a_path(shelved, b, text)
  entries_differ(shelved, shelved.index_for(a), shelved.index_for(b))
}

spec fn reads_only_names(shared: Nfa, language: Grammar, size: Int) -> Bool {
  every route: Route {
    if shared.reads(route.name, route.number) {
      language.alphabet.are_characters(route.name)
        and 0 <= route.number < size
        and language.names(0, route.number, language.alphabet.written(route.name))
    }
  }
}

spec fn is_a_path(name: [Letter], shared: Nfa, letters: Alphabet) -> Bool {
  letters.takes_longest(name) and shared.can_finish(shared.start, letters.spelled(name))
}

spec fn has_only_paths(shelf: Dfa, shared: Nfa, letters: Alphabet) -> Bool {
  every name: List<Letter> {
    if shelf.has(name) { is_a_path(name, shared, letters) }
  }
}

spec fn has_only_names(shelf: Dfa, by_character: Dfa, letters: Alphabet) -> Bool {
  every name: List<Letter> {
    if shelf.has(name) { by_character.has(letters.spelled(name)) }
  }
}

spec fn traces_all(record: Tracer, shelf: Dfa, letters: Alphabet) -> Bool {
  every name: List<Letter> {
    if shelf.has(name) { drafted(record.draft, 0, letters.spelled(name)) }
  }
}

spec fn is_part_of(kept: Dfa, shelf: Dfa) -> Bool {
  every name: List<Letter> {
    if kept.has(name) { shelf.has(name) }
  }
}

// The number whose name is at this index.
pub spec fn Library.number_for(self, index: Int) -> Int {
  @shared.weight_from(@shared.start, @grammar.alphabet.spelled(@shelf.entry(index)))
}

spec fn Library.index_for(self, number: Int) -> Int {
  range_list(0, @size).first_where(index => @number_for(index) == number) else -1
}

spec fn Library.characters_of(self, number: Int) -> [Letter] {
  @grammar.alphabet.spelled(@shelf.entry(@index_for(number)))
}

proof fn a_path_is_a_name(shelved: Library, route: Route) {
  require shelved.shared.reads(route.name, route.number)
  claim shelved.is_named(route.number, shelved.grammar.alphabet.written(route.name))
}

proof fn every_entry_is_a_name(shelved: Library, index: Int) {
  require 0 <= index < shelved.size

  spec name = shelved.shelf.entry(index)
  claim shelved.shelf.has(name)
    and shelved.shelf.rank(name) == index
    and name.size < shelved.shelf.states.size
  claim is_a_path(name, shelved.shared, shelved.grammar.alphabet)
  claim shelved.is_named(shelved.number_for(index), shelved.text_at(index))

  dfa.entries_have_their_rank(shelved.shelf, shelved.shelf.states.size - 1, index)
  alphabet.spelling_keeps_text(shelved.grammar.alphabet, name)
}

pub proof fn an_entry_has_one_number(shelved: Library, index: Int, number: Int) {
  require 0 <= index < shelved.size, shelved.is_named(number, shelved.text_at(index))
  claim number == shelved.number_for(index)

  every_entry_is_a_name(shelved, index)
  no_two_numbers_share_a_name(shelved, number, shelved.number_for(index), shelved.text_at(index))
}

proof fn entries_differ(shelved: Library, i: Int, j: Int) {
  require 0 <= i < shelved.size, 0 <= j < shelved.size
  claim if shelved.text_at(i) == shelved.text_at(j) { i == j }
  claim if shelved.number_for(i) == shelved.number_for(j) { i == j }

  every_entry_is_a_name(shelved, i)
  every_entry_is_a_name(shelved, j)
  if shelved.number_for(i) == shelved.number_for(j) {
    grammar.a_number_has_one_name(
      shelved.grammar,
      shelved.number_for(i),
      shelved.text_at(i),
      shelved.text_at(j),
    )
  }

  if shelved.text_at(i) == shelved.text_at(j) {
    alphabet.a_text_has_one_split(
      shelved.grammar.alphabet,
      shelved.shelf.entry(i),
      shelved.shelf.entry(j),
    )
  }
}

proof fn every_number_is_shelved(shelved: Library, number: Int) {
  require 0 <= number < shelved.size

  spec index = shelved.index_for(number)
  claim 0 <= index < shelved.size
    and shelved.number_for(index) == number
    and shelved.grammar.has_name(number)

  indexes = range_list(0, shelved.size)
  prove every i in 0..shelved.size { 0 <= shelved.number_for(i) < shelved.size }

  prove every j in 0..shelved.size {
    every i in 0..j { shelved.number_for(i) != shelved.number_for(j) }
  } by {
    entries_differ(shelved, i, j)
  }

  // The entries have as many different numbers as the shelf holds, so none is left out.
  pigeonhole_in_range(indexes, i => shelved.number_for(i), 0, shelved.size)
  every_entry_is_a_name(shelved, index)
}

pub proof fn names_are_no_longer(shelved: Library, number: Int, text: [u8], longest: Int) {
  require shelved.is_named(number, text),
    every index in 0..shelved.size { shelved.text_at(index).size <= longest }
  claim text.size <= longest

  a_name_is_a_path(shelved, number, text)
}

proof fn a_name_is_a_path(shelved: Library, number: Int, text: [u8]) {
  require shelved.is_named(number, text)

  spec letters = shelved.grammar.alphabet
  spec index = shelved.index_for(number)
  spec name = shelved.shelf.entry(index)
  claim 0 <= index < shelved.size
    and shelved.number_for(index) == number
    and shelved.text_at(index) == text
  claim shelved.shelf.has(name)
    and shelved.shelf.rank(name) == index
    and name.size < shelved.shelf.states.size
  claim is_a_path(name, shelved.shared, letters)
  claim letters.are_characters(letters.spelled(name))
    and letters.written(letters.spelled(name)) == text
  claim letters.spelled(name).size <= text.size

  every_number_is_shelved(shelved, number)
  every_entry_is_a_name(shelved, index)
  grammar.a_number_has_one_name(shelved.grammar, number, text, shelved.text_at(index))
  alphabet.spelling_keeps_text(letters, name)
}

spec fn Library.is_no_longer_from(self, at: Int, size: Int) -> Bool {
  every index in 0..Int(@shelf.states.get(at)?.count else 0) {
    @grammar.alphabet.written(@shelf.entry_from(at, index)).size <= size
  }
}

proof fn a_name_takes_an_edge(shelved: Library, at: Int, beyond: [Size], longest: Int) {
  spec letters = shelved.grammar.alphabet

  require beyond.size == at, at < shelved.shelf.states.size, longest >= 0
  require every id in 0..at { shelved.is_no_longer_from(id, beyond[id]) }
  require every edge in shelved.shelf.states[at].edges {
    letters.written([edge.letter]).size + beyond[edge.target] <= longest
  }

  claim shelved.is_no_longer_from(at, longest)

  prove every index in 0..shelved.shelf.states[at].count {
    letters.written(shelved.shelf.entry_from(at, index)).size <= longest
  } by {
    i = shelved.shelf.edge_at(at, index)
    if i < 0 {
      dfa.an_ending_comes_first(shelved.shelf, at)
    } else {
      edge = shelved.shelf.states[at].edges[i]
      dfa.entries_go_along_edges(shelved.shelf, at, i, index - edge.skipped)
      alphabet.writing_joins(
        letters,
        [edge.letter],
        shelved.shelf.entry_from(edge.target, index - edge.skipped),
      )
    }
  }
}
