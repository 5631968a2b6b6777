// Why the names that a text's bytes skip add up to its index on the shelf.

part of byte_automaton

// The start of some names, and how many entries have been skipped in reading it.
pub spec data Prefix { text: List<u8>, skipped: Int }

pub spec fn ByteAutomaton.is_sound(self) -> Bool {
  @readings.size == @states.size and @is_true_so_far()
}

// It can be in this state, having read that.
pub spec fn ByteAutomaton.has_read(self, id: Int, prefix: Prefix) -> Bool {
  opaque

  0 <= id < @readings.size and are_after(@source, @readings[id], prefix)
}

// Reading the text leads from one state to the other, and skips this many names.
pub spec fn ByteAutomaton.leads(self, from: Int, text: [u8], skipped: Int, to: Int) -> Bool {
  opaque

  every prefix: Prefix {
    if @has_read(from, prefix) { @has_read(to, prefix.then(text, skipped)) }
  }
}

pub spec fn Prefix.then(self, text: [u8], skipped: Int) -> Prefix {
  Prefix { text: @text + text, skipped: @skipped + skipped }
}

spec fn ByteAutomaton.is_true_so_far(self) -> Bool {
  @states.size <= @readings.size
    and @readings.size > 0
    and are_after(@source, @readings[0], Prefix { text: [], skipped: 0 })
    and every id in 0..@states.size { @is_true_at(id) }
}

spec fn ByteAutomaton.is_true_at(self, id: Int) -> Bool {
  opaque

  state = @states.get(id) else return false
  set = @readings.get(id) else return false
  (if state.ending is some(ending) { can_end(@source, set, ending) })
    and state.first_edge + state.edge_count <= @edges.size
    and every at in Int(state.first_edge)..state.first_edge + state.edge_count {
      @is_true_edge(id, @edges[at])
    }
}

spec fn ByteAutomaton.is_true_edge(self, id: Int, edge: ByteEdge) -> Bool {
  0 <= id < @readings.size
    and edge.target < @readings.size
    and every reading in @readings[edge.target] {
      reading.follows(@source, @readings[id], edge.byte, edge.skipped)
    }
}

spec fn ByteAutomaton.extends(self, earlier: ByteAutomaton) -> Bool {
  identical(@source, earlier.source)
    and earlier.states.is_prefix_of(@states)
    and earlier.edges.is_prefix_of(@edges)
    and earlier.readings.is_prefix_of(@readings)
}

spec fn can_end(shelved: Library, set: [Reading], skipped: Int) -> Bool {
  any reading in set {
    reading.unread == 0
      and reading.skipped == skipped
      and shelved.shelf.states.get(reading.state)?.is_final == true
  }
}

spec fn Reading.place(self) -> Place { Place { state: @state, members: [] } }

spec fn Reading.unread_text(self, shelved: Library) -> [u8] {
  text = shelved.grammar.alphabet.written([@letter])
  text[max(text.size - @unread, 0)..]
}

// The names that go on this way start with the prefix, and come after those that it has skipped.
spec fn Reading.is_after(self, shelved: Library, prefix: Prefix) -> Bool {
  opaque

  places.entrance(shelved)
    .skips(shelved, prefix.text + @unread_text(shelved), prefix.skipped + @skipped, @place())
}

spec fn are_after(shelved: Library, set: [Reading], prefix: Prefix) -> Bool {
  every reading in set { reading.is_after(shelved, prefix) }
}

spec fn Reading.follows(self, shelved: Library, set: [Reading], byte: u8, skipped: Int) -> Bool {
  opaque

  every prefix: Prefix {
    if are_after(shelved, set, prefix) { @is_after(shelved, prefix.then([byte], skipped)) }
  }
}

spec fn are_advances(shelved: Library, set: [Reading], advances: [(u8, Reading)]) -> Bool {
  every pair in advances { pair.1.follows(shelved, set, pair.0, 0) }
}

// `next` is this reading after that byte.
spec fn Reading.advances_to(self, shelved: Library, byte: u8, next: Reading) -> Bool {
  text = shelved.grammar.alphabet.written([@letter])
  0 < @unread <= text.size
    and byte == text[text.size - @unread]
    and next.state == @state
    and next.skipped == @skipped
    and next.unread == @unread - 1
    and (next.unread == 0 or next.letter == @letter)
}

proof fn a_letter_goes_on(
  shelved: Library,
  set: [Reading],
  reading: Reading,
  byte: u8,
  next: Reading,
) {
  require set.has(reading), reading.advances_to(shelved, byte, next)
  claim next.follows(shelved, set, byte, 0)
}

proof fn a_letter_begins(
  shelved: Library,
  set: [Reading],
  reading: Reading,
  i: Int,
  begun: Reading,
  byte: u8,
  next: Reading,
) {
  require set.has(reading), reading.unread == 0, reading.state < shelved.shelf.states.size
  require 0 <= i < shelved.shelf.states[reading.state].edges.size

  spec edge = shelved.shelf.states[reading.state].edges[i]
  spec text = shelved.grammar.alphabet.written([edge.letter])

  require begun.state == edge.target, begun.letter == edge.letter, begun.unread == text.size
  require begun.skipped == reading.skipped + edge.skipped, begun.advances_to(shelved, byte, next)

  claim next.follows(shelved, set, byte, 0)

  places.edges_skip(shelved, reading.place(), i, begun.place())
}

// What all of a set's readings have skipped can go on the edge that leads to it.
proof fn skipping_sooner(
  shelved: Library,
  set: [Reading],
  byte: u8,
  late: Reading,
  reading: Reading,
  skipped: Int,
) {
  require late.follows(shelved, set, byte, 0), reading.skipped + skipped == late.skipped
  require reading.state == late.state, reading.letter == late.letter, reading.unread == late.unread
  claim reading.follows(shelved, set, byte, skipped)
}

pub proof fn reading_starts(automaton: ByteAutomaton) {
  require automaton.is_sound()
  claim automaton.has_read(0, Prefix { text: [], skipped: 0 })
}

proof fn an_edge_leads_on(
  automaton: ByteAutomaton,
  from: Int,
  text: [u8],
  skipped: Int,
  id: Size,
  edge: ByteEdge,
) {
  require automaton.is_sound(), automaton.leads(from, text, skipped, id), id < automaton.states.size

  spec state = automaton.states[id]

  require any at in Int(state.first_edge)..state.first_edge + state.edge_count {
    automaton.edges.get(at) == edge
  }

  claim automaton.leads(from, text + [edge.byte], skipped + edge.skipped, edge.target)

  prove automaton.is_true_at(id) and automaton.is_true_edge(id, edge)
  prove every prefix: Prefix {
    if automaton.has_read(from, prefix) {
      automaton.has_read(edge.target, prefix.then(text + [edge.byte], skipped + edge.skipped))
    }
  }
}

pub proof fn reading_ends(automaton: ByteAutomaton, id: Int, prefix: Prefix, ending: Int) {
  require automaton.is_sound(),
    automaton.has_read(id, prefix),
    automaton.states.get(id)?.ending == ending

  spec (shelved, index) = (automaton.source, prefix.skipped + ending)
  claim 0 <= index < shelved.size and shelved.text_at(index) == prefix.text

  prove automaton.is_true_at(id)
  places.the_entrance_has_every_name(shelved, index)
  places.nothing_is_left_at_the_exit(shelved)
  prove every reading in automaton.readings[id] {
    if reading.unread == 0
        and reading.skipped == ending
        and shelved.shelf.states.get(reading.state)?.is_final == true {
      0 <= index < shelved.size and shelved.text_at(index) == prefix.text
    }
  } by {
    places.endings_skip_nothing(shelved, reading.place())
  }
}
