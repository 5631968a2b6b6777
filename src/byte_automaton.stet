// Turns the shelf's automaton, which reads letters, into one that reads a name's bytes.
//
// After "n", it isn't yet known whether the letter is "n" or "ng". So a state is the set of
// readings that are still possible, each with the names that it has skipped beyond those that they
// all have.

part byte_automaton_proofs

import ./alphabet { Letter }
import ./library { Library }
import ./numbers { Amount }
import ./places { Place }

// `ending` is how many more names are skipped by one that ends here.
pub data ByteState { first_edge: u32, edge_count: u32, ending: Amount? }
pub data ByteEdge { byte: u8, target: u32, skipped: Amount }

// The first state is the start.
pub data ByteAutomaton {
  states: List<ByteState> = [],
  edges: List<ByteEdge> = [],

  // What the automaton stands for, and what each state does.
  source: ProofOnly<Library>,
  readings: ProofOnly<List<List<Reading>>>,
}

pub fn ByteAutomaton.edges_from(self, id: Size) -> [ByteEdge] {
  @edges[@states[id].first_edge..][..@states[id].edge_count]
}

// Some name has to go on from this state with this byte.
pub inline fn ByteAutomaton.edge_for(self, id: Size, byte: u8) -> ByteEdge {
  claim result.byte == byte and @edges_from(id).has(result)

  edges = @edges_from(id)
  edges.first_where(edge => edge.byte == byte) else panic("every name is on the shelf")
}

// Returns the state that the text leads to, and how many names it skips. Some name has to go on so.
pub fn ByteAutomaton.read(self, from: u32, text: [u8]) -> (u32, Int) {
  claim if @is_sound() { @leads(from, text, result.1, result.0) }

  var state = from, skipped = 0
  for done, byte in text {
    edge = @edge_for(state, byte)
    proof if @is_sound() {
      an_edge_leads_on(self, from, text[..done], skipped, state, edge)
    }

    (state, skipped) = (edge.target, skipped + edge.skipped)
  }

  (state, skipped)
}

// On the way to one of the shelf's states, with the last `unread` bytes of a letter still to come.
pub data Reading { state: Size, letter: Letter, unread: Size, skipped: Amount }

// Returns none if that would take more than `max_steps`.
pub fn ByteAutomaton.of(shelved: Library, max_steps: Int = 1 << 20) -> ByteAutomaton? {
  claim if result is some(automaton) {
    automaton.is_sound() and identical(automaton.source, shelved)
  }

  first_set: List<Reading> = [
    Reading { state: shelved.shelf.states.size - 1, letter: 0, unread: 0, skipped: 0 },
  ]
  var built = ByteAutomaton { source: proof_only(shelved), readings: proof_only([first_set]) }
  var sets = Map<List<Reading>, ()>(), steps = 0
  var advances = List<(u8, Reading)>(), next_set = List<Reading>()
  sets.put(first_set, ())
  while built.states.size < sets.size {
    invariant built.is_true_so_far()
      and identical(built.source, shelved)
      and built.readings == sets.keys()

    spec set = built.readings[built.states.size]
    ending = list_advances(shelved, sets.key_at(built.states.size), edit advances)
    steps += advances.size
    if steps > max_steps { return none }
    advances.sort_by(((byte, reading)) => (byte, reading.skipped))
    first_edge = built.edges.size
    spec before = built
    for group in advances.chunks_by(((byte, _)) => byte) {
      invariant built.extends(before)
        and built.states == before.states
        and built.readings == sets.keys()
      invariant every at in first_edge..built.edges.size {
        built.is_true_edge(before.states.size, built.edges[at])
      }

      (byte, first) = group[0]
      prove every pair in group { pair.0 == byte and advances.has(pair) }
      next_set.clear()
      for (_, each) in group {
        invariant every reading in next_set { reading.follows(shelved, set, byte, first.skipped) }

        reading = Reading { ..each, skipped: each.skipped - first.skipped }
        proof skipping_sooner(shelved, set, byte, each, reading, first.skipped)
        next_set.push(reading)
      }

      target = u32(sets.position_or_insert(next_set, ()))
      built.edges.push(ByteEdge { byte, target, skipped: first.skipped })
      built.readings = proof_only(sets.keys())
      prove built.readings[target] == next_set
    }

    edge_count = u32(built.edges.size - first_edge)
    built.states.push(ByteState { first_edge: u32(first_edge), edge_count, ending })
  }

  built
}

// Lists each way that these readings can take another byte. Returns the state's ending.
fn list_advances(shelved: Library, set: [Reading], edit advances: List<(u8, Reading)>) -> Amount? {
  claim are_advances(shelved, set, advances)
    and if result is some(ending) { can_end(shelved, set, ending) }

  (shelf, letters) = (shelved.shelf.states[..], shelved.grammar.alphabet)
  var ending: Amount? = none
  advances.clear()
  for reading in set {
    invariant are_advances(shelved, set, advances)
      and if ending is some(skipped) { can_end(shelved, set, skipped) }

    if reading.unread > 0 {
      next = advance(reading, letters.text_of(reading.letter))
      proof a_letter_goes_on(shelved, set, reading, next.0, next.1)
      advances.push(next)
      continue
    }

    if shelf[reading.state].is_final { ending = reading.skipped }
    for i, edge in shelf[reading.state].edges {
      text = letters.text_of(edge.letter)
      skipped = reading.skipped + edge.skipped
      begun = Reading { state: edge.target, letter: edge.letter, unread: text.size, skipped }
      next = advance(begun, text)
      proof a_letter_begins(shelved, set, reading, i, begun, next.0, next.1)
      advances.push(next)
    }
  }

  ending
}

// Reads the next byte of the letter's text. A finished letter is forgotten, so that sets are
// shared.
fn advance(reading: Reading, text: Str) -> (u8, Reading) {
  letter = if reading.unread == 1 { 0 } else { reading.letter }
  (text[text.size - reading.unread], Reading { ..reading, letter, unread: reading.unread - 1 })
}
