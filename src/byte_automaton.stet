// Turns the shelf's automaton, which reads letters, into one that reads a name's bytes.
//
// After "n", it isn't yet known whether the letter is "n" or "ng". So a state is the set of
// readings that are still possible, each with the names that it has skipped beyond those that they
// all have.

import ./alphabet { Letter }
import ./library { Library }
import ./numbers { Amount }

// `ending` is how many more names are skipped by one that ends here.
pub data ByteState { first_edge: u32, edge_count: u32, ending: Amount? }
pub data ByteEdge { byte: u8, target: u32, skipped: Amount }

// The first state is the start.
pub data ByteAutomaton { states: List<ByteState> = [], edges: List<ByteEdge> = [] }

pub fn ByteAutomaton.edges_from(self, id: Size) -> [ByteEdge] {
  @edges[@states[id].first_edge..][..@states[id].edge_count]
}

// Some name has to go on from this state with this byte.
pub inline fn ByteAutomaton.edge_for(self, id: Size, byte: u8) -> ByteEdge {
  edges = @edges_from(id)
  edges.first_where(edge => edge.byte == byte) else panic("every name is on the shelf")
}

// On the way to one of the shelf's states, with the last `unread` bytes of a letter still to come.
data Reading { state: Size, letter: Letter, unread: Size, skipped: Amount }

// Returns none if that would take more than `max_steps`.
pub fn ByteAutomaton.of(shelved: Library, max_steps: Int = 1 << 20) -> ByteAutomaton? {
  (shelf, letters) = (shelved.shelf.states[..], shelved.grammar.alphabet)
  var built = ByteAutomaton {}, sets = Map<List<Reading>, ()>(), steps = 0
  var advances = List<(u8, Reading)>(), next_set = List<Reading>()
  sets.put([Reading { state: shelf.size - 1, letter: 0, unread: 0, skipped: 0 }], ())
  while built.states.size < sets.size {
    var ending: Amount? = none
    advances.clear()
    for reading in sets.key_at(built.states.size) {
      if reading.unread > 0 {
        advances.push(advance(reading, letters.text_of(reading.letter)))
        continue
      }

      if shelf[reading.state].is_final { ending = reading.skipped }
      for edge in shelf[reading.state].edges {
        text = letters.text_of(edge.letter)
        skipped = reading.skipped + edge.skipped
        begun = Reading { state: edge.target, letter: edge.letter, unread: text.size, skipped }
        advances.push(advance(begun, text))
      }
    }

    steps += advances.size
    if steps > max_steps { return none }
    advances.sort_by(((byte, reading)) => (byte, reading.skipped))
    first_edge = built.edges.size
    for group in advances.chunks_by(((byte, _)) => byte) {
      (byte, first) = group[0]
      next_set.clear()
      for (_, each) in group {
        next_set.push(Reading { ..each, skipped: each.skipped - first.skipped })
      }

      target = u32(sets.position_or_insert(next_set, ()))
      built.edges.push(ByteEdge { byte, target, skipped: first.skipped })
    }

    edge_count = u32(built.edges.size - first_edge)
    built.states.push(ByteState { first_edge: u32(first_edge), edge_count, ending })
  }

  built
}

// Reads the next byte of the letter's text. A finished letter is forgotten, so that sets are
// shared.
fn advance(reading: Reading, text: Str) -> (u8, Reading) {
  letter = if reading.unread == 1 { 0 } else { reading.letter }
  (text[text.size - reading.unread], Reading { ..reading, letter, unread: reading.unread - 1 })
}
