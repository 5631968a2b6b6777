// Narrows the shelf's automaton to the names that pass a filter.
//
// Each new state is one of the shelf's, with what the filter still needs of the rest of the name.

import ./alphabet { Letter }
import ./bounds { Bounds }
import ./dfa { Dfa, Move }
import ./filter { Filter, Needs }
import ./minimize { DraftState, minimize }
import ./refusal { Refusal, check_size }

data Place { state: Size, needs: Needs }

// Looking up a place and keeping a move to it cost about this many steps.
const steps_per_move = 16

pub fn narrow(shelf: Dfa, wanted: Filter, max_states: Int) -> Dfa fails Refusal {
  minimize(draft_of(shelf, wanted, max_states))
}

fn draft_of(shelf: Dfa, wanted: Filter, max_states: Int) -> List<DraftState> fails Refusal {
  lengths = lengths_beyond(shelf, wanted)
  var places = Map<Place, ()>(), draft = List<DraftState>(), steps = 0
  places.put(Place { state: shelf.states.size - 1, needs: wanted.first_needs() }, ())
  while draft.size < places.size {
    place = copy places.key_at(draft.size)
    var moves = List<Move>()
    for edge in shelf.states[place.state].edges {
      steps += steps_per_move + place.needs.spots.size + place.needs.missing.size
      check_size(places.size, max_states, steps)
      next = place.after(edge, wanted, lengths) else continue
      moves.push(Move { letter: edge.letter, target: places.position_or_insert(next, ()) })
    }

    is_final = shelf.states[place.state].is_final and wanted.can_end(place.needs)
    draft.push(DraftState { is_final, moves, level: place.state })
    check_size(places.size, max_states, steps)
  }

  draft
}

// Lengths that no name has beyond the edge are left out, so that they don't tell places apart.
fn Place.after(self, edge: dfa.Edge, wanted: Filter, lengths: [Bounds]) -> Place? {
  var needs = try wanted.after(@needs, edge.letter)
  needs.lengths = try needs.lengths.overlap(lengths[edge.target])
  Place { state: edge.target, needs }
}

// For each state, how many more letters a name can have, leaving out those that are ignored.
fn lengths_beyond(shelf: Dfa, wanted: Filter) -> List<Bounds> {
  var beyond = List<Bounds>()
  for state in shelf.states {
    var lengths: Bounds? = if state.is_final { Bounds.only(0) } else { none }
    for edge in state.edges {
      lengths =
        beyond[edge.target].plus(Int(not wanted.ignored.has(edge.letter))).including(lengths)
    }

    beyond.push(lengths else panic("some name lies beyond each state"))
  }

  beyond
}
