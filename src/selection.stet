// Narrows the shelf's automaton to the names that pass a filter.
//
// Each new state pairs one of the shelf's with what the filter still needs of the rest of the name.

part selection_proofs

import ./alphabet { Letter }
import ./bounds { Bounds }
import ./dfa { Dfa, Move }
import ./filter { Filter, Needs }
import ./minimize { DraftState, drafted, has_levels, minimize }
import ./refusal { Refusal, check_size }

data Pairing { state: Size, needs: Needs }

// Looking up a pairing and keeping a move to it cost about this many steps.
const steps_per_move = 16

// A spot takes twice the memory of a letter.
const steps_per_spot = 2

pub fn narrow(shelf: Dfa, wanted: Filter, max_states: Int) -> Dfa fails Refusal {
  claim if succeeds {
    every name: List<Letter> {
      result.has(name) == (shelf.has(name) and wanted.passes(name))
    }
  }

  minimize(draft_of(shelf, wanted, max_states))
}

fn draft_of(shelf: Dfa, wanted: Filter, max_states: Int) -> List<DraftState> fails Refusal {
  claim if succeeds { has_levels(result) }
  claim if succeeds {
    every name: List<Letter> {
      drafted(result, 0, name) == (shelf.has(name) and wanted.passes(name))
    }
  }

  lengths = lengths_beyond(shelf, wanted)
  var pairings = Map<Pairing, ()>(), draft = List<DraftState>(), steps = 0
  pairings.put(Pairing { state: shelf.states.size - 1, needs: wanted.first_needs() }, ())
  spec start = pairings.keys()[0]
  while draft.size < pairings.size {
    invariant draft.size <= pairings.size and pairings.size > 0 and pairings.keys()[0] == start

    // Each state that's been drafted stands for the pairing with the same id.
    invariant every id, state in draft { is_true_state(state, pairings.keys(), id, shelf, wanted) }

    pairing = copy pairings.key_at(draft.size)
    var moves = List<Move>()
    spec before = pairings.keys()
    for done, edge in shelf.states[pairing.state].edges {
      invariant before.is_prefix_of(pairings.keys())
      invariant every move in moves { is_true_move(move, pairing, pairings.keys(), shelf, wanted) }
      invariant every i in 0..done {
        is_covered(shelf.states[pairing.state].edges[i].letter, moves, pairing, shelf, wanted)
      }

      steps += steps_per_move
        + steps_per_spot * pairing.needs.spots.size
        + pairing.needs.missing.size
      check_size(pairings.size, max_states, steps)
      next = pairing.after(edge, wanted, lengths, proof_only(shelf)) else continue
      moves.push(Move { letter: edge.letter, target: pairings.position_or_insert(next, ()) })
    }

    is_final = shelf.states[pairing.state].is_final and wanted.can_end(pairing.needs)
    draft.push(DraftState { is_final, moves, level: pairing.state })
    check_size(pairings.size, max_states, steps)
  }

  prove every name: List<Letter> {
    drafted(draft, 0, name) == start.allows(name, shelf, wanted)
  } by {
    a_state_has_its_pairings_names(draft, pairings.keys(), 0, name, shelf, wanted)
  }

  draft
}

// Lengths that no name has beyond the edge are left out, so that they don't tell pairings apart.
fn Pairing.after(
  self,
  edge: dfa.Edge,
  wanted: Filter,
  lengths: [Bounds],
  shelf: ProofOnly<Dfa>,
) -> Pairing? {
  proved require @state < shelf.states.size and shelf.states[@state].edges.has(edge)
  proved require are_lengths(lengths, shelf, wanted)
  claim match result {
    some(next) => next.state < @state and is_true_step(self, edge.letter, next, shelf, wanted)
    none => is_dead_end(self, edge.letter, shelf, wanted)
  }

  var needs = try wanted.after(@needs, edge.letter)
  needs.lengths = try needs.lengths.overlap(lengths[edge.target])
  Pairing { state: edge.target, needs }
}

// For each state, how many more letters a name can have, leaving out those that are ignored.
fn lengths_beyond(shelf: Dfa, wanted: Filter) -> List<Bounds> {
  claim are_lengths(result, shelf, wanted)

  var beyond = List<Bounds>()
  for state in shelf.states {
    var lengths: Bounds? = if state.is_final { Bounds.only(0) } else { none }
    for done, edge in state.edges {
      invariant if state.is_final { lengths is some(found) and found.has(0) }
      invariant every i in 0..done {
        lengths is some(found) and takes_in(found, state.edges[i], beyond, wanted)
      }

      lengths =
        beyond[edge.target].plus(Int(not wanted.ignored.has(edge.letter))).including(lengths)
    }

    proof if lengths is some(found) { lengths_go_along_edges(found, beyond, shelf, wanted) }
    beyond.push(lengths else panic("some name lies beyond each state"))
  }

  beyond
}
