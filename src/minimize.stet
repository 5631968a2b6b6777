// Turns a draft of a deterministic automaton into the smallest one that has the same names.

part minimize_proofs

import ./alphabet { Letter }
import ./dfa { Dfa, Move }

// A move's target is another draft state, whose level has to be lower. The first is the start, and
// has the highest.
pub data DraftState { is_final: Bool, moves: List<Move>, level: Int }

pub fn minimize(draft: [DraftState]) -> Dfa {
  // No name is added, and if the levels are right, none is lost.
  claim every name: List<Letter> {
    if result.has(name) { drafted(draft, 0, name) }
  }

  claim every name: List<Letter> {
    if has_levels(draft) and drafted(draft, 0, name) { result.has(name) }
  }

  var order = List.filled_by(draft.size, i => i)
  order.sort_by_int(i => draft[i].level)
  prove is_schedule(draft, order)

  // Once their targets have been merged, two states have the same names only if they look the same.
  var automaton = Dfa(), distinct = Map<(Bool, List<Move>), ()>()
  var merged = List<Size?>.filled(draft.size, none)
  for done, id in order {
    invariant merged.size == draft.size and distinct.size == automaton.states.size
    invariant every i, key in distinct.keys() { automaton.states[i].is_made_of(key.0, key.1) }
    invariant every i in done..order.size { merged[order[i]] is none }
    invariant every at in 0..draft.size { adds_nothing(draft[at], merged[at], merged, automaton) }
    invariant if has_levels(draft) {
      every i in 0..done {
        loses_nothing(draft[order[i]], merged[order[i]], merged, automaton)
      }
    }

    is_final = draft[id].is_final
    moves = merged_moves(draft[id].moves, merged)
    if moves.is_empty() and not is_final { continue }  // No name lies beyond it, so it's dropped.

    position = distinct.position_or_insert((is_final, moves), ())
    if position == automaton.states.size { automaton.add_state(is_final, moves) }
    merged[id] = position
  }

  if (merged[0] else -1) != automaton.states.size - 1 {
    panic("the start should be the last state")
  }

  prove every name: List<Letter> {
    if automaton.has(name) { drafted(draft, 0, name) }
  } by {
    no_name_is_added(draft, merged, automaton, 0, name)
  }

  prove every name: List<Letter> {
    if has_levels(draft) and drafted(draft, 0, name) { automaton.has(name) }
  } by {
    no_name_is_lost(draft, merged, automaton, 0, name)
  }

  automaton
}

// Leaves out the moves whose targets were dropped.
fn merged_moves(moves: [Move], merged: [Size?]) -> List<Move> {
  claim every kept in result {
    any move in moves {
      move.letter == kept.letter and merged.get(move.target) == some(some(kept.target))
    }
  }

  claim every move in moves {
    if merged.get(move.target) is some(some(target)) {
      any kept in result { kept.letter == move.letter and kept.target == target }
    }
  }

  moves.filter_map(move => Move { ..move, target: try merged[move.target] })
}
