// Turns a draft of a deterministic automaton into the smallest one that has the same names.

import ./dfa { Dfa, Move }

// A move's target is another draft state, whose level has to be lower. The start has the highest.
pub data DraftState { is_final: Bool, moves: List<Move>, level: Int }

pub fn minimize(draft: [DraftState]) -> Dfa {
  var order = List.filled_by(draft.size, i => i)
  order.sort_by_int(i => draft[i].level)

  // Once their targets have been merged, two states have the same names only if they look the same.
  var automaton = Dfa(), distinct = Map<(Bool, List<Move>), ()>()
  var merged = List<Size?>.filled(draft.size, none)
  for id in order {
    is_final = draft[id].is_final
    moves = draft[id].moves.filter_map(move => Move { ..move, target: try merged[move.target] })
    if moves.is_empty() and not is_final { continue }  // No name lies beyond it, so it's dropped.

    position = distinct.position_or_insert((is_final, moves), ())
    if position == automaton.states.size { automaton.add_state(is_final, moves) }
    merged[id] = position
  }

  automaton
}
