// Why merging states keeps the names.

part of minimize

// Whether the name leads from this state of the draft to an end.
pub spec fn drafted(draft: [DraftState], at: Int, name: [Letter]) -> Bool {
  decreases name.size

  if not 0 <= at < draft.size { return false }
  if name.size == 0 { return draft[at].is_final }
  any move in draft[at].moves {
    move.letter == name[0] and drafted(draft, move.target, name[1..])
  }
}

pub spec fn has_levels(draft: [DraftState]) -> Bool {
  every state in draft {
    every move in state.moves {
      move.target < draft.size and draft[move.target].level < state.level
    }
  }
}

// It has each state once, from the lowest level up.
spec fn is_schedule(draft: [DraftState], order: [Int]) -> Bool {
  order.size == draft.size
    and (every id in order { 0 <= id < draft.size })
    and (every id in 0..draft.size { order.has(id) })
    and every j in 0..order.size {
      every i in 0..j {
        order[i] != order[j] and draft[order[i]].level <= draft[order[j]].level
      }
    }
}

spec fn becomes(move: Move, edge: dfa.Edge, merged: [Size?]) -> Bool {
  move.letter == edge.letter and move.target < merged.size and merged[move.target] == edge.target
}

spec fn adds_nothing(state: DraftState, place: Size?, merged: [Size?], automaton: Dfa) -> Bool {
  at = place else return true
  at < automaton.states.size
    and automaton.states[at].is_final == state.is_final
    and every edge in automaton.states[at].edges {
      any move in state.moves { becomes(move, edge, merged) }
    }
}

spec fn loses_nothing(state: DraftState, place: Size?, merged: [Size?], automaton: Dfa) -> Bool {
  (place is not none or not state.is_final) and every move in state.moves {
    if move.target < merged.size and merged[move.target] is not none {
      place is some(at)
        and at < automaton.states.size
        and any edge in automaton.states[at].edges { becomes(move, edge, merged) }
    }
  }
}

proof fn no_name_is_added(
  draft: [DraftState],
  merged: [Size?],
  automaton: Dfa,
  id: Int,
  name: [Letter],
) {
  require merged.size == draft.size, 0 <= id < draft.size
  require every at in 0..draft.size { adds_nothing(draft[at], merged[at], merged, automaton) }
  claim if merged[id] is some(at) and automaton.has_from(at, name) { drafted(draft, id, name) }
  decreases name.size

  if merged[id] is some(at) {
    if name.size > 0 {
      prove every move in draft[id].moves {
        if move.target < draft.size
            and merged[move.target] is some(next)
            and automaton.has_from(next, name[1..]) {
          drafted(draft, move.target, name[1..])
        }
      } by {
        no_name_is_added(draft, merged, automaton, move.target, name[1..])
      }
    }
  }
}

proof fn no_name_is_lost(
  draft: [DraftState],
  merged: [Size?],
  automaton: Dfa,
  id: Int,
  name: [Letter],
) {
  require merged.size == draft.size, drafted(draft, id, name)
  require every at in 0..draft.size { adds_nothing(draft[at], merged[at], merged, automaton) }
  require every at in 0..draft.size { loses_nothing(draft[at], merged[at], merged, automaton) }
  claim merged[id] is some(at) and automaton.has_from(at, name)
  decreases name.size

  if name.size > 0 {
    moves = draft[id].moves
    if moves.first_where(move => move.letter == name[0] and drafted(draft, move.target, name[1..]))
        is some(move) {
      no_name_is_lost(draft, merged, automaton, move.target, name[1..])
    }
  }
}
