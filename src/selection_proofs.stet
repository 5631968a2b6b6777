// Why the new automaton has exactly the shelf's names that pass the filter.

part of selection

// Whether a selected name can end with these letters from the pairing.
spec fn Pairing.allows(self, rest: [Letter], shelf: Dfa, wanted: Filter) -> Bool {
  shelf.has_from(@state, rest) and wanted.meets(@needs, rest)
}

spec fn is_true_step(
  from: Pairing,
  letter: Letter,
  to: Pairing,
  shelf: Dfa,
  wanted: Filter,
) -> Bool {
  opaque

  every rest: List<Letter> {
    to.allows(rest, shelf, wanted) == from.allows([letter] + rest, shelf, wanted)
  }
}

spec fn is_dead_end(from: Pairing, letter: Letter, shelf: Dfa, wanted: Filter) -> Bool {
  opaque

  every rest: List<Letter> { not from.allows([letter] + rest, shelf, wanted) }
}

spec fn is_true_move(
  move: Move,
  from: Pairing,
  pairings: [Pairing],
  shelf: Dfa,
  wanted: Filter,
) -> Bool {
  move.target < pairings.size
    and pairings[move.target].state < from.state
    and is_true_step(from, move.letter, pairings[move.target], shelf, wanted)
}

spec fn is_covered(
  letter: Letter,
  moves: [Move],
  from: Pairing,
  shelf: Dfa,
  wanted: Filter,
) -> Bool {
  is_dead_end(from, letter, shelf, wanted) or any move in moves { move.letter == letter }
}

spec fn is_true_state(
  state: DraftState,
  pairings: [Pairing],
  id: Int,
  shelf: Dfa,
  wanted: Filter,
) -> Bool {
  0 <= id < pairings.size
    and pairings[id].state < shelf.states.size
    and state.level == pairings[id].state
    and state.is_final == pairings[id].allows([], shelf, wanted)
    and (every move in state.moves { is_true_move(move, pairings[id], pairings, shelf, wanted) })
    and every edge in shelf.states[pairings[id].state].edges {
      is_covered(edge.letter, state.moves, pairings[id], shelf, wanted)
    }
}

proof fn a_state_has_its_pairings_names(
  draft: [DraftState],
  pairings: [Pairing],
  id: Int,
  name: [Letter],
  shelf: Dfa,
  wanted: Filter,
) {
  require draft.size == pairings.size, 0 <= id < draft.size
  require every at, state in draft { is_true_state(state, pairings, at, shelf, wanted) }
  claim drafted(draft, id, name) == pairings[id].allows(name, shelf, wanted)
  decreases name.size

  if name.size > 0 {
    prove name == [name[0]] + name[1..]
    prove every move in draft[id].moves {
      if move.letter == name[0] {
        drafted(draft, move.target, name[1..]) == pairings[id].allows(name, shelf, wanted)
      }
    } by {
      a_state_has_its_pairings_names(draft, pairings, move.target, name[1..], shelf, wanted)
    }
  }
}

spec fn has_lengths_from(lengths: Bounds, at: Int, shelf: Dfa, wanted: Filter) -> Bool {
  every rest: List<Letter> {
    if shelf.has_from(at, rest) { lengths.has(wanted.visible(rest).size) }
  }
}

spec fn are_lengths(beyond: [Bounds], shelf: Dfa, wanted: Filter) -> Bool {
  every at, lengths in beyond { has_lengths_from(lengths, at, shelf, wanted) }
}

spec fn takes_in(lengths: Bounds, edge: dfa.Edge, beyond: [Bounds], wanted: Filter) -> Bool {
  more = Int(not wanted.ignored.has(edge.letter))
  edge.target < beyond.size
    and lengths.least <= beyond[edge.target].least + more
    and beyond[edge.target].most + more <= lengths.most
}

proof fn lengths_go_along_edges(lengths: Bounds, beyond: [Bounds], shelf: Dfa, wanted: Filter) {
  require beyond.size < shelf.states.size, are_lengths(beyond, shelf, wanted)
  require if shelf.states[beyond.size].is_final { lengths.has(0) }
  require every edge in shelf.states[beyond.size].edges { takes_in(lengths, edge, beyond, wanted) }
  claim has_lengths_from(lengths, beyond.size, shelf, wanted)

  prove every rest: List<Letter> {
    if shelf.has_from(beyond.size, rest) { lengths.has(wanted.visible(rest).size) }
  } by {
    if rest.size > 0 {
      prove any edge in shelf.states[beyond.size].edges {
        edge.letter == rest[0] and shelf.has_from(edge.target, rest[1..])
      }
    }
  }
}
