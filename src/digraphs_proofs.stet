// Why the bans leave only the names that take the longest letter each time.

part of digraphs

spec fn Progress.all(self) -> [Boundary] { @boundaries.entry_list().map(entry => entry.key) }

// Whether a name can end with these characters from the boundary.
spec fn Boundary.allows(self, rest: [Letter], source: Dfa) -> Bool {
  source.has_from(@state, rest)
    and every ban in @banned { ban.size == 0 or not ban.is_prefix_of(rest) }
}

spec data Rest { characters: List<Letter> }

spec fn is_true_step(
  from: Boundary,
  letter: Letter,
  to: Boundary,
  source: Dfa,
  letters: Alphabet,
) -> Bool {
  opaque

  letter < letters.spellings.size and every rest: Rest {
    if to.allows(rest.characters, source) {
      from.allows(letters.spellings[letter] + rest.characters, source)
        and letters.is_longest(letter, letters.spellings[letter] + rest.characters)
    }
  }
}

spec fn is_true_move(
  move: Move,
  from: Boundary,
  boundaries: [Boundary],
  source: Dfa,
  letters: Alphabet,
) -> Bool {
  move.target < boundaries.size
    and is_true_step(from, move.letter, boundaries[move.target], source, letters)
}

spec fn is_true_state(
  state: DraftState,
  boundaries: [Boundary],
  id: Int,
  source: Dfa,
  letters: Alphabet,
) -> Bool {
  0 <= id < boundaries.size
    and (if state.is_final { source.has_from(boundaries[id].state, []) })
    and every move in state.moves {
      is_true_move(move, boundaries[id], boundaries, source, letters)
    }
}

spec fn has_rivals(
  longer: [[Letter]],
  tried: [Letter],
  boundary: Boundary,
  source: Dfa,
  letters: Alphabet,
) -> Bool {
  every letter in tried {
    if letter < letters.spellings.size
        and source.after(boundary.state, letters.spellings[letter]) >= 0 {
      any rival in longer { rival == letters.spellings[letter] }
    }
  }
}

spec fn carries(after: [List<Letter>], spelling: [Letter], ban: [Letter]) -> Bool {
  if spelling.is_prefix_of(ban) {
    any kept in after { kept == ban[spelling.size..] }
  }
}

spec fn carries_bans(
  after: [List<Letter>],
  spelling: [Letter],
  banned: [List<Letter>],
  longer: [[Letter]],
) -> Bool {
  (every ban in banned {
    not ban.is_prefix_of(spelling) and carries(after, spelling, ban)
  }) and every rival in longer { carries(after, spelling, rival) }
}

proof fn bans_keep_letters_longest(
  from: Boundary,
  to: Boundary,
  longer: [[Letter]],
  character: Letter,
  at: Int,
  source: Dfa,
  letters: Alphabet,
) {
  require character < letters.starting_with.size, 0 <= at < letters.starting_with[character].size

  spec group = letters.starting_with[character]
  spec spelling = letters.spellings[group[at]]

  require to.state == source.after(from.state, spelling)
  require carries_bans(to.banned, spelling, from.banned, longer)
  require has_rivals(longer, group[..at], from, source, letters)

  claim is_true_step(from, group[at], to, source, letters)

  prove every rest: Rest {
    if to.allows(rest.characters, source) {
      from.allows(spelling + rest.characters, source)
        and letters.is_longest(group[at], spelling + rest.characters)
    }
  } by {
    whole = spelling + rest.characters
    dfa.names_go_through(source, from.state, spelling, rest.characters)

    prove every i in 0..at {
      if letters.spellings[group[i]].is_prefix_of(whole) {
        letters.spellings[group[i]].size <= spelling.size
      }
    } by {
      rival = letters.spellings[group[i]]
      dfa.names_go_through(source, from.state, rival, whole[rival.size..])
    }
  }
}

proof fn names_are_longest_splits(
  draft: [DraftState],
  boundaries: [Boundary],
  id: Int,
  name: [Letter],
  source: Dfa,
  letters: Alphabet,
) {
  require every at, state in draft { is_true_state(state, boundaries, at, source, letters) }
  require drafted(draft, id, name)
  claim letters.takes_longest(name) and boundaries[id].allows(letters.spelled(name), source)
  decreases name.size

  if name.size > 0 {
    moves = draft[id].moves
    if moves.first_where(move => move.letter == name[0] and drafted(draft, move.target, name[1..]))
        is some(move) {
      names_are_longest_splits(draft, boundaries, move.target, name[1..], source, letters)
    }
  }
}
