// Turns an automaton that reads characters into one that reads letters such as "ng".
//
// This can't be done a word at a time, since the "n" may end one word and the "g" begin the next.
// A name takes the longest letter each time, so after reading "n" as a letter of its own, the new
// automaton bans "g" from coming next.

part digraphs_proofs

import ./alphabet { Alphabet, Letter }
import ./dfa { Dfa, Move }
import ./minimize { DraftState, drafted }
import ./refusal { Refusal, check_size, steps_left }

// A point between two letters: a state of the character automaton, and what the rest of the name
// mustn't begin with.
data Boundary { state: Size, banned: List<List<Letter>> }

// The boundaries so far, and how much work they've taken.
type Progress { boundaries: Map<Boundary, ()> = Map(), steps: Int = 0 }

// One boundary can take a great deal of work, so the limit is checked whenever any is counted.
fn Progress.spend(edit self, steps: Int, max_states: Int) fails Refusal {
  claim if succeeds { steps_left(@steps, max_states) > 0 }

  @steps += steps
  check_size(@boundaries.size, max_states, @steps)
}

pub fn regroup(source: Dfa, letters: Alphabet, max_states: Int) -> List<DraftState> fails Refusal {
  // Each name is one of the source's, split into the longest letters.
  claim if succeeds {
    every name: List<Letter> {
      if drafted(result, 0, name) {
        letters.takes_longest(name) and source.has(letters.spelled(name))
      }
    }
  }

  var found = Progress {}, draft = List<DraftState>()
  found.boundaries.put(Boundary { state: source.states.size - 1, banned: [] }, ())
  while draft.size < found.boundaries.size {
    invariant found.all().size > 0 and found.all()[0].state == source.states.size - 1

    // Each state that's been drafted stands for the boundary with the same id.
    invariant every id, state in draft { is_true_state(state, found.all(), id, source, letters) }

    boundary = copy found.boundaries.key_at(draft.size)
    var moves = List<Move>()
    spec before = found.all()
    for edge in source.states[boundary.state].edges {
      invariant before.is_prefix_of(found.all())
      invariant every move in moves { is_true_move(move, boundary, found.all(), source, letters) }
      invariant steps_left(found.steps, max_states) > 0  // No work goes on past the limit.

      found.add_moves(edit moves, boundary, edge.letter, source, letters, max_states)
    }

    moves.sort_by(move => move.letter)
    is_final = source.states[boundary.state].is_final
    draft.push(DraftState { is_final, moves, level: boundary.state })
    check_size(found.boundaries.size, max_states, found.steps)
  }

  prove every name: List<Letter> {
    if drafted(draft, 0, name) {
      letters.takes_longest(name) and source.has(letters.spelled(name))
    }
  } by {
    names_are_longest_splits(draft, found.all(), 0, name, source, letters)
  }

  draft
}

// Adds a move for each letter that starts with this character and can be read from the boundary.
fn Progress.add_moves(
  edit self,
  edit moves: List<Move>,
  boundary: Boundary,
  character: Letter,
  source: Dfa,
  letters: Alphabet,
  max_states: Int,
) fails Refusal {
  proved require boundary.state < source.states.size and steps_left(@steps, max_states) > 0
  proved require every move in moves { is_true_move(move, boundary, @all(), source, letters) }
  claim if succeeds { steps_left(@steps, max_states) > 0 }
  claim (old self).all().is_prefix_of(@all())
  claim every move in moves { is_true_move(move, boundary, @all(), source, letters) }

  // These are the spellings that can be read here, longest first.
  var longer = List<[Letter]>()
  for done, letter in letters.starting_with[character] {
    invariant steps_left(@steps, max_states) > 0  // Each letter begins within the limit.

    spelling = letters.spellings[letter]
    @spend(spelling.size, max_states)
    state = follow(source, boundary.state, spelling) else continue
    @spend(boundary.banned.size + longer.size, max_states)
    if bans_after(spelling, boundary.banned, longer) is some(banned) {
      @spend(banned.sum(ban => ban.size), max_states)
      next = Boundary { state, banned }
      proof bans_keep_letters_longest(boundary, next, longer, character, done, source, letters)
      moves.push(Move { letter, target: @boundaries.position_or_insert(next, ()) })
    }

    longer.push(spelling)
  }
}

fn follow(source: Dfa, from: Size, characters: [Letter]) -> Size? {
  proved require from < source.states.size
  claim (result else -1) == source.after(from, characters)

  var state = from
  for done, character in characters {
    invariant source.after(from, characters) == source.after(state, characters[done..])

    state = (try source.states[state].edge_for(character)).target
  }

  state
}

// Returns what's banned once this letter has been read, or none if the letter itself is banned.
fn bans_after(
  spelling: [Letter],
  banned: [List<Letter>],
  longer: [[Letter]],
) -> List<List<Letter>>? {
  claim if result is some(after) { carries_bans(after, spelling, banned, longer) }

  var after = List<List<Letter>>()
  for ban in banned {
    if begins_with(spelling, ban) { return none }
    if begins_with(ban, spelling) { after.push(ban[spelling.size..]) }
  }

  for done, rival in longer {
    invariant carries_bans(after, spelling, banned, longer[..done])

    if begins_with(rival, spelling) { after.push(rival[spelling.size..]) }
  }

  after.sort()
  after.dedup()
  after
}

fn begins_with(whole: [Letter], start: [Letter]) -> Bool {
  claim result == start.is_prefix_of(whole)

  whole.first_items(start.size) == start
}
