// Finds the smallest and largest numbers whose names are selected.
//
// Only the shared automaton knows a name's number, so it's walked in step with the selection's.
// Paths that get to the same place in both have the same ways to finish, so only the bounds of
// their weights are kept.

part extremes_proofs

import ./alphabet { Alphabet, Letter }
import ./bounds { Bounds, Limits }
import ./dfa { Dfa }
import ./nfa { Nfa, Route, StateId, finish }
import ./refusal { Refusal, check_size }

data Automata { shared: read Nfa, kept: read Dfa, letters: read Alphabet }

// The shared automaton reads characters, and the selection's reads letters. So a cursor is at its
// state of the selection only once the last `left` characters of its letter have been read.
data Cursor { state: Size, letter: Letter = 0, left: Size = 0 }

// The paths that have got to each state of the shared automaton, and those that have ended.
type Frontier { waiting: List<Map<Cursor, Bounds>>, size: Int = 0, ended: Bounds? = none }

// Moving a cursor on and looking it up cost about this many steps.
const steps_per_cursor = 10

// Returns none if no name is selected.
pub fn find(shared: Nfa, kept: Dfa, letters: Alphabet, max_states: Int) -> Bounds? fails Refusal {
  // So the bounds take in every selected number, and no narrower ones would.
  claim if succeeds {
    every limits: Limits {
      limits.take_in(result) == are_within(limits, shared, kept, letters)
    }
  }

  if kept.states.is_empty() { return none }

  both = Automata { shared, kept, letters }
  start = Cursor { state: kept.states.size - 1 }
  var frontier = Frontier { waiting: List.filled(shared.states.size, Map<Cursor, Bounds>()) }
  var steps = 0
  frontier.add(shared.start, start, Bounds.only(0), proof_only(both))
  prove every limits: Limits {
    frontier.ends_within(limits, both) == are_within(limits, shared, kept, letters)
  } by {
    names_begin_at_the_start(both, limits, start)
  }

  // A state leads only to smaller ids, so by its turn, all of its paths have arrived.
  while frontier.waiting.pop() is some(arrived) {
    invariant every limits: Limits {
      frontier.ends_within(limits, both) == are_within(limits, shared, kept, letters)
    }

    at = frontier.waiting.size
    for cursor, weights in arrived {
      invariant every limits: Limits {
        are_within(limits, shared, kept, letters)
          == (frontier.ends_within(limits, both) and every each, its in arrived {
            if _rest.has(each) { both.end_within(limits, at, each, its) }
          })
      }

      frontier.advance(at, cursor, weights, both)
      steps += steps_per_cursor + both.letters_to_try(at)
      check_size(frontier.size, max_states, steps)
    }

    frontier.size -= arrived.size
  }

  frontier.ended
}

fn Automata.letters_to_try(self, at: Size) -> Int {
  :letter(character, _) = @shared.states[at] else return 0
  @letters.starting_with[character].size
}

// Takes the paths at this state and cursor one step further.
fn Frontier.advance(edit self, at: Size, cursor: Cursor, weights: Bounds, both: Automata) {
  claim every limits: Limits {
    @ends_within(limits, both)
      == ((old self).ends_within(limits, both) and both.end_within(limits, at, cursor, weights))
  }

  match both.shared.states[at] {
    :accept => if cursor.can_end(both.kept) { @ended = weights.including(@ended) }
    :letter(character, next) => {
      cursors = cursor.after(character, both)
      for done, moved in cursors {
        invariant every limits: Limits {
          @ends_within(limits, both)
            == ((old self).ends_within(limits, both)
              and every i in 0..done { both.end_within(limits, next, cursors[i], weights) })
        }

        @add(next, moved, weights, proof_only(both))
      }

      prove every limits: Limits {
        both.end_within(limits, at, cursor, weights)
          == every moved in cursors { both.end_within(limits, next, moved, weights) }
      } by {
        paths_read(both, limits, at, cursor, weights, character, next, cursors)
      }
    }
    :fork(weight, next, otherwise) => {
      heavier = weights.plus(weight)
      @add(next, cursor, heavier, proof_only(both))
      if otherwise is some(other) { @add(other, cursor, weights, proof_only(both)) }
      prove every limits: Limits {
        both.end_within(limits, at, cursor, weights)
          == (both.end_within(limits, next, cursor, heavier)
            and if otherwise is some(other) { both.end_within(limits, other, cursor, weights) })
      } by {
        paths_fork(both, limits, at, cursor, weights, heavier, weight, next, otherwise)
      }
    }
  }
}

fn Frontier.add(
  edit self,
  state: StateId,
  cursor: Cursor,
  weights: Bounds,
  both: ProofOnly<Automata>,
) {
  claim every limits: Limits {
    @ends_within(limits, both)
      == ((old self).ends_within(limits, both) and both.end_within(limits, state, cursor, weights))
  }

  known: Bounds? = @waiting[state].get(cursor)
  merged = weights.including(known)
  prove every limits: Limits {
    both.end_within(limits, state, cursor, merged)
      == (both.end_within(limits, state, cursor, weights)
        and if known is some(others) { both.end_within(limits, state, cursor, others) })
  }

  @waiting[state][cursor] = merged
  @size += Int(known is none)
}

fn Cursor.can_end(self, kept: Dfa) -> Bool {
  claim result == (@left == 0 and kept.has_from(@state, []))

  @left == 0 and kept.states[@state].is_final
}

// There can be several, since a character can begin several letters.
fn Cursor.after(self, character: Letter, both: Automata) -> List<Cursor> {
  claim both.are_moves(self, character, result)

  letters = both.letters
  if @left > 0 {
    spelling = letters.spellings[@letter]
    if spelling[spelling.size - @left] != character { return [] }
    moved = cursor_in(@state, @letter, @left - 1)
    prove both.is_move(self, character, @letter, moved)
    return [moved]
  }

  cursors = letters.starting_with[character].filter_map(letter => @begin(letter, both))
  prove every to in cursors {
    any letter in letters.starting_with[character] { both.is_move(self, character, letter, to) }
  }

  cursors
}

fn Cursor.begin(self, letter: Letter, both: Automata) -> Cursor? {
  claim every to: Cursor {
    if @left == 0 and letter < both.letters.spellings.size {
      (result == to) == both.is_move(self, both.letters.spellings[letter][0], letter, to)
    }
  }

  edge = try both.kept.states[@state].edge_for(letter)
  cursor_in(edge.target, letter, both.letters.spellings[letter].size - 1)
}

// A finished letter is forgotten, so that paths to the same state meet.
fn cursor_in(state: Size, letter: Letter, left: Size) -> Cursor {
  if left == 0 { Cursor { state } } else { Cursor { state, letter, left } }
}
