// Finds the smallest and largest numbers whose names are selected.
//
// Only the shared automaton knows a name's number, so it's walked in step with the selection's.
// Paths that get to the same place in both have the same ways to finish, so only the bounds of
// their weights are kept.

import ./alphabet { Alphabet, Letter }
import ./bounds { Bounds }
import ./dfa { Dfa }
import ./nfa { Nfa, StateId }
import ./refusal { Refusal, check_size }

// The shared automaton reads characters, and the selection's reads letters. So a cursor is at its
// state of the selection only once the last `left` characters of its letter have been read.
data Cursor { state: Size, letter: Letter = 0, left: Size = 0 }

// For each state of the shared automaton, the paths that have got there.
type Frontier { waiting: List<Map<Cursor, Bounds>>, size: Int = 0 }

// Moving a cursor on and looking it up cost about this many steps.
const steps_per_cursor = 10

// Returns none if no name is selected.
pub fn find(parser: Nfa, kept: Dfa, letters: Alphabet, max_states: Int) -> Bounds? fails Refusal {
  if kept.states.is_empty() { return none }

  var frontier = Frontier { waiting: List.filled(parser.states.size, Map<Cursor, Bounds>()) }
  var found: Bounds? = none, steps = 0
  frontier.add(parser.start, Cursor { state: kept.states.size - 1 }, Bounds.only(0))

  // A state leads only to smaller ids, so by its turn, all of its paths have arrived.
  for at in reverse 0..parser.states.size {
    arrived = replace(edit frontier.waiting[at], Map())
    for cursor, weights in arrived {
      match parser.states[at] {
        :accept => if cursor.can_end(kept) { found = weights.including(found) }
        :letter(character, next) => {
          for moved in cursor.after(character, kept, letters) { frontier.add(next, moved, weights) }
          steps += letters.starting_with[character].size
        }
        :fork(weight, next, otherwise) => {
          frontier.add(next, cursor, weights.plus(weight))
          if otherwise is some(other) { frontier.add(other, cursor, weights) }
        }
      }

      steps += steps_per_cursor
      check_size(frontier.size, max_states, steps)
    }

    frontier.size -= arrived.size
  }

  found
}

fn Frontier.add(edit self, state: StateId, cursor: Cursor, weights: Bounds) {
  known: Bounds? = @waiting[state].get(cursor)
  @waiting[state][cursor] = weights.including(known)
  @size += Int(known is none)
}

fn Cursor.can_end(self, kept: Dfa) -> Bool { @left == 0 and kept.states[@state].is_final }

// There can be several, since a character can begin several letters.
fn Cursor.after(self, character: Letter, kept: Dfa, letters: Alphabet) -> List<Cursor> {
  if @left > 0 {
    spelling = letters.spellings[@letter]
    if spelling[spelling.size - @left] != character { return [] }
    return [cursor_in(@state, @letter, @left - 1)]
  }

  letters.starting_with[character].filter_map(letter => {
    edge = try kept.states[@state].edge_for(letter)
    cursor_in(edge.target, letter, letters.spellings[letter].size - 1)
  })
}

// A finished letter is forgotten, so that paths to the same state meet.
fn cursor_in(state: Size, letter: Letter, left: Size) -> Cursor {
  if left == 0 { Cursor { state } } else { Cursor { state, letter, left } }
}
