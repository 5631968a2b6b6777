// Turns an automaton that reads characters into one that reads letters such as "ng".
//
// This can't be done a word at a time, since the "n" may end one word and the "g" begin the next.
// A name takes the longest letter each time, so after reading "n" as a letter of its own, the new
// automaton bans "g" from coming next.

import ./alphabet { Alphabet, Letter }
import ./dfa { Dfa, Move }
import ./minimize { DraftState }
import ./refusal { Refusal, check_size }

// A state of the character automaton, and what the rest of the name mustn't begin with.
data Place { state: Size, banned: List<List<Letter>> }

pub fn regroup(source: Dfa, letters: Alphabet, max_states: Int) -> List<DraftState> fails Refusal {
  var places = Map<Place, ()>(), draft = List<DraftState>(), steps = 0
  places.put(Place { state: source.states.size - 1, banned: [] }, ())
  while draft.size < places.size {
    place = copy places.key_at(draft.size)
    var moves = List<Move>()
    for edge in source.states[place.state].edges {
      // These are the spellings that start with this character and can be read here, longest first.
      var longer = List<[Letter]>()
      for letter in letters.starting_with[edge.letter] {
        spelling = letters.spellings[letter]
        steps += spelling.size
        state = follow(source, place.state, spelling) else continue
        if bans_after(spelling, place.banned, longer) is some(banned) {
          steps += banned.sum(ban => ban.size)
          moves.push(Move {
            letter,
            target: places.position_or_insert(Place { state, banned }, ()),
          })
        }

        longer.push(spelling)
      }
    }

    moves.sort_by(move => move.letter)
    is_final = source.states[place.state].is_final
    draft.push(DraftState { is_final, moves, level: place.state })
    check_size(places.size, max_states, steps)
  }

  draft
}

fn follow(source: Dfa, from: Size, characters: [Letter]) -> Size? {
  var state = from
  for character in characters {
    state = (try source.states[state].edge_for(character)).target
  }

  state
}

// Returns what's banned once this letter has been read, or none if the letter itself is banned.
fn bans_after(
  spelling: [Letter],
  banned: [List<Letter>],
  longer: [[Letter]],
) -> List<List<Letter>>? {
  var after = List<List<Letter>>()
  for ban in banned {
    if begins_with(spelling, ban) { return none }
    if begins_with(ban, spelling) { after.push(ban[spelling.size..]) }
  }

  for rival in longer {
    if begins_with(rival, spelling) { after.push(rival[spelling.size..]) }
  }

  after.sort()
  after.dedup()
  after
}

fn begins_with(whole: [Letter], start: [Letter]) -> Bool { whole.first_items(start.size) == start }
