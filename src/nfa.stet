// An acyclic automaton with one path for each number.
//
// A path spells its number's name, and the weights along it add up to the number. The automaton is
// built backward from the end of a name, so that equal states are made once and shared, and every
// state leads only to states with smaller ids.

import ./alphabet { Alphabet, Letter }
import ./plan { Plan }
import ./refusal { Refusal }

pub type StateId = u32

pub type State =
  | accept
  | letter(letter: Letter, next: StateId)
  // Adds the weight and goes to `next`, or else goes to `otherwise`. Neither reads a letter.
  | fork(weight: Int, next: StateId, otherwise: StateId?)

pub type Nfa {
  pub readonly states: List<State>,
  pub readonly start: StateId,

  // For each state, a bit for each thing that can be read next, so that parsing skips dead ends.
  lookahead: List<u64>,
}

const end_bit: u64 = 1 << 63

// Letters may share a bit, which only costs a wasted step.
fn letter_bit(letter: Letter) -> u64 { u64(1) << (letter % 63) }

type Builder {
  nodes: [plan.Node],
  words: List<List<Letter>>,
  max_states: Int,
  states: Map<State, ()> = Map(),

  // The state that begins each node, at each scale, before each continuation.
  entries: Map<(Size, Int, StateId), StateId> = Map(),
}

pub fn build(source: Plan, letters: Alphabet, max_states: Int) -> Nfa fails Refusal {
  words = source.words.map(word => {
    letters.characters(word) else panic("words are checked as the grammar is read")
  })

  var builder = Builder { nodes: source.nodes, words, max_states }
  end = builder.share(:accept)
  start = builder.enter(source.root, 1, end)
  states = builder.states.keys()
  Nfa { lookahead: lookahead_of(states), states, start }
}

fn Builder.share(edit self, state: State) -> StateId fails Refusal {
  id = @states.position_or_insert(state, ())
  if @states.size > @max_states { fail :too_many_states(@max_states) }
  u32(id)
}

// Returns a state that reads one of the node's names, and then goes on to `next`.
fn Builder.enter(edit self, node: Size, scale: Int, next: StateId) -> StateId fails Refusal {
  if @entries.get((node, scale, next)) is some(known) { return known }

  var later_options: StateId? = none
  for option in reverse @nodes[node].options {
    var state = next
    for step in reverse option.steps {
      state = match step {
        :word(word) => @enter_word(word, state)
        :node(inner, inner_scale) => @enter(inner, scale * inner_scale, state)
      }
    }

    later_options = @share(:fork(option.offset * scale, state, later_options))
  }

  entry = later_options else panic("a plan's node has at least one option")
  @entries[(node, scale, next)] = entry
  if @entries.size > @max_states { fail :too_many_states(@max_states) }
  entry
}

fn Builder.enter_word(edit self, word: Size, next: StateId) -> StateId fails Refusal {
  var state = next
  for i in reverse 0..@words[word].size { state = @share(:letter(@words[word][i], state)) }
  state
}

fn lookahead_of(states: [State]) -> List<u64> {
  var bits = List<u64>()
  for state in states {
    bits.push(match state {
      :accept => end_bit
      :letter(letter, _) => letter_bit(letter)
      :fork(_, next, none) => bits[next]
      :fork(_, next, some(otherwise)) => bits[next] | bits[otherwise]
    })
  }

  bits
}

// A path that has read the first `read` letters of a name.
data Trail { state: StateId, read: Size, number: Int }

// Returns the number that has this name. The search backtracks, but if no two numbers share a name,
// it can't reach a state twice at the same place in the name, so it never repeats any work.
pub fn Nfa.parse(self, name: [Letter]) -> Int? {
  var trails: List<Trail> = [Trail { state: @start, read: 0, number: 0 }]
  while trails.pop() is some(trail) {
    var state = trail.state, read = trail.read, number = trail.number
    loop {
      wanted = if name.get(read) is some(letter) { letter_bit(letter) } else { end_bit }
      if @lookahead[state] & wanted == 0 { break }
      match @states[state] {
        :accept => return number
        :letter(letter, next) => {
          if letter != name[read] { break }
          (state, read) = (next, read + 1)
        }
        :fork(weight, next, otherwise) => {
          if otherwise is some(other) {
            if @lookahead[next] & wanted == 0 {
              state = other
              continue
            }

            trails.push(Trail { state: other, read, number })
          }

          (state, number) = (next, number + weight)
        }
      }
    }
  }

  none
}
