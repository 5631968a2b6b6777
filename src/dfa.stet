// A deterministic acyclic automaton that knows how many names lie beyond each state.
//
// The counts number the names from 0 in alphabetical order, so a search can go either way between
// a name and its index in one step for each letter.

import ./alphabet { Letter }
import ./numbers { Amount }

// `skipped` is how many of the state's names come before any that go along this edge.
pub data Edge { letter: Letter, target: Size, skipped: Amount }

// The edges are in alphabetical order. A name that ends here comes before any that goes on.
pub data State { is_final: Bool, edges: List<Edge>, count: Amount }

pub fn State.edge_for(self, letter: Letter) -> Edge? {
  edge = try @edges.get(@edges.partition_point(each => each.letter < letter))
  if edge.letter == letter { edge } else { none }
}

pub data Move { letter: Letter, target: Size }

// States are added from the ends of the names backward, so the last one is the start.
pub type Dfa { pub readonly states: List<State> }

pub fn Dfa.new() -> Dfa { Dfa { states: [] } }

// The moves have to be in alphabetical order, and lead to states that are already here.
pub fn Dfa.add_state(edit self, is_final: Bool, moves: [Move]) {
  require every move in moves { move.target < @states.size }
  require every i in 1..moves.size { moves[i - 1].letter < moves[i].letter }
  require is_final or not moves.is_empty()

  var edges = List<Edge>(), count: Amount = if is_final { 1 } else { 0 }
  for move in moves {
    edges.push(Edge { letter: move.letter, target: move.target, skipped: count })
    count += @states[move.target].count
  }

  @states.push(State { is_final, edges, count })
}

// How many names there are.
pub fn Dfa.count(self) -> Amount { @states.last()?.count else 0 }

pub fn Dfa.name_at(self, index: Int) -> List<Letter> {
  require 0 <= index < @count()

  var name = List<Letter>(), at = @states.size - 1, left = index
  while left > 0 or not @states[at].is_final {
    edges = @states[at].edges
    edge = edges[edges.partition_point(each => each.skipped <= left) - 1]
    name.push(edge.letter)
    left -= edge.skipped
    at = edge.target
  }

  name
}

// Returns none if this isn't one of the names.
pub fn Dfa.index_of(self, name: [Letter]) -> Int? {
  if @states.is_empty() { return none }

  var at = @states.size - 1, index = 0
  for letter in name {
    edge = try @states[at].edge_for(letter)
    index += edge.skipped
    at = edge.target
  }

  if @states[at].is_final { index } else { none }
}
