// A deterministic acyclic automaton that knows how many names lie beyond each state.
//
// The counts number the names from 0 in alphabetical order, so a search can go either way between
// a name and its index in one step for each letter.

part dfa_proofs

import ./alphabet { Letter }
import ./numbers { Amount }

// `skipped` is how many of the state's names come before any that go along this edge.
pub data Edge { letter: Letter, target: Size, skipped: Amount }

// The edges are in alphabetical order. A name that ends here comes before any that goes on.
pub data State { is_final: Bool, edges: List<Edge>, count: Amount }

pub fn State.edge_for(self, letter: Letter) -> Edge? {
  claim if is_alphabetical(@edges) { result == @edges.get(edge_index(@edges, letter)) }

  edge = try @edges.get(@edges.partition_point(each => each.letter < letter))
  if edge.letter == letter { edge } else { none }
}

pub data Move { letter: Letter, target: Size }

// States are added from the ends of the names backward, so the last one is the start.
pub type Dfa { pub readonly states: List<State> }
  claim is_counted(@states)

pub fn Dfa.new() -> Dfa { Dfa { states: [] } }

// The moves have to be in alphabetical order, and lead to states that are already here.
pub fn Dfa.add_state(edit self, is_final: Bool, moves: [Move]) {
  require every move in moves { move.target < @states.size }
  require every i in 1..moves.size { moves[i - 1].letter < moves[i].letter }
  require is_final or not moves.is_empty()
  claim @states.size == old @states.size + 1 and @states[..old @states.size] == old @states
  claim @states[old @states.size].is_made_of(is_final, moves)

  var edges = List<Edge>(), count: Amount = if is_final { 1 } else { 0 }
  for done, move in moves {
    invariant edges.size == done
    invariant every i in 0..done {
      edges[i].letter == moves[i].letter and edges[i].target == moves[i].target
    }

    invariant is_alphabetical(edges)
    invariant adds_up(@states, @states.size, is_final, edges, count)

    edges.push(Edge { letter: move.letter, target: move.target, skipped: count })
    count += @states[move.target].count
  }

  @states.push(State { is_final, edges, count })
}

// How many names there are.
pub fn Dfa.count(self) -> Amount { @states.last()?.count else 0 }

// The letters on its edges. If it's been minimized, each edge is on the way to some name.
pub fn Dfa.letters(self) -> Set<Letter> {
  var found = Set<Letter>()
  for state in @states {
    for edge in state.edges { found.add(edge.letter) }
  }

  found
}

pub fn Dfa.name_at(self, index: Int) -> List<Letter> {
  require 0 <= index < @count()
  claim @has(result) and @rank(result) == index
  claim result == @entry(index)
  claim terminates
  claim never panics

  var name = List<Letter>(), at = @states.size - 1, left = index
  while left > 0 or not @states[at].is_final {
    invariant 0 <= at < @states.size and 0 <= left < @states[at].count
    invariant at == reached(@states, @states.size - 1, name)
    invariant index - left == passed(@states, @states.size - 1, name)
    decreases at

    edges = @states[at].edges
    edge = edges[edges.partition_point(each => each.skipped <= left) - 1]
    proof joined(@states, @states.size - 1, name, [edge.letter])
    name.push(edge.letter)
    left -= edge.skipped
    at = edge.target
  }

  proof a_name_is_the_entry_at_its_rank(self, name)
  name
}

// Returns none if this isn't one of the names.
pub fn Dfa.index_of(self, name: [Letter]) -> Int? {
  claim (result is not none) == @has(name)
  claim if result is some(index) { index == @rank(name) }
  claim never panics

  if @states.is_empty() { return none }

  var at = @states.size - 1, index = 0
  for done, letter in name {
    invariant 0 <= at < @states.size and 0 <= index <= @count() - @states[at].count
    invariant reached(@states, @states.size - 1, name) == reached(@states, at, name[done..])
    invariant passed(@states, @states.size - 1, name) == index + passed(@states, at, name[done..])

    edge = try @states[at].edge_for(letter)
    spec edges = @states[at].edges
    proof edges_are_apart(@states, at, edge_index(edges, letter), edges.size)
    index += edge.skipped
    at = edge.target
  }

  if @states[at].is_final { index } else { none }
}
