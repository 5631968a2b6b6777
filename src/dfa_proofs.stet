// Why skipping branches by their counts gives the same order as sorting.

part of dfa

// Dictionary order: the first letter that differs decides, and a name comes before its extensions.
pub spec fn precedes(a: [Letter], b: [Letter]) -> Bool {
  if b.size == 0 { return false }
  if a.size == 0 { return true }
  if a[0] != b[0] { a[0] < b[0] } else { precedes(a[1..], b[1..]) }
}

// library_proofs.stet states the round trip that starts from a number. This is the other one, which
// starts from a position.
pub proof fn an_entry_is_found_at_its_index(shelf: Dfa, index: Int) {
  require 0 <= index < shelf.count()
  claim shelf.index_of(shelf.name_at(index)) == index
}

spec fn is_alphabetical(edges: [Edge]) -> Bool {
  every j in 0..edges.size {
    every i in 0..j { edges[i].letter < edges[j].letter }
  }
}

// The name that ends here, if there is one, and then each edge's names fill 0..count exactly.
spec fn adds_up(states: [State], at: Int, is_final: Bool, edges: [Edge], count: Int) -> Bool {
  at <= states.size
    and (every edge in edges { edge.target < at })
    and start_of(edges, count, 0) == Int(is_final)
    and (every i in 0..edges.size {
      edges[i].skipped + states[edges[i].target].count == start_of(edges, count, i + 1)
    })
}

spec fn start_of(edges: [Edge], count: Int, i: Int) -> Int {
  if 0 <= i < edges.size { edges[i].skipped } else { count }
}

spec fn is_counted(states: [State]) -> Bool {
  every at, state in states {
    state.count > 0
      and is_alphabetical(state.edges)
      and adds_up(states, at, state.is_final, state.edges, state.count)
  }
}

// Returns -1 if there's no edge for the letter.
spec fn edge_index(edges: [Edge], letter: Letter) -> Int {
  edges.find_where(edge => edge.letter == letter) else -1
}

// The state that these letters lead to, or -1 if they leave the automaton.
spec fn reached(states: [State], at: Int, letters: [Letter]) -> Int {
  if not 0 <= at < states.size { return -1 }
  if letters.size == 0 { return at }
  edge = states[at].edges.get(edge_index(states[at].edges, letters[0])) else return -1
  reached(states, edge.target, letters[1..])
}

// How many names are skipped on the way.
spec fn passed(states: [State], at: Int, letters: [Letter]) -> Int {
  if not 0 <= at < states.size or letters.size == 0 { return 0 }
  edge = states[at].edges.get(edge_index(states[at].edges, letters[0])) else return 0
  edge.skipped + passed(states, edge.target, letters[1..])
}

spec fn accepts(states: [State], at: Int, name: [Letter]) -> Bool {
  end = reached(states, at, name)
  0 <= end < states.size and states[end].is_final
}

pub spec fn Dfa.has(self, name: [Letter]) -> Bool { accepts(@states, @states.size - 1, name) }
pub spec fn Dfa.rank(self, name: [Letter]) -> Int { passed(@states, @states.size - 1, name) }
pub spec fn Dfa.has_from(self, at: Int, name: [Letter]) -> Bool { accepts(@states, at, name) }

pub spec fn Dfa.after(self, at: Int, letters: [Letter]) -> Int { reached(@states, at, letters) }

// The name at this index, of those that lie beyond a state.
pub spec fn Dfa.entry_from(self, at: Int, index: Int) -> [Letter] {
  decreases at + 1

  if not 0 <= at < @states.size { return [] }
  edge = @states[at].edges.first_where(each => {
    each.skipped <= index < each.skipped + @states[each.target].count
  }) else return []

  [edge.letter] + @entry_from(edge.target, index - edge.skipped)
}

pub spec fn Dfa.entry(self, index: Int) -> [Letter] { @entry_from(@states.size - 1, index) }

pub proof fn entries_go_along_edges(shelf: Dfa, at: Int, i: Int, index: Int) {
  require 0 <= at < shelf.states.size, 0 <= i < shelf.states[at].edges.size

  spec edge = shelf.states[at].edges[i]

  require 0 <= index < shelf.states[edge.target].count

  claim shelf.entry_from(at, edge.skipped + index)
    == [edge.letter] + shelf.entry_from(edge.target, index)
  claim edge.skipped + index < shelf.states[at].count

  edges_are_apart(shelf.states, at, i, shelf.states[at].edges.size)
}

pub proof fn an_ending_comes_first(shelf: Dfa, at: Int) {
  require 0 <= at < shelf.states.size, shelf.states[at].is_final
  claim shelf.entry_from(at, 0) == []
}

// Returns the edge that a state's name at this index goes along, or -1 if the name ends there.
pub spec fn Dfa.edge_at(self, at: Int, index: Int) -> Int {
  require 0 <= at < @states.size, 0 <= index < @states[at].count
  claim if result < 0 {
    index == 0 and @states[at].is_final
  } else {
    result < @states[at].edges.size
      and 0
        <= index - @states[at].edges[result].skipped
        < @states[@states[at].edges[result].target].count
  }

  @states[at].edges.partition_point(edge => edge.skipped <= index) - 1
}

pub proof fn entries_have_their_rank(shelf: Dfa, at: Int, index: Int) {
  require 0 <= at < shelf.states.size, 0 <= index < shelf.states[at].count

  spec name = shelf.entry_from(at, index)
  claim shelf.has_from(at, name) and passed(shelf.states, at, name) == index and name.size <= at

  decreases at

  i = shelf.edge_at(at, index)
  if i >= 0 {
    edge = shelf.states[at].edges[i]
    entries_have_their_rank(shelf, edge.target, index - edge.skipped)
  }
}

pub proof fn a_name_is_the_entry_at_its_rank(shelf: Dfa, name: [Letter]) {
  require shelf.has(name)
  claim 0 <= shelf.rank(name) < shelf.count() and shelf.entry(shelf.rank(name)) == name

  start = shelf.states.size - 1
  within_count(shelf.states, start, name)
  entries_have_their_rank(shelf, start, shelf.rank(name))
  ranks_follow_names(shelf.states, start, name, shelf.entry(shelf.rank(name)))
}

pub proof fn ranks_are_in_dictionary_order(shelf: Dfa, a: [Letter], b: [Letter]) {
  require shelf.has(a), shelf.has(b)
  claim (shelf.rank(a) < shelf.rank(b)) == precedes(a, b)

  ranks_follow_names(shelf.states, shelf.states.size - 1, a, b)
}

pub proof fn names_are_short(shelf: Dfa, at: Int, name: [Letter]) {
  claim if shelf.has_from(at, name) { name.size <= at < shelf.states.size }
}

pub spec fn State.is_made_of(self, is_final: Bool, moves: [Move]) -> Bool {
  @is_final == is_final and @edges.size == moves.size and every i in 0..moves.size {
    @edges[i].letter == moves[i].letter and @edges[i].target == moves[i].target
  }
}

pub proof fn names_go_through(shelf: Dfa, at: Int, first: [Letter], rest: [Letter]) {
  claim shelf.has_from(at, first + rest) == shelf.has_from(shelf.after(at, first), rest)
  claim shelf.after(at, first + rest) == shelf.after(shelf.after(at, first), rest)

  joined(shelf.states, at, first, rest)
}

proof fn joined(states: [State], at: Int, first: [Letter], second: [Letter]) {
  spec middle = reached(states, at, first)
  claim reached(states, at, first + second) == reached(states, middle, second)
  claim passed(states, at, first + second)
    == passed(states, at, first) + passed(states, middle, second)

  if 0 <= at < states.size and first.size > 0 {
    if states[at].edges.get(edge_index(states[at].edges, first[0])) is some(edge) {
      joined(states, edge.target, first[1..], second)
    }
  }
}

// An edge's names all come before those of any later edge, and before the end.
proof fn edges_are_apart(states: [State], at: Int, i: Int, j: Int) {
  require is_counted(states), 0 <= at < states.size, 0 <= i < j <= states[at].edges.size

  spec edges = states[at].edges
  claim Int(states[at].is_final) <= edges[i].skipped
  claim edges[i].skipped + states[edges[i].target].count <= start_of(edges, states[at].count, j)

  decreases j

  if j > i + 1 {
    edges_are_apart(states, at, i, j - 1)
  } else if i > 0 {
    edges_are_apart(states, at, i - 1, i)
  }
}

proof fn within_count(states: [State], at: Int, name: [Letter]) {
  require is_counted(states), accepts(states, at, name)
  claim 0 <= passed(states, at, name) < states[at].count
  claim if name.size > 0 and states[at].is_final { passed(states, at, name) > 0 }

  if name.size > 0 {
    edges = states[at].edges
    i = edge_index(edges, name[0])
    edges_are_apart(states, at, i, edges.size)
    within_count(states, edges[i].target, name[1..])
  }
}

proof fn ranks_follow_names(states: [State], at: Int, a: [Letter], b: [Letter]) {
  require is_counted(states), accepts(states, at, a), accepts(states, at, b)
  claim (passed(states, at, a) < passed(states, at, b)) == precedes(a, b)
  claim if passed(states, at, a) == passed(states, at, b) { a == b }

  within_count(states, at, a)
  within_count(states, at, b)
  if a.size > 0 and b.size > 0 {
    edges = states[at].edges
    (i, j) = (edge_index(edges, a[0]), edge_index(edges, b[0]))
    if i == j {
      ranks_follow_names(states, edges[i].target, a[1..], b[1..])
    } else {
      edges_are_apart(states, at, min(i, j), max(i, j))
      within_count(states, edges[i].target, a[1..])
      within_count(states, edges[j].target, b[1..])
    }
  }
}
