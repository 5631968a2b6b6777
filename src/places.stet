// What the tables of the fast searches stand for. This is only for proofs.
//
// A place is partway through some names. It's a state of the shelf, which says how they go on, and
// some states of the shared automaton, which say what they mean.

import ./alphabet { Letter }
import ./dfa
import ./library { Library }
import ./nfa { Route, StateId, finish }
import ./numbers
import ./packed_hop { PackedHop }

pub spec data Place { state: Int, members: List<Int> }

pub spec fn place(state: Int, members: [StateId]) -> Place {
  Place { state, members: members.map(member => Int(member)) }
}

// Where every name starts, and where it has ended.
pub spec fn entrance(shelved: Library) -> Place {
  place(shelved.shelf.states.size - 1, [shelved.shared.start])
}

pub spec fn exit() -> Place { Place { state: -1, members: [finish] } }

// How many names pass.
pub spec fn Place.count(self, shelved: Library) -> Int {
  claim 1 <= result <= numbers.quadrillion

  shelved.shelf.states.get(@state)?.count else 1
}

// What's left of the name at this index, of those that pass.
pub spec fn Place.rest(self, shelved: Library, index: Int) -> [u8] {
  opaque

  shelved.grammar.alphabet.written(shelved.shelf.entry_from(@state, index))
}

// Some path between two of the shared states reads this text, and has this weight.
pub spec fn carries(shelved: Library, from: Int, text: [u8], weight: Int, to: Int) -> Bool {
  opaque

  any route: Route {
    shelved.grammar.alphabet.written(route.name) == text
      and shelved.shared.leads(from, route.name, weight, to)
  }
}

// The hop leads back across the text, from one of the shared states to one of these members.
pub spec fn Place.hops_back(self, shelved: Library, text: [u8], hop: PackedHop, to: Int) -> Bool {
  hop.member() < @members.size and carries(shelved, @members[hop.member()], text, hop.weight(), to)
}

// After `skipped` of this place's names come all those that say the text and then pass `to`.
pub spec fn Place.skips(self, shelved: Library, text: [u8], skipped: Int, to: Place) -> Bool {
  0 <= skipped <= @count(shelved) - to.count(shelved) and every index in 0..to.count(shelved) {
    @rest(shelved, skipped + index) == text + to.rest(shelved, index)
  }
}

// There's a hop for each member of `to`.
pub spec fn Place.is_joined(
  self,
  shelved: Library,
  text: [u8],
  hops: [PackedHop],
  to: Place,
) -> Bool {
  hops.size == to.members.size
    and every i, hop in hops { @hops_back(shelved, text, hop, to.members[i]) }
}

// The text leaves each member in its place and adds no weight, so it needs no hops.
pub spec fn Place.is_level(self, shelved: Library, text: [u8], to: Place) -> Bool {
  to.members.size <= @members.size
    and every i, member in to.members { carries(shelved, @members[i], text, 0, member) }
}

pub proof fn paths_carry(shelved: Library, from: Int, name: [Letter], weight: Int, to: Int) {
  claim if shelved.shared.leads(from, name, weight, to) {
    carries(shelved, from, shelved.grammar.alphabet.written(name), weight, to)
  }

  route = Route { name, number: weight }
  prove route.name == name
}

pub proof fn carrying_joins(
  shelved: Library,
  from: Int,
  first: [u8],
  weight: Int,
  middle: Int,
  second: [u8],
  more: Int,
  to: Int,
) {
  require carries(shelved, from, first, weight, middle), carries(shelved, middle, second, more, to)
  claim carries(shelved, from, first + second, weight + more, to)

  letters = shelved.grammar.alphabet
  prove every a: Route {
    every b: Route {
      if letters.written(a.name) == first
          and shelved.shared.leads(from, a.name, weight, middle)
          and letters.written(b.name) == second
          and shelved.shared.leads(middle, b.name, more, to) {
        carries(shelved, from, first + second, weight + more, to)
      }
    }
  } by {
    nfa.paths_join(shelved.shared, from, a.name, weight, middle, b.name, more, to)
    paths_carry(shelved, from, a.name + b.name, weight + more, to)
  }
}

pub proof fn edges_skip(shelved: Library, from: Place, i: Int, to: Place) {
  require 0 <= from.state < shelved.shelf.states.size
  require 0 <= i < shelved.shelf.states[from.state].edges.size

  spec edge = shelved.shelf.states[from.state].edges[i]
  spec text = shelved.grammar.alphabet.written([edge.letter])

  require to.state == edge.target

  claim from.skips(shelved, text, edge.skipped, to)

  dfa.entries_go_along_edges(shelved.shelf, from.state, i, to.count(shelved) - 1)
  prove every index in 0..to.count(shelved) {
    from.rest(shelved, edge.skipped + index) == text + to.rest(shelved, index)
  } by {
    dfa.entries_go_along_edges(shelved.shelf, from.state, i, index)
  }
}

pub proof fn endings_skip_nothing(shelved: Library, from: Place) {
  require 0 <= from.state < shelved.shelf.states.size, shelved.shelf.states[from.state].is_final
  claim from.skips(shelved, [], 0, exit())

  dfa.an_ending_comes_first(shelved.shelf, from.state)
}

pub proof fn the_empty_text_is_level(shelved: Library, here: Place) {
  claim here.is_level(shelved, [], here)
}

// No path from this state of the shared automaton ends with a weight that's off the shelf.
pub spec fn is_light(shelved: Library, state: Int) -> Bool {
  opaque

  every route: Route {
    if carries_route(shelved, state, route) { route.number < shelved.size }
  }
}

spec fn carries_route(shelved: Library, from: Int, route: Route) -> Bool {
  shelved.shared.leads(from, route.name, route.number, finish)
}

pub proof fn the_entrance_has_every_name(shelved: Library, index: Int) {
  claim entrance(shelved).count(shelved) == shelved.size and is_light(shelved, shelved.shared.start)
  claim entrance(shelved).rest(shelved, index) == shelved.text_at(index)
}

pub proof fn nothing_is_left_at_the_exit(shelved: Library) {
  claim exit().rest(shelved, 0) == [] and carries(shelved, finish, [], 0, finish)
}

pub proof fn paths_stay_light(shelved: Library, from: Int, text: [u8], weight: Int, to: Int) {
  require is_light(shelved, from), carries(shelved, from, text, weight, to), weight >= 0
  claim is_light(shelved, to)

  prove every route: Route {
    if carries_route(shelved, to, route) { route.number < shelved.size }
  } by {
    rest = shelved.grammar.alphabet.written(route.name)
    carrying_joins(shelved, from, text, weight, to, rest, route.number, finish)
  }
}
