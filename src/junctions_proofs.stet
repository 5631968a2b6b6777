// What makes a graph true to its library.

part of junctions

pub spec fn Graph.is_true_to(self, shelved: Library) -> Bool {
  @places.size == @junctions.size and @is_true_so_far(shelved)
}

spec fn Graph.is_true_so_far(self, shelved: Library) -> Bool {
  @junctions.size <= @places.size
    and @places.size > 0
    and @places[0] == places.entrance(shelved)
    and every id in 0..@junctions.size { @is_true_at(shelved, id) }
}

pub spec fn Graph.is_true_at(self, shelved: Library, id: Int) -> Bool {
  opaque

  junction = @junctions.get(id) else return false
  here = @places.get(id) else return false
  state = shelved.shelf.states.get(here.state) else return false
  junction.count == state.count
    and junction.members == here.members.size
    and junction.road_count == state.edges.size
    and (junction.ending is not none) == state.is_final
    and (if junction.ending is some(hop) {
      here.skips(shelved, [], 0, places.exit())
        and here.is_joined(shelved, [], [hop], places.exit())
    })
    and @follows_edges(shelved, id, junction.first_road, junction.road_count)
}

pub spec fn Graph.follows_edges(
  self,
  shelved: Library,
  id: Int,
  first_road: Int,
  count: Int,
) -> Bool {
  0 <= first_road
    and first_road + count <= @roads.size
    and every i in 0..count { @follows_edge(shelved, id, @roads[first_road + i], i) }
}

pub spec fn Graph.follows_edge(self, shelved: Library, id: Int, road: Road, i: Int) -> Bool {
  opaque

  from = @places.get(id) else return false
  to = @places.get(road.target) else return false
  state = shelved.shelf.states.get(from.state) else return false
  edge = state.edges.get(i) else return false
  text = shelved.grammar.alphabet.written([road.letter])
  road.skipped == edge.skipped
    and to.state == edge.target
    and from.skips(shelved, text, road.skipped, to)
    and match road.first_hop {
      none => from.is_level(shelved, text, to)
      some(first) => first + to.members.size <= @hops.size
        and from.is_joined(shelved, text, @hops[first..first + to.members.size], to)
    }
}

spec fn are_places(all: [Place], found: Found, shelved: Library, traced: Tracer) -> Bool {
  all.size == found.size and every id in 0..all.size {
    found.key_at(id).0 < shelved.shelf.states.size
      and found.key_at(id).1 < traced.members.size
      and all[id] == place(found.key_at(id).0, traced.members[found.key_at(id).1])
  }
}

spec fn lead_back(
  hops: [PackedHop],
  shelved: Library,
  from: [StateId],
  characters: [Letter],
  to: [StateId],
) -> Bool {
  hops.size == to.size and every i, hop in hops {
    hop.unpacked() is some(whole) and whole.is_true(shelved.shared, from, characters, to[i])
  }
}

spec fn Graph.extends(self, earlier: Graph) -> Bool {
  earlier.junctions.is_prefix_of(@junctions)
    and earlier.roads.is_prefix_of(@roads)
    and earlier.hops.is_prefix_of(@hops)
    and earlier.places.is_prefix_of(@places)
}

proof fn letters_join(
  shelved: Library,
  state: Int,
  from: [StateId],
  letter: Letter,
  hops: [PackedHop],
  target: Int,
  to: [StateId],
) {
  spec letters = shelved.grammar.alphabet

  require letter < letters.spellings.size
  require lead_back(hops, shelved, from, letters.spellings[letter], to)

  claim place(state, from).is_joined(shelved, letters.written([letter]), hops, place(target, to))

  prove every i, hop in hops {
    place(state, from).hops_back(shelved, letters.written([letter]), hop, to[i])
  } by {
    places.paths_carry(shelved, from[hop.member()], letters.spellings[letter], hop.weight(), to[i])
  }
}

proof fn junctions_stay_true(shelved: Library, before: Graph, after: Graph) {
  require after.extends(before), before.is_true_so_far(shelved)
  claim every id in 0..before.junctions.size { after.is_true_at(shelved, id) }
}

proof fn adding_a_road_keeps_the_rest(
  shelved: Library,
  before: Graph,
  after: Graph,
  first_road: Int,
  count: Int,
) {
  spec id = before.junctions.size

  require after.extends(before), after.junctions == before.junctions
  require before.is_true_so_far(shelved), before.follows_edges(shelved, id, first_road, count)

  claim after.is_true_so_far(shelved) and after.follows_edges(shelved, id, first_road, count)
}

// How many of a junction's names come before any that take this road or a later one.
pub spec fn Graph.skipped_before(self, id: Int, i: Int) -> Int {
  junction = @junctions.get(id) else return 0
  if i < junction.road_count {
    @roads.get(junction.first_road + i)?.skipped else 0
  } else {
    junction.count
  }
}

// The name that ends at a junction, and then each road's names, are all of its names.
pub proof fn roads_add_up(graph: Graph, shelved: Library, id: Int) {
  require graph.is_true_to(shelved), 0 <= id < graph.junctions.size

  spec junction = graph.junctions[id]
  claim junction.count == graph.places[id].count(shelved)
    and junction.members == graph.places[id].members.size
  claim graph.places[id].state >= 0
  claim graph.skipped_before(id, 0) == Int(junction.ending is not none)
}

pub proof fn a_road_leads_on(graph: Graph, shelved: Library, id: Int, i: Int) {
  require graph.is_true_to(shelved), 0 <= id < graph.junctions.size
  require 0 <= i < graph.junctions[id].road_count

  spec at = graph.junctions[id].first_road + i
  claim at < graph.roads.size and graph.follows_edge(shelved, id, graph.roads[at], i)

  spec road = graph.roads[at]
  claim road.target < graph.places.size and graph.places[road.target].state < graph.places[id].state
  claim graph.skipped_before(id, i) == road.skipped
  claim graph.skipped_before(id, i + 1) == road.skipped + graph.places[road.target].count(shelved)

  prove graph.is_true_at(shelved, id)
}
