// The shelf's automaton and its tracer as one graph, and the choice of hubs in it.
//
// A search that stops only at hubs takes fewer steps, but needs a record of every path from one hub
// to the next. So the hubs are far apart where many names pass, and close together where few do.

part junctions_proofs

import ./alphabet { Letter }
import ./library { Library }
import ./nfa { StateId }
import ./numbers { Amount }
import ./packed_hop { PackedHop, max_members }
import ./places { Place, place }
import ./tracer { Tracer }

// A state of the shelf, and the tracer's set, that some prefix leads to.
pub data Junction {
  count: Amount,
  members: u32,
  first_road: u32,
  road_count: u32,
  ending: PackedHop?,
}

// Most letters leave every member in its place and add no weight, and those have no hops.
pub data Road { letter: Letter, bytes: u32, target: u32, skipped: Amount, first_hop: u32? }

// The first junction is the start. In `order`, each comes before all that it leads to.
pub data Graph {
  junctions: List<Junction>,
  roads: List<Road>,
  hops: List<PackedHop>,
  order: List<u32>,
  places: ProofOnly<List<Place>>,
}

pub fn Graph.roads_from(self, id: Size) -> [Road] {
  @roads[@junctions[id].first_road..][..@junctions[id].road_count]
}

// Returns none if the graph would have more roads and hops than `max_size`.
pub fn Graph.of(shelved: Library, max_size: Int) -> Graph? {
  claim if result is some(graph) { graph.is_true_to(shelved) }

  traced = try shelved.tracer
  if traced.sets.any(set => set.members > max_members) { return none }
  states = shelved.shelf.states[..]
  var graph = Graph { junctions: [], roads: [], hops: [], order: [], places: proof_only([]) }
  var found = Found()
  found.put((states.size - 1, 0), ())
  graph.places = proof_only([places.entrance(shelved)])
  while graph.junctions.size < found.size {
    invariant graph.is_true_so_far(shelved)

    (state, set) = found.key_at(graph.junctions.size)
    first_road = graph.roads.size
    for i in 0..states[state].edges.size {
      invariant graph.roads.size == first_road + i

      spec before = graph
      graph.add_road(shelved, traced, edit found, i)
      proof adding_a_road_keeps_the_rest(shelved, before, graph, first_road, i)
      if graph.roads.size + graph.hops.size > max_size { return none }
    }

    graph.add_junction(shelved, traced, state, set, first_road)
  }

  graph.order = List.filled_by(graph.junctions.size, id => u32(id))
  graph.order.sort_by_int(id => -found.key_at(id).0)
  graph
}

// The state and the set of each junction, including those that are still to be added.
type Found = Map<(Size, Size), ()>

// Adds the next junction's road along one of its state's edges.
fn Graph.add_road(edit self, shelved: Library, traced: Tracer, edit found: Found, i: Size) {
  spec id = old @junctions.size
  proved require traced.is_true_to(shelved.shared)
  proved require are_places(@places, found, shelved, traced) and @junctions.size < found.size
  claim are_places(@places, found, shelved, traced)
  claim @extends(old self) and @junctions == old @junctions and @roads.size == old @roads.size + 1
  claim found.key_at(id) == (old found).key_at(id)
  claim @follows_edge(shelved, id, @roads[old @roads.size], i)

  (state, set) = found.key_at(@junctions.size)
  (edge, letters) = (shelved.shelf.states[state].edges[i], shelved.grammar.alphabet)
  first_hop = @hops.size
  next_set = add_hops(edit @hops, proof_only(shelved), traced, set, letters.spellings[edge.letter])
  spec (from, to) = (@places[id], place(edge.target, traced.members[next_set]))
  spec hops = @hops[first_hop..]
  proof letters_join(
    shelved,
    state,
    traced.members[set],
    edge.letter,
    hops,
    edge.target,
    traced.members[next_set],
  )
  proof places.edges_skip(shelved, from, i, to)
  if changes_nothing(@hops[first_hop..]) { @hops.truncate(first_hop) }
  target = found.position_or_insert((edge.target, next_set), ())
  @places = proof_only(if target < @places.size { @places } else { @places + [to] })
  @roads.push(Road {
    letter: edge.letter,
    bytes: u32(letters.text_of(edge.letter).size),
    target: u32(target),
    skipped: edge.skipped,
    first_hop: if @hops.size > first_hop { u32(first_hop) } else { none },
  })

  prove if @hops.size > first_hop { @hops[first_hop..first_hop + to.members.size] == hops }
}

// Its roads are the last that were added.
fn Graph.add_junction(
  edit self,
  shelved: Library,
  traced: Tracer,
  state: Size,
  set: Size,
  first_road: Size,
) {
  proved require traced.is_true_to(shelved.shared) and @is_true_so_far(shelved)
  proved require state < shelved.shelf.states.size and set < traced.sets.size
  proved require @junctions.size < @places.size
    and @places[@junctions.size] == place(state, traced.members[set])
  proved require @follows_edges(
    shelved,
    @junctions.size,
    first_road,
    shelved.shelf.states[state].edges.size,
  )
  claim @is_true_so_far(shelved)
    and @places == old @places
    and @junctions.size == old @junctions.size + 1

  here = shelved.shelf.states[state]
  ending: PackedHop? = if here.is_final {
    last = traced.sets[set].ending else panic("every name on the shelf can be traced")
    PackedHop(last.member, last.weight)
  } else {
    none
  }

  proof if ending is some(hop) {
    places.endings_skip_nothing(shelved, @places[@junctions.size])
    places.paths_carry(shelved, traced.members[set][hop.member()], [], hop.weight(), nfa.finish)
  }

  @junctions.push(Junction {
    count: here.count,
    members: traced.sets[set].members,
    first_road: u32(first_road),
    road_count: u32(here.edges.size),
    ending,
  })

  proof junctions_stay_true(shelved, old self, self)
  prove @is_true_at(shelved, old @junctions.size)
}

// Returns the set that the characters lead to, and adds a hop back across them for each member.
fn add_hops(
  edit hops: List<PackedHop>,
  shelved: ProofOnly<Library>,
  traced: Tracer,
  from: Size,
  characters: [Letter],
) -> Size {
  proved require traced.is_true_to(shelved.shared) and from < traced.sets.size
  claim (old hops).is_prefix_of(hops) and result < traced.sets.size
  claim hops.size == old hops.size + traced.members[result].size
  claim lead_back(
    hops[old hops.size..],
    shelved,
    traced.members[from],
    characters,
    traced.members[result],
  )

  spec first = hops.size
  trail = traced.follow(from, characters, proof_only(shelved.shared))
    else panic("every name on the shelf can be traced")

  for member in 0..Int(traced.sets[trail.target].members) {
    // A member's hop is at its own index among the new ones.
    invariant (old hops).is_prefix_of(hops) and hops.size == first + member

    hop = traced.trace_back(
      trail,
      member,
      proof_only(from),
      proof_only(characters),
      proof_only(shelved.shared),
    )
    hops.push(PackedHop(hop.member, hop.weight))
  }

  trail.target
}

fn changes_nothing(hops: [PackedHop]) -> Bool {
  claim if result {
    every i, hop in hops { hop.member() == i and hop.weight() == 0 }
  }

  for member, hop in hops {
    if hop.member() != member or hop.weight() != 0 { return false }
  }

  true
}

// What it costs to record a path, apart from its hops, which cost 1 each.
const path_cost = 8

// Paths repeat each other's text, so without this, long names could take quadratic memory.
const max_path_bytes = 192

// No more than this many steps' worth is spent, however long the names are.
const max_steps_bought = 16

// The paths from a junction to the next hubs, or from the last hubs to it.
data Onward { cost: Int = 0, longest: Int = 0 }
data Inward { paths: Int = 0, longest: Int = 0 }

// Says which junctions are hubs. `worth` is the most to spend on saving the average name one step.
pub fn Graph.choose_hubs(self, worth: Int) -> List<Bool> {
  claim result.size == @junctions.size and if result.size > 0 { result[0] }

  traffic = @traffic()
  var is_hub = List.filled(@junctions.size, true), spent = 0

  // The price rises by stages, so that the best bargains are taken first.
  for halvings in reverse 0..=worth.bit_width() {
    price = F64(worth >> halvings)
    onward = @onward(is_hub)
    var inward = List.filled(@junctions.size, Inward {})
    for id in @order {
      (before, after) = (inward[id], onward[id])
      if id != 0 and is_hub[id] and before.longest + after.longest <= max_path_bytes {
        cost = (before.paths - 1) * after.cost - before.paths * @cost_of_path_to(id)
        if F64(cost) <= price * traffic[id] and spent + cost <= worth * max_steps_bought {
          is_hub[id] = false
          spent += max(cost, 0)
        }
      }

      through = if is_hub[id] { Inward { paths: 1 } } else { before }
      for road in @roads_from(id) {
        edit next = inward[road.target]
        next.paths += through.paths
        next.longest = max(next.longest, through.longest + road.bytes)
      }
    }
  }

  is_hub
}

fn Graph.cost_of_path_to(self, id: Size) -> Int { path_cost + Int(@junctions[id].members) }

// The share of all names that passes each junction.
fn Graph.traffic(self) -> List<F64> {
  var shares = List.filled(@junctions.size, 0.0)
  shares[0] = 1.0
  for id in @order {
    each_name = shares[id] / F64(@junctions[id].count)
    for road in @roads_from(id) {
      shares[road.target] += each_name * F64(@junctions[road.target].count)
    }
  }

  shares
}

fn Graph.onward(self, is_hub: [Bool]) -> List<Onward> {
  var all = List.filled(@junctions.size, Onward {})
  for id in reverse @order {
    var sum = Onward { cost: if @junctions[id].ending is none { 0 } else { path_cost + 1 } }
    for road in @roads_from(id) {
      next = road.target
      rest = if is_hub[next] { Onward { cost: @cost_of_path_to(next) } } else { all[next] }
      sum.cost += rest.cost
      sum.longest = max(sum.longest, rest.longest + road.bytes)
    }

    all[id] = sum
  }

  all
}
