// The shelf's automaton with a state only for each hub, and an edge for each path between two.
//
// A search still skips whole branches by subtracting their counts, but each step takes it several
// words on. The edges carry hops too, packed from the tracer's, so the same path gives the number.

part express_proofs, express_steps_proofs

import ./alphabet { Alphabet }
import ./junctions { Graph, Road }
import ./library { Library }
import ./nfa
import ./numbers { Amount }
import ./packed_hop { PackedHop }
import ./places { Place }
import ./sheet { Phrase }

// The hops from `first_hop` on lead back across the leap, from each member of its target.
pub data Leap { phrase: Phrase, target: u32, first_hop: u32 }

pub type Shift = u8 where it < 64

// A hub's names are cut into runs of 2^shift, and from `first_guide` on, the guide has the leap
// that each run starts in. After the hub's leaps is a marker, which skips all of its names.
pub data Hub { first_leap: u32, first_guide: u32, leap_count: u16, members: u16, shift: Shift }

// Every name ends with a leap to this hub, which has one member and no leaps.
pub const terminus = 0
pub const start = 1

pub data Express {
  hubs: List<Hub>,
  leaps: List<Leap> = [],

  // For each leap, how many of its hub's names come before any that take it.
  skipped: List<Amount> = [],
  guide: List<u16> = [],
  hops: List<PackedHop> = [],
  text: List<u8> = [],

  // What the automaton stands for, and what each hub does.
  source: ProofOnly<Library>,
  places: ProofOnly<List<Place>>,
}

// Returns the leap that's taken by the hub's name at this index.
pub inline fn Express.leap_at(self, hub: Hub, index: Size) -> Size {
  proved require @guides(hub, index)
  claim hub.first_leap <= result < hub.first_leap + hub.leap_count
  claim @skipped[result] <= index < @skipped[result + 1]
  claim never panics

  run = Int(hub.first_guide) + (index >> hub.shift)
  var leap: Size = Int(hub.first_leap) + @guide[run]
  leap += Int(@skipped[leap + 1] <= index)
  if @skipped[leap + 1] > index { return leap }

  last = Int(hub.first_leap) + @guide[run + 1]
  leap + @skipped[leap + 1..last + 1].partition_point(each => each <= index)
}

// Takes a hop that has got back to the leap's target on back to its hub.
pub inline fn Express.back_across(self, leap: Leap, hop: PackedHop) -> PackedHop {
  hop.then(@hops[Int(leap.first_hop) + hop.member()])
}

pub const max_graph_size = 1 << 20
const runs_per_leap = 4

// A search keeps a leap's id in 32 bits.
const max_leaps = 1 << 32

// `worth` is what a step is worth, as `choose_hubs` takes it. Returns none for a language whose
// tables would be too large to help, and for a selection.
pub fn Express.of(shelved: Library, worth: Int) -> Express? {
  claim if result is some(automaton) {
    automaton.is_sound() and identical(automaton.source, shelved)
  }

  if shelved.selection is not none { return none }
  graph = try Graph.of(shelved, max_graph_size)
  is_hub = graph.choose_hubs(worth)
  var hub_ids = List<u32?>(), hub_count: u32 = start
  spec var hub_places: [Place] = [places.exit()]
  for junction, is_one in is_hub {
    invariant hub_count == hub_places.size == hubs_before(is_hub, junction)
      and hub_ids.size == junction
    invariant hub_places[terminus] == places.exit() and are_hub_ids(hub_ids, hub_places, graph)
    invariant every id in 0..junction {
      if is_hub[id] { hub_ids[id] == hubs_before(is_hub, id) } else { hub_ids[id] is none }
    }

    hub_ids.push(if is_one { hub_count } else { none })
    hub_count += u32(is_one)
    spec here = graph.places.get(junction) else places.exit()
    spec hub_places = if is_one { hub_places + [here] } else { hub_places }
  }

  end = Hub { first_leap: 0, first_guide: 0, leap_count: 0, members: 1, shift: 0 }
  var builder = Builder {
    graph,
    letters: shelved.grammar.alphabet,
    hub_ids,
    built: Express { hubs: [end], source: proof_only(shelved), places: proof_only(hub_places) },
  }

  for junction, id in hub_ids {
    invariant builder.built.hubs.size == hubs_before(is_hub, junction)

    if id is not none and not builder.add_hub(junction) { return none }
  }

  spec before = builder.built
  builder.built.text.grow_by(sheet.slack, 0)
  proof hubs_stay_true(before, builder.built)
  take builder.built
}

type Builder {
  graph: read Graph,
  letters: read Alphabet,
  hub_ids: [u32?],
  built: Express,

  // The text of the path so far, and where its roads' hops are in the graph.
  said: List<u8> = [],
  crossed: List<u32> = [],
}

// Returns false if there are more leaps than the guide or a search can number.
fn Builder.add_hub(edit self, id: Size) -> Bool {
  proved require @is_ready() and @built.is_true_so_far() and @said.size == 0 and @crossed.size == 0
  proved require id < @hub_ids.size and @hub_ids[id] == @built.hubs.size
  claim if result {
    @goes_on_from(old self)
      and @built.is_true_so_far()
      and @built.hubs.size == old @built.hubs.size + 1
  }

  (first_leap, first_guide) = (@built.leaps.size, @built.guide.size)
  (count, members) = (@graph.junctions[id].count, @graph.junctions[id].members)
  proof junctions.roads_add_up(@graph, @built.source, id)
  proof places.the_empty_text_is_level(@built.source, @graph.places[id])
  @add_paths(id, 0, proof_only(first_leap))
  spec tiled = @built
  leap_count = u16.of(@built.leaps.size - first_leap) else return false
  if @built.leaps.size >= max_leaps { return false }
  @built.skipped.push(count)
  @built.leaps.push(Leap { phrase: Phrase {}, target: terminus, first_hop: 0 })

  hub = Hub {
    first_leap: u32(first_leap),
    first_guide: u32(first_guide),
    leap_count,
    members: u16(members),
    shift: u8(max((count / (runs_per_leap * Int(leap_count))).bit_width() - 1, 0)),
  }

  add_guide(edit @built.guide, @built.skipped[first_leap..], hub.shift)
  @built.hubs.push(hub)
  proof leaps_stay_true(tiled, @built, old @built.hubs.size, first_leap, tiled.leaps.size, count)
  proof hubs_stay_true(old @built, @built)

  true
}

// `skipped` is for one hub's leaps, and then for its marker.
fn add_guide(edit guide: List<u16>, skipped: [Amount], shift: Shift) {
  proved require skipped.size >= 2 and skipped[0] == 0 and skipped[skipped.size - 1] > 0
  claim (old guide).is_prefix_of(guide)
  claim every index in 0..skipped[skipped.size - 1] {
    is_guide(guide[old guide.size..], skipped, shift, index)
  }

  spec first = guide.size
  runs = ((skipped[skipped.size - 1] - 1) >> shift) + 1
  var leap: u16 = 0
  for run in 0..runs {
    invariant (old guide).is_prefix_of(guide) and guide.size == first + run
    invariant every i in 0..run {
      guide[first + i] <= leap
        and skipped[guide[first + i]] <= i << shift < skipped[guide[first + i] + 1]
    }

    invariant every i in 1..run { guide[first + i - 1] <= guide[first + i] }

    spec before = leap
    while skipped[leap + 1] <= run << shift {
      invariant before <= leap and leap + 1 < skipped.size and skipped[leap] <= run << shift

      leap += 1
    }

    guide.push(leap)
  }

  guide.push(u16(skipped.size - 2))
}

// Adds a leap for each way of going on from this junction to a hub, in alphabetical order.
fn Builder.add_paths(edit self, id: Size, skipped: Amount, first_leap: ProofOnly<Int>) {
  proved require @is_ready() and id < @graph.junctions.size
  proved require @has_come_to(@graph.places[id], skipped) and @has_covered(first_leap, skipped)
  claim @goes_on_from(old self)
    and @built.hubs == old @built.hubs
    and @built.guide == old @built.guide
  claim @has_covered(first_leap, skipped + @graph.junctions[id].count)

  graph = @graph
  spec here = graph.places[id]
  proof junctions.roads_add_up(graph, @built.source, id)
  if graph.junctions[id].ending is some(ending) {
    @add_leap(skipped, terminus, 1, ending, proof_only(here), first_leap)
  }

  for i, road in graph.roads_from(id) {
    invariant @goes_on_from(old self)
      and @built.hubs == old @built.hubs
      and @built.guide == old @built.guide
    invariant @has_covered(first_leap, skipped + graph.skipped_before(id, i))

    proof junctions.a_road_leads_on(graph, @built.source, id, i)
    spec before = self
    (said, crossed) = (@said.size, @crossed.size)
    @said.extend(@letters.text_of(road.letter))
    if road.first_hop is some(first) { @crossed.push(first) }
    proof a_path_goes_on(before, self, id, skipped, road, i)
    proof junctions.roads_add_up(graph, @built.source, road.target)
    spec there = graph.places[road.target]
    if @hub_ids[road.target] is some(hub) {
      members = graph.junctions[road.target].members
      proof places.the_empty_text_is_level(@built.source, there)
      @add_leap(skipped + road.skipped, hub, members, none, proof_only(there), first_leap)
    } else {
      @add_paths(road.target, skipped + road.skipped, first_leap)
    }

    @said.truncate(said)
    @crossed.truncate(crossed)
  }
}

// The path has come either to the target, or to where a name ends by that hop.
fn Builder.add_leap(
  edit self,
  skipped: Amount,
  target: u32,
  members: Size,
  ending: PackedHop?,
  here: ProofOnly<Place>,
  first_leap: ProofOnly<Int>,
) {
  proved require @is_ready() and @has_covered(first_leap, skipped) and target < @built.places.size
  spec to = old @built.places[target]
  proved require members == to.members.size and to.state < @hub_place().state
  proved require @hub_place().skips(@built.source, @said, skipped, to) and @traces(here)
  proved require every i in 0..members {
    match ending {
      some(hop) => here.hops_back(@built.source, [], hop, to.members[i])
      none => here.is_level(@built.source, [], to)
    }
  }

  claim @goes_on_from(old self)
    and @built.hubs == old @built.hubs
    and @built.guide == old @built.guide
  claim @has_covered(first_leap, skipped + to.count(@built.source))

  first_hop = @built.hops.size
  for member in 0..members {
    invariant (old @built.hops).is_prefix_of(@built.hops) and @built.hops.size == first_hop + member

    @built.hops.push(ending else PackedHop(member, 0))
  }

  spec last = @built.hops[first_hop..]
  take_back(edit @built.hops[first_hop..], @graph.hops, @crossed)
  prove every i in 0..members {
    (old self).hub_place()
      .hops_back(@built.source, @said, @built.hops[first_hop + i], to.members[i])
  } by {
    origin = traced(@graph.hops, @crossed, last[i].member())
    places.carrying_joins(
      @built.source,
      (old self).hub_place().members[origin.member],
      @said,
      origin.weight,
      here.members[last[i].member()],
      [],
      last[i].weight(),
      to.members[i],
    )
  }

  phrase = Phrase { start: u32(@built.text.size), size: u32(@said.size) }
  @built.text.extend(@said)
  @built.skipped.push(skipped)
  @built.leaps.push(Leap { phrase, target, first_hop: u32(first_hop) })
  proof leaps_stay_true(
    old @built,
    @built,
    @built.hubs.size,
    first_leap,
    old @built.leaps.size,
    skipped,
  )
  prove @built.text_of(phrase) == @said
}

// Takes each hop on back across the roads whose hops start at these points, from the last.
fn take_back(edit hops: [PackedHop], all: [PackedHop], crossed: [u32]) {
  claim hops.size == old hops.size
    and every i in 0..hops.size { is_taken_back(old hops[i], hops[i], all, crossed, 0) }

  for at, first in reverse crossed {
    invariant hops.size == old hops.size
      and every i in 0..hops.size { is_taken_back(old hops[i], hops[i], all, crossed, at) }

    earlier = all[first..]
    for i, edit hop in hops {
      invariant every k in 0..i { is_taken_back(old hops[k], hops[k], all, crossed, at) }

      hop = hop.then(earlier[hop.member()])
    }
  }
}
