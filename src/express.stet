// The shelf's automaton with a state only for each hub, and an edge for each path between two.
//
// A search still skips whole branches by subtracting their counts, but each step takes it several
// words on. The edges carry the tracer's links too, so the same path gives the name's number.

import ./alphabet { Alphabet }
import ./junctions { Graph }
import ./library { Library }
import ./numbers { Amount }
import ./sheet { Phrase }
import ./tracer { Link }

// The links from `first_link` on lead back across the leap, from each member of its target.
pub data Leap { phrase: Phrase, target: u32, first_link: u32 }

pub type Shift = u8 where it < 64

// A hub's names are cut into runs of 2^shift, and from `first_guide` on, the guide has the leap
// that each run starts in. After the hub's leaps is a marker, which skips all of its names.
pub data Hub { first_leap: u32, first_guide: u32, leap_count: u16, members: u16, shift: Shift }

// Every name ends with a leap to this hub, which has one member and no leaps.
pub const terminus = 0
pub const start = 1

pub data Express {
  hubs: List<Hub>,
  leaps: List<Leap> = [],

  // For each leap, how many of its hub's names come before any that take it.
  skipped: List<Amount> = [],
  guide: List<u16> = [],
  links: List<Link> = [],
  text: List<u8> = [],
}

// Returns the leap that's taken by the hub's name at this index.
pub inline fn Express.leap_at(self, hub: Hub, index: Size) -> Size {
  run = Int(hub.first_guide) + (index >> hub.shift)
  var leap: Size = Int(hub.first_leap) + @guide[run]
  leap += Int(@skipped[leap + 1] <= index)
  if @skipped[leap + 1] > index { return leap }

  last = Int(hub.first_leap) + @guide[run + 1]
  leap + @skipped[leap + 1..last + 1].partition_point(each => each <= index)
}

// Takes a link that has got back to the leap's target on back to its hub.
pub inline fn Express.back_across(self, leap: Leap, link: Link) -> Link {
  link.then(@links[Int(leap.first_link) + link.member()])
}

const max_graph_size = 1 << 20
const runs_per_leap = 4

// `worth` is what a step is worth, as `choose_hubs` takes it. Returns none for a language whose
// tables would be too large to help.
pub fn Express.of(shelved: Library, worth: Int) -> Express? {
  graph = try Graph.of(shelved, max_graph_size)
  var hub_ids = List<u32?>(), hub_count: u32 = start
  for is_hub in graph.choose_hubs(worth) {
    hub_ids.push(if is_hub { hub_count } else { none })
    hub_count += u32(is_hub)
  }

  end = Hub { first_leap: 0, first_guide: 0, leap_count: 0, members: 1, shift: 0 }
  var builder = Builder {
    graph,
    letters: shelved.grammar.alphabet,
    hub_ids,
    built: Express { hubs: [end] },
  }

  for junction, id in hub_ids {
    if id is not none and not builder.add_hub(junction) { return none }
  }

  builder.built.text.grow_by(sheet.slack, 0)
  take builder.built
}

type Builder {
  graph: read Graph,
  letters: read Alphabet,
  hub_ids: [u32?],
  built: Express,

  // The text of the path so far, and where its roads' links are in the graph.
  said: List<u8> = [],
  crossed: List<u32> = [],
}

// Returns false if it has more leaps than the guide can number.
fn Builder.add_hub(edit self, id: Size) -> Bool {
  (first_leap, first_guide) = (@built.leaps.size, @built.guide.size)
  (count, members) = (@graph.junctions[id].count, @graph.junctions[id].members)
  @add_paths(id, 0)
  leap_count = u16.of(@built.leaps.size - first_leap) else return false
  @built.skipped.push(count)
  @built.leaps.push(Leap { phrase: Phrase {}, target: terminus, first_link: 0 })

  shift = max((count / (runs_per_leap * Int(leap_count))).bit_width() - 1, 0)
  var leap: u16 = 0
  for run in 0..=((count - 1) >> shift) {
    while @built.skipped[first_leap + leap + 1] <= run << shift { leap += 1 }
    @built.guide.push(leap)
  }

  @built.guide.push(leap_count - 1)
  @built.hubs.push(Hub {
    first_leap: u32(first_leap),
    first_guide: u32(first_guide),
    leap_count,
    members: u16(members),
    shift: u8(shift),
  })

  true
}

// Adds a leap for each way of going on from this junction to a hub, in alphabetical order.
fn Builder.add_paths(edit self, id: Size, skipped: Amount) {
  graph = @graph
  if graph.junctions[id].ending is some(ending) {
    @built.links.push(ending)
    @add_leap(skipped, terminus, members: 1)
  }

  for road in graph.roads_from(id) {
    (said, crossed) = (@said.size, @crossed.size)
    @said.extend(@letters.text_of(road.letter))
    if road.first_link is some(first) { @crossed.push(first) }
    if @hub_ids[road.target] is some(hub) {
      members = graph.junctions[road.target].members
      for member in 0..members { @built.links.push(Link(member, 0)) }
      @add_leap(skipped + road.skipped, hub, members)
    } else {
      @add_paths(road.target, skipped + road.skipped)
    }

    @said.truncate(said)
    @crossed.truncate(crossed)
  }
}

// The last links are those of the target's members, and this takes them back to the path's start.
fn Builder.add_leap(edit self, skipped: Amount, target: u32, members: Size) {
  first_link = @built.links.size - members
  for first in reverse @crossed {
    earlier = @graph.links[first..]
    for edit link in @built.links[first_link..] { link = link.then(earlier[link.member()]) }
  }

  phrase = Phrase { start: u32(@built.text.size), size: u32(@said.size) }
  @built.text.extend(@said)
  @built.skipped.push(skipped)
  @built.leaps.push(Leap { phrase, target, first_link: u32(first_link) })
}
