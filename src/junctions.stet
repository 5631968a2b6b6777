// The shelf's automaton and its tracer as one graph, and the choice of hubs in it.
//
// A search that stops only at hubs takes fewer steps, but needs a record of every path from one hub
// to the next. So the hubs are far apart where many names pass, and close together where few do.

import ./alphabet { Letter }
import ./library { Library }
import ./numbers { Amount }
import ./tracer { Link, Tracer }

// A state of the shelf, and the tracer's set, that some prefix leads to.
pub data Junction { count: Amount, members: u32, first_road: u32, road_count: u32, ending: Link? }

// Most letters leave every member in its place and add no weight, and those have no links.
pub data Road { letter: Letter, bytes: u32, target: u32, skipped: Amount, first_link: u32? }

// The first junction is the start. In `order`, each comes before all that it leads to.
pub data Graph { junctions: List<Junction>, roads: List<Road>, links: List<Link>, order: List<u32> }

pub fn Graph.roads_from(self, id: Size) -> [Road] {
  @roads[@junctions[id].first_road..][..@junctions[id].road_count]
}

// Returns none if the graph would have more roads and links than `max_size`.
pub fn Graph.of(shelved: Library, max_size: Int) -> Graph? {
  traced = try shelved.tracer
  (states, letters) = (shelved.shelf.states[..], shelved.grammar.alphabet)
  var junctions = List<Junction>(), roads = List<Road>(), links = List<Link>()
  var found = Map<(Size, Size), ()>()
  found.put((states.size - 1, 0), ())
  while junctions.size < found.size {
    (state, set) = found.key_at(junctions.size)
    junctions.push(Junction {
      count: states[state].count,
      members: traced.sets[set].members,
      first_road: u32(roads.size),
      road_count: u32(states[state].edges.size),
      ending: traced.sets[set].ending,
    })

    for edge in states[state].edges {
      first_link = links.size
      next_set = add_links(edit links, traced, set, letters.spellings[edge.letter])
      if changes_nothing(links[first_link..]) { links.truncate(first_link) }
      roads.push(Road {
        letter: edge.letter,
        bytes: u32(letters.text_of(edge.letter).size),
        target: u32(found.position_or_insert((edge.target, next_set), ())),
        skipped: edge.skipped,
        first_link: if links.size > first_link { u32(first_link) } else { none },
      })

      if roads.size + links.size > max_size { return none }
    }
  }

  var order = List.filled_by(junctions.size, id => u32(id))
  order.sort_by_int(id => -found.key_at(id).0)
  Graph { junctions, roads, links, order }
}

// Returns the set that the characters lead to, and adds a link back across them for each member.
fn add_links(edit links: List<Link>, traced: Tracer, from: Size, characters: [Letter]) -> Size {
  first = links.size
  var set = from
  for i, character in characters {
    turn = traced.turn(set, character)
    end = links.size
    for link in traced.links_of(turn) {
      links.push(if i == 0 { link } else { link.then(links[first + link.member()]) })
    }

    links.remove_range(first, end)
    set = turn.target
  }

  set
}

fn changes_nothing(links: [Link]) -> Bool {
  for member, link in links {
    if link.member() != member or link.weight() != 0 { return false }
  }

  true
}

// What it costs to record a path, apart from its links, which cost 1 each.
const path_cost = 8

// Paths repeat each other's text, so without this, long names could take quadratic memory.
const max_path_bytes = 192

// No more than this many steps' worth is spent, however long the names are.
const max_steps_bought = 16

// The paths from a junction to the next hubs, or from the last hubs to it.
data Onward { cost: Int = 0, longest: Int = 0 }
data Inward { paths: Int = 0, longest: Int = 0 }

// Says which junctions are hubs. `worth` is the most to spend on saving the average name one step.
pub fn Graph.choose_hubs(self, worth: Int) -> List<Bool> {
  traffic = @traffic()
  var is_hub = List.filled(@junctions.size, true), spent = 0

  // The price rises by stages, so that the best bargains are taken first.
  for halvings in reverse 0..=worth.bit_width() {
    price = F64(worth >> halvings)
    onward = @onward(is_hub)
    var inward = List.filled(@junctions.size, Inward {})
    for id in @order {
      (before, after) = (inward[id], onward[id])
      if id != 0 and is_hub[id] and before.longest + after.longest <= max_path_bytes {
        cost = (before.paths - 1) * after.cost - before.paths * @cost_of_path_to(id)
        if F64(cost) <= price * traffic[id] and spent + cost <= worth * max_steps_bought {
          is_hub[id] = false
          spent += max(cost, 0)
        }
      }

      through = if is_hub[id] { Inward { paths: 1 } } else { before }
      for road in @roads_from(id) {
        edit next = inward[road.target]
        next.paths += through.paths
        next.longest = max(next.longest, through.longest + road.bytes)
      }
    }
  }

  is_hub
}

fn Graph.cost_of_path_to(self, id: Size) -> Int { path_cost + Int(@junctions[id].members) }

// The share of all names that passes each junction.
fn Graph.traffic(self) -> List<F64> {
  var shares = List.filled(@junctions.size, 0.0)
  shares[0] = 1.0
  for id in @order {
    each_name = shares[id] / F64(@junctions[id].count)
    for road in @roads_from(id) {
      shares[road.target] += each_name * F64(@junctions[road.target].count)
    }
  }

  shares
}

fn Graph.onward(self, is_hub: [Bool]) -> List<Onward> {
  var all = List.filled(@junctions.size, Onward {})
  for id in reverse @order {
    var sum = Onward { cost: if @junctions[id].ending is none { 0 } else { path_cost + 1 } }
    for road in @roads_from(id) {
      next = road.target
      rest = if is_hub[next] { Onward { cost: @cost_of_path_to(next) } } else { all[next] }
      sum.cost += rest.cost
      sum.longest = max(sum.longest, rest.longest + road.bytes)
    }

    all[id] = sum
  }

  all
}
