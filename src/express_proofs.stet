// What makes an express automaton true to its library, and why building it gives one that is.

part of express

pub spec fn Express.is_sound(self) -> Bool {
  @source.selection is none
    and @hubs.size == @places.size > start
    and @places[start] == places.entrance(@source)
    and @is_true_so_far()
    and @has_spare_text(sheet.slack)
}

spec fn Express.is_true_so_far(self) -> Bool {
  0 < @hubs.size <= @places.size
    and @places[terminus] == places.exit()
    and @hubs[terminus].members == 1
    and every id in start..@hubs.size { @is_true_at(id) }
}

spec fn Express.has_spare_text(self, spare: Int) -> Bool {
  every leap in @leaps { leap.phrase.start + leap.phrase.size + spare <= @text.size }
}

pub spec fn Express.text_of(self, phrase: Phrase) -> [u8] {
  end = phrase.start + phrase.size
  if end <= @text.size { @text[phrase.start..end] } else { [] }
}

pub spec fn Express.count_at(self, id: Int) -> Int {
  here = @places.get(id) else return 0
  here.count(@source)
}

pub spec fn Express.is_true_at(self, id: Int) -> Bool {
  opaque

  hub = @hubs.get(id) else return false
  here = @places.get(id) else return false
  marker = hub.first_leap + hub.leap_count
  here.state >= 0
    and marker < max_leaps
    and hub.members == here.members.size
    and @skipped.get(marker) == @count_at(id)
    and @covers(id, hub.first_leap, marker, @count_at(id))
    and every index in 0..@count_at(id) { @guides(hub, index) }
}

// The leaps from `first` to `end` take the hub's first `count` names, in order.
spec fn Express.covers(self, id: Int, first: Int, end: Int, count: Int) -> Bool {
  0 <= first <= end <= @leaps.size == @skipped.size
    and (if first < end { @skipped[first] } else { count }) == 0
    and every at in first..end {
      @is_true_leap(id, at)
        and @skipped[at] + @count_at(@leaps[at].target)
          == if at + 1 < end { @skipped[at + 1] } else { count }
    }
}

pub spec fn Express.is_true_leap(self, id: Int, at: Int) -> Bool {
  opaque

  leap = @leaps.get(at) else return false
  skipped = @skipped.get(at) else return false
  from = @places.get(id) else return false
  to = @places.get(leap.target) else return false
  end = leap.first_hop + to.members.size
  to.state < from.state
    and leap.phrase.start + leap.phrase.size <= @text.size
    and end <= @hops.size
    and from.skips(@source, @text_of(leap.phrase), skipped, to)
    and from.is_joined(@source, @text_of(leap.phrase), @hops[leap.first_hop..end], to)
}

// The name at this index takes a leap between those that the guide has for its run and the next.
pub spec fn Express.guides(self, hub: Hub, index: Int) -> Bool {
  run = hub.first_guide + (index >> hub.shift)
  index >= 0
    and run + 1 < @guide.size
    and @guide[run] <= @guide[run + 1] < hub.leap_count
    and hub.first_leap + hub.leap_count < @skipped.size
    and @skipped[hub.first_leap + @guide[run]]
      <= index
      < @skipped[hub.first_leap + @guide[run + 1] + 1]
}

// The same, given just one hub's part of each table.
spec fn is_guide(guide: [u16], skipped: [Amount], shift: Shift, index: Int) -> Bool {
  run = index >> shift
  index >= 0
    and run + 1 < guide.size
    and guide[run] <= guide[run + 1] < skipped.size - 1
    and skipped[guide[run]] <= index < skipped[guide[run + 1] + 1]
}

spec fn Express.extends(self, earlier: Express) -> Bool {
  identical(@source, earlier.source)
    and @places == earlier.places
    and earlier.hubs.is_prefix_of(@hubs)
    and earlier.leaps.is_prefix_of(@leaps)
    and earlier.skipped.is_prefix_of(@skipped)
    and earlier.guide.is_prefix_of(@guide)
    and earlier.hops.is_prefix_of(@hops)
    and earlier.text.is_prefix_of(@text)
    and @leaps.size == @skipped.size
}

proof fn leaps_stay_true(
  before: Express,
  after: Express,
  id: Int,
  first: Int,
  end: Int,
  count: Int,
) {
  require after.extends(before), before.covers(id, first, end, count)
  claim after.covers(id, first, end, count)
}

proof fn hubs_stay_true(before: Express, after: Express) {
  require after.extends(before), before.is_true_so_far()
  claim every id in start..before.hubs.size { after.is_true_at(id) } by {
    hub = before.hubs[id]
    leaps_stay_true(
      before,
      after,
      id,
      hub.first_leap,
      hub.first_leap + hub.leap_count,
      before.count_at(id),
    )
  }
}

spec fn hubs_before(is_hub: [Bool], junction: Int) -> Int {
  require 0 <= junction <= is_hub.size

  start + is_hub[..junction].count(is_one => is_one)
}

spec fn are_hub_ids(hub_ids: [u32?], hub_places: [Place], graph: Graph) -> Bool {
  hub_ids.size <= graph.places.size and every junction, id in hub_ids {
    if id is some(hub) {
      start <= hub < hub_places.size and hub_places[hub] == graph.places[junction]
    }
  }
}

spec fn Builder.is_ready(self) -> Bool {
  @graph.is_true_to(@built.source)
    and identical(@letters, @built.source.grammar.alphabet)
    and @hub_ids.size == @graph.junctions.size
    and are_hub_ids(@hub_ids, @built.places, @graph)
    and @built.places.get(terminus) == places.exit()
    and @built.leaps.size == @built.skipped.size
    and @built.has_spare_text(0)
}

// It has only added to the tables.
spec fn Builder.goes_on_from(self, earlier: Builder) -> Bool {
  identical(self, Builder { ..earlier, built: @built })
    and @built.extends(earlier.built)
    and @built.has_spare_text(0)
}

// The place of the hub that's being added.
spec fn Builder.hub_place(self) -> Place { @built.places.get(@built.hubs.size) else places.exit() }

spec fn Builder.has_covered(self, first_leap: Int, count: Int) -> Bool {
  @built.hubs.size < @built.places.size
    and @built.covers(@built.hubs.size, first_leap, @built.leaps.size, count)
}

spec fn Builder.has_come_to(self, here: Place, skipped: Int) -> Bool {
  here.state <= @hub_place().state
    and @hub_place().skips(@built.source, @said, skipped, here)
    and @traces(here)
}

// The crossed roads' hops lead from each of the place's members back to one of the hub's.
spec fn Builder.traces(self, here: Place) -> Bool {
  every i, member in here.members {
    origin = traced(@graph.hops, @crossed, i)
    0 <= origin.member < @hub_place().members.size
      and places.carries(
        @built.source,
        @hub_place().members[origin.member],
        @said,
        origin.weight,
        member,
      )
  }
}

// The member that crossing some roads leads back to, or -1 if there's none, and the weight on the
// way. Unlike a hop's, these numbers have no limit.
spec data Origin { member: Int, weight: Int }

spec fn traced(all: [PackedHop], crossed: [u32], member: Int) -> Origin {
  first = crossed.last() else return Origin { member, weight: 0 }
  hop = all.get(first + member) else return Origin { member: -1, weight: 0 }
  earlier = traced(all, crossed[..crossed.size - 1], hop.member())
  Origin { member: earlier.member, weight: earlier.weight + hop.weight() }
}

// The hop has become `now` by crossing all but the first `left` roads.
spec fn is_taken_back(
  hop: PackedHop,
  now: PackedHop,
  all: [PackedHop],
  crossed: [u32],
  left: Int,
) -> Bool {
  require 0 <= left <= crossed.size

  (whole, rest) = (traced(all, crossed, hop.member()), traced(all, crossed[..left], now.member()))
  whole.member == rest.member and whole.weight + hop.weight() == rest.weight + now.weight()
}

proof fn a_path_goes_on(
  before: Builder,
  after: Builder,
  id: Int,
  skipped: Int,
  road: Road,
  i: Int,
) {
  spec (shelved, graph) = (before.built.source, before.graph)
  spec text = shelved.grammar.alphabet.written([road.letter])

  require 0 <= id < graph.places.size, road.target < graph.places.size

  spec (here, there) = (graph.places[id], graph.places[road.target])

  require before.has_come_to(here, skipped),
    graph.follows_edge(shelved, id, road, i),
    there.state < here.state
  require identical(after.built, before.built),
    identical(after.graph, graph),
    after.said == before.said + text
  require after.crossed
    == if road.first_hop is some(first) { before.crossed + [first] } else { before.crossed }

  claim after.has_come_to(there, skipped + road.skipped)

  from = before.hub_place()
  prove every k, member in there.members {
    origin = traced(graph.hops, after.crossed, k)
    0 <= origin.member < from.members.size
      and places.carries(shelved, from.members[origin.member], after.said, origin.weight, member)
  } by {
    if road.first_hop is some(first) {
      hop = graph.hops[first..first + there.members.size][k]
      earlier = traced(graph.hops, before.crossed, hop.member())
      places.carrying_joins(
        shelved,
        from.members[earlier.member],
        before.said,
        earlier.weight,
        here.members[hop.member()],
        text,
        hop.weight(),
        member,
      )
    } else {
      earlier = traced(graph.hops, before.crossed, k)
      places.carrying_joins(
        shelved,
        from.members[earlier.member],
        before.said,
        earlier.weight,
        here.members[k],
        text,
        0,
        member,
      )
    }
  }
}
