// What one step of a search does, in an express automaton that's sound.

part of express

// A search has got to this hub, and wants the name at this index of those that pass it.
pub spec data Spot { hub: Int, index: Int }

pub spec fn Express.has(self, spot: Spot) -> Bool {
  opaque

  here = @places.get(spot.hub) else return false
  0 <= spot.index < here.count(@source)
    and every member in here.members { places.is_light(@source, member) }
}

// What's left of the name.
pub spec fn Express.rest(self, spot: Spot) -> [u8] {
  here = @places.get(spot.hub) else return []
  here.rest(@source, spot.index)
}

// No search from here takes more steps than this.
pub spec fn Express.height(self, spot: Spot) -> Int { (@places.get(spot.hub)?.state else -1) + 1 }

pub spec fn Express.takes(self, spot: Spot, leap: Int) -> Bool {
  @has(spot)
    and @is_true_leap(spot.hub, leap)
    and 0 <= @after(spot, leap).index < @count_at(@after(spot, leap).hub)
}

pub spec fn Express.after(self, spot: Spot, leap: Int) -> Spot {
  Spot {
    hub: Int(@leaps.get(leap)?.target else 0),
    index: spot.index - (@skipped.get(leap) else 0),
  }
}

// The hop leads from the end of the name back to one of the hub's members.
pub spec fn Express.is_traced(self, spot: Spot, hop: PackedHop) -> Bool {
  here = @places.get(spot.hub) else return false
  here.hops_back(@source, @rest(spot), hop, nfa.finish)
}

pub proof fn a_search_ends(automaton: Express, spot: Spot) {
  require automaton.is_sound(), automaton.has(spot), spot.hub == terminus
  claim automaton.rest(spot) == [] and automaton.is_traced(spot, PackedHop(0, 0))

  places.nothing_is_left_at_the_exit(automaton.source)
}

pub proof fn a_search_goes_on(automaton: Express, spot: Spot) {
  require automaton.is_sound(), automaton.has(spot), spot.hub != terminus
  claim automaton.height(spot) > 0
  claim 0 <= spot.hub < automaton.hubs.size
    and automaton.guides(automaton.hubs[spot.hub], spot.index)

  spec hub = automaton.hubs[spot.hub]
  claim hub.first_leap + hub.leap_count < automaton.leaps.size == automaton.skipped.size
  claim hub.first_leap + hub.leap_count < max_leaps
  claim every leap in Int(hub.first_leap)..hub.first_leap + hub.leap_count {
    if automaton.skipped[leap] <= spot.index < automaton.skipped[leap + 1] {
      automaton.takes(spot, leap)
    }
  }
}

// A hub's leaps take its names in order, and its marker comes after them all.
pub proof fn leaps_are_in_order(automaton: Express, id: Int, at: Int) {
  require automaton.is_sound(), start <= id < automaton.hubs.size

  spec hub = automaton.hubs[id]
  spec marker = hub.first_leap + hub.leap_count
  claim hub.members == automaton.places[id].members.size and hub.leap_count > 0
  claim marker < automaton.skipped.size == automaton.leaps.size
  claim automaton.skipped[hub.first_leap] == 0
    and automaton.skipped[marker] == automaton.count_at(id)
  claim if hub.first_leap <= at < marker {
    automaton.is_true_leap(id, at)
      and automaton.skipped[at + 1]
        == automaton.skipped[at] + automaton.count_at(automaton.leaps[at].target)
  }

  claim if 0 <= at < automaton.count_at(id) { automaton.guides(hub, at) }
}

pub proof fn a_leap_says_its_phrase(automaton: Express, spot: Spot, leap: Int) {
  require automaton.is_sound(), automaton.takes(spot, leap)
  claim 0 <= leap < automaton.leaps.size and leap < automaton.skipped.size

  spec (phrase, next) = (automaton.leaps[leap].phrase, automaton.after(spot, leap))
  claim phrase.start + phrase.size + sheet.slack <= automaton.text.size
  claim automaton.rest(spot) == automaton.text_of(phrase) + automaton.rest(next)
  claim automaton.has(next) and automaton.height(next) < automaton.height(spot)

  (from, to) = (automaton.places[spot.hub], automaton.places[next.hub])
  hops = automaton.hops[automaton.leaps[leap].first_hop..][..to.members.size]
  prove every i, member in to.members { places.is_light(automaton.source, member) } by {
    places.paths_stay_light(
      automaton.source,
      from.members[hops[i].member()],
      automaton.text_of(phrase),
      hops[i].weight(),
      member,
    )
  }
}

pub proof fn a_hop_goes_back(automaton: Express, spot: Spot, leap: Int, hop: PackedHop) {
  require automaton.is_sound(), automaton.takes(spot, leap)
  require automaton.is_traced(automaton.after(spot, leap), hop)
  claim 0 <= leap < automaton.leaps.size
    and automaton.leaps[leap].first_hop + hop.member() < automaton.hops.size

  spec earlier = automaton.hops[automaton.leaps[leap].first_hop + hop.member()]
  claim earlier.weight() + hop.weight() < automaton.source.size
  claim every joined: PackedHop {
    if joined.member() == earlier.member() and joined.weight() == earlier.weight() + hop.weight() {
      automaton.is_traced(spot, joined)
    }
  }

  next = automaton.after(spot, leap)
  (from, to) = (automaton.places[spot.hub], automaton.places[next.hub])
  text = automaton.text_of(automaton.leaps[leap].phrase)
  places.carrying_joins(
    automaton.source,
    from.members[earlier.member()],
    text,
    earlier.weight(),
    to.members[hop.member()],
    automaton.rest(next),
    hop.weight(),
    nfa.finish,
  )
}

pub proof fn a_whole_hop_weighs_the_number(automaton: Express, index: Int, hop: PackedHop) {
  require automaton.is_sound(), 0 <= index < automaton.source.size
  require automaton.is_traced(Spot { hub: start, index }, hop)
  claim automaton.source.is_named(hop.weight(), automaton.source.text_at(index))
}
