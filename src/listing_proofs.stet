// Why the path of stops always leads to the next entry.

part of listing

// The text leads from the start to the hub, past `skipped` entries. The sums begin with its weight
// as far as each of the hub's members.
spec fn leads_to(automaton: Express, text: [u8], skipped: Int, sums: [Int], hub: Int) -> Bool {
  opaque

  (shelved, here) = (automaton.source, automaton.places.get(hub) else places.exit())
  places.entrance(shelved).skips(shelved, text, skipped, here)
    and here.members.size <= sums.size
    and every i, member in here.members {
      places.carries(shelved, shelved.shared.start, text, sums[i], member)
    }
}

spec fn Stop.is_in_hub(self, automaton: Express) -> Bool {
  hub = automaton.hubs.get(@hub) else return false
  @hub != terminus
    and hub.first_leap <= @next_leap <= @end
    and @end == hub.first_leap + hub.leap_count
    and @end < automaton.skipped.size == automaton.leaps.size
    and @sums_end == @first_sum + hub.members
}

spec fn Stop.is_true(self, automaton: Express, name: [u8], sums: [Int]) -> Bool {
  @is_in_hub(automaton)
    and @said <= name.size
    and leads_to(automaton, name[..@said], @skipped, sums, @hub)
}

spec fn Stop.is_on_path(self, automaton: Express, name: [u8], sums: [Int]) -> Bool {
  @first_sum <= @sums_end <= sums.size and @is_true(automaton, name, sums[@first_sum..])
}

// The entry at this index is `left` names into the next leap.
spec fn Stop.is_at(self, automaton: Express, left: Int, index: Int) -> Bool {
  @next_leap <= @end < automaton.skipped.size
    and @skipped + automaton.skipped[@next_leap] + left == index
    and (left == 0
      or (@next_leap < @end
        and 0 < left < automaton.skipped[@next_leap + 1] - automaton.skipped[@next_leap]))
}

// This stop goes on with the entry that comes after all of the later one's.
spec fn Stop.is_before(self, automaton: Express, later: Stop) -> Bool {
  @is_at(automaton, 0, later.skipped + automaton.count_at(later.hub))
}

spec fn is_path(automaton: Express, path: [Stop], last: Stop, name: [u8], sums: [Int]) -> Bool {
  last.is_on_path(automaton, name, sums)
    and (every stop in path {
      stop.is_on_path(automaton, name, sums)
        and stop.said <= last.said
        and stop.sums_end <= last.sums_end
    })
    and (every j in 0..path.size {
      every i in 0..j {
        path[i].said <= path[j].said and path[i].sums_end <= path[j].sums_end
      }
    })
    and every i, stop in path { stop.is_before(automaton, path.get(i + 1) else last) }
}

proof fn the_path_starts(automaton: Express, name: [u8], sums: [Int]) {
  require automaton.is_sound(), sums == [0]
  claim leads_to(automaton, [], 0, sums, express.start)
    and automaton.hubs[express.start].members == 1
  claim automaton.count_at(express.start) == automaton.source.size

  places.the_empty_text_is_level(automaton.source, places.entrance(automaton.source))
}

proof fn a_leap_goes_on(automaton: Express, stop: Stop, name: [u8], sums: [Int], at: Int) {
  require automaton.is_sound(), stop.is_true(automaton, name, sums), stop.next_leap <= at < stop.end

  spec (shelved, leap) = (automaton.source, automaton.leaps[at])
  claim leap.target < automaton.places.size

  spec to = automaton.places[leap.target]
  spec text = name[..stop.said] + automaton.text_of(leap.phrase)
  claim places.entrance(shelved).skips(shelved, text, stop.skipped + automaton.skipped[at], to)
  claim leap.first_hop + to.members.size <= automaton.hops.size
  claim every i, member in to.members {
    hop = automaton.hops[leap.first_hop + i]
    hop.member() < stop.sums_end - stop.first_sum <= sums.size
      and places.carries(
        shelved,
        shelved.shared.start,
        text,
        sums[hop.member()] + hop.weight(),
        member,
      )
  }

  express.leaps_are_in_order(automaton, stop.hub, at)
  (from, phrase) = (automaton.places[stop.hub], automaton.text_of(leap.phrase))
  prove every i, member in to.members {
    hop = automaton.hops[leap.first_hop + i]
    hop.member() < from.members.size <= sums.size
      and places.carries(
        shelved,
        shelved.shared.start,
        text,
        sums[hop.member()] + hop.weight(),
        member,
      )
  } by {
    hop = automaton.hops[leap.first_hop..leap.first_hop + to.members.size][i]
    places.carrying_joins(
      shelved,
      shelved.shared.start,
      name[..stop.said],
      sums[hop.member()],
      from.members[hop.member()],
      phrase,
      hop.weight(),
      member,
    )
  }
}

proof fn an_ending_is_a_row(automaton: Express, stop: Stop, name: [u8], sums: [Int], at: Int) {
  require automaton.is_sound(), stop.is_true(automaton, name, sums), stop.next_leap <= at < stop.end
  require automaton.leaps[at].target == terminus

  spec (shelved, leap) = (automaton.source, automaton.leaps[at])
  spec index = stop.skipped + automaton.skipped[at]
  claim automaton.skipped[at + 1] == automaton.skipped[at] + 1
    and leap.first_hop < automaton.hops.size

  spec hop = automaton.hops[leap.first_hop]
  claim hop.member() < sums.size and sums[hop.member()] + hop.weight() == shelved.number_for(index)
  claim name[..stop.said] + automaton.text_of(leap.phrase) == shelved.text_at(index)

  express.leaps_are_in_order(automaton, stop.hub, at)
  a_leap_goes_on(automaton, stop, name, sums, at)
  places.nothing_is_left_at_the_exit(shelved)
  library.an_entry_has_one_number(shelved, index, sums[hop.member()] + hop.weight())
}

// What's written beyond the last stop doesn't disturb the path.
proof fn the_path_stays(
  automaton: Express,
  path: [Stop],
  last: Stop,
  name: [u8],
  sums: [Int],
  new_name: [u8],
  new_sums: [Int],
) {
  require automaton.is_sound(), last.is_on_path(automaton, name, sums)
  require every stop in path {
    stop.is_on_path(automaton, name, sums)
      and stop.said <= last.said
      and stop.sums_end <= last.sums_end
  }

  require name[..last.said].is_prefix_of(new_name), sums[..last.sums_end].is_prefix_of(new_sums)
  claim last.is_on_path(automaton, new_name, new_sums)
  claim every stop in path { stop.is_on_path(automaton, new_name, new_sums) }
}

pub proof fn rows_join(shelved: Library, from: Int, middle: Int, end: Int) {
  require from <= middle <= end
  claim rows_text(shelved, from, middle) + rows_text(shelved, middle, end)
    == rows_text(shelved, from, end)
  decreases end - middle

  if middle < end { rows_join(shelved, from, middle, end - 1) }
}
