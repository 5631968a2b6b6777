// Why one queue of steps holds a whole path for each lane.

part of searches

// Each lane's steps lead from the start to the terminus, by the name at its index.
pub spec fn Searches.has_found(self, automaton: Express) -> Bool {
  automaton.is_sound()
    and @indexes.size <= max_lanes
    and (every index in @indexes { index < automaton.source.size })
    and @taken <= @steps.size
    and is_trail(automaton, @steps[..@taken], @history)
    and @history[0] == first_spots(@indexes)
    and @history[@taken].size == @indexes.size
    and every spot in @history[@taken] { spot.hub == terminus and automaton.has(spot) }
}

// The entry that a lane was asked for.
pub spec fn Searches.name(self, automaton: Express, lane: Int) -> [u8] {
  automaton.source.text_at(@indexes.get(lane) else 0)
}

spec fn first_spots(indexes: [Amount]) -> [Spot] {
  indexes.map(index => Spot { hub: express.start, index })
}

spec fn is_trail(automaton: Express, steps: [Step], history: [List<Spot>]) -> Bool {
  history.size == steps.size + 1
    and every i, step in steps { follows(automaton, history[i], step, history[i + 1]) }
}

// The step takes its own lane along a leap, and leaves the others.
spec fn follows(automaton: Express, before: [Spot], step: Step, after: [Spot]) -> Bool {
  opaque

  spot = before.get(step.lane) else return false
  automaton.takes(spot, step.place)
    and after == before.with_item_at(step.lane, automaton.after(spot, step.place))
}

spec fn is_waiting(automaton: Express, step: Step, spots: [Spot], height: Int) -> Bool {
  spot = spots.get(step.lane) else return false
  spot.hub == step.place
    and spot.hub != terminus
    and spot.index == step.index
    and automaton.height(spot) <= height
}

spec fn are_by_lane(steps: [Step]) -> Bool {
  every j in 0..steps.size {
    every i in 0..j { steps[i].lane < steps[j].lane }
  }
}

// There's one step for each lane that hasn't ended.
spec fn are_waiting(automaton: Express, steps: [Step], spots: [Spot], height: Int) -> Bool {
  are_in_turn(automaton, [], steps, spots, height)
}

// The same, partway through a round. Those that have `moved` are nearer to their ends.
spec fn are_in_turn(
  automaton: Express,
  moved: [Step],
  left: [Step],
  spots: [Spot],
  height: Int,
) -> Bool {
  are_by_lane(moved)
    and are_by_lane(left)
    and (every step in moved { is_waiting(automaton, step, spots, height - 1) })
    and (every step in left { is_waiting(automaton, step, spots, height) })
    and (every a in moved {
      every b in left { a.lane < b.lane }
    })
    and every lane, spot in spots {
      automaton.has(spot)
        and (spot.hub == terminus or has_lane(moved, lane) or has_lane(left, lane))
    }
}

spec fn has_lane(steps: [Step], lane: Int) -> Bool {
  any step in steps { step.lane == lane }
}

proof fn all_searches_start(automaton: Express, indexes: [Amount], steps: [Step]) {
  require automaton.is_sound(), steps.size == indexes.size
  require every i, step in steps {
    step.index == indexes[i] < automaton.source.size
      and step.place == express.start
      and step.lane == i
  }

  spec height = automaton.source.shelf.states.size
  claim are_waiting(automaton, steps, first_spots(indexes), height)
}

proof fn waiting_takes_height(automaton: Express, steps: [Step], spots: [Spot], height: Int) {
  require automaton.is_sound(), are_waiting(automaton, steps, spots, height), steps.size > 0
  claim height > 0
}

proof fn one_takes_its_turn(
  automaton: Express,
  moved: [Step],
  left: [Step],
  spots: [Spot],
  height: Int,
  leap: Int,
  next: Step,
) {
  require automaton.is_sound(), are_in_turn(automaton, moved, left, spots, height), left.size > 0
  require next.lane == left[0].lane < spots.size, automaton.takes(spots[next.lane], leap)

  spec spot = automaton.after(spots[next.lane], leap)
  spec now = if spot.hub == terminus { moved } else { moved + [next] }

  require next.place == spot.hub, next.index == spot.index

  claim are_in_turn(automaton, now, left[1..], spots.with_item_at(next.lane, spot), height)

  express.a_leap_says_its_phrase(automaton, spots[next.lane], leap)
}

proof fn a_lane_starts(found: Searches, automaton: Express, lane: Int) {
  require found.has_found(automaton), 0 <= lane < found.indexes.size
  claim found.history[0][lane] == Spot { hub: express.start, index: found.indexes[lane] }
  claim automaton.rest(found.history[0][lane]) == found.name(automaton, lane)
}

proof fn all_searches_end(found: Searches, automaton: Express) {
  require found.has_found(automaton)
  claim every spot in found.history[found.taken] {
    automaton.rest(spot) == [] and automaton.is_traced(spot, PackedHop(0, 0))
  } by {
    express.a_search_ends(automaton, spot)
  }
}

proof fn a_step_says_its_phrase(found: Searches, automaton: Express, at: Int) {
  require found.has_found(automaton), 0 <= at < found.taken

  spec (step, before, after) = (found.steps[at], found.history[at], found.history[at + 1])
  claim step.lane < before.size
    and step.place < automaton.leaps.size
    and automaton.takes(before[step.lane], step.place)
  claim after == before.with_item_at(step.lane, automaton.after(before[step.lane], step.place))

  spec phrase = automaton.leaps[step.place].phrase
  claim automaton.rest(before[step.lane])
    == automaton.text_of(phrase) + automaton.rest(after[step.lane])
  claim phrase.start + phrase.size + sheet.slack <= automaton.text.size
}

// Returns -1 if the text up to `end` doesn't have this ending.
spec fn start_of_ending(text: [u8], end: Int, ending: [u8]) -> Int {
  opaque

  start = end - ending.size
  if ending.size == 0 { return end }
  if 0 <= start and end <= text.size and text[start..end] == ending { start } else { -1 }
}

proof fn endings_grow(text: [u8], end: Int, more: [u8], ending: [u8]) {
  spec start = start_of_ending(text, end, ending) - more.size
  claim if end >= 0 and start + more.size <= text.size {
    start_of_ending(text, end, more + ending)
      == if start >= 0 and text[start..start + more.size] == more { start } else { -1 }
  }

  claim if start < 0 and end >= 0 { start_of_ending(text, end, more + ending) == -1 }
}

// Where the bytes that a lane's name takes or spoils end.
pub spec fn Searches.room_end(self, automaton: Express, starts: [Size], lane: Int) -> Int {
  (starts.get(lane) else 0) + @name(automaton, lane).size + sheet.short_size
}

pub spec fn Searches.leave_room(self, automaton: Express, starts: [Size], size: Int) -> Bool {
  @indexes.size <= starts.size and every lane in 0..@indexes.size {
    @room_end(automaton, starts, lane) <= size
      and every earlier in 0..lane { @room_end(automaton, starts, earlier) <= starts[lane] }
  }
}

pub spec fn Searches.has_kept_the_rest(
  self,
  automaton: Express,
  starts: [Size],
  before: [u8],
  after: [u8],
) -> Bool {
  @indexes.size <= starts.size and after.size == before.size and every i in 0..before.size {
    after[i] == before[i]
      or any lane in 0..@indexes.size { starts[lane] <= i < @room_end(automaton, starts, lane) }
  }
}

// All of the name but `rest` has been written.
spec fn is_begun(out: [u8], start: Int, cursor: Int, rest: [u8], name: [u8]) -> Bool {
  0 <= start <= cursor <= out.size and out[start..cursor] + rest == name
}

proof fn the_rest_only_shrinks(found: Searches, automaton: Express, at: Int, lane: Int) {
  require found.has_found(automaton), 0 <= at <= found.taken, 0 <= lane < found.indexes.size
  claim lane < found.history[at].size
    and automaton.rest(found.history[at][lane]).size <= found.name(automaton, lane).size
  decreases at

  if at > 0 {
    the_rest_only_shrinks(found, automaton, at - 1, lane)
    a_step_says_its_phrase(found, automaton, at - 1)
  }
}
