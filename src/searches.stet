// Many searches of the express automaton, side by side.
//
// Each step of a search has to wait for the last, and a search's length can't be predicted. So the
// steps of all of them go through one queue, which keeps the processor busy, and is then the record
// of their paths.

part searches_proofs

import ./express { Express, Spot, terminus }
import ./numbers { Amount }
import ./packed_hop { PackedHop }
import ./sheet { Extent, has_phrase, put_phrase }

// Each search has a lane, which is its place in the list that was asked for.
pub type Lane = u8
pub const max_lanes = 256

// `place` is the hub to leave by the name at `index`, and once the step is taken, the leap.
data Step { index: Size = 0, place: u32 = 0, lane: Lane = 0 }

// Only the first `taken` steps are in use.
pub type Searches {
  steps: List<Step> = [],
  taken: Size = 0,
  pub readonly indexes: ProofOnly<List<Amount>> = proof_only([]),

  // Where each lane was before each step, and then after the last.
  history: ProofOnly<List<List<Spot>>> = proof_only([]),
}

pub fn Searches.new() -> Searches { Searches {} }

// Finds the path of the entry at each index.
pub simd fn Searches.run(edit self, automaton: Express, indexes: [Amount]) {
  require indexes.size <= max_lanes
  proved require automaton.is_sound() and every index in indexes { index < automaton.source.size }
  claim @indexes == indexes and @has_found(automaton)
  claim terminates
  claim never panics

  @steps.grow_to(indexes.size, Step {})
  for lane, index in indexes {
    @steps[lane] = Step { index, place: express.start, lane: Lane(lane) }
  }

  @indexes = proof_only(indexes)
  @history = proof_only([first_spots(indexes)])
  proof all_searches_start(automaton, indexes, @steps[..indexes.size])
  spec var height = automaton.source.shelf.states.size
  var head: Size = 0, tail: Size = indexes.size
  while head < tail {
    invariant is_trail(automaton, @steps[..head], @history) and @history[0] == first_spots(indexes)
    invariant @history[head].size == indexes.size
    decreases height

    proof waiting_takes_height(automaton, @steps[head..tail], @history[head], height)
    @steps.grow_to(2 * tail - head, Step {})
    going_on = take_steps(
      automaton,
      edit @steps[head..tail],
      edit @steps[tail..],
      edit @history,
      proof_only(height),
    )
    (head, tail) = (tail, tail + going_on)
    spec height -= 1
  }

  @taken = tail
}

// Returns how many of the searches have a next step.
inline fn take_steps(
  automaton: Express,
  edit steps: [Step],
  edit next: [Step],
  edit history: ProofOnly<List<List<Spot>>>,
  height: ProofOnly<Int>,
) -> Size {
  spec first = old history.size - 1
  proved require automaton.is_sound() and history.size > 0 and next.size >= steps.size
  proved require are_waiting(automaton, steps, history[first], height)
  claim result <= steps.size
    and (old history).is_prefix_of(history)
    and history.size == old history.size + steps.size
  claim is_trail(automaton, steps, history[first..])
    and history[first + steps.size].size == history[first].size
  claim are_waiting(automaton, next[..result], history[first + steps.size], height - 1)
  claim never panics

  var going_on: Size = 0
  for done, edit step in steps {
    invariant going_on <= done
      and (old history).is_prefix_of(history)
      and history.size == old history.size + done

    invariant are_in_turn(
      automaton,
      next[..going_on],
      (old steps)[done..],
      history[first + done],
      height,
    )

    spec (spots, moved) = (history[first + done], next[..going_on])
    spec spot = spots[step.lane]
    proof express.a_search_goes_on(automaton, spot)
    id = automaton.leap_at(automaton.hubs[step.place], step.index)
    leap = automaton.leaps[id]
    step.place = u32(id)
    next[going_on] = Step {
      index: step.index - automaton.skipped[id],
      place: leap.target,
      lane: step.lane,
    }

    proof one_takes_its_turn(
      automaton,
      moved,
      (old steps)[done..],
      spots,
      height,
      id,
      next[going_on],
    )
    history = proof_only(history + [spots.with_item_at(step.lane, automaton.after(spot, id))])
    going_on += Int(leap.target != terminus)
  }

  going_on
}

// What a path adds up to. The hop's weight is the entry's number.
pub data Total { hop: PackedHop, name_size: Size }

pub fn Searches.totals(self, automaton: Express) -> [Total; max_lanes] {
  proved require @has_found(automaton)
  proved require every lane in 0..@indexes.size { @name(automaton, lane).size <= 1 << 56 }
  claim every lane in 0..@indexes.size {
    automaton.source.is_named(result[lane].hop.weight(), @name(automaton, lane))
      and result[lane].name_size == @name(automaton, lane).size
  }

  claim never panics

  var totals = [Total { hop: PackedHop(0, 0), name_size: 0 }; max_lanes]
  proof all_searches_end(self, automaton)
  for at, step in reverse @steps[..@taken] {
    invariant @history[at].size == @indexes.size
    invariant every lane, spot in @history[at] {
      automaton.is_traced(spot, totals[lane].hop)
        and totals[lane].name_size == automaton.rest(spot).size
    }

    proof a_step_says_its_phrase(self, automaton, at)
    proof express.a_hop_goes_back(
      automaton,
      @history[at][step.lane],
      step.place,
      totals[step.lane].hop,
    )
    proof the_rest_only_shrinks(self, automaton, at, step.lane)
    leap = automaton.leaps[step.place]
    edit total = totals[step.lane]
    total.hop = automaton.back_across(leap, total.hop)
    total.name_size += leap.phrase.size
  }

  prove every lane in 0..@indexes.size {
    automaton.source.is_named(totals[lane].hop.weight(), @name(automaton, lane))
      and totals[lane].name_size == @name(automaton, lane).size
  } by {
    a_lane_starts(self, automaton, lane)
    express.a_whole_hop_weighs_the_number(automaton, @indexes[lane], totals[lane].hop)
  }

  totals
}

// Writes each lane's name at its cursor. The names need `short_size` spare bytes between them.
pub simd fn Searches.write_names(
  self,
  automaton: Express,
  edit cursors: [Size; max_lanes],
  edit out: [u8],
) {
  spec starts = old cursors
  proved require @has_found(automaton) and @leave_room(automaton, cursors, out.size)
  claim every lane in 0..@indexes.size {
    starts[lane] <= cursors[lane] <= out.size
      and out[starts[lane]..cursors[lane]] == @name(automaton, lane)
  }

  claim @has_kept_the_rest(automaton, starts, old out, out)

  prove every lane in 0..@indexes.size {
    automaton.rest(@history[0][lane]) == @name(automaton, lane)
  }

  for at, step in @steps[..@taken] {
    invariant @history[at].size == @indexes.size
      and @has_kept_the_rest(automaton, starts, old out, out)
    invariant every lane, spot in @history[at] {
      is_begun(out, starts[lane], cursors[lane], automaton.rest(spot), @name(automaton, lane))
    }

    proof a_step_says_its_phrase(self, automaton, at)
    phrase = automaton.leaps[step.place].phrase
    cursors[step.lane] = put_phrase(edit out, cursors[step.lane], automaton.text, phrase)
  }

  proof all_searches_end(self, automaton)
}

// Compares each lane's entry with the name that's given for it, from the end back. The text needs
// `short_size` bytes to spare at its end.
pub simd fn Searches.compare_names(
  self,
  automaton: Express,
  text: [u8],
  names: [Extent],
) -> [Match; max_lanes] {
  proved require @has_found(automaton) and names.size == @indexes.size
  claim every lane, name in names {
    if name.start <= name.end <= text.size {
      match result[lane].number_if_from(name.start) {
        some(number) => automaton.source.is_named(number, text[name.start..name.end])
        none => text[name.start..name.end] != @name(automaton, lane)
      }
    }
  }

  var matches = [Match { hop: PackedHop(0, 0) }; max_lanes]
  for lane, name in names { matches[lane].start = name.end }

  proof all_searches_end(self, automaton)
  for at, step in reverse @steps[..@taken] {
    invariant @history[at].size == @indexes.size
    invariant every lane, spot in @history[at] {
      automaton.is_traced(spot, matches[lane].hop)
        and matches[lane].start == start_of_ending(text, names[lane].end, automaton.rest(spot))
    }

    proof a_step_says_its_phrase(self, automaton, at)
    proof express.a_hop_goes_back(
      automaton,
      @history[at][step.lane],
      step.place,
      matches[step.lane].hop,
    )
    leap = automaton.leaps[step.place]
    proof endings_grow(
      text,
      names[step.lane].end,
      automaton.text_of(leap.phrase),
      automaton.rest(@history[at + 1][step.lane]),
    )
    edit so_far = matches[step.lane]
    so_far.hop = automaton.back_across(leap, so_far.hop)
    start = so_far.start - leap.phrase.size
    so_far.start = if start >= 0 and has_phrase(text, start, automaton.text, leap.phrase) {
      start
    } else {
      -1
    }
  }

  prove every lane, name in names {
    automaton.source.is_named(matches[lane].hop.weight(), @name(automaton, lane))
      and if name.start <= name.end <= text.size {
        (matches[lane].start == name.start)
          == (text[name.start..name.end] == @name(automaton, lane))
      }
  } by {
    a_lane_starts(self, automaton, lane)
    express.a_whole_hop_weighs_the_number(automaton, @indexes[lane], matches[lane].hop)
  }

  matches
}

// The end of a name agrees with the text from `start` on, which is -1 once they have differed.
pub type Match { hop: PackedHop, start: Int = 0 }

// Returns the entry's number, if its whole name is the text from this point on.
pub fn Match.number_if_from(self, start: Size) -> Size? {
  if @start == start { @hop.weight() } else { none }
}
