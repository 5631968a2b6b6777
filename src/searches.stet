// Many searches of the express automaton, side by side.
//
// Each step of a search has to wait for the last, and a search's length can't be predicted. So the
// steps of all of them go through one queue, which keeps the processor busy, and is then the record
// of their paths.

import ./express { Express, terminus }
import ./numbers { Amount }
import ./sheet { put_phrase }
import ./tracer { Link }

// Each search has a lane, which is its place in the list that was asked for.
pub type Lane = u8
pub const max_lanes = 256

// `place` is the hub to leave by the name at `index`, and once the step is taken, the leap.
data Step { index: Size = 0, place: u32 = 0, lane: Lane = 0 }

// Only the first `taken` steps are in use.
pub type Searches { steps: List<Step> = [], taken: Size = 0 }

pub fn Searches.new() -> Searches { Searches {} }

// Finds the path of the entry at each index. They all have to be on the shelf.
pub simd fn Searches.run(edit self, automaton: Express, indexes: [Amount]) {
  require indexes.size <= max_lanes

  @steps.grow_to(indexes.size, Step {})
  for lane, index in indexes {
    @steps[lane] = Step { index, place: express.start, lane: Lane(lane) }
  }

  var head: Size = 0, tail: Size = indexes.size
  while head < tail {
    @steps.grow_to(2 * tail - head, Step {})
    going_on = take_steps(automaton, edit @steps[head..tail], edit @steps[tail..])
    (head, tail) = (tail, tail + going_on)
  }

  @taken = tail
}

// Returns how many of the searches have a next step.
inline fn take_steps(automaton: Express, edit steps: [Step], edit next: [Step]) -> Size {
  var going_on: Size = 0
  for edit step in steps {
    id = automaton.leap_at(automaton.hubs[step.place], step.index)
    leap = automaton.leaps[id]
    step.place = u32(id)
    next[going_on] = Step { index: step.index - leap.skipped, place: leap.target, lane: step.lane }
    going_on += Int(leap.target != terminus)
  }

  going_on
}

// What a path adds up to. The link's weight is the entry's number.
pub data Total { link: Link, name_size: Size }

pub fn Searches.totals(self, automaton: Express) -> [Total; max_lanes] {
  var totals = [Total { link: Link(0, 0), name_size: 0 }; max_lanes]
  for step in reverse @steps[..@taken] {
    leap = automaton.leaps[step.place]
    edit total = totals[step.lane]
    total.link = automaton.back_across(leap, total.link)
    total.name_size += leap.phrase.size
  }

  totals
}

// Writes each lane's name at its cursor. The names need `short_size` spare bytes between them.
pub simd fn Searches.write_names(
  self,
  automaton: Express,
  edit cursors: [Size; max_lanes],
  edit out: [u8],
) {
  for step in @steps[..@taken] {
    phrase = automaton.leaps[step.place].phrase
    cursors[step.lane] = put_phrase(edit out, cursors[step.lane], automaton.text, phrase)
  }
}
