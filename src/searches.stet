// Many searches of the express automaton, side by side.
//
// Each step of a search has to wait for the last, and a search's length can't be predicted. So the
// steps of all of them go through one queue, which keeps the processor busy, and is then the record
// of their paths.

import ./express { Express, terminus }
import ./numbers { Amount }
import ./sheet { Extent, has_phrase, put_phrase }
import ./tracer { Link }

// Each search has a lane, which is its place in the list that was asked for.
pub type Lane = u8
pub const max_lanes = 256

// `place` is the hub to leave by the name at `index`, and once the step is taken, the leap.
data Step { index: Size = 0, place: u32 = 0, lane: Lane = 0 }

// Only the first `taken` steps are in use.
pub type Searches { steps: List<Step> = [], taken: Size = 0 }

pub fn Searches.new() -> Searches { Searches {} }

// Finds the path of the entry at each index. They all have to be on the shelf.
pub simd fn Searches.run(edit self, automaton: Express, indexes: [Amount]) {
  require indexes.size <= max_lanes

  @steps.grow_to(indexes.size, Step {})
  for lane, index in indexes {
    @steps[lane] = Step { index, place: express.start, lane: Lane(lane) }
  }

  var head: Size = 0, tail: Size = indexes.size
  while head < tail {
    @steps.grow_to(2 * tail - head, Step {})
    going_on = take_steps(automaton, edit @steps[head..tail], edit @steps[tail..])
    (head, tail) = (tail, tail + going_on)
  }

  @taken = tail
}

// Returns how many of the searches have a next step.
inline fn take_steps(automaton: Express, edit steps: [Step], edit next: [Step]) -> Size {
  var going_on: Size = 0
  for edit step in steps {
    id = automaton.leap_at(automaton.hubs[step.place], step.index)
    leap = automaton.leaps[id]
    step.place = u32(id)
    next[going_on] = Step {
      index: step.index - automaton.skipped[id],
      place: leap.target,
      lane: step.lane,
    }

    going_on += Int(leap.target != terminus)
  }

  going_on
}

// What a path adds up to. The link's weight is the entry's number.
pub data Total { link: Link, name_size: Size }

pub fn Searches.totals(self, automaton: Express) -> [Total; max_lanes] {
  var totals = [Total { link: Link(0, 0), name_size: 0 }; max_lanes]
  for step in reverse @steps[..@taken] {
    leap = automaton.leaps[step.place]
    edit total = totals[step.lane]
    total.link = automaton.back_across(leap, total.link)
    total.name_size += leap.phrase.size
  }

  totals
}

// Writes each lane's name at its cursor. The names need `short_size` spare bytes between them.
pub simd fn Searches.write_names(
  self,
  automaton: Express,
  edit cursors: [Size; max_lanes],
  edit out: [u8],
) {
  for step in @steps[..@taken] {
    phrase = automaton.leaps[step.place].phrase
    cursors[step.lane] = put_phrase(edit out, cursors[step.lane], automaton.text, phrase)
  }
}

// Compares each lane's entry with the name that's given for it, from the end back. The text needs
// `short_size` bytes to spare at its end.
pub simd fn Searches.compare_names(
  self,
  automaton: Express,
  text: [u8],
  names: [Extent],
) -> [Match; max_lanes] {
  var matches = [Match { link: Link(0, 0) }; max_lanes]
  for lane, name in names { matches[lane].start = name.end }
  for step in reverse @steps[..@taken] {
    leap = automaton.leaps[step.place]
    edit so_far = matches[step.lane]
    so_far.link = automaton.back_across(leap, so_far.link)
    start = so_far.start - leap.phrase.size
    so_far.start = if start >= 0 and has_phrase(text, start, automaton.text, leap.phrase) {
      start
    } else {
      -1
    }
  }

  matches
}

// The end of a name agrees with the text from `start` on, which is -1 once they have differed.
pub type Match { link: Link, start: Int = 0 }

// Returns the entry's number, if its whole name is the text from this point on.
pub fn Match.number_if_from(self, start: Size) -> Size? {
  if @start == start { @link.weight() } else { none }
}
