// Finds a name's index on the shelf in a few glances.
//
// A glance takes in up to eight bytes, adds the names that they skip, and passes over whatever has
// to come next. Nothing is checked, so text that isn't a name gets a meaningless index.

import ./byte_automaton { ByteAutomaton }
import ./numbers { Amount }
import ./perfect_hash { PerfectHash }
import ./searches { Lane, max_lanes }
import ./sheet { Extent }

// A state where a glance begins: its id times 8, plus one less than the bytes that it takes in.
type Stop = u32

// A reader is one word: the bytes left in its name, times `byte_unit`, then its stop, and then its
// lane. So it's negative once it has passed the name's end.
const byte_unit = 1 << 32
const stop_unit = max_lanes
const stop_mask = byte_unit - stop_unit

// `change` takes a reader that has no stop on to the next one. By default, that's past any name's
// end.
data Glance { skipped: Amount = 0, change: Change = -2 * max_size * byte_unit }
type Change = Int where -(1 << 60) <= it < byte_unit

fn Glance.after(self, bytes: Size) -> Glance {
  Glance { ..self, change: @change - bytes * byte_unit }
}

// The opening passes over whatever all names begin with.
pub type Skimmer { opening: Glance, slots: PerfectHash, glances: List<Glance> }

// `seen` has the bytes in little-endian order, and then zeros, which no letter has.
inline fn hash_of(stop: Stop, seen: u64) -> u64 {
  (seen ^ (u64(stop) *% 0xbf58_476d_1ce4_e5b9)) *% 0x9e37_79b9_7f4a_7c15
}

// The names take turns, a glance at a time, so that none has to wait for memory. The text needs
// eight bytes to spare at its end.
pub simd fn Skimmer.indexes(self, text: [u8], names: [Extent]) -> [u64; max_lanes] {
  require names.size <= max_lanes

  var indexes = [u64(0); max_lanes]
  var readers = [0; max_lanes]
  var ends: [Size; max_lanes] = [0; max_lanes]
  var reading: Size = 0
  for lane, name in names {
    if name.end - name.start > max_size { continue }  // No name is that long.
    ends[lane] = name.end
    readers[reading] = (name.end - name.start) * byte_unit + lane + @opening.change
    reading += Int(readers[reading] >= 0)
  }

  while reading > 0 {
    var going_on: Size = 0
    for i in 0..reading {
      reader = readers[i]
      (left, stop, lane) =
        (Int(u32.wrap(reader >> 32)), u32.wrap(reader) / stop_unit, Lane.wrap(reader))
      seen = text.load_le64(ends[lane] - left) & low_bytes[min(left, Int(stop % max_width) + 1)]
      glance = @glances[@slots.slot(hash_of(stop, seen))]
      indexes[lane] +%= u64(glance.skipped)  // Only a meaningless index can wrap.
      next = (reader & ~stop_mask) + glance.change
      readers[going_on] = next
      going_on += Int(next >= 0)
    }

    reading = going_on
  }

  indexes
}

const low_bytes: [u64; 9] = [
  0, 0xff, 0xffff, 0xff_ffff, 0xffff_ffff, 0xff_ffff_ffff, 0xffff_ffff_ffff, 0xff_ffff_ffff_ffff,
  0xffff_ffff_ffff_ffff,
]

const max_width = 8
const max_glances_per_stop = 256
const max_size = 1 << 20

// Returns none for a language whose tables would be too large to help.
pub fn Skimmer.of(source: ByteAutomaton) -> Skimmer? {
  if source.states.size > max_size { return none }
  var builder = Builder {
    source,
    widths: widths_of(source),
    passes: List.filled(source.states.size, none),
  }

  opening = builder.pass_from(0)
  while builder.waiting.pop() is some(stop) {
    builder.add_glances(stop, stop / max_width, seen: 0, size: 0, skipped: 0)
    if builder.glances.size > max_size { return none }
  }

  slots = try PerfectHash.of(builder.hashes)
  var glances = List.filled(slots.slot_count, Glance {})
  for i, hash in builder.hashes { glances[slots.slot(hash)] = builder.glances[i] }
  Skimmer { opening, slots, glances }
}

// How many bytes each state can take in without having too many glances.
fn widths_of(source: ByteAutomaton) -> List<u8> {
  var widths = List<u8>.filled(source.states.size, 1), ways = List.filled(source.states.size, 1)
  for width in 1..=max_width {
    ways = List.filled_by(ways.size, id => {
      Int(source.states[id].ending is not none)
        + source.edges_from(id).sum(edge => ways[edge.target])
    })

    for id, count in ways {
      if count <= max_glances_per_stop { widths[id] = u8(width) }
    }
  }

  widths
}

type Builder {
  source: read ByteAutomaton,
  widths: List<u8>,
  passes: List<Glance?>,
  waiting: List<Stop> = [],
  glances: List<Glance> = [],
  hashes: List<u64> = [],
}

// Adds each way to finish a glance that has got to this state by seeing `size` bytes.
fn Builder.add_glances(edit self, stop: Stop, state: Size, seen: u64, size: Size, skipped: Amount) {
  if size == @widths[stop / max_width] {
    pass = @pass_from(state)
    @glances.push(Glance { ..pass.after(size), skipped })
    @hashes.push(hash_of(stop, seen))
    return
  }

  source = @source
  if source.states[state].ending is some(more) {
    @glances.push(Glance { skipped: skipped + more })
    @hashes.push(hash_of(stop, seen))
  }

  for edge in source.edges_from(state) {
    @add_glances(
      stop,
      edge.target,
      seen | (u64(edge.byte) << (8 * size)),
      size + 1,
      skipped + edge.skipped,
    )
  }
}

// Passes over states that offer no choice, and so skip no names. A stop that's new joins the
// waiting.
fn Builder.pass_from(edit self, first: Size) -> Glance {
  if @passes[first] is some(known) { return known }

  var passed = List<Size>(), state = first
  while @passes[state] is none {
    match @source.edges_from(state) {
      [] => @passes[state] = Glance {}
      [only] if @source.states[state].ending is none => {
        passed.push(state)
        state = only.target
      }
      else => {
        stop = u32(state * max_width + @widths[state] - 1)
        @passes[state] = Glance { change: Int(stop) * stop_unit }
        @waiting.push(stop)
      }
    }
  }

  var pass = @passes[state] else panic("the loop has just ended")
  for earlier in reverse passed {
    pass = pass.after(1)
    @passes[earlier] = pass
  }

  pass
}
