// Writes a run of entries by walking the express automaton in order.
//
// Only the first entry needs a search. Each later one keeps most of the last one's path.

import ./express { Express, Leap, terminus }
import ./numbers { Amount }
import ./sheet { Counter, Sheet, put_number, put_phrase, put_word, word_size }

// A hub on the path to the current entry. `said` is the size of the name up to there, and from
// `first_sum` on are the weights of that much of it, one for each of the hub's members.
data Stop { next_leap: Size, end: Size, said: Size, first_sum: Size, sums_end: Size }

// The shelf has to have all of these positions.
pub simd fn write_rows(automaton: Express, from: Amount, count: Amount, edit out: Sheet) {
  var path = List<Stop>(), sums: List<Int> = [0], name = Sheet {}
  var positions = Counter(from), wanted: Size = count, left = from - 1
  var stop = arrive(automaton, express.start, edit left, said: 0, first_sum: 0)
  name.make_room(0)
  while wanted > 0 {
    while stop.next_leap == stop.end { stop = path.pop() else panic("the shelf has more entries") }
    leap = automaton.leaps[stop.next_leap]
    if leap.target == terminus {
      leaps = automaton.leaps[stop.next_leap..stop.end].first_items(wanted)
      name.size = stop.said
      written =
        write_endings(automaton, leaps, name, sums[stop.first_sum..], edit positions, edit out)
      stop.next_leap += written
      wanted -= written
    } else {
      stop.next_leap += 1
      name.size = stop.said
      name.make_room(leap.phrase.size)
      said = put_phrase(edit name.bytes, stop.said, automaton.text, leap.phrase)
      sums.truncate(stop.sums_end)
      for link in automaton.links[leap.first_link..][..automaton.hubs[leap.target].members] {
        sums.push(sums[stop.first_sum + link.member()] + link.weight())
      }

      path.push(stop)
      stop = arrive(automaton, leap.target, edit left, said, first_sum: stop.sums_end)
    }
  }
}

// Room for a row's position and number, and what writing them spoils.
const numbers_size = 64

// Writes a row for each of the first leaps that ends the name, and returns how many do.
simd fn write_endings(
  automaton: Express,
  leaps: [Leap],
  name: Sheet,
  sums: [Int],
  edit positions: Counter,
  edit out: Sheet,
) -> Size {
  blocks = name.bytes[..name.size.round_up(word_size)]
  for done, leap in leaps {
    if leap.target != terminus { return done }
    link = automaton.links[leap.first_link]
    out.make_room(numbers_size + name.size + leap.phrase.size)
    edit row = out.bytes[out.size..]
    var at = positions.put_next(edit row[..numbers_size], 0, '\t')
    at = put_number(edit row[..numbers_size], at, sums[link.member()] + link.weight(), '\t')
    edit to = row[at..][..blocks.size]
    for i in 0..=blocks.size - word_size by word_size {
      to[i..i + word_size].copy_from(blocks[i..i + word_size])
    }

    at = put_word(edit row, at + name.size, automaton.text, leap.phrase)
    row[at] = '\n'
    out.size += at + 1
  }

  leaps.size
}

// Skips as many of the next `left` names as the hub's whole leaps can.
inline fn arrive(
  automaton: Express,
  id: Size,
  edit left: Int,
  said: Size,
  first_sum: Size,
) -> Stop {
  hub = automaton.hubs[id]
  next_leap = automaton.leap_at(hub, left)
  left -= automaton.skipped[next_leap]
  Stop {
    next_leap,
    end: Int(hub.first_leap) + hub.leap_count,
    said,
    first_sum,
    sums_end: first_sum + hub.members,
  }
}
