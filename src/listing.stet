// Writes a run of entries by walking the express automaton in order.
//
// Only the first entry needs a search. Each later one keeps most of the last one's path.

import ./express { Express, terminus }
import ./numbers { Amount }
import ./sheet { Sheet, max_digits, put_long, put_number, put_phrase }

// A hub on the path to the current entry. `said` is the size of the name up to there, and from
// `first_sum` on are the weights of that much of it, one for each of the hub's members.
data Stop { next_leap: Size, end: Size, said: Size, first_sum: Size, sums_end: Size }

// The shelf has to have all of these positions.
pub simd fn write_rows(automaton: Express, from: Amount, count: Amount, edit out: Sheet) {
  var path = List<Stop>(), sums: List<Int> = [0], name = Sheet {}
  var position: Int = from, left = from - 1
  var stop = arrive(automaton, express.start, edit left, said: 0, first_sum: 0)
  name.make_room(0)
  while position < from + count {
    while stop.next_leap == stop.end { stop = path.pop() else panic("the shelf has more entries") }
    leap = automaton.leaps[stop.next_leap]
    stop.next_leap += 1
    if leap.target == terminus {
      link = automaton.links[leap.first_link]
      out.make_room(2 * (max_digits + 1) + stop.said + leap.phrase.size + 1)
      edit bytes = out.bytes[..]
      var at = put_number(edit bytes, out.size, position, '\t')
      at = put_number(edit bytes, at, sums[stop.first_sum + link.member()] + link.weight(), '\t')
      at = put_long(edit bytes, at, name.bytes, 0, stop.said)
      at = put_phrase(edit bytes, at, automaton.text, leap.phrase)
      bytes[at] = '\n'
      out.size = at + 1
      position += 1
    } else {
      name.size = stop.said
      name.make_room(leap.phrase.size)
      said = put_phrase(edit name.bytes, stop.said, automaton.text, leap.phrase)
      sums.truncate(stop.sums_end)
      for link in automaton.links[leap.first_link..][..automaton.hubs[leap.target].members] {
        sums.push(sums[stop.first_sum + link.member()] + link.weight())
      }

      path.push(stop)
      stop = arrive(automaton, leap.target, edit left, said, first_sum: stop.sums_end)
    }
  }
}

// Skips as many of the next `left` names as the hub's whole leaps can.
inline fn arrive(
  automaton: Express,
  id: Size,
  edit left: Int,
  said: Size,
  first_sum: Size,
) -> Stop {
  hub = automaton.hubs[id]
  next_leap = automaton.leap_at(hub, left)
  left -= automaton.skipped[next_leap]
  Stop {
    next_leap,
    end: Int(hub.first_leap) + hub.leap_count,
    said,
    first_sum,
    sums_end: first_sum + hub.members,
  }
}
