// Writes a run of entries by walking the express automaton in order.
//
// Only the first entry needs a search. Each later one keeps most of the last one's path.

part listing_proofs

import ./express { Express, Leap, terminus }
import ./library { Library }
import ./nfa
import ./numbers { Amount }
import ./places
import ./queries { row_text, rows_text }
import ./sheet { Counter, Phrase, Sheet, put_number, put_phrase, put_word, word_size }

// A hub on the path to the current entry. `said` is the size of the name up to there, and from
// `first_sum` on are the weights of that much of it, one for each of the hub's members.
data Stop {
  next_leap: Size,
  end: Size,
  said: Size,
  first_sum: Size,
  sums_end: Size,
  hub: ProofOnly<Int>,

  // How many of the shelf's entries come before all of those that pass here.
  skipped: ProofOnly<Int>,
}

// The shelf has to have all of these positions.
pub simd fn write_rows(automaton: Express, from: Amount, count: Amount, edit out: Sheet) {
  proved require automaton.is_sound()
    and 1 <= from <= automaton.source.size
    and out.size <= out.bytes.size
  claim out.size <= out.bytes.size
  claim out.written() == (old out).written() + rows_text(automaton.source, from, from + count)

  var path = List<Stop>(), sums: List<Int> = [0], name = Sheet {}
  var positions = Counter(from), wanted: Size = count, left = from - 1
  proof the_path_starts(automaton, name.bytes, sums)
  var stop =
    arrive(automaton, express.start, edit left, said: 0, first_sum: 0, skipped: proof_only(0))
  name.make_room(0)
  while wanted > 0 {
    invariant wanted <= count and positions.next() == from + count - wanted
    invariant out.written()
      == (old out).written() + rows_text(automaton.source, from, positions.next())
    invariant is_path(automaton, path, stop, name.bytes, sums)
    invariant stop.is_at(automaton, left, positions.next() - 1)

    while stop.next_leap == stop.end {
      invariant is_path(automaton, path, stop, name.bytes, sums)
      invariant stop.is_at(automaton, left, positions.next() - 1)

      proof express.leaps_are_in_order(automaton, stop.hub, 0)
      stop = path.pop() else panic("the shelf has more entries")
    }

    spec (bytes, weights, before) = (name.bytes, sums, stop)
    proof express.leaps_are_in_order(automaton, stop.hub, stop.next_leap)
    leap = automaton.leaps[stop.next_leap]
    if leap.target == terminus {
      leaps = automaton.leaps[stop.next_leap..stop.end].first_items(wanted)
      name.size = stop.said
      spec first = positions.next()
      written = write_endings(
        automaton,
        proof_only(stop),
        leaps,
        name,
        sums[stop.first_sum..],
        edit positions,
        edit out,
      )
      proof rows_join(automaton.source, from, first, positions.next())
      stop.next_leap += written
      wanted -= written
    } else {
      stop.next_leap += 1
      name.size = stop.said
      name.make_room(leap.phrase.size)
      said = put_phrase(edit name.bytes, stop.said, automaton.text, leap.phrase)
      prove name.bytes[..stop.said] == bytes[..stop.said]
      prove name.bytes[..said] == bytes[..stop.said] + automaton.text_of(leap.phrase)
      sums.truncate(stop.sums_end)
      hops = automaton.hops[leap.first_hop..][..automaton.hubs[leap.target].members]
      proof express.leaps_are_in_order(automaton, leap.target, 0)
      proof a_leap_goes_on(automaton, before, bytes, weights[before.first_sum..], before.next_leap)
      for done, hop in hops {
        invariant sums.size == stop.sums_end + done
          and sums[..stop.sums_end] == weights[..stop.sums_end]
        invariant every i in 0..done {
          sums[stop.sums_end + i] == weights[stop.first_sum + hops[i].member()] + hops[i].weight()
        }

        prove hop.member() < stop.sums_end - stop.first_sum
        sums.push(sums[stop.first_sum + hop.member()] + hop.weight())
      }

      proof the_path_stays(automaton, path, stop, bytes, weights, name.bytes, sums)
      spec skipped = before.skipped + automaton.skipped[before.next_leap]
      prove leads_to(automaton, name.bytes[..said], skipped, sums[stop.sums_end..], leap.target)
      path.push(stop)
      stop = arrive(
        automaton,
        leap.target,
        edit left,
        said,
        first_sum: stop.sums_end,
        skipped: proof_only(skipped),
      )
    }
  }
}

// Room for a row's position and number, and what writing them spoils.
const numbers_size = 64

// Writes a row for each of the first leaps that ends the name, and returns how many do.
simd fn write_endings(
  automaton: Express,
  stop: ProofOnly<Stop>,
  leaps: [Leap],
  name: Sheet,
  sums: [Int],
  edit positions: Counter,
  edit out: Sheet,
) -> Size {
  spec first = (old positions).next()
  proved require automaton.is_sound()
    and stop.is_true(automaton, name.bytes, sums)
    and name.size == stop.said
  proved require stop.next_leap + leaps.size <= stop.end
    and leaps.is_prefix_of(automaton.leaps[stop.next_leap..])
  proved require stop.is_at(automaton, 0, first - 1) and out.size <= out.bytes.size
  claim result <= leaps.size and positions.next() == first + result and out.size <= out.bytes.size
  claim automaton.skipped[stop.next_leap + result] == automaton.skipped[stop.next_leap] + result
  claim out.written() == (old out).written() + rows_text(automaton.source, first, first + result)

  blocks = name.bytes[..name.size.round_up(word_size)]
  for done, leap in leaps {
    invariant positions.next() == first + done and out.size <= out.bytes.size
    invariant automaton.skipped[stop.next_leap + done] == automaton.skipped[stop.next_leap] + done

    if leap.target != terminus { return done }
    proof an_ending_is_a_row(automaton, stop, name.bytes, sums, stop.next_leap + done)
    hop = automaton.hops[leap.first_hop]
    out.make_room(numbers_size + name.size + leap.phrase.size)
    size = put_row(
      edit out.bytes[out.size..],
      edit positions,
      sums[hop.member()] + hop.weight(),
      blocks,
      name.size,
      automaton.text,
      leap.phrase,
    )
    prove out.bytes[out.size..][..size] == row_text(automaton.source, first + done) + "\n"
    out.size += size
  }

  leaps.size
}

// The name is the first `said` bytes of the blocks, and then the phrase. Returns the row's size.
inline fn put_row(
  edit row: [u8],
  edit positions: Counter,
  number: Amount,
  blocks: [u8],
  said: Size,
  text: [u8],
  phrase: Phrase,
) -> Size {
  spec position = (old positions).next()
  spec numerals = signed_decimal(position) + "\t" + signed_decimal(number) + "\t"
  proved require said <= blocks.size and blocks.size % word_size == 0
  claim positions.next() == position + 1 and result <= row.size
  claim row[..result]
    == numerals + (blocks[..said] + text[phrase.start..phrase.start + phrase.size]) + "\n"

  after_position = positions.put_next(edit row[..numbers_size], 0, '\t')
  at = put_number(edit row[..numbers_size], after_position, number, '\t')
  copy_words(edit row[at..][..blocks.size], blocks)
  end = put_word(edit row, at + said, text, phrase)
  row[end] = '\n'
  end + 1
}

inline fn copy_words(edit to: [u8], blocks: [u8]) {
  proved require to.size == blocks.size and blocks.size % word_size == 0
  claim to == blocks

  for i in 0..blocks.size / word_size {
    at = word_size * i
    to[at..at + word_size].copy_from(blocks[at..at + word_size])
  }
}

// Skips as many of the next `left` names as the hub's whole leaps can.
inline fn arrive(
  automaton: Express,
  id: Size,
  edit left: Int,
  said: Size,
  first_sum: Size,
  skipped: ProofOnly<Int>,
) -> Stop {
  proved require automaton.is_sound()
    and express.start <= id < automaton.hubs.size
    and 0 <= left < automaton.count_at(id)
  claim result.is_in_hub(automaton) and result.is_at(automaton, left, skipped + old left)
  claim result.hub == id
    and result.said == said
    and result.first_sum == first_sum
    and result.skipped == skipped

  hub = automaton.hubs[id]
  next_leap = automaton.leap_at(hub, left)
  left -= automaton.skipped[next_leap]
  Stop {
    next_leap,
    end: Int(hub.first_leap) + hub.leap_count,
    said,
    first_sum,
    sums_end: first_sum + hub.members,
    hub: proof_only(id),
    skipped,
  }
}
