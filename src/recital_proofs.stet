// Why each lane hears its own number's name, however the items are shuffled.
//
// A group has at most one item for each lane. So it's described by how many items it has for a
// lane, and the total of their values, which don't depend on the order and add up over its parts.

part of phrasebook

pub spec fn silence() -> [List<u8>] {
  claim result.size == max_lanes and every text in result { text == [] }

  range_list(0, max_lanes).map(_ => List<u8>())
}

// Each item has added a phrase of this page to its lane. That's `word`, or else the one for its
// value.
pub spec fn Phrasebook.after_hearing(
  self,
  heard: [List<u8>],
  page: Int,
  word: Int?,
  items: [Item],
) -> [List<u8>] {
  claim result.size == heard.size

  last = items.last() else return heard
  before = @after_hearing(heard, page, word, items[..items.size - 1])
  text = before.get(last.lane()) else return before
  before.with_item_at(last.lane(), text + @phrase_text(page, word else last.value()))
}

pub spec fn Phrasebook.has_phrase(self, page: Int, index: Int) -> Bool {
  0 <= page < @pages.size and 0 <= index < @pages[page].size
}

pub spec fn Phrasebook.phrase_text(self, page: Int, index: Int) -> [u8] {
  if @has_phrase(page, index) { text_of(@text, @pages[page][index]) } else { [] }
}

spec fn count_in(items: [Item], lane: Int) -> Int {
  opaque

  claim result >= 0

  items.count(item => item.lane() == lane)
}

spec fn value_in(items: [Item], lane: Int) -> Int {
  opaque

  claim result >= 0 and (result == 0 or count_in(items, lane) > 0)

  items.sum(item => if item.lane() == lane { Int(item.value()) } else { 0 })
}

spec fn have_distinct_lanes(items: [Item]) -> Bool {
  every lane in 0..max_lanes { count_in(items, lane) <= 1 }
}

spec fn have_same_lanes(a: [Item], b: [Item]) -> Bool {
  every lane in 0..max_lanes { count_in(a, lane) == count_in(b, lane) }
}

spec fn have_same_values(a: [Item], b: [Item]) -> Bool {
  every lane in 0..max_lanes { value_in(a, lane) == value_in(b, lane) }
}

spec fn Group.of(self, items: [Item]) -> [Item] {
  if @start <= @end <= items.size { items[@start..@end] } else { [] }
}

// It has the same lanes, and no other item that's in use has changed.
spec fn Group.is_reordered(self, before: [Item], after: [Item]) -> Bool {
  @start <= @end <= @free <= before.size <= after.size
    and have_same_lanes(@of(after), @of(before))
    and every i in 0..@free { @start <= i < @end or after[i] == before[i] }
}

spec fn are_reordered(a: Group, b: Group, before: [Item], after: [Item]) -> Bool {
  a.free <= before.size <= after.size
    and have_same_lanes(a.of(after), a.of(before))
    and have_same_lanes(b.of(after), b.of(before))
    and every i in 0..a.free {
      a.start <= i < a.end or b.start <= i < b.end or after[i] == before[i]
    }
}

spec fn Phrasebook.are_askable(self, items: [Item]) -> Bool {
  every lane in 0..max_lanes {
    count_in(items, lane) == 0
      or (count_in(items, lane) == 1 and value_in(items, lane) < @glossary.size)
  }
}

spec fn Phrasebook.can_say(self, group: Group, items: [Item]) -> Bool {
  group.start <= group.end <= group.free <= items.size and @are_askable(group.of(items))
}

spec fn text_in(heard: [List<u8>], lane: Int) -> [u8] { heard.get(lane) else [] }

spec fn added(before: [List<u8>], after: [List<u8>], lane: Int) -> [u8] {
  text_in(after, lane)[min(text_in(before, lane).size, text_in(after, lane).size)..]
}

spec fn has_grown(before: [List<u8>], after: [List<u8>], lane: Int) -> Bool {
  text_in(after, lane) == text_in(before, lane) + added(before, after, lane)
}

// The lane has heard the rule's name for its item, or nothing if it has none.
spec fn Phrasebook.has_named(
  self,
  id: Int,
  asked: [Item],
  before: [List<u8>],
  after: [List<u8>],
  lane: Int,
) -> Bool {
  if count_in(asked, lane) == 0 { return text_in(after, lane) == text_in(before, lane) }
  has_grown(before, after, lane)
    and @glossary.language.names(id, value_in(asked, lane), added(before, after, lane))
}

// All that were asked for have been named, but for those that are left.
spec fn Phrasebook.has_begun(
  self,
  id: Int,
  asked: [Item],
  left: [Item],
  before: [List<u8>],
  after: [List<u8>],
) -> Bool {
  after.size == max_lanes and every lane in 0..max_lanes {
    if count_in(left, lane) == 0 {
      @has_named(id, asked, before, after, lane)
    } else {
      count_in(left, lane) == count_in(asked, lane)
        and value_in(left, lane) == value_in(asked, lane)
        and text_in(after, lane) == text_in(before, lane)
    }
  }
}

spec fn Phrasebook.can_say_all(
  self,
  id: Int,
  form: Form,
  pieces: [Said],
  qs: [Item],
  rs: [Item],
) -> Bool {
  (first, end) = (form.low / form.divider.divisor, @glossary.quotients_end(form))
  @are_askable(qs)
    and @are_askable(rs)
    and say_each_part_once(pieces)
    and (every said in pieces { @glossary.knows(said, first, end) })
    and every lane in 0..max_lanes {
      if count_in(qs, lane) > 0 {
        count_in(rs, lane) > 0 and first <= value_in(qs, lane) < end
      } else {
        count_in(rs, lane) == 0 or calls_for_remainder(pieces, id)
      }
    }
}

spec fn calls_for_remainder(pieces: [Said], id: Int) -> Bool {
  any said in pieces { said is :call(rule, :remainder) and rule == id }
}

// The lane has heard what these pieces say for its quotient and remainder.
spec fn Phrasebook.has_said(
  self,
  id: Int,
  pieces: [Said],
  qs: [Item],
  rs: [Item],
  before: [List<u8>],
  after: [List<u8>],
  lane: Int,
) -> Bool {
  if count_in(qs, lane) > 0 {
    has_grown(before, after, lane)
      and @glossary.language.says(
        @glossary.pieces_of(pieces),
        value_in(qs, lane),
        value_in(rs, lane),
        added(before, after, lane),
      )
  } else if calls_for_remainder(pieces, id) {
    @has_named(id, rs, before, after, lane)
  } else {
    text_in(after, lane) == text_in(before, lane)
  }
}

spec fn are_parts(whole: Item, divisor: Divisor, quotient: Item, remainder: Item) -> Bool {
  quotient.lane() == whole.lane()
    and remainder.lane() == whole.lane()
    and quotient.value() == whole.value() / divisor
    and remainder.value() == whole.value() % divisor
}

// The lane's value has gone to `quotients` and `remainders`, or if it's round, to `round` and
// `zeros`.
spec fn is_divided(
  taken: [Item],
  divisor: Divisor,
  quotients: [Item],
  remainders: [Item],
  round: [Item],
  zeros: [Item],
  lane: Int,
) -> Bool {
  value = value_in(taken, lane)
  count_in(quotients, lane) == count_in(remainders, lane)
    and count_in(round, lane) == count_in(zeros, lane)
    and count_in(quotients, lane) + count_in(round, lane) == count_in(taken, lane)
    and (if count_in(quotients, lane) > 0 {
      value_in(quotients, lane) == value / divisor
        and value_in(remainders, lane) == value % divisor > 0
    })
    and (if count_in(round, lane) > 0 {
      value_in(round, lane) == value / divisor and value_in(zeros, lane) == value % divisor == 0
    })
}

// A group's items that are too small for a form, those that it takes, and what those are divided
// into.
spec data Split {
  lower: List<Item>,
  taken: List<Item>,
  quotients: List<Item>,
  remainders: List<Item>,
  round: List<Item>,
  zeros: List<Item>,
}

spec fn Split.is_by(self, divisor: Divisor) -> Bool {
  every lane in 0..max_lanes {
    is_divided(@taken, divisor, @quotients, @remainders, @round, @zeros, lane)
  }
}

spec fn Split.said_as_remainders(self, joins: Bool) -> [Item] {
  if joins { @lower + @remainders } else { @remainders }
}

proof fn tallies_join(a: [Item], b: [Item]) {
  claim every lane in 0..max_lanes {
    count_in(a + b, lane) == count_in(a, lane) + count_in(b, lane)
      and value_in(a + b, lane) == value_in(a, lane) + value_in(b, lane)
  }
}

proof fn order_is_ignored(a: [Item], b: [Item]) {
  require is_permutation(a, b)
  claim have_same_lanes(a, b) and have_same_values(a, b)
}

// Returns the lane's item.
spec fn index_in(items: [Item], lane: Int) -> Int {
  claim if count_in(items, lane) > 0 { 0 <= result < items.size and items[result].lane() == lane }
  claim if count_in(items, lane) == 1 { value_in(items, lane) == items[result].value() }

  last = items.last() else return -1
  if last.lane() == lane { items.size - 1 } else { index_in(items[..items.size - 1], lane) }
}

proof fn an_item_is_counted(items: [Item], i: Int) {
  require 0 <= i < items.size
  claim count_in(items, items[i].lane()) > 0
  claim if count_in(items, items[i].lane()) == 1 {
    value_in(items, items[i].lane()) == items[i].value()
  }
}

proof fn lanes_are_numbered(items: [Item], numbers: [Amount]) {
  require items.size == numbers.size,
    every i, item in items { item.value() == numbers[i] and item.lane() == i }
  claim every lane in 0..max_lanes {
    count_in(items, lane) == Int(lane < numbers.size)
      and value_in(items, lane) == (numbers.get(lane) else 0)
  }

  decreases items.size

  if items.last() is some(last) {
    lanes_are_numbered(items[..items.size - 1], numbers[..items.size - 1])
  }
}

proof fn swapping_reorders(items: [Item], i: Int, j: Int, first: [Item]) {
  require 0 <= i < items.size, 0 <= j < items.size, is_permutation(items, first)
  claim is_permutation(items.with_item_at(i, items[j]).with_item_at(j, items[i]), first)
}

proof fn parts_keep_their_values(
  whole: [Item],
  divisor: Divisor,
  quotients: [Item],
  remainders: [Item],
  lane: Int,
) {
  require whole.size == quotients.size == remainders.size, 0 <= lane < max_lanes
  require every i, item in whole { are_parts(item, divisor, quotients[i], remainders[i]) }
  claim count_in(quotients, lane) == count_in(whole, lane) == count_in(remainders, lane)
  claim if count_in(whole, lane) == 1 {
    value_in(quotients, lane) == value_in(whole, lane) / divisor
      and value_in(remainders, lane) == value_in(whole, lane) % divisor
      and value_in(remainders, lane) == remainders[index_in(whole, lane)].value()
  }

  if count_in(whole, lane) == 1 {
    an_item_is_counted(quotients, index_in(whole, lane))
    an_item_is_counted(remainders, index_in(whole, lane))
  }
}

proof fn all_are_divided(
  taken: [Item],
  whole: [Item],
  divisor: Divisor,
  quotients: [Item],
  remainders: [Item],
  others: Int,
) {
  require have_distinct_lanes(taken),
    is_permutation(whole, taken),
    0 <= others <= whole.size,
    whole.size == quotients.size == remainders.size
  require every i, item in whole {
    are_parts(item, divisor, quotients[i], remainders[i])
      and (remainders[i].value() == 0) == (i >= others)
  }

  claim every lane in 0..max_lanes {
    is_divided(
      taken,
      divisor,
      quotients[..others],
      remainders[..others],
      quotients[others..],
      remainders[others..],
      lane,
    )
  } by {
    tallies_join(whole[..others], whole[others..])
    parts_keep_their_values(
      whole[..others],
      divisor,
      quotients[..others],
      remainders[..others],
      lane,
    )
    parts_keep_their_values(
      whole[others..],
      divisor,
      quotients[others..],
      remainders[others..],
      lane,
    )
  }
}

proof fn reordering_a_part(
  group: Group,
  part: Group,
  first: [Item],
  second: [Item],
  third: [Item],
) {
  require group.is_reordered(first, second), part.is_reordered(second, third)
  require part.start == group.start, part.end <= group.end, part.free == group.free
  claim group.is_reordered(first, third)

  rest = second[part.end..group.end]
  tallies_join(part.of(third), rest)
}

proof fn a_run_is_ready(starts: [Size], page: [Phrase], most: Int, low: Int) {
  require are_runs(starts, page), 0 <= most < page.size, page[most].size <= short_size
  require low >= 0, every start in starts { start <= low or start > most }
  claim every number in low..most + 1 { page[number].size <= short_size }
  decreases most

  if low < most { a_run_is_ready(starts, page, most - 1, low) }
}

proof fn each_lane_hears_its_phrase(
  book: Phrasebook,
  heard: [List<u8>],
  page: Int,
  word: Int?,
  items: [Item],
  lane: Int,
) {
  require 0 <= lane < heard.size == max_lanes, count_in(items, lane) <= 1

  spec after = book.after_hearing(heard, page, word, items)
  spec more = if count_in(items, lane) == 0 {
    []
  } else {
    book.phrase_text(page, word else value_in(items, lane))
  }

  claim text_in(after, lane) == text_in(heard, lane) + more and added(heard, after, lane) == more

  decreases items.size

  if items.last() is some(last) {
    each_lane_hears_its_phrase(book, heard, page, word, items[..items.size - 1], lane)
  }
}

proof fn ready_names_are_heard(
  book: Phrasebook,
  id: Size,
  asked: [Item],
  left: [Item],
  said: [Item],
  before: [List<u8>],
  after: [List<u8>],
) {
  require book.is_sound(),
    id < book.rules.size,
    before.size == max_lanes,
    after == book.after_hearing(before, id + 1, none, said)
  require have_distinct_lanes(asked), is_permutation(left + said, asked)
  require every item in said {
    book.has_phrase(id + 1, item.value()) and book.pages[id + 1][item.value()].size <= short_size
  }

  claim book.has_begun(id, asked, left, before, after)

  order_is_ignored(left + said, asked)
  tallies_join(left, said)
  prove every lane in 0..max_lanes { book.has_named(id, said, before, after, lane) } by {
    each_lane_hears_its_phrase(book, before, id + 1, none, said, lane)
    if count_in(said, lane) > 0 {
      value = said[index_in(said, lane)].value()
      prove book.glossary.is_entry(book.text, id + 1, value, book.pages[id + 1][value])
    }
  }
}

proof fn nothing_is_said_yet(book: Phrasebook, id: Int, qs: [Item], rs: [Item], heard: [List<u8>]) {
  claim every lane in 0..max_lanes { book.has_said(id, [], qs, rs, heard, heard, lane) }
}

proof fn a_word_is_heard(
  book: Phrasebook,
  id: Int,
  word: Size,
  qs: [Item],
  rs: [Item],
  now: [Item],
  before: [List<u8>],
  after: [List<u8>],
) {
  require book.is_sound(), word < book.glossary.words.size, before.size == max_lanes
  require have_distinct_lanes(qs),
    have_same_lanes(now, qs),
    after == book.after_hearing(before, word_page, word, now)
  claim every lane in 0..max_lanes {
    book.has_said(id, [:word(word)], qs, rs, before, after, lane)
  } by {
    each_lane_hears_its_phrase(book, before, word_page, word, now, lane)
    prove book.glossary.is_entry(book.text, word_page, word, book.pages[word_page][word])
  }
}

proof fn a_wording_is_heard(
  book: Phrasebook,
  id: Int,
  form: Form,
  page: Size,
  qs: [Item],
  rs: [Item],
  before: [List<u8>],
) {
  spec first = form.low / form.divider.divisor
  spec end = book.glossary.quotients_end(form)

  require book.is_sound(),
    book.glossary.knows(:worded(page), first, end),
    before.size == max_lanes,
    have_distinct_lanes(qs)
  require every lane in 0..max_lanes {
    count_in(qs, lane) == 0 or first <= value_in(qs, lane) < end
  }

  claim every i, item in qs { book.has_phrase(page, item.value()) } by { an_item_is_counted(qs, i) }

  spec after = book.after_hearing(before, page, none, qs)
  claim every lane in 0..max_lanes {
    book.has_said(id, [:worded(page)], qs, rs, before, after, lane)
  } by {
    each_lane_hears_its_phrase(book, before, page, none, qs, lane)
    if count_in(qs, lane) > 0 and book.glossary.wording(page) is some(wording) {
      q = value_in(qs, lane)
      grammar.silent_parts_are_free(
        book.glossary.language,
        wording.pieces,
        q,
        0,
        q,
        value_in(rs, lane),
        book.phrase_text(page, q),
      )
    }
  }
}

proof fn a_call_is_heard(
  book: Phrasebook,
  id: Int,
  rule: Size,
  part: Part,
  qs: [Item],
  rs: [Item],
  before: [List<u8>],
  after: [List<u8>],
) {
  spec asked = if part == :quotient { qs } else { rs }

  require every lane in 0..max_lanes { book.has_named(rule, asked, before, after, lane) }
  require every lane in 0..max_lanes {
    if count_in(qs, lane) > 0 {
      count_in(rs, lane) > 0
    } else {
      count_in(asked, lane) == 0 or rule == id
    }
  }

  claim every lane in 0..max_lanes {
    book.has_said(id, [:call(rule, part)], qs, rs, before, after, lane)
  } by {
    prove book.has_named(rule, asked, before, after, lane)
  }
}

proof fn one_more_is_heard(
  book: Phrasebook,
  id: Int,
  form: Form,
  pieces: [Said],
  i: Int,
  qs: [Item],
  rs: [Item],
  first: [List<u8>],
  second: [List<u8>],
  third: [List<u8>],
) {
  require 0 <= i < pieces.size, say_each_part_once(pieces)
  require every lane in 0..max_lanes { book.has_said(id, pieces[..i], qs, rs, first, second, lane) }
  require every lane in 0..max_lanes { book.has_said(id, [pieces[i]], qs, rs, second, third, lane) }
  claim every lane in 0..max_lanes {
    book.has_said(id, pieces[..i + 1], qs, rs, first, third, lane)
  } by {
    if count_in(qs, lane) > 0 {
      one_more_is_said(
        book.glossary,
        pieces,
        i,
        value_in(qs, lane),
        value_in(rs, lane),
        added(first, second, lane),
        added(second, third, lane),
      )
    }
  }
}

spec fn Phrasebook.is_split(self, id: Int, form: Form, split: Split, joins: Bool) -> Bool {
  @glossary.is_form(form, id)
    and @are_askable(split.lower + split.taken)
    and split.is_by(form.divider.divisor)
    and (every item in split.taken { form.low <= item.value() < form.high })
    and (if joins { calls_for_remainder(form.other, id) })
}

proof fn a_split_can_be_said(book: Phrasebook, id: Int, form: Form, split: Split, joins: Bool) {
  require book.is_split(id, form, split, joins)
  claim book.can_say_all(id, form, form.round, split.round, split.zeros)
  claim book.can_say_all(id, form, form.other, split.quotients, split.said_as_remainders(joins))

  divisor = form.divider.divisor
  tallies_join(split.lower, split.taken)
  tallies_join(split.lower, split.remainders)
  prove every lane in 0..max_lanes {
    value = value_in(split.taken, lane)
    count_in(split.taken, lane) == 0
      or (form.low / divisor <= value / divisor < book.glossary.quotients_end(form)
        and value / divisor <= value
        and value % divisor <= value)
  } by {
    if count_in(split.taken, lane) > 0 {
      value = split.taken[index_in(split.taken, lane)].value()
      prove form.low <= value <= min(Int(form.high), book.glossary.size) - 1
    }
  }
}

proof fn a_form_is_said(
  book: Phrasebook,
  id: Int,
  form: Form,
  split: Split,
  joins: Bool,
  first: [List<u8>],
  second: [List<u8>],
  third: [List<u8>],
) {
  spec rs = split.said_as_remainders(joins)

  require book.is_split(id, form, split, joins), third.size == max_lanes
  require every lane in 0..max_lanes {
    book.has_said(id, form.round, split.round, split.zeros, first, second, lane)
  }

  require every lane in 0..max_lanes {
    book.has_said(id, form.other, split.quotients, rs, second, third, lane)
  }

  claim book.has_begun(
    id,
    split.lower + split.taken,
    if joins { [] } else { split.lower },
    first,
    third,
  )

  tallies_join(split.lower, split.taken)
  tallies_join(split.lower, split.remainders)
  prove every lane in 0..max_lanes {
    if count_in(split.taken, lane) > 0 {
      book.has_named(id, split.taken, first, third, lane)
    } else if joins {
      book.has_named(id, split.lower, first, third, lane)
    } else {
      text_in(third, lane) == text_in(first, lane)
    }
  } by {
    prove is_divided(
      split.taken, form.divider.divisor, split.quotients, split.remainders, split.round,
      split.zeros, lane,
    )
    prove added(first, third, lane)
      == if count_in(split.round, lane) > 0 {
        added(first, second, lane)
      } else {
        added(second, third, lane)
      }

    if count_in(split.taken, lane) > 0 {
      value = split.taken[index_in(split.taken, lane)].value()
      grammar.clauses_give_names(
        book.glossary.language,
        id,
        form.clause,
        value,
        added(first, third, lane),
      )
    }
  }
}

proof fn a_split_keeps_its_lanes(
  split: Split,
  divisor: Divisor,
  joins: Bool,
  remainders: [Item],
  zeros: [Item],
) {
  require split.is_by(divisor),
    have_same_lanes(remainders, split.said_as_remainders(joins)),
    have_same_lanes(zeros, split.zeros)

  spec left = if joins { [] } else { split.lower }
  claim have_same_lanes(left + remainders + zeros, split.lower + split.taken)
}
