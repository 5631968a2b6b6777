// A grammar laid out for spelling many numbers at once.
//
// The numbers that take the same line of a rule are divided together and say each word together, so
// the work is in short loops with nothing to decide. Names for small numbers are ready-made.

import ./grammar { Divisor, Grammar, Part, Piece }
import ./numbers { Amount }
import ./searches { Lane, max_lanes }
import ./sheet { Phrase, short_size }

// The first page has the grammar's words. Then each rule has one, with its names for small numbers.
pub type Phrasebook {
  rules: List<Rule> = [],
  pub readonly pages: List<List<Phrase>> = [[]],
  pub readonly text: List<u8> = [],
}

pub const word_page = 0
fn page_of(rule: Size) -> Size { rule + 1 }

// `ready_from` has the first number of each run that's ready-made.
data Rule { forms: List<Form>, ready_from: List<Size> = [] }

// A span of a rule, with what it says for round numbers and for the others.
data Form { low: Amount, high: Amount, divider: Divider, round: List<Said>, other: List<Said> }

// A `worded` page has the name of each quotient, along with the words on either side of it.
type Said = word(Size) | call(rule: Size, part: Part) | worded(page: Size)

fn Rule.form_of(self, number: Size) -> read Form? {
  form = try @forms.get(@forms.partition_point(each => each.high <= number))
  if form.low <= number { form } else { none }
}

// Divides by multiplying, which is exact for numbers below 2^61.
data Divider { divisor: Divisor, reciprocal: u64, shift: u8 }

fn Divider.new(divisor: Divisor) -> Divider {
  shift = (divisor - 1).bit_width()
  Divider { divisor, reciprocal: u64((i128(1) << (63 + shift)) / divisor + 1), shift: u8(shift) }
}

inline fn Divider.quotient(self, number: Size) -> Int {
  Int(u64(2 * number).mul_high(@reciprocal) >> @shift)
}

// A part of a number that's yet to be said, and the lane of the name that it belongs to.
pub type Item { bits: ItemBits }
type ItemBits = Int where 0 <= it

pub fn Item.new(value: Amount, lane: Lane) -> Item { Item { bits: value * max_lanes + lane } }
pub fn Item.value(self) -> Size { @bits / max_lanes }
pub fn Item.lane(self) -> Lane { Lane(@bits % max_lanes) }

// Hears each lane's name, a piece at a time.
pub trait Listener {
  hear_word(edit self, book: Phrasebook, word: Size, items: [Item])

  // Each item says the phrase that the page has for its value.
  hear_phrases(edit self, book: Phrasebook, page: Size, items: [Item])
}

// The numbers have to be on the shelf. `items` is space to work in.
pub fn Phrasebook.recite<L: Listener>(
  self,
  numbers: [Amount],
  edit items: List<Item>,
  edit listener: L,
) {
  require numbers.size <= max_lanes

  items.grow_to(numbers.size, Item(0, 0))
  for lane, number in numbers { items[lane] = Item(number, Lane(lane)) }
  @say(
    0,
    Group { start: 0, end: numbers.size, free: numbers.size, depth: 0 },
    edit items,
    edit listener,
  )
}

// Some of the items. Those from `free` on aren't in use.
data Group { start: Size, end: Size, free: Size, depth: Size }

// An item that joins another's call gets deeper than its own nesting, so this protects the stack.
const max_joining_depth = 100

// Afterward, the group has the same lanes, but in any order and with any values.
simd fn Phrasebook.say<L: Listener>(
  self,
  id: Size,
  group: Group,
  edit items: List<Item>,
  edit listener: L,
) {
  rule = @rules[id]
  (start, free) = (group.start, group.free)
  var end: Size = group.end
  while start < end {
    most = greatest(items[start..end])
    if @ready_made(id, most) is not none {
      low = rule.ready_from[rule.ready_from.partition_point(each => each <= most) - 1]
      first = start + move_lower_ahead(edit items[start..end], low)
      listener.hear_phrases(self, page_of(id), items[first..end])
      end = first
      continue
    }

    form = rule.form_of(most) else panic("only numbers that have a name are spelled")
    first = start + move_lower_ahead(edit items[start..end], form.low)
    count = end - first
    items.grow_to(free + count, Item(0, 0))
    others = items.edit_split(
      free,
      (edit used, edit spare) => divide(form.divider, edit used[first..end], edit spare[..count]),
    )
    inner = Group { start: first + others, end, free: free + count, depth: group.depth + 1 }
    if others < count {
      @say_all(
        form.round,
        Group { ..inner, start: free + others, end: free + count },
        inner,
        edit items,
        edit listener,
      )
    }

    // The items that were too small for this form can be said along with its remainders.
    joins = others > 0 and group.depth < max_joining_depth and form.other.has(:call(id, :remainder))
    end = if joins { start } else { first }
    if others > 0 {
      remainders = Group { ..inner, start: end, end: first + others }
      @say_all(
        form.other,
        Group { ..inner, start: free, end: free + others },
        remainders,
        edit items,
        edit listener,
      )
    }
  }
}

inline fn Phrasebook.say_all<L: Listener>(
  self,
  pieces: [Said],
  quotients: Group,
  remainders: Group,
  edit items: List<Item>,
  edit listener: L,
) {
  for piece in pieces {
    match piece {
      :word(word) => listener.hear_word(self, word, items[quotients.start..quotients.end])
      :worded(page) => listener.hear_phrases(self, page, items[quotients.start..quotients.end])
      :call(rule, :quotient) => @say(rule, quotients, edit items, edit listener)
      :call(rule, :remainder) => @say(rule, remainders, edit items, edit listener)
    }
  }
}

inline fn greatest(items: [Item]) -> Size {
  var most = 0
  for item in items { most = max(most, item.bits) }
  most / max_lanes
}

// Puts the items that are below `low` first, and returns how many there are.
inline fn move_lower_ahead(edit items: [Item], low: Size) -> Size {
  limit = Item(low, 0).bits
  var lower: Size = 0
  for i in 0..items.size {
    if items[i].bits < limit {
      items.swap(i, lower)
      lower += 1
    }
  }

  lower
}

// Leaves each item's remainder in its place. Returns how many aren't round, and puts those first.
inline fn divide(by: Divider, edit items: [Item], edit quotients: [Item]) -> Size {
  require quotients.size == items.size

  var others: Size = items.size
  for i in reverse 0..items.size {
    item = items[i]
    scaled = by.quotient(item.value()) * max_lanes
    quotients[i] = Item { bits: scaled + item.lane() }
    items[i] = Item { bits: item.bits - scaled * by.divisor }
    if items[i].value() == 0 {
      others -= 1
      items.swap(i, others)
      quotients.swap(i, others)
    }
  }

  others
}

// These stand for a name that's too long to keep, or isn't known to exist.
const left_out = Phrase { start: 0, size: short_size + 1 }
const not_tried = Phrase { start: 1, size: short_size + 1 }

fn Phrasebook.ready_made(self, rule: Size, number: Size) -> Phrase? {
  phrase = try @pages[page_of(rule)].get(number)
  if phrase.size <= short_size { phrase } else { none }
}

const max_small = 2048
const max_worded = 256
const max_phrases = 1 << 15

// Small numbers end at a divisor, so that a call passes either only small numbers or hardly any.
fn end_of_small(language: Grammar) -> Size {
  most = min(max_small, max_phrases / language.rules.size)
  divisors = language.rules.flat_map(rule => rule.lines.map(line => Int(line.divisor)))
  divisors.filter(divisor => divisor <= most).max() else 0
}

// The grammar must be known to name every number below `size`.
pub fn Phrasebook.new(language: Grammar, size: Amount) -> Phrasebook {
  small = min(end_of_small(language), size)
  var book = Phrasebook {}, rules = List<Rule>()
  for rule in language.rules {
    said = rule.lines.map(
      line => (book.add_words(line.template.round), book.add_words(line.template.other))
    )
    forms = rule.spans.map(span => {
      (round, other) = said[span.line]
      Form {
        low: span.low,
        high: span.high,
        divider: Divider(rule.lines[span.line].divisor),
        round,
        other,
      }
    })

    book.pages.push(List.filled(min(small, forms.last()?.high else 0), not_tried))
    rules.push(Rule { forms })
  }

  for number in 0..small {
    for id in 0..rules.size {
      if book.add_phrase(rules, id, number, depth: 0) is none { continue }
      if number == 0 or book.ready_made(id, number - 1) is none {
        rules[id].ready_from.push(number)
      }
    }
  }

  var room = max_phrases
  for edit rule in rules {
    for edit form in rule.forms {
      last = (min(form.high, size) - 1) / form.divider.divisor
      if form.high <= small or last >= min(max_worded, room) { continue }
      room -= last + 1
      if book.add_worded_page(form, last) is some(fewer) { form.other = fewer }
    }
  }

  book.rules = rules
  book.text.grow_by(sheet.slack, 0)
  book
}

fn Phrasebook.add_words(edit self, pieces: [Piece]) -> List<Said> {
  pieces.map(piece => match piece {
    :call(rule, part) => Said.call(rule, part)
    :word(word) => {
      @pages[word_page].push(Phrase { start: u32(@text.size), size: u32(word.size) })
      @text.extend(word)
      Said.word(@pages[word_page].size - 1)
    }
  })
}

const max_phrase_depth = 32

// No number on the shelf may ever ask this rule for this number, so its name may be missing,
// endless or huge. Those are left out, along with any that takes too many calls to reach.
fn Phrasebook.add_phrase(edit self, rules: [Rule], id: Size, number: Size, depth: Int) -> Phrase? {
  if @pages[page_of(id)].get(number) != not_tried { return @ready_made(id, number) }
  if depth > max_phrase_depth { return none }

  @pages[page_of(id)][number] = left_out
  form = try rules[id].form_of(number)
  quotient = form.divider.quotient(number)
  remainder = number - quotient * form.divider.divisor

  // A template has at most two calls, and no two words in a row.
  var parts = [Phrase {}; 5]
  for i, piece in if remainder == 0 { form.round } else { form.other } {
    parts[i] = match piece {
      :word(word) => @pages[word_page][word]
      :worded(page) => @pages[page][quotient]
      :call(callee, :quotient) => try @add_phrase(rules, callee, quotient, depth + 1)
      :call(callee, :remainder) => try @add_phrase(rules, callee, remainder, depth + 1)
    }
  }

  phrase = try @join(parts)
  @pages[page_of(id)][number] = phrase
  phrase
}

// Returns what the form says with the new page, or none if some quotient isn't ready-made.
fn Phrasebook.add_worded_page(edit self, form: Form, last_quotient: Size) -> List<Said>? {
  at = try form.other.find_where(piece => piece is :call(_, :quotient))
  :call(rule, _) = form.other[at] else panic("a call was found there")
  (before, after) = (@word_in(form.other, at - 1), @word_in(form.other, at + 1))
  var page = List.filled(last_quotient + 1, left_out)
  for quotient in form.low / form.divider.divisor..page.size {
    page[quotient] = try @join([before, try @ready_made(rule, quotient), after])
  }

  var pieces = copy form.other
  pieces.replace_range(at - Int(before.size > 0), at + 1 + Int(after.size > 0), [
    :worded(@pages.size),
  ])
  @pages.push(page)
  pieces
}

// Returns an empty phrase if there's no word at that place.
fn Phrasebook.word_in(self, pieces: [Said], at: Int) -> Phrase {
  if pieces.get(at) is some(:word(word)) { @pages[word_page][word] } else { Phrase {} }
}

// Returns none if the result would be too long.
fn Phrasebook.join(edit self, parts: [Phrase]) -> Phrase? {
  size = parts.sum(part => Int(part.size))
  if size > short_size { return none }
  if parts.first_where(part => part.size == size) is some(whole) { return whole }

  start = @text.size
  @text.grow_by(size, 0)
  var at = start
  for part in parts {
    if part.size > 0 { @text.copy_items(part.start, at, part.size) }
    at += part.size
  }

  Phrase { start: u32(start), size: u32(size) }
}
