// A grammar laid out for spelling many numbers at once.
//
// The numbers that take the same line of a rule are divided together and say each word together, so
// the work is in short loops with nothing to decide. Names for small numbers are ready-made.

part phrasebook_proofs, recital_proofs

import ./grammar { Divisor, Grammar, Line, Part, Piece }
import ./numbers { Amount }
import ./searches { Lane, max_lanes }
import ./sheet { Phrase, short_size }

// The first page has the grammar's words. Then each rule has one, with its names for small numbers.
pub type Phrasebook {
  rules: List<Rule> = [],
  pub readonly pages: List<List<Phrase>> = [[]],
  pub readonly text: List<u8> = [],
  pub readonly glossary: ProofOnly<Glossary>,
}

pub const word_page = 0
fn page_of(rule: Size) -> Size { rule + 1 }

// `ready_from` has the first number of each run that's ready-made.
data Rule { forms: List<Form>, ready_from: List<Size> = [] }

// A span of a rule, with what it says for round numbers and for the others.
data Form {
  low: Amount,
  high: Amount,
  divider: Divider,
  round: List<Said>,
  other: List<Said>,
  line: ProofOnly<Line>,
}

// A `worded` page has the name of each quotient, along with the words on either side of it.
type Said = word(Size) | call(rule: Size, part: Part) | worded(page: Size)

fn Rule.form_of(self, number: Size) -> read Form? {
  form = try @forms.get(@forms.partition_point(each => each.high <= number))
  if form.low <= number { form } else { none }
}

// Divides by multiplying, which is exact for numbers below 2^61.
type Divider { divisor: Divisor, reciprocal: u64, shift: u8 }
  claim 0 < @reciprocal * @divisor - (1 << (63 + @shift)) <= @divisor <= 1 << @shift

fn Divider.new(divisor: Divisor) -> Divider {
  claim result.divisor == divisor

  shift = (divisor - 1).bit_width()
  Divider { divisor, reciprocal: u64((i128(1) << (63 + shift)) / divisor + 1), shift: u8(shift) }
}

inline fn Divider.quotient(self, number: Size) -> Int {
  claim result == number / @divisor

  proof dividing_by_multiplying(number, @divisor, @reciprocal, 1 << @shift)
  Int(u64(2 * number).mul_high(@reciprocal) >> @shift)
}

// A part of a number that's yet to be said, and the lane of the name that it belongs to.
pub type Item { bits: ItemBits }
type ItemBits = Int where 0 <= it

pub fn Item.new(value: Amount, lane: Lane) -> Item { Item { bits: value * max_lanes + lane } }
pub fn Item.value(self) -> Size { @bits / max_lanes }
pub fn Item.lane(self) -> Lane { Lane(@bits % max_lanes) }

// Hears each lane's name, a piece at a time.
pub trait Listener {
  // The text so far in each lane.
  spec heard(self) -> [List<u8>]

  // Whether what it keeps agrees with that text.
  spec is_faithful(self, book: Phrasebook) -> Bool

  hear_word(edit self, book: Phrasebook, word: Size, items: [Item])
    proved require @is_faithful(book) and book.has_phrase(word_page, word)
    claim @is_faithful(book)
      and @heard() == book.after_hearing((old self).heard(), word_page, word, items)

  // Each item says the phrase that the page has for its value.
  hear_phrases(edit self, book: Phrasebook, page: Size, items: [Item])
    proved require @is_faithful(book)
      and every item in items { book.has_phrase(page, item.value()) }
    claim @is_faithful(book)
      and @heard() == book.after_hearing((old self).heard(), page, none, items)
}

// `items` is space to work in.
pub fn Phrasebook.recite<L: Listener>(
  self,
  numbers: [Amount],
  edit items: List<Item>,
  edit listener: L,
) {
  require numbers.size <= max_lanes
  proved require @is_sound() and every number in numbers { number < @glossary.size }
  proved require listener.is_faithful(self) and listener.heard() == silence()
  claim listener.is_faithful(self) and listener.heard().size == max_lanes
  claim every lane, text in listener.heard() {
    if lane < numbers.size { @glossary.language.names(0, numbers[lane], text) } else { text == [] }
  }

  items.grow_to(numbers.size, Item(0, 0))
  for lane, number in numbers { items[lane] = Item(number, Lane(lane)) }

  proof lanes_are_numbered(items[0..numbers.size], numbers)
  @say(
    0,
    Group { start: 0, end: numbers.size, free: numbers.size, depth: 0 },
    edit items,
    edit listener,
  )
}

// Some of the items. Those from `free` on aren't in use.
data Group { start: Size, end: Size, free: Size, depth: Size }

// An item that joins another's call gets deeper than its own nesting, so this protects the stack.
const max_joining_depth = 100

// Afterward, the group has the same lanes, but in any order and with any values.
simd fn Phrasebook.say<L: Listener>(
  self,
  id: Size,
  group: Group,
  edit items: List<Item>,
  edit listener: L,
) {
  spec asked = group.of(old items)
  spec before = (old listener).heard()
  proved require @is_sound()
    and @can_say(group, items)
    and listener.is_faithful(self)
    and before.size == max_lanes
  claim listener.is_faithful(self)
    and group.is_reordered(old items, items)
    and listener.heard().size == max_lanes
  claim every lane in 0..max_lanes { @has_named(id, asked, before, listener.heard(), lane) }

  var left = group
  while left.start < left.end {
    invariant @has_begun(id, asked, left.of(items), before, listener.heard())

    spec (earlier, heard, more) = (items, listener.heard(), left)
    left.end = @say_greatest(id, left, edit items, edit listener)
    proof reordering_a_part(group, more, old items, earlier, items)
  }
}

// Says the greatest item and those that go the same way. Returns where the others now end.
inline fn Phrasebook.say_greatest<L: Listener>(
  self,
  id: Size,
  group: Group,
  edit items: List<Item>,
  edit listener: L,
) -> Size {
  spec before = (old listener).heard()
  proved require @is_sound()
    and @can_say(group, items)
    and listener.is_faithful(self)
    and before.size == max_lanes
  claim listener.is_faithful(self)
    and group.is_reordered(old items, items)
    and group.start <= result <= group.end
  claim @has_begun(id, group.of(old items), items[group.start..result], before, listener.heard())

  rule = @rules[id]
  most = greatest(items[group.start..group.end])
  if @ready_made(id, most) is not none {
    low = rule.ready_from[rule.ready_from.partition_point(each => each <= most) - 1]
    first = move_lower_ahead(edit items, group, low)
    proof a_run_is_ready(rule.ready_from, @pages[page_of(id)], most, low)
    listener.hear_phrases(self, page_of(id), items[first..group.end])
    proof ready_names_are_heard(
      self,
      id,
      group.of(old items),
      items[group.start..first],
      items[first..group.end],
      before,
      listener.heard(),
    )
    return first
  }

  form = rule.form_of(most) else panic("only numbers that have a name are spelled")
  first = move_lower_ahead(edit items, group, form.low)
  @say_by_form(id, form, group, first, edit items, edit listener)
}

// The group's items from `first` on are in the form's span. Returns where those that are left end.
inline fn Phrasebook.say_by_form<L: Listener>(
  self,
  id: Size,
  form: Form,
  group: Group,
  first: Size,
  edit items: List<Item>,
  edit listener: L,
) -> Size {
  spec before = (old listener).heard()
  proved require @is_sound()
    and @can_say(group, items)
    and listener.is_faithful(self)
    and before.size == max_lanes
  proved require @glossary.is_form(form, id) and group.start <= first <= group.end
  proved require every item in items[first..group.end] { form.low <= item.value() < form.high }
  claim listener.is_faithful(self)
    and group.is_reordered(old items, items)
    and group.start <= result <= group.end
  claim @has_begun(id, group.of(old items), items[group.start..result], before, listener.heard())

  (start, end, free) = (group.start, group.end, group.free)
  count = end - first
  items.grow_to(free + count, Item(0, 0))
  spec (lower, taken) = (items[start..first], items[first..end])
  prove group.of(old items) == lower + taken
  proof tallies_join(lower, taken)
  others = items.edit_split(
    free,
    (edit used, edit spare) => divide(form.divider, edit used[first..end], edit spare[..count]),
  )

  inner = Group { start: first + others, end, free: free + count, depth: group.depth + 1 }
  round = Group { ..inner, start: free + others, end: free + count }
  quotients = Group { ..inner, start: free, end: free + others }

  // The items that were too small for this form can be said along with its remainders.
  joins = others > 0 and group.depth < max_joining_depth and form.other.has(:call(id, :remainder))
  remainders = Group { ..inner, start: if joins { start } else { first }, end: first + others }

  spec divided = items
  spec split = Split {
    lower,
    taken,
    quotients: quotients.of(items),
    remainders: items[first..first + others],
    round: round.of(items),
    zeros: inner.of(items),
  }

  prove items[start..first] == lower
  prove split.quotients == items[free..][..count][..others]
    and split.round == items[free..][..count][others..]
  prove split.remainders == items[..free][first..end][..others]
    and split.zeros == items[..free][first..end][others..]
  prove split.is_by(form.divider.divisor)
  prove remainders.of(items) == split.said_as_remainders(joins)
  proof a_split_can_be_said(self, id, form, split, joins)
  if others < count {
    @say_all(form.round, round, inner, proof_only(id), proof_only(form), edit items, edit listener)
  }

  spec (between, heard) = (items, listener.heard())
  prove every lane in 0..max_lanes {
    @has_said(id, form.round, split.round, split.zeros, before, heard, lane)
  }

  prove quotients.of(items) == split.quotients and remainders.of(items) == remainders.of(divided)
  if others > 0 {
    @say_all(
      form.other,
      quotients,
      remainders,
      proof_only(id),
      proof_only(form),
      edit items,
      edit listener,
    )
  }

  proof a_form_is_said(self, id, form, split, joins, before, heard, listener.heard())
  prove group.of(items) == items[start..remainders.start] + remainders.of(items) + inner.of(items)
  proof a_split_keeps_its_lanes(
    split,
    form.divider.divisor,
    joins,
    remainders.of(items),
    inner.of(items),
  )
  remainders.start
}

// A lane that has a remainder but no quotient has only joined the call of rule `id`.
inline fn Phrasebook.say_all<L: Listener>(
  self,
  pieces: [Said],
  quotients: Group,
  remainders: Group,
  id: ProofOnly<Int>,
  form: ProofOnly<Form>,
  edit items: List<Item>,
  edit listener: L,
) {
  spec before = (old listener).heard()
  spec qs = quotients.of(old items)
  spec rs = remainders.of(old items)
  proved require @is_sound() and listener.is_faithful(self) and before.size == max_lanes
  proved require remainders.start
    <= remainders.end
    <= quotients.start
    <= quotients.end
    <= quotients.free
    <= items.size
  proved require quotients.free == remainders.free and @can_say_all(id, form, pieces, qs, rs)
  claim listener.is_faithful(self)
    and listener.heard().size == max_lanes
    and are_reordered(quotients, remainders, old items, items)
  claim every lane in 0..max_lanes {
    @has_said(id, pieces, qs, rs, before, listener.heard(), lane)
  }

  proof nothing_is_said_yet(self, id, qs, rs, before)
  for done, piece in pieces {
    invariant quotients.of(items) == qs or any i in 0..done { pieces[i].part() == Part.quotient }
    invariant remainders.of(items) == rs or any i in 0..done { pieces[i].part() == Part.remainder }

    spec (earlier, heard) = (items, listener.heard())
    prove if piece.part() == Part.quotient { quotients.of(items) == qs }
    prove if piece.part() == Part.remainder { remainders.of(items) == rs }
    match piece {
      :word(word) => {
        listener.hear_word(self, word, items[quotients.start..quotients.end])
        proof a_word_is_heard(self, id, word, qs, rs, quotients.of(items), heard, listener.heard())
      }
      :worded(page) => {
        proof a_wording_is_heard(self, id, form, page, qs, rs, heard)
        listener.hear_phrases(self, page, items[quotients.start..quotients.end])
      }
      :call(rule, :quotient) => {
        @say(rule, quotients, edit items, edit listener)
        prove remainders.of(items) == remainders.of(earlier)
        proof a_call_is_heard(self, id, rule, :quotient, qs, rs, heard, listener.heard())
      }
      :call(rule, :remainder) => {
        @say(rule, remainders, edit items, edit listener)
        proof a_call_is_heard(self, id, rule, :remainder, qs, rs, heard, listener.heard())
      }
    }

    proof one_more_is_heard(self, id, form, pieces, done, qs, rs, before, heard, listener.heard())
  }
}

inline fn greatest(items: [Item]) -> Size {
  claim every item in items { item.value() <= result }

  var most = 0
  for item in items { most = max(most, item.bits) }
  most / max_lanes
}

// Puts the group's items that are below `low` first, and returns where the others start.
inline fn move_lower_ahead(edit all: [Item], group: Group, low: Size) -> Size {
  proved require group.start <= group.end <= group.free <= all.size
  claim group.start <= result <= group.end and group.is_reordered(old all, all)
  claim have_same_values(group.of(all), group.of(old all))
    and is_permutation(group.of(all), group.of(old all))
  claim every item in all[result..group.end] { item.value() >= low and group.of(old all).has(item) }

  limit = Item(low, 0).bits
  edit items = all[group.start..group.end]
  spec before = items
  var lower: Size = 0
  for i in 0..items.size {
    invariant lower <= i and is_permutation(items, before)
    invariant every k in lower..i { items[k].bits >= limit }

    if items[i].bits < limit {
      items.swap(i, lower)
      lower += 1
    }
  }

  group.start + lower
}

// Leaves each item's remainder in its place. Returns how many aren't round, and puts those first.
inline fn divide(by: Divider, edit items: [Item], edit quotients: [Item]) -> Size {
  require quotients.size == items.size
  proved require have_distinct_lanes(items)
  claim result <= items.size and every lane in 0..max_lanes {
    is_divided(
      old items,
      by.divisor,
      quotients[..result],
      items[..result],
      quotients[result..],
      items[result..],
      lane,
    )
  }

  spec var whole: [Item] = items
  var others: Size = items.size
  for i in reverse 0..items.size {
    invariant every k in 0..i { items[k] == whole[k] }
    invariant every k in i..items.size {
      are_parts(whole[k], by.divisor, quotients[k], items[k])
        and (items[k].value() == 0) == (k >= others)
    }

    item = items[i]
    scaled = by.quotient(item.value()) * max_lanes
    quotients[i] = Item { bits: scaled + item.lane() }
    items[i] = Item { bits: item.bits - scaled * by.divisor }
    if items[i].value() == 0 {
      others -= 1
      items.swap(i, others)
      quotients.swap(i, others)
      proof swapping_reorders(whole, i, others, old items)
      spec whole = whole.with_item_at(i, whole[others]).with_item_at(others, whole[i])
    }
  }

  proof all_are_divided(old items, whole, by.divisor, quotients, items, others)
  others
}

// These stand for a name that's too long to keep, or isn't known to exist.
const left_out = Phrase { start: 0, size: short_size + 1 }
const not_tried = Phrase { start: 1, size: short_size + 1 }

fn Phrasebook.ready_made(self, rule: Size, number: Size) -> Phrase? {
  phrase = try @pages[page_of(rule)].get(number)
  if is_ready(phrase) { phrase } else { none }
}

fn is_ready(phrase: Phrase) -> Bool { phrase.size <= short_size }

const max_small = 2048
const max_worded = 256
const max_phrases = 1 << 15

// Small numbers end at a divisor, so that a call passes either only small numbers or hardly any.
fn end_of_small(language: Grammar) -> Size {
  most = min(max_small, max_phrases / language.rules.size)
  divisors = language.rules.flat_map(rule => rule.lines.map(line => Int(line.divisor)))
  divisors.filter(divisor => divisor <= most).max() else 0
}

// The grammar must be known to name every number below `size`.
pub fn Phrasebook.new(language: Grammar, size: Amount) -> Phrasebook {
  claim result.is_sound()
    and identical(result.glossary.language, language)
    and result.glossary.size == size

  small = min(end_of_small(language), size)
  var book = Phrasebook {
    glossary: proof_only(Glossary { language, size, words: [], wordings: [] }),
  }

  for id, rule in language.rules {
    invariant book.pages.size == page_of(id) and book.pages[word_page].size == 0

    book.pages.push(List.filled(min(small, rule.spans.last()?.high else 0), not_tried))
  }

  spec blank = book
  var rules = List<Rule>()
  for id in 0..language.rules.size {
    invariant book.follows(blank) and book.glossary.wordings.size == 0

    spec before = book.glossary
    forms = book.add_forms(language, id)
    proof rules_stay_true(before, book.glossary, rules)
    rules.push(Rule { forms })
  }

  for number in 0..small {
    for id in 0..rules.size { _ = book.add_phrase(rules, id, number, depth: 0) }
  }

  var room = max_phrases
  for id in 0..rules.size {
    invariant book.follows(blank)
      and rules.size == language.rules.size
      and book.glossary.are_rules(rules)
    invariant every i in 0..id { are_runs(rules[i].ready_from, book.pages[page_of(i)]) }

    spec before = book.glossary
    spec plain = rules
    book.add_worded_pages(edit rules[id].forms, proof_only(id), small, size, edit room)
    proof rules_stay_true(before, book.glossary, plain)
    rules[id].ready_from = ready_runs(book.pages[page_of(id)])
  }

  spec before = book
  book.rules = rules
  book.text.grow_by(sheet.slack, 0)
  proof entries_stay_true(before, book)
  book
}

fn Phrasebook.add_forms(edit self, language: Grammar, id: Size) -> List<Form> {
  proved require @is_true() and identical(language, @glossary.language)
  claim @follows(old self)
    and @glossary.wordings == old @glossary.wordings
    and @glossary.are_forms(result, id)

  rule = language.rules[id]
  var said = List<(List<Said>, List<Said>)>()
  for done, line in rule.lines {
    invariant @follows(old self)
      and @glossary.wordings == old @glossary.wordings
      and said.size == done
    invariant every i in 0..done {
      @glossary.stand_for(said[i].0, rule.lines[i].template.round, 0, 0)
        and @glossary.stand_for(said[i].1, rule.lines[i].template.other, 0, 0)
        and not any piece in said[i].0 + said[i].1 { piece is :worded(_) }
    }

    spec first = @glossary
    round = @add_words(line.template.round, language.rules.size)
    spec second = @glossary
    other = @add_words(line.template.other, language.rules.size)
    proof pieces_stay_true(second, @glossary, round, line.template.round, 0, 0)
    prove every i in 0..done {
      @glossary.stand_for(said[i].0, rule.lines[i].template.round, 0, 0)
        and @glossary.stand_for(said[i].1, rule.lines[i].template.other, 0, 0)
    } by {
      pieces_stay_true(first, @glossary, said[i].0, rule.lines[i].template.round, 0, 0)
      pieces_stay_true(first, @glossary, said[i].1, rule.lines[i].template.other, 0, 0)
    }

    said.push((round, other))
  }

  var forms = List<Form>()
  for span in rule.spans {
    (round, other) = said[span.line]
    line = rule.lines[span.line]
    form = Form {
      low: span.low,
      high: span.high,
      divider: Divider(line.divisor),
      round,
      other,
      line: proof_only(line),
    }

    prove @glossary.is_form(form, id)
    forms.push(form)
  }

  forms
}

fn Phrasebook.add_words(edit self, pieces: [Piece], rule_count: Size) -> List<Said> {
  require every piece in pieces {
    if piece is :call(rule, _) { rule < rule_count }
  }

  proved require rule_count == @glossary.language.rules.size
  require every j in 0..pieces.size {
    every i in 0..j { not (pieces[i] is :call(_, part) and pieces[j].says(part)) }
  }

  proved require @is_true()
  claim @follows(old self) and @glossary.wordings == old @glossary.wordings
  claim @glossary.stand_for(result, pieces, 0, 0)
    and not any piece in result { piece is :worded(_) }

  var all = List<Said>()
  for done, piece in pieces {
    invariant @follows(old self)
      and @glossary.wordings == old @glossary.wordings
      and all.size == done

    match piece {
      :call(rule, part) => all.push(:call(rule, part))
      :word(word) => {
        spec before = self
        all.push(:word(@pages[word_page].size))
        phrase = Phrase { start: u32(@text.size), size: u32(word.size) }
        @pages[word_page].push(phrase)
        @text.extend(word)
        @glossary = proof_only(Glossary { ..@glossary, words: @glossary.words + [piece] })
        proof entries_stay_true(before, self)
      }
    }
  }

  proof plain_pieces_stand(@glossary, all, pieces)
  all
}

// Returns the first number of each run that's ready-made.
fn ready_runs(page: [Phrase]) -> List<Size> {
  claim are_runs(result, page)

  var starts = List<Size>()
  for number, phrase in page {
    if is_ready(phrase) and (number == 0 or not is_ready(page[number - 1])) { starts.push(number) }
  }

  starts
}

const max_phrase_depth = 32

// No number on the shelf may ever ask this rule for this number, so its name may be missing,
// endless or huge. Those are left out, along with any that takes too many calls to reach.
fn Phrasebook.add_phrase(edit self, rules: [Rule], id: Size, number: Size, depth: Int) -> Phrase? {
  proved require @is_true() and @glossary.are_rules(rules) and @glossary.wordings.size == 0
  proved require id < @glossary.language.rules.size
  claim @follows(old self) and identical(@glossary, old @glossary)
  claim if result is some(phrase) {
    fits(@text, phrase) and @glossary.language.names(id, number, text_of(@text, phrase))
  }

  spec language = @glossary.language
  if @pages[page_of(id)].get(number) != not_tried { return @ready_made(id, number) }

  if depth > max_phrase_depth { return none }

  @pages[page_of(id)][number] = left_out
  form = try rules[id].form_of(number)
  prove @glossary.is_form(form, id)
  quotient = form.divider.quotient(number)
  remainder = number - quotient * form.divider.divisor
  pieces = if remainder == 0 { form.round } else { form.other }
  prove remainder == number % form.line.divisor
  proof grammar.no_pieces_say_nothing(language, quotient, remainder)

  // A template has at most two calls, and no two words in a row.
  var parts = [Phrase {}; 5]
  for i, piece in pieces {
    invariant @follows(old self) and identical(@glossary, old @glossary) and i <= parts.size
    invariant language.says(
      @glossary.pieces_of(pieces[..i]),
      quotient,
      remainder,
      joined(@text, parts[..i]),
    )

    spec (text, before) = (@text, parts[..i])
    prove @glossary.knows(piece, form.low / form.line.divisor, @glossary.quotients_end(form))
    part = match piece {
      :word(word) => {
        prove @glossary.is_entry(@text, word_page, word, @pages[word_page][word])
        @pages[word_page][word]
      }
      :worded(_) => panic("worded pages are made later")
      :call(callee, :quotient) => try @add_phrase(rules, callee, quotient, depth + 1)
      :call(callee, :remainder) => try @add_phrase(rules, callee, remainder, depth + 1)
    }

    parts[i] = part
    proof joined_text_stays(text, @text, before)
    proof grammar.one_piece_says_its_text(
      language,
      @glossary.meaning(piece)[0],
      quotient,
      remainder,
      text_of(@text, part),
    )
    proof one_more_is_said(
      @glossary,
      pieces,
      i,
      quotient,
      remainder,
      joined(@text, before),
      text_of(@text, part),
    )
  }

  proof grammar.lines_give_names(
    language,
    id,
    form.line,
    number,
    joined(@text, parts[..pieces.size]),
  )
  phrase = try @join(parts[..pieces.size])
  prove @glossary.is_entry(@text, page_of(id), number, phrase)
  @pages[page_of(id)][number] = phrase
  phrase
}

// `room` is how many more phrases may be made.
fn Phrasebook.add_worded_pages(
  edit self,
  edit forms: [Form],
  id: ProofOnly<Int>,
  small: Size,
  size: Amount,
  edit room: Int,
) {
  proved require @is_true() and @glossary.are_forms(forms, id) and size == @glossary.size
  claim @follows(old self) and (old @pages).is_prefix_of(@pages) and @glossary.are_forms(forms, id)

  for i in 0..forms.size {
    last = (min(forms[i].high, size) - 1) / forms[i].divider.divisor
    if forms[i].high <= small or last >= min(max_worded, room) { continue }
    room -= last + 1
    spec before = @glossary
    fewer = @add_worded_page(forms[i], last, id)
    proof forms_stay_true(before, @glossary, forms, id)
    if fewer is some(pieces) {
      forms[i].other = pieces
      prove @glossary.is_form(forms[i], id)
    }
  }
}

// Returns what the form says with the new page, or none if some quotient isn't ready-made.
fn Phrasebook.add_worded_page(
  edit self,
  form: Form,
  last_quotient: Size,
  id: ProofOnly<Int>,
) -> List<Said>? {
  spec first = form.low / form.divider.divisor
  spec end = last_quotient + 1
  proved require @is_true() and @glossary.is_form(form, id) and @glossary.quotients_end(form) == end
  claim @follows(old self) and (old @pages).is_prefix_of(@pages)
  claim if result is some(pieces) {
    @glossary.stand_for(pieces, form.line.template.other, first, end)
  }

  at = try form.other.find_where(piece => piece is :call(_, :quotient))
  :call(rule, _) = form.other[at] else panic("a call was found there")
  (before, after) = (@word_in(form.other, at - 1), @word_in(form.other, at + 1))
  (from, to) = (at - Int(before.size > 0), at + 1 + Int(after.size > 0))
  spec wording = Wording { pieces: @glossary.pieces_of(form.other[from..to]), first, end }
  var page = List.filled(last_quotient + 1, left_out)
  for quotient in form.low / form.divider.divisor..page.size {
    invariant every i in first..min(quotient, end) {
      wording.is_said(@glossary.language, @text, i, page[i])
    }

    name = try @ready_made(rule, quotient)
    proof a_name_is_worded(self, form.other, from, at, to, rule, quotient, before, after)
    page[quotient] = try @join([before, name, after])
  }

  var pieces = copy form.other
  pieces.replace_range(from, to, [:worded(@pages.size)])
  spec plain = self
  @pages.push(page)
  @glossary = proof_only(Glossary { ..@glossary, wordings: @glossary.wordings + [wording] })
  proof entries_stay_true(plain, self)

  proof a_wording_stands(
    plain.glossary, @glossary, form.other, form.line.template.other, from, at, to, wording,
    plain.pages.size,
  )
  pieces
}

// Returns an empty phrase if there's no word at that place.
fn Phrasebook.word_in(self, pieces: [Said], at: Int) -> Phrase {
  if pieces.get(at) is some(:word(word)) { @pages[word_page][word] } else { Phrase {} }
}

// Returns none if the result would be too long.
fn Phrasebook.join(edit self, parts: [Phrase]) -> Phrase? {
  proved require @is_true() and every part in parts { fits(@text, part) }
  claim @follows(old self) and @pages == old @pages and identical(@glossary, old @glossary)
  claim if result is some(phrase) {
    fits(@text, phrase) and text_of(@text, phrase) == joined(old @text, parts)
  }

  size = parts.sum(part => Int(part.size))
  if size > short_size { return none }
  if parts.find_where(part => part.size == size) is some(whole) {
    proof one_part_is_all(@text, parts, whole)
    return parts[whole]
  }

  start = @text.size
  for done, part in parts {
    invariant @text == old @text + joined(old @text, parts[..done])

    at = @text.size
    @text.grow_by(part.size, 0)
    @text.copy_items(part.start, at, part.size)
  }

  Phrase { start: u32(start), size: u32(@text.size - start) }
}
