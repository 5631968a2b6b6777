// A grammar laid out for spelling many numbers at once.
//
// The numbers that take the same clause of a rule are divided together and say each word together,
// so the work is in short loops with nothing to decide. Names for small numbers are ready-made.

part phrasebook_proofs, recital, recital_proofs

import ./grammar { Divisor, Grammar, Clause, Part, Piece }
import ./numbers { Amount }
import ./searches { Lane, max_lanes }
import ./sheet { Phrase, short_size }

// The first page has the grammar's words. Then each rule has one, with its names for small numbers.
pub type Phrasebook {
  rules: List<Rule> = [],
  pub readonly pages: List<List<Phrase>> = [[]],
  pub readonly text: List<u8> = [],
  pub readonly glossary: ProofOnly<Glossary>,
}

pub const word_page = 0
fn page_of(rule: Size) -> Size { rule + 1 }

// `ready_from` has the first number of each run that's ready-made.
data Rule { forms: List<Form>, ready_from: List<Size> = [] }

// A span of a rule, with what it says for round numbers and for the others.
data Form {
  low: Amount,
  high: Amount,
  divider: Divider,
  round: List<Said>,
  other: List<Said>,
  clause: ProofOnly<Clause>,
}

// A `worded` page has the name of each quotient, along with the words on either side of it.
type Said = word(Size) | call(rule: Size, part: Part) | worded(page: Size)

fn Rule.form_of(self, number: Size) -> read Form? {
  form = try @forms.get(@forms.partition_point(each => each.high <= number))
  if form.low <= number { form } else { none }
}

// Divides by multiplying, which is exact for numbers below 2^61.
type Divider { divisor: Divisor, reciprocal: u64, shift: u8 }
  claim 0 < @reciprocal * @divisor - (1 << (63 + @shift)) <= @divisor <= 1 << @shift

fn Divider.new(divisor: Divisor) -> Divider {
  claim result.divisor == divisor

  shift = (divisor - 1).bit_width()
  Divider { divisor, reciprocal: u64((i128(1) << (63 + shift)) / divisor + 1), shift: u8(shift) }
}

inline fn Divider.quotient(self, number: Size) -> Int {
  claim result == number / @divisor

  proof dividing_by_multiplying(number, @divisor, @reciprocal, 1 << @shift)
  Int(u64(2 * number).mul_high(@reciprocal) >> @shift)
}

// These stand for a name that's too long to keep, or isn't known to exist.
const left_out = Phrase { start: 0, size: short_size + 1 }
const not_tried = Phrase { start: 1, size: short_size + 1 }

fn Phrasebook.ready_made(self, rule: Size, number: Size) -> Phrase? {
  phrase = try @pages[page_of(rule)].get(number)
  if is_ready(phrase) { phrase } else { none }
}

fn is_ready(phrase: Phrase) -> Bool { phrase.size <= short_size }

const max_small = 2048
const max_worded = 256
const max_phrases = 1 << 15

// Small numbers end at a divisor, so that a call passes either only small numbers or hardly any.
fn end_of_small(language: Grammar) -> Size {
  most = min(max_small, max_phrases / language.rules.size)
  divisors = language.rules.flat_map(rule => rule.clauses.map(clause => Int(clause.divisor)))
  divisors.filter(divisor => divisor <= most).max() else 0
}

// The grammar must be known to name every number below `size`.
pub fn Phrasebook.new(language: Grammar, size: Amount) -> Phrasebook {
  claim result.is_sound()
    and identical(result.glossary.language, language)
    and result.glossary.size == size

  small = min(end_of_small(language), size)
  var book = Phrasebook {
    glossary: proof_only(Glossary { language, size, words: [], wordings: [] }),
  }

  for id, rule in language.rules {
    invariant book.pages.size == page_of(id) and book.pages[word_page].size == 0

    book.pages.push(List.filled(min(small, rule.spans.last()?.high else 0), not_tried))
  }

  spec blank = book
  var rules = List<Rule>()
  for id in 0..language.rules.size {
    invariant book.follows(blank) and book.glossary.wordings.size == 0

    spec before = book.glossary
    forms = book.add_forms(language, id)
    proof rules_stay_true(before, book.glossary, rules)
    rules.push(Rule { forms })
  }

  for number in 0..small {
    for id in 0..rules.size { _ = book.add_phrase(rules, id, number, depth: 0) }
  }

  var room = max_phrases
  for id in 0..rules.size {
    invariant book.follows(blank)
      and rules.size == language.rules.size
      and book.glossary.are_rules(rules)
    invariant every i in 0..id { are_runs(rules[i].ready_from, book.pages[page_of(i)]) }

    spec before = book.glossary
    spec plain = rules
    book.add_worded_pages(edit rules[id].forms, proof_only(id), small, size, edit room)
    proof rules_stay_true(before, book.glossary, plain)
    rules[id].ready_from = ready_runs(book.pages[page_of(id)])
  }

  spec before = book
  book.rules = rules
  book.text.grow_by(sheet.slack, 0)
  proof entries_stay_true(before, book)
  book
}

fn Phrasebook.add_forms(edit self, language: Grammar, id: Size) -> List<Form> {
  proved require @is_true() and identical(language, @glossary.language)
  claim @follows(old self)
    and @glossary.wordings == old @glossary.wordings
    and @glossary.are_forms(result, id)

  rule = language.rules[id]
  var said = List<(List<Said>, List<Said>)>()
  for done, clause in rule.clauses {
    invariant @follows(old self)
      and @glossary.wordings == old @glossary.wordings
      and said.size == done
    invariant every i in 0..done {
      @glossary.stand_for(said[i].0, rule.clauses[i].template.round, 0, 0)
        and @glossary.stand_for(said[i].1, rule.clauses[i].template.other, 0, 0)
        and not any piece in said[i].0 + said[i].1 { piece is :worded(_) }
    }

    spec first = @glossary
    round = @add_words(clause.template.round, language.rules.size)
    spec second = @glossary
    other = @add_words(clause.template.other, language.rules.size)
    proof pieces_stay_true(second, @glossary, round, clause.template.round, 0, 0)
    prove every i in 0..done {
      @glossary.stand_for(said[i].0, rule.clauses[i].template.round, 0, 0)
        and @glossary.stand_for(said[i].1, rule.clauses[i].template.other, 0, 0)
    } by {
      pieces_stay_true(first, @glossary, said[i].0, rule.clauses[i].template.round, 0, 0)
      pieces_stay_true(first, @glossary, said[i].1, rule.clauses[i].template.other, 0, 0)
    }

    said.push((round, other))
  }

  var forms = List<Form>()
  for span in rule.spans {
    (round, other) = said[span.clause]
    clause = rule.clauses[span.clause]
    form = Form {
      low: span.low,
      high: span.high,
      divider: Divider(clause.divisor),
      round,
      other,
      clause: proof_only(clause),
    }

    prove @glossary.is_form(form, id)
    forms.push(form)
  }

  forms
}

fn Phrasebook.add_words(edit self, pieces: [Piece], rule_count: Size) -> List<Said> {
  require every piece in pieces {
    if piece is :call(rule, _) { rule < rule_count }
  }

  proved require rule_count == @glossary.language.rules.size
  require every j in 0..pieces.size {
    every i in 0..j { not (pieces[i] is :call(_, part) and pieces[j].says(part)) }
  }

  proved require @is_true()
  claim @follows(old self) and @glossary.wordings == old @glossary.wordings
  claim @glossary.stand_for(result, pieces, 0, 0)
    and not any piece in result { piece is :worded(_) }

  var all = List<Said>()
  for done, piece in pieces {
    invariant @follows(old self)
      and @glossary.wordings == old @glossary.wordings
      and all.size == done

    match piece {
      :call(rule, part) => all.push(:call(rule, part))
      :word(word) => {
        spec before = self
        all.push(:word(@pages[word_page].size))
        phrase = Phrase { start: u32(@text.size), size: u32(word.size) }
        @pages[word_page].push(phrase)
        @text.extend(word)
        @glossary = proof_only(Glossary { ..@glossary, words: @glossary.words + [piece] })
        proof entries_stay_true(before, self)
      }
    }
  }

  proof plain_pieces_stand(@glossary, all, pieces)
  all
}

// Returns the first number of each run that's ready-made.
fn ready_runs(page: [Phrase]) -> List<Size> {
  claim are_runs(result, page)

  var starts = List<Size>()
  for number, phrase in page {
    if is_ready(phrase) and (number == 0 or not is_ready(page[number - 1])) { starts.push(number) }
  }

  starts
}

const max_phrase_depth = 32

// No number on the shelf may ever ask this rule for this number, so its name may be missing,
// endless or huge. Those are left out, along with any that takes too many calls to reach.
fn Phrasebook.add_phrase(edit self, rules: [Rule], id: Size, number: Size, depth: Int) -> Phrase? {
  proved require @is_true() and @glossary.are_rules(rules) and @glossary.wordings.size == 0
  proved require id < @glossary.language.rules.size
  claim @follows(old self) and identical(@glossary, old @glossary)
  claim if result is some(phrase) {
    fits(@text, phrase) and @glossary.language.names(id, number, text_of(@text, phrase))
  }

  spec language = @glossary.language
  if @pages[page_of(id)].get(number) != not_tried { return @ready_made(id, number) }

  if depth > max_phrase_depth { return none }

  @pages[page_of(id)][number] = left_out
  form = try rules[id].form_of(number)
  prove @glossary.is_form(form, id)
  quotient = form.divider.quotient(number)
  remainder = number - quotient * form.divider.divisor
  pieces = if remainder == 0 { form.round } else { form.other }
  prove remainder == number % form.clause.divisor
  proof grammar.no_pieces_say_nothing(language, quotient, remainder)

  // A template has at most two calls, and no two words in a row.
  var parts = [Phrase {}; 5]
  for i, piece in pieces {
    invariant @follows(old self) and identical(@glossary, old @glossary) and i <= parts.size
    invariant language.says(
      @glossary.pieces_of(pieces[..i]),
      quotient,
      remainder,
      joined(@text, parts[..i]),
    )

    spec (text, before) = (@text, parts[..i])
    prove @glossary.knows(piece, form.low / form.clause.divisor, @glossary.quotients_end(form))
    part = match piece {
      :word(word) => {
        prove @glossary.is_entry(@text, word_page, word, @pages[word_page][word])
        @pages[word_page][word]
      }
      :worded(_) => panic("worded pages are made later")
      :call(callee, :quotient) => try @add_phrase(rules, callee, quotient, depth + 1)
      :call(callee, :remainder) => try @add_phrase(rules, callee, remainder, depth + 1)
    }

    parts[i] = part
    proof joined_text_stays(text, @text, before)
    proof grammar.one_piece_says_its_text(
      language,
      @glossary.meaning(piece)[0],
      quotient,
      remainder,
      text_of(@text, part),
    )
    proof one_more_is_said(
      @glossary,
      pieces,
      i,
      quotient,
      remainder,
      joined(@text, before),
      text_of(@text, part),
    )
  }

  proof grammar.clauses_give_names(
    language,
    id,
    form.clause,
    number,
    joined(@text, parts[..pieces.size]),
  )
  phrase = try @join(parts[..pieces.size])
  prove @glossary.is_entry(@text, page_of(id), number, phrase)
  @pages[page_of(id)][number] = phrase
  phrase
}

// `room` is how many more phrases may be made.
fn Phrasebook.add_worded_pages(
  edit self,
  edit forms: [Form],
  id: ProofOnly<Int>,
  small: Size,
  size: Amount,
  edit room: Int,
) {
  proved require @is_true() and @glossary.are_forms(forms, id) and size == @glossary.size
  claim @follows(old self) and (old @pages).is_prefix_of(@pages) and @glossary.are_forms(forms, id)

  for i in 0..forms.size {
    last = (min(forms[i].high, size) - 1) / forms[i].divider.divisor
    if forms[i].high <= small or last >= min(max_worded, room) { continue }
    room -= last + 1
    spec before = @glossary
    fewer = @add_worded_page(forms[i], last, id)
    proof forms_stay_true(before, @glossary, forms, id)
    if fewer is some(pieces) {
      forms[i].other = pieces
      prove @glossary.is_form(forms[i], id)
    }
  }
}

// Returns what the form says with the new page, or none if some quotient isn't ready-made.
fn Phrasebook.add_worded_page(
  edit self,
  form: Form,
  last_quotient: Size,
  id: ProofOnly<Int>,
) -> List<Said>? {
  spec first = form.low / form.divider.divisor
  spec end = last_quotient + 1
  proved require @is_true() and @glossary.is_form(form, id) and @glossary.quotients_end(form) == end
  claim @follows(old self) and (old @pages).is_prefix_of(@pages)
  claim if result is some(pieces) {
    @glossary.stand_for(pieces, form.clause.template.other, first, end)
  }

  at = try form.other.find_where(piece => piece is :call(_, :quotient))
  :call(rule, _) = form.other[at] else panic("a call was found there")
  (before, after) = (@word_in(form.other, at - 1), @word_in(form.other, at + 1))
  (from, to) = (at - Int(before.size > 0), at + 1 + Int(after.size > 0))
  spec wording = Wording { pieces: @glossary.pieces_of(form.other[from..to]), first, end }
  var page = List.filled(last_quotient + 1, left_out)
  for quotient in form.low / form.divider.divisor..page.size {
    invariant every i in first..min(quotient, end) {
      wording.is_said(@glossary.language, @text, i, page[i])
    }

    name = try @ready_made(rule, quotient)
    proof a_name_is_worded(self, form.other, from, at, to, rule, quotient, before, after)
    page[quotient] = try @join([before, name, after])
  }

  var pieces = copy form.other
  pieces.replace_range(from, to, [:worded(@pages.size)])
  spec plain = self
  @pages.push(page)
  @glossary = proof_only(Glossary { ..@glossary, wordings: @glossary.wordings + [wording] })
  proof entries_stay_true(plain, self)

  proof a_wording_stands(
    plain.glossary, @glossary, form.other, form.clause.template.other, from, at, to, wording,
    plain.pages.size,
  )
  pieces
}

// Returns an empty phrase if there's no word at that place.
fn Phrasebook.word_in(self, pieces: [Said], at: Int) -> Phrase {
  if pieces.get(at) is some(:word(word)) { @pages[word_page][word] } else { Phrase {} }
}

// Returns none if the result would be too long.
fn Phrasebook.join(edit self, parts: [Phrase]) -> Phrase? {
  proved require @is_true() and every part in parts { fits(@text, part) }
  claim @follows(old self) and @pages == old @pages and identical(@glossary, old @glossary)
  claim if result is some(phrase) {
    fits(@text, phrase) and text_of(@text, phrase) == joined(old @text, parts)
  }

  size = parts.sum(part => Int(part.size))
  if size > short_size { return none }
  if parts.find_where(part => part.size == size) is some(whole) {
    proof one_part_is_all(@text, parts, whole)
    return parts[whole]
  }

  start = @text.size
  for done, part in parts {
    invariant @text == old @text + joined(old @text, parts[..done])

    at = @text.size
    @text.grow_by(part.size, 0)
    @text.copy_items(part.start, at, part.size)
  }

  Phrase { start: u32(start), size: u32(@text.size - start) }
}
