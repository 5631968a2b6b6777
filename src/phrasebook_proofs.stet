// What makes a phrasebook true to its grammar.

part of phrasebook

// What the pages stand for. The book is for the numbers below `size`.
pub spec data Glossary { language: Grammar, size: Int, words: List<Piece>, wordings: List<Wording> }

// A worded page has what these pieces say for each quotient from `first` up to `end`.
pub spec data Wording { pieces: List<Piece>, first: Int, end: Int }

pub spec fn Phrasebook.is_sound(self) -> Bool {
  @is_true()
    and @rules.size == @glossary.language.rules.size
    and @glossary.are_rules(@rules)
    and every id, rule in @rules { are_runs(rule.ready_from, @pages[id + 1]) }
}

spec fn Phrasebook.is_true(self) -> Bool {
  @pages.size == @glossary.first_worded() + @glossary.wordings.size
    and @pages[word_page].size == @glossary.words.size
    and (every i, wording in @glossary.wordings {
      @pages[@glossary.first_worded() + i].size == wording.end
    })
    and every page, phrases in @pages {
      every index, phrase in phrases { @glossary.is_entry(@text, page, index, phrase) }
    }
}

spec fn Phrasebook.follows(self, earlier: Phrasebook) -> Bool {
  @is_true()
    and @glossary.extends(earlier.glossary)
    and earlier.text.is_prefix_of(@text)
    and earlier.pages.size <= @pages.size
    and every page in 1..earlier.pages.size { @pages[page].size == earlier.pages[page].size }
}

spec fn Glossary.extends(self, earlier: Glossary) -> Bool {
  identical(@language, earlier.language)
    and @size == earlier.size
    and earlier.words.is_prefix_of(@words)
    and earlier.wordings.is_prefix_of(@wordings)
}

spec fn Glossary.first_worded(self) -> Int { 1 + @language.rules.size }

spec fn Glossary.wording(self, page: Int) -> Wording? { @wordings.get(page - @first_worded()) }

pub spec fn fits(text: [u8], phrase: Phrase) -> Bool { phrase.start + phrase.size <= text.size }

pub spec fn text_of(text: [u8], phrase: Phrase) -> [u8] {
  if fits(text, phrase) { text[phrase.start..phrase.start + phrase.size] } else { [] }
}

spec fn joined(text: [u8], parts: [Phrase]) -> [u8] {
  last = parts.last() else return []
  joined(text, parts[..parts.size - 1]) + text_of(text, last)
}

spec fn Glossary.is_entry(self, text: [u8], page: Int, index: Int, phrase: Phrase) -> Bool {
  opaque

  if page == word_page {
    @words.get(index) is some(:word(word))
      and fits(text, phrase)
      and text_of(text, phrase) == word.bytes
  } else if page < @first_worded() {
    phrase.size > short_size
      or (fits(text, phrase) and @language.names(page - 1, index, text_of(text, phrase)))
  } else {
    @wording(page) is some(wording)
      and (index < wording.first or wording.is_said(@language, text, index, phrase))
  }
}

spec fn Wording.is_said(
  self,
  language: Grammar,
  text: [u8],
  quotient: Int,
  phrase: Phrase,
) -> Bool {
  fits(text, phrase) and language.says(@pieces, quotient, 0, text_of(text, phrase))
}

spec fn are_runs(starts: [Size], page: [Phrase]) -> Bool {
  (every j in 0..starts.size {
    every i in 0..j { starts[i] < starts[j] }
  })
    and every number, phrase in page {
      phrase.size > short_size
        or starts.has(number)
        or (number > 0 and page[number - 1].size <= short_size)
    }
}

spec fn Glossary.are_rules(self, rules: [Rule]) -> Bool {
  every id, rule in rules { @are_forms(rule.forms, id) }
}

spec fn Glossary.are_forms(self, forms: [Form], id: Int) -> Bool {
  every form in forms { @is_form(form, id) }
}

spec fn Glossary.is_form(self, form: Form, id: Int) -> Bool {
  opaque

  rule = @language.rules.get(id) else return false
  (first, end) = (form.low / form.divider.divisor, @quotients_end(form))
  form.divider.divisor == form.clause.divisor
    and (every number in Int(form.low)..form.high { rule.clause_for(number) == form.clause })
    and @stand_for(form.round, form.clause.template.round, first, end)
    and @stand_for(form.other, form.clause.template.other, first, end)
}

// One more than the greatest quotient that the form can get.
spec fn Glossary.quotients_end(self, form: Form) -> Int {
  max(min(Int(form.high), @size) - 1, 0) / form.divider.divisor + 1
}

// They say what the template's pieces do, for the quotients from `first` up to `end`.
spec fn Glossary.stand_for(self, all: [Said], pieces: [Piece], first: Int, end: Int) -> Bool {
  @pieces_of(all) == pieces
    and (every said in all { @knows(said, first, end) })
    and say_each_part_once(all)
}

spec fn Glossary.knows(self, said: Said, first: Int, end: Int) -> Bool {
  match said {
    :word(word) => @words.get(word) is some(:word(_))
    :call(rule, _) => rule < @language.rules.size
    :worded(page) => @wording(page) is some(wording)
      and wording.first <= first
      and end <= wording.end
      and grammar.leaves_out(wording.pieces, :remainder)
  }
}

spec fn Glossary.meaning(self, said: Said) -> [Piece] {
  match said {
    :word(word) => if word < @words.size { [@words[word]] } else { [] }
    :call(rule, part) => [:call(rule, part)]
    :worded(page) => if @wording(page) is some(wording) { wording.pieces } else { [] }
  }
}

spec fn Glossary.pieces_of(self, all: [Said]) -> [Piece] {
  last = all.last() else return []
  @pieces_of(all[..all.size - 1]) + @meaning(last)
}

spec fn Said.part(self) -> Part? {
  match self {
    :word(_) => none
    :call(_, part) => part
    :worded(_) => Part.quotient
  }
}

spec fn say_each_part_once(all: [Said]) -> Bool {
  every j in 0..all.size {
    every i in 0..j { all[i].part() is none or all[i].part() != all[j].part() }
  }
}

spec fn Glossary.is_plainly(self, said: Said, piece: Piece) -> Bool {
  not (said is :worded(_)) and @knows(said, 0, 0) and @meaning(said) == [piece]
}

proof fn dividing_by_multiplying(number: Int, divisor: Int, reciprocal: Int, scale: Int) {
  spec whole = (1 << 63) * scale

  require 0 <= number <= 1 << 56, 0 < reciprocal * divisor - whole <= divisor <= scale

  claim 2 * number * reciprocal / (1 << 64) / scale == number / divisor

  (quotient, error) = (number / divisor, reciprocal * divisor - whole)
  prove number * error < whole
  prove quotient * divisor * whole <= number * whole
  prove (number + 1) * whole <= (quotient + 1) * divisor * whole
}

proof fn entries_stay_true(before: Phrasebook, after: Phrasebook) {
  require before.is_true(),
    after.glossary.extends(before.glossary),
    before.text.is_prefix_of(after.text)
  claim every page, phrases in before.pages {
    every index, phrase in phrases { after.glossary.is_entry(after.text, page, index, phrase) }
  }
}

proof fn pieces_stay_true(
  before: Glossary,
  after: Glossary,
  all: [Said],
  pieces: [Piece],
  first: Int,
  end: Int,
) {
  require after.extends(before), before.stand_for(all, pieces, first, end)
  claim after.stand_for(all, pieces, first, end)
}

proof fn meanings_stay(before: Glossary, after: Glossary, all: [Said], first: Int, end: Int) {
  require after.extends(before), every said in all { before.knows(said, first, end) }
  claim after.pieces_of(all) == before.pieces_of(all)
  decreases all.size

  if all.size > 0 {
    meanings_stay(before, after, all[..all.size - 1], first, end)
  }
}

proof fn forms_stay_true(before: Glossary, after: Glossary, forms: [Form], id: Int) {
  require after.extends(before), before.are_forms(forms, id)
  claim every form in forms { after.is_form(form, id) } by {
    (first, end) = (form.low / form.divider.divisor, before.quotients_end(form))
    pieces_stay_true(before, after, form.round, form.clause.template.round, first, end)
    pieces_stay_true(before, after, form.other, form.clause.template.other, first, end)
  }
}

proof fn rules_stay_true(before: Glossary, after: Glossary, rules: [Rule]) {
  require after.extends(before), before.are_rules(rules)
  claim every id, rule in rules { after.are_forms(rule.forms, id) } by {
    forms_stay_true(before, after, rule.forms, id)
  }
}

proof fn plain_pieces_stand(glossary: Glossary, all: [Said], pieces: [Piece]) {
  require all.size == pieces.size, every i, said in all { glossary.is_plainly(said, pieces[i]) }
  claim glossary.pieces_of(all) == pieces
  decreases all.size

  if all.size > 0 {
    plain_pieces_stand(glossary, all[..all.size - 1], pieces[..all.size - 1])
  }
}

proof fn joined_text_stays(before: [u8], after: [u8], parts: [Phrase]) {
  require before.is_prefix_of(after), every part in parts { fits(before, part) }
  claim joined(after, parts) == joined(before, parts)
  decreases parts.size

  if parts.size > 0 { joined_text_stays(before, after, parts[..parts.size - 1]) }
}

proof fn one_part_is_all(text: [u8], parts: [Phrase], at: Int) {
  require 0 <= at < parts.size, parts[at].size == parts.sum(part => Int(part.size))
  claim joined(text, parts) == text_of(text, parts[at])
}

proof fn one_more_is_said(
  glossary: Glossary,
  all: [Said],
  i: Int,
  q: Int,
  r: Int,
  start: [u8],
  more: [u8],
) {
  require 0 <= i < all.size, glossary.language.says(glossary.pieces_of(all[..i]), q, r, start)
  require glossary.language.says(glossary.meaning(all[i]), q, r, more)
  claim glossary.language.says(glossary.pieces_of(all[..i + 1]), q, r, start + more)

  grammar.pieces_join(
    glossary.language,
    glossary.pieces_of(all[..i]),
    glossary.meaning(all[i]),
    q,
    r,
    start,
    more,
  )
}

proof fn meanings_join(glossary: Glossary, first: [Said], second: [Said]) {
  claim glossary.pieces_of(first + second) == glossary.pieces_of(first) + glossary.pieces_of(second)
  decreases second.size

  if second.size > 0 { meanings_join(glossary, first, second[..second.size - 1]) }
}

// Either there's no piece from `from` to `to`, or it's the word that has this phrase.
spec fn Phrasebook.is_word_or_nothing(
  self,
  all: [Said],
  from: Int,
  to: Int,
  phrase: Phrase,
) -> Bool {
  0 <= from <= to <= all.size
    and fits(@text, phrase)
    and if from == to {
      phrase.size == 0
    } else {
      to == from + 1
        and all[from] is :word(word)
        and @pages.size > 0
        and @pages[word_page].get(word) == phrase
    }
}

proof fn a_name_is_worded(
  book: Phrasebook,
  all: [Said],
  from: Int,
  at: Int,
  to: Int,
  rule: Size,
  quotient: Int,
  before: Phrase,
  after: Phrase,
) {
  spec (glossary, language) = (book.glossary, book.glossary.language)

  require book.is_true(),
    book.is_word_or_nothing(all, from, at, before),
    book.is_word_or_nothing(all, at + 1, to, after)
  require all[at] == :call(rule, :quotient),
    rule < language.rules.size,
    0 <= quotient < book.pages[rule + 1].size

  spec name = book.pages[rule + 1][quotient]

  require name.size <= short_size

  claim fits(book.text, name)
    and language.says(glossary.pieces_of(all[from..to]), quotient, 0, joined(book.text, [
      before,
      name,
      after,
    ]))

  (a, b, c) = (text_of(book.text, before), text_of(book.text, name), text_of(book.text, after))
  one_more_is_said(glossary, all[from..to], at - from, quotient, 0, a, b)
}

proof fn a_wording_stands(
  before: Glossary,
  after: Glossary,
  all: [Said],
  pieces: [Piece],
  from: Int,
  at: Int,
  to: Int,
  wording: Wording,
  page: Size,
) {
  require after.extends(before),
    after.wording(page) == wording,
    before.stand_for(all, pieces, wording.first, wording.end)
  require 0 <= from <= at < to <= all.size, all[at] is :call(_, :quotient)
  require every i in from..to { i == at or all[i] is :word(_) }
  require wording.pieces == before.pieces_of(all[from..to])

  spec fewer = all[..from] + [:worded(page)] + all[to..]
  claim after.stand_for(fewer, pieces, wording.first, wording.end)

  pieces_stay_true(before, after, all, pieces, wording.first, wording.end)
  meanings_stay(before, after, all[from..to], wording.first, wording.end)
  no_remainder_is_said(before, all[from..to])
  prove all == all[..from] + all[from..to] + all[to..]
  meanings_join(after, all[..from], all[from..to])
  meanings_join(after, all[..from] + all[from..to], all[to..])
  meanings_join(after, all[..from], [:worded(page)])
  meanings_join(after, all[..from] + [:worded(page)], all[to..])
  prove after.pieces_of([:worded(page)]) == wording.pieces
  prove every i, said in fewer {
    said.part() == all[if i < from { i } else if i == from { at } else { i - from - 1 + to }].part()
  }
}

proof fn no_remainder_is_said(glossary: Glossary, all: [Said]) {
  require every said in all {
    glossary.knows(said, 0, 0) and (said is :word(_) or said is :call(_, :quotient))
  }

  claim grammar.leaves_out(glossary.pieces_of(all), :remainder)
  decreases all.size

  if all.size > 0 { no_remainder_is_said(glossary, all[..all.size - 1]) }
}
