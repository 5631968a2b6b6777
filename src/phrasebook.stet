// A grammar laid out for fast spelling, with each rule's names for small numbers ready-made.

import hint
import ./grammar { Grammar, Line, Part, Piece, Span }
import ./numbers { Amount }
import ./sheet { Phrase, put_phrase, put_word, short_size }

// A rule has a phrase for each number below `small`, up to the end of its last span.
pub type Phrasebook {
  small: Size,
  entry: Call,
  forms: List<Form> = [],
  phrases: List<Phrase> = [],
  text: List<u8> = [],
}

// A span of a rule. It has a Shape for round numbers, and then one for the others.
data Form { low: Amount, divisor: grammar.Divisor, shapes: [Shape; 2] }

// A template has at most two calls, and the second says the part that the first doesn't.
data Shape { words: [Phrase; 3], calls: [Call; 2], call_count: u8, first_part: Part }

// Where a rule's phrases and forms begin, and the form for the largest number that this call can
// pass. Most numbers have that form, and none has a later one.
data Call { first_phrase: u32 = 0, first_form: u32 = 0, last_form: u32 = 0 }

// Writes the name of a number on the shelf at `at`, and returns where it ends.
pub inline fn Phrasebook.spell(self, number: Amount, edit out: [u8], at: Size) -> Size {
  @say(@entry, number, edit out, at)
}

inline fn Phrasebook.say(self, call: Call, number: Amount, edit out: [u8], at: Size) -> Size {
  if @ready_made(call, number) is some(phrase) { return put_phrase(edit out, at, @text, phrase) }
  @say_in_parts(call, number, edit out, at)
}

simd fn Phrasebook.say_in_parts(
  self,
  first_call: Call,
  whole: Amount,
  edit out: [u8],
  start: Size,
) -> Size {
  var call = first_call, number: Amount = whole, at: Size = start
  loop {
    (shape, first, second) = @divide(call, number)
    if shape.words[0].size > 0 { at = put_word(edit out, at, @text, shape.words[0]) }
    if shape.call_count == 0 { return at }
    at = @say(shape.calls[0], first, edit out, at)
    at = put_word(edit out, at, @text, shape.words[1])
    if shape.call_count == 1 { return at }
    if second < @small or shape.words[2].size > 0 {
      at = @say(shape.calls[1], second, edit out, at)
      return put_word(edit out, at, @text, shape.words[2])
    }

    (call, number) = (shape.calls[1], second)
  }
}

// Returns the number's shape, and its two parts in the order that they're said.
inline fn Phrasebook.divide(self, call: Call, number: Amount) -> (read Shape, Amount, Amount) {
  var id: Size = call.last_form
  if number < @forms[id].low { id = @earlier_form(call, number) }
  form = @forms[id]
  (quotient, remainder) = (number / form.divisor, number % form.divisor)
  shape = form.shapes[Int(remainder != 0)]
  if shape.first_part == :quotient {
    (shape, quotient, remainder)
  } else {
    (shape, remainder, quotient)
  }
}

inline fn Phrasebook.earlier_form(self, call: Call, number: Amount) -> Size {
  hint.cold_path()
  if number >= @forms[call.last_form - 1].low { return call.last_form - 1 }
  Int(call.first_form)
    + @forms[call.first_form..call.last_form].partition_point(each => each.low <= number)
    - 1
}

// These stand for a name that's too long to keep, or isn't known to exist.
const left_out = Phrase { start: 0, size: short_size + 1 }
const not_tried = Phrase { start: 1, size: short_size + 1 }

inline fn Phrasebook.ready_made(self, call: Call, number: Amount) -> Phrase? {
  if number >= @small { return none }
  phrase = @phrases[Int(call.first_phrase) + number]
  if phrase.size <= short_size { phrase } else { none }
}

const max_small = 2048
const max_phrases = 1 << 15

// Small numbers end at a divisor, so that a call passes either only small numbers or hardly any,
// and the processor can predict which.
fn end_of_small(language: Grammar) -> Size {
  most = min(max_small, max_phrases / language.rules.size)
  divisors = language.rules.flat_map(rule => rule.lines.map(line => Int(line.divisor)))
  divisors.filter(divisor => divisor <= most).max() else 0
}

// The grammar must be known to name every number below `size`.
pub fn Phrasebook.new(language: Grammar, size: Amount) -> Phrasebook {
  small = min(end_of_small(language), size)
  var starts = List<Call>(), next = Call {}
  for rule in language.rules {
    starts.push(next)
    next.first_phrase += u32(min(small, rule.spans.last()?.high else 0))
    next.first_form += u32(rule.spans.size)
  }

  source = Source { language, starts }
  var book = Phrasebook { small, entry: source.call(0, size - 1) }
  book.phrases.grow_to(next.first_phrase, not_tried)
  for rule in language.rules {
    shapes = rule.lines.map(line => [
      book.add_words(line.template.round),
      book.add_words(line.template.other),
    ])
    for span in rule.spans {
      line = rule.lines[span.line]
      largest = min(span.high, size) - 1
      round = source.shape(line.template.round, shapes[span.line][0], line.divisor, largest)
      other = source.shape(line.template.other, shapes[span.line][1], line.divisor, largest)
      book.forms.push(Form { low: span.low, divisor: line.divisor, shapes: [round, other] })
    }
  }

  for number in 0..small {
    for id in 0..language.rules.size { _ = book.add_phrase(source, id, number, depth: 0) }
  }

  book.text.grow_by(sheet.slack, 0)
  book
}

// A grammar, and where each of its rules goes in the phrasebook.
data Source { language: read Grammar, starts: [Call] }

fn Source.call(self, rule: Size, largest: Int) -> Call {
  reached = @language.rules[rule].spans.partition_point(span => span.low <= largest)
  Call { ..@starts[rule], last_form: @starts[rule].first_form + u32(max(reached - 1, 0)) }
}

fn Source.shape(
  self,
  pieces: [Piece],
  words: [Phrase; 3],
  divisor: grammar.Divisor,
  largest: Int,
) -> Shape {
  var shape = Shape { words, calls: [Call {}; 2], call_count: 0, first_part: :quotient }
  for piece in pieces {
    :call(rule, part) = piece else continue
    if shape.call_count == 0 { shape.first_part = part }
    largest_part = if part == :quotient { largest / divisor } else { min(largest, divisor - 1) }
    shape.calls[shape.call_count] = @call(rule, largest_part)
    shape.call_count += 1
  }

  shape
}

// Returns what's said before, between and after the calls. A template has no two words in a row.
fn Phrasebook.add_words(edit self, pieces: [Piece]) -> [Phrase; 3] {
  var words = [Phrase {}; 3], calls = 0
  for piece in pieces {
    match piece {
      :call(..) => calls += 1
      :word(word) => {
        words[calls] = Phrase { start: u32(@text.size), size: u32(word.size) }
        @text.extend(word)
      }
    }
  }

  words
}

const max_phrase_depth = 32

// No number on the shelf may ever ask this rule for this number, so its name may be missing,
// endless or huge. Those are left out, along with any that takes too many calls to reach.
fn Phrasebook.add_phrase(
  edit self,
  source: Source,
  id: Size,
  number: Amount,
  depth: Int,
) -> Phrase? {
  rule = source.language.rules[id]
  if number >= (try rule.spans.last()).high or depth > max_phrase_depth { return none }
  slot = Int(source.starts[id].first_phrase) + number
  if @phrases[slot] != not_tried { return @ready_made(source.starts[id], number) }

  @phrases[slot] = left_out
  place = rule.spans.partition_point(span => span.high <= number)
  if number < rule.spans[place].low { return none }
  line = rule.lines[rule.spans[place].line]
  (quotient, remainder) = (number / line.divisor, number % line.divisor)
  words = copy @forms[Int(source.starts[id].first_form) + place].shapes[Int(remainder != 0)].words
  var parts = [words[0], Phrase {}, words[1], Phrase {}, words[2]], next = 1
  for piece in line.template.pieces(is_round: remainder == 0) {
    :call(callee, part) = piece else continue
    value = if part == :quotient { quotient } else { remainder }
    parts[next] = try @add_phrase(source, callee, value, depth + 1)
    next += 2
  }

  @phrases[slot] = try @join(parts)
  @phrases[slot]
}

// Returns none if the result would be too long.
fn Phrasebook.join(edit self, parts: [Phrase; 5]) -> Phrase? {
  size = parts.sum(part => Int(part.size))
  if size > short_size { return none }
  if parts.first_where(part => part.size == size) is some(whole) { return whole }

  start = @text.size
  @text.grow_by(size, 0)
  var at = start
  for part in parts {
    if part.size > 0 { @text.copy_items(part.start, at, part.size) }
    at += part.size
  }

  Phrase { start: u32(start), size: u32(size) }
}
