// Reads a template such as "{q} hundred[ and {small r}]".

import scan
import ./alphabet { Alphabet }
import ./grammar { Part, Piece, Template }
import ./mistake { Mistake }
import ./strays

// What a template needs to know about the line that it's on.
pub data Context {
  rule: Size,
  rule_ids: read Map<Text, Size>,
  divides: Bool,
  letters: read Alphabet,
}

const marks = ascii_set(`{}[]|`)

// Which numbers the text at some point of a template is spoken for.
type Spoken = always | unless_round | if_round

pub fn parse(text: Str, context: Context) -> Template {
  var input = scan.new(text), template = Template { round: [], other: [] }
  var spoken = Spoken.always
  while not input.is_at_end() {
    if input.eat("[") {
      if spoken != :always { fail Mistake { message: "brackets can't be nested" } }
      if not context.divides {
        fail Mistake { message: "brackets need a `by` before the colon" }
      }

      spoken = :unless_round
    } else if spoken == :unless_round and input.eat("|") {
      spoken = :if_round
    } else if spoken != :always and input.eat("]") {
      spoken = :always
    } else {
      piece = parse_piece(edit input, context)
      if spoken != :unless_round { append(edit template.round, piece) }
      if spoken != :if_round { append(edit template.other, piece) }
    }
  }

  if spoken != :always { fail Mistake { message: "a [ is never closed" } }
  Template {
    round: with_words_joined(template.round, context.letters),
    other: with_words_joined(template.other, context.letters),
  }
}

fn parse_piece(edit input: scan.Scanner, context: Context) -> Piece {
  if input.eat("\{") {
    inside = input.eat_until('}')
    if not input.eat("}") {
      fail Mistake { message: "a \{ is never closed (a template with a space needs quotes)" }
    }

    return parse_call(inside, context)
  }

  word = input.eat_until_one_of(marks)
  if word.is_empty() {
    fail Mistake { message: "there's a stray {input.rest.first_bytes(1)}" }
  }

  :word(word)
}

fn parse_call(inside: Str, context: Context) -> Piece {
  match inside.words().list() {
    [part] => :call(context.rule, parse_part(part, context))
    [name, part] => {
      rule = context.rule_ids.get(name) else fail Mistake { message: "there's no rule \"{name}\"" }
      :call(rule, parse_part(part, context))
    }
    else => fail Mistake { message: `braces hold a rule and a part, as in {tens q}` }
  }
}

fn parse_part(word: Str, context: Context) -> Part {
  match (word, context.divides) {
    ("n", false) | ("q", true) => :quotient
    ("r", true) => :remainder
    (_, true) => fail Mistake { message: "a line with `by` can say q or r, but not \"{word}\"" }
    (_, false) => fail Mistake { message: "a line without `by` can say n, but not \"{word}\"" }
  }
}

fn append(edit pieces: List<Piece>, piece: Piece) {
  if piece is :call(_, part) and pieces.any(earlier => earlier.says(part)) {
    fail Mistake { message: "a template can say each of n, q and r only once" }
  }

  pieces.push(piece)
}

// Words are side by side only at the ends of brackets. Once they're checked, they're said as one.
fn with_words_joined(pieces: [Piece], letters: Alphabet) -> List<Piece> {
  var joined = List<Piece>()
  for run in pieces.chunks_by(piece => piece is :word(_)) {
    words = run.filter_map(piece => if piece is :word(word) { word[..] } else { none })
    if words.is_empty() {
      joined.extend(run)
    } else {
      check_words(words, letters)
      joined.push(:word(words.join("")))
    }
  }

  joined
}

// The end of a bracket can be a join, which may strand a character, or can fall inside a letter.
fn check_words(words: [Str], letters: Alphabet) {
  // A lone word has no join to choose, so the check below settles it, and is quicker.
  sound = if words.size > 1 { strays.count_sound(words, letters) } else { 0 }
  rest = words[sound..].join("")
  if strays.in_word(rest, letters) is some(character) {
    fail Mistake { message: "\"{rest}\" has \"{character}\", which isn't in the alphabet" }
  }
}
