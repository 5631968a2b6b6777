// Reads a grammar file. README.md describes the notation.

import scan
import ./alphabet { Alphabet }
import ./grammar { Clause, Divisor, Grammar, Rule, Span }
import ./mistake { Mistake }
import ./ranges { Range, parse_number }
import ./refusal { Refusal }
import ./templates { Context }

// A line of the file that isn't blank or a comment.
type Statement { line_number: Int, text: Str }

// A `rule NAME` line, and the lines below it.
type Section { name: Text, body: List<Statement> }

// What a line says before its colon.
type Heading { range: Range, divisor: Divisor? }

const blanks = ascii_set(" \t")

pub fn parse(source: Str) -> Grammar fails Refusal {
  statements = statements_of(source)
  first = statements.first() else fail :incomplete
  letters = at_line(first, () => parse_alphabet(first.text))

  // Rules are named before any is read, since one may call another that's further down.
  var sections = List<Section>(), rule_ids = Map<Text, Size>()
  for statement in statements[1..] {
    if statement.text[0].is_digit() and edit sections.last() is some(section) {
      section.body.push(statement)
    } else {
      name = at_line(statement, () => parse_rule_name(statement.text, rule_ids))
      rule_ids[name] = sections.size
      sections.push(Section { name, body: [] })
    }
  }

  if sections.is_empty() { fail :incomplete }
  var rules = List<Rule>(), hidden_lines = List<Int>()
  for id, section in sections {
    (rule, line_numbers) = parse_rule(section, id, rule_ids, letters)
    hidden_lines.append(hidden_in(rule, line_numbers))
    rules.push(rule)
  }

  Grammar { alphabet: letters, rules, hidden_lines }
}

fn statements_of(source: Str) -> List<Statement> {
  var statements = List<Statement>()
  for index, line in source.trim_prefix("\u{feff}").lines() {
    text = line.trim()
    if text.is_empty() or text.starts_with("#") { continue }
    statements.push(Statement { line_number: index + 1, text })
  }

  statements
}

// Turns a mistake into a refusal that says which line has it.
fn at_line<T>(statement: Statement, read: fn() -> T fails Mistake) -> T fails Refusal {
  read() catch mistake { fail :bad_line(statement.line_number, mistake.message) }
}

// Splits at blanks, except inside quotes, and stops at a comment.
fn tokens(text: Str) -> List<Str> {
  var input = scan.new(text), found = List<Str>()
  loop {
    input.skip_while(blanks)
    if input.is_at_end() or input.eat("#") { return found }
    if input.eat("\"") {
      found.push(input.eat_until('"'))
      if not input.eat("\"") { fail Mistake { message: "a quote is never closed" } }
      if input.peek_byte() is some(next) and not blanks.has(next) {
        fail Mistake { message: "a closing quote needs a space after it" }
      }
    } else {
      found.push(input.eat_until_one_of(blanks))
    }
  }
}

fn parse_alphabet(text: Str) -> Alphabet {
  words = tokens(text)
  ["alphabet", _, ..] = words
    else fail Mistake { message: "a grammar starts with `alphabet` and its letters, in order" }

  Alphabet(words[1..]) catch problem { fail Mistake { message: problem.text() } }
}

fn parse_rule_name(text: Str, rule_ids: Map<Text, Size>) -> Text {
  ["rule", name] = tokens(text) else fail Mistake {
    message: "expected `rule NAME`, or below one, a line such as `1..2: one two`",
  }

  if rule_ids.has(name) {
    fail Mistake { message: "there's already a rule \"{name}\"" }
  }

  name
}

// Also returns the line number of each of the rule's clauses. A line that has a template for each
// number makes several.
fn parse_rule(
  section: Section,
  id: Size,
  rule_ids: Map<Text, Size>,
  letters: Alphabet,
) -> (Rule, List<Int>) {
  var clauses = List<Clause>(), spans = List<Span>(), line_numbers = List<Int>()
  for statement in section.body {
    at_line(statement, () => {
      (heading, texts) = parse_line(statement.text)
      context = Context { rule: id, rule_ids, divides: heading.divisor is not none, letters }
      for i, text in texts {
        template = templates.parse(text, context)
        (low, high) = if texts.size == 1 {
          (heading.range.low, heading.range.high)
        } else {
          (heading.range.low + i, heading.range.low + i + 1)
        }

        spans.push(Span { low, high, clause: clauses.size })
        clauses.push(Clause { divisor: heading.divisor else 1, template })
        line_numbers.push(statement.line_number)
      }
    })
  }

  (Rule(section.name, clauses, spans), line_numbers)
}

// The numbers of the lines whose clauses all win nothing, in order.
fn hidden_in(rule: Rule, line_numbers: [Int]) -> List<Int> {
  used = Set.of(rule.spans.map(span => line_numbers[span.clause]))
  var hidden = line_numbers.filter(line_number => not used.has(line_number))
  hidden.dedup()
  hidden
}

// A line has one template for its whole range, or one for each number in it.
fn parse_line(text: Str) -> (Heading, List<Str>) {
  (before, some(after)) = text.cut(':') else fail Mistake { message: "the line needs a colon" }
  heading = parse_heading(before)
  texts = tokens(after)
  if texts.is_empty() {
    fail Mistake { message: "there's no template (to say nothing, use \"\")" }
  }

  count = heading.range.high - heading.range.low
  if texts.size != 1 and texts.size != count {
    fail Mistake { message: "there are {texts.size} templates for {count.with_noun("number")}" }
  }

  (heading, texts)
}

fn parse_heading(text: Str) -> Heading {
  match text.words().list() {
    [range] => Heading { range: ranges.parse(range), divisor: none }
    [range, "by", divisor] => {
      number = parse_number(divisor)
      if number < 2 {
        fail Mistake { message: "a line has to divide by 2 or more" }
      }

      Heading { range: ranges.parse(range), divisor: number }
    }
    else => fail Mistake { message: "expected a range before the colon, as in `20..99 by 10`" }
  }
}
