import ./agreement { check_answers, found, questions_about }
import ./helpers { english, sample_numbers, samples, tiny }
import ./library { compile }

test "the samples' answers are the plain searches'" {
  shelved = compile(each(samples))
  check_answers(shelved, 5000, questions_about(shelved, sample_numbers()))
}

test "so are the answers to odd lines" {
  var input = List<u8>()
  subjects = [
    "",
    " ",
    "0",
    "007",
    "1,000",
    "10^15",
    "9".repeat(15),
    "1{"0".repeat(15)}",
    "9".repeat(16),
    "9".repeat(40),
    "{"0".repeat(40)}1",
    "-1",
    "+1",
    "1 ",
    "12:",
    "1/2",
    "one",
    "one\r",
    "one\u{0}",
    "é",
    "one ".repeat(100),
  ]
  for word in ["spell ", "parse ", "find ", "at ", "at", "At ", "spel ", "!t ", ""] {
    for subject in subjects {
      input.extend("{word}{subject}\n{word}{subject}\r\n{word}{subject}")
      input.extend([0xff, '\n'])
    }
  }

  input.extend("\n".repeat(300) + "at 1\n".repeat(600) + "parse t\n")
  check_answers(compile(english, each(1, 1000, numbers.quadrillion)), 5000, input)
}

test "and those with very long names" {
  shelved = compile(tiny("0..2: {"a".repeat(2500)} b {"ab".repeat(40)}c; 3.. by 3: \{q}d\{r}"), 10)
  check_answers(shelved, 5000, questions_about(shelved, List.filled_by(10, n => n)))
}

test "and those whose names read as numbers, on the shelf or off it" {
  size = each(10, 11, 12, 300, 1200)
  digits = each("0 1", "1 0", "1 ^", "1 *", "0 ,")
  shelved = compile("alphabet {digits}\nrule top\n0..1: {digits}\n2.. by 2: \{q}\{r}", size)
  check_answers(shelved, 5000, questions_about(shelved, List.filled_by(size, n => n)))
  for position in 1..=size {
    entry = shelved.entry_at(position) else panic("it's on the shelf")
    expect found(shelved, "{entry.number}") == "{position}"
    is_a_number = numbers.parse(entry.name) is some(number) and number < size
    if not is_a_number { expect found(shelved, entry.name) == "{position}" }
  }
}

test "text that's longer than the skimmer can count isn't a name, even if it starts or ends with one" {
  padding = " ".repeat((1 << 20) + each(-3, 0, 1))
  check_answers(
    compile(english),
    5000,
    "parse one\nparse one{padding}\nparse {padding}one\nparse two\n",
  )
}

// The claims about drafts go by the desk's own reader, so they can't see it differ from the other.
test "a desk reads a number as a single question does" (picks: List<u8>) {
  marks = "0001234567899,_^*+- "
  text = picks.first_items(20).map(pick => "{Char(marks[pick % marks.size])}").join("")
  expect Amount.of(read_number(text) else -1) == numbers.parse(text)
}
