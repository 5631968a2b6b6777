fn word_line(word: Str) -> Line {
  Line { divisor: 1, template: Template { round: [:word(word)], other: [:word(word)] } }
}

test "a line says its quotient and its remainder" {
  round: List<Piece> = [:call(0, :quotient), :word("x")]
  other: List<Piece> = [:call(0, :remainder), :word("-"), :call(0, :quotient), :word("x")]
  lines = [word_line("o"), word_line("i"), Line { divisor: 2, template: Template { round, other } }]
  rule = Rule("binary", lines, [
    Span { low: 0, high: 1, line: 0 },
    Span { low: 1, high: 2, line: 1 },
    Span { low: 0, high: 8, line: 2 },
  ])

  grammar = Grammar { alphabet: Alphabet(["o", "i", "x", "-"]), rules: [rule] }
  expect List.filled_by(6, n => grammar.spell(n)) == ["o", "i", "ix", "i-ix", "ixx", "i-ixx"]
}

type Small = Int where 0 <= it <= 12

test "each number goes to the earliest line that covers it" (bounds: List<(Small, Small)>) {
  ranges = List.filled_by(bounds.size, line => {
    (a, b) = bounds[line]
    Span { low: min(a, b), high: max(a, b) + 1, line }
  })

  rule = Rule("any", ranges.map(_ => word_line("a")), ranges)
  for number in 0..15 {
    expected = ranges.find_where(range => range.low <= number < range.high)
    expect rule.span_of(number).map(span => Int(span.line)) == expected
  }
}
