fn word_clause(word: Str) -> Clause {
  Clause { divisor: 1, template: Template { round: [:word(word)], other: [:word(word)] } }
}

test "a clause says its quotient and its remainder" {
  round: List<Piece> = [:call(0, :quotient), :word("x")]
  other: List<Piece> = [:call(0, :remainder), :word("-"), :call(0, :quotient), :word("x")]
  clauses = [
    word_clause("o"),
    word_clause("i"),
    Clause { divisor: 2, template: Template { round, other } },
  ]
  rule = Rule("binary", clauses, [
    Span { low: 0, high: 1, clause: 0 },
    Span { low: 1, high: 2, clause: 1 },
    Span { low: 0, high: 8, clause: 2 },
  ])

  grammar = Grammar { alphabet: Alphabet(["o", "i", "x", "-"]), rules: [rule] }
  expect List.filled_by(6, n => grammar.spell(n)) == ["o", "i", "ix", "i-ix", "ixx", "i-ixx"]
}

type Small = Int where 0 <= it <= 12

test "each number goes to the earliest clause that covers it" (bounds: List<(Small, Small)>) {
  ranges = List.filled_by(bounds.size, clause => {
    (a, b) = bounds[clause]
    Span { low: min(a, b), high: max(a, b) + 1, clause }
  })

  rule = Rule("any", ranges.map(_ => word_clause("a")), ranges)
  for number in 0..15 {
    expected = ranges.find_where(range => range.low <= number < range.high)
    expect rule.span_of(number).map(span => Int(span.clause)) == expected
  }
}
