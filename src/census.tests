// Counts the names that sort before a given one, at any size, straight from the grammar's rules.
//
// This is a second opinion on a position, so it uses no automaton and no plan. It says a range of
// numbers against the given name, and tallies how many have come before it, after it, or level.
import ./grammar { Grammar, Piece }
import ./helpers { first_letter, samples, letters_of, sort_key }
import ./notation

// A name that's level has the given one's first `matched` letters, and then text that's too short
// to split yet.
type Standing = before | after | level(matched: Int, unsplit: Text)

type Tally = Map<Standing, Int>

// From `low` up to but not including `high`.
data Run { low: Int, high: Int }

type Census {
  language: read Grammar,
  letters: [Text],
  key: List<Int>,
  known: Map<(Size, Run, Standing), Tally> = Map(),
}

// The grammar has to name every number below `size`.
pub fn names_before(language: Grammar, letters: [Text], size: Int, name: Str) -> Int {
  var census = Census { language, letters, key: sort_key(name, letters) }, total = 0
  for standing, count in census.say_rule(0, Run { low: 0, high: size }, :level(0, "")) {
    match census.say_word(standing, "", is_last: true) {
      :before => total += count
      :level(matched, _) if matched < census.key.size => total += count
      else => {}
    }
  }

  total
}

fn Census.say_word(self, standing: Standing, word: Str, is_last: Bool = false) -> Standing {
  :level(so_far, unsplit) = standing else return standing
  var matched = so_far, rest = unsplit + word
  while not rest.is_empty() {
    if not is_last and @letters.any(letter => letter != rest and letter.starts_with(rest)) { break }
    letter = first_letter(rest, @letters)
    wanted = @key.get(matched) else return :after
    if letter != wanted {
      return if letter < wanted { :before } else { :after }
    }

    (matched, rest) = (matched + 1, copy rest[@letters[letter].size..])
  }

  :level(matched, rest)
}

fn Census.say_rule(edit self, rule: Size, run: Run, standing: Standing) -> Tally {
  if run.low >= run.high { return Tally() }
  if standing is :before | :after { return Map.of_pairs([(standing, run.high - run.low)]) }
  if @known.get((rule, run, standing)) is some(tally) { return tally }

  span = @language.rules[rule].span_of(run.low) else panic("every number has a name")
  clause = @language.rules[rule].clauses[span.clause]
  (divisor, high) = (clause.divisor, min(run.high, span.high))

  // This much of the run is either within one quotient, or all of the numbers with some quotients.
  is_whole = run.low % divisor == 0 and high - run.low >= divisor
  end = if is_whole { high - high % divisor } else { min(high, (run.low + 1).round_up(divisor)) }
  quotients = Run { low: run.low / divisor, high: (end - 1) / divisor + 1 }
  others = Run { low: max(run.low % divisor, 1), high: (end - 1) % divisor + 1 }

  var tally = @say_rule(rule, Run { low: end, high: run.high }, standing)
  if run.low % divisor == 0 {
    add(
      edit tally,
      @say_clause(clause.template.round, quotients, Run { low: 0, high: 1 }, standing),
    )
  }

  if others.low < others.high {
    add(edit tally, @say_clause(clause.template.other, quotients, others, standing))
  }

  @known[(rule, run, standing)] = tally
  tally
}

fn Census.say_clause(
  edit self,
  pieces: [Piece],
  quotients: Run,
  remainders: Run,
  start: Standing,
) -> Tally {
  var tally: Tally = Map.of_pairs([(start, 1)])
  for piece in pieces {
    var next = Tally()
    for standing, count in tally {
      match piece {
        :word(word) => next.get_or_insert(@say_word(standing, word), 0) += count
        :call(rule, :quotient) => add(edit next, @say_rule(rule, quotients, standing), count)
        :call(rule, :remainder) => add(edit next, @say_rule(rule, remainders, standing), count)
      }
    }

    tally = next
  }

  tally
}

fn add(edit total: Tally, more: Tally, times: Int = 1) {
  for standing, count in more { total.get_or_insert(standing, 0) += count * times }
}

test "on a shelf that's small enough to list, the census agrees with sorting" {
  source = each(samples)
  (language, letters) = (notation.parse(source), letters_of(source))
  var names = List.filled_by(4000, number => language.spell(number))
  names.sort_by(name => sort_key(name, letters))
  for index in 0..names.size by 97 {
    expect names_before(language, letters, names.size, names[index]) == index
  }
}
