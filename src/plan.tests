import ./helpers { english, outgrows, tiny, verdict }
import ./notation

fn verdict_on_planning(source: Str, below: Amount, max_states: Int = 100_000) -> Text {
  verdict(() => make(notation.parse(source), below, max_states))
}

// How many names a node stands for.
fn count(plan: Plan, id: Size) -> Int {
  plan.nodes[id].options.sum(option => {
    var product = 1
    for step in option.steps {
      if step is :node(inner, _) { product *= count(plan, inner) }
    }

    product
  })
}

test "English has a way to say each of a quadrillion numbers" {
  below = each(1, 21, 1001, 123_456_789, numbers.quadrillion)
  plan = make(notation.parse(english), below, 1000)
  expect count(plan, plan.root) == below
}

test "blocks hold exactly the numbers in their range" (low: u8, size: u8, divisor: u8) {
  range = Range { low, high: Int(low) + size }
  cut = blocks(range, Int(divisor) + 1)
  var found = List<Int>()
  for block in cut {
    for quotient in block.quotients.low..block.quotients.high {
      for remainder in block.remainders.low..block.remainders.high {
        expect remainder < block.divisor
        found.push(quotient * block.divisor + remainder)
      }
    }
  }

  expect cut.size <= 3
  expect found == List.filled_by(size, i => low + i)
}

test "a missed number is named, however deep the gap is" {
  expect verdict_on_planning(tiny("1..3: a b c"), 4)
    == `0 has no name, because rule "top" has no line for 0`
  expect verdict_on_planning(tiny("0..2: a b c"), 4)
    == `3 has no name, because rule "top" has no line for 3`
  expect verdict_on_planning(tiny("0..2: a b c"), 3) == "accepted"

  gap = english.replace("\{q} trillion", "\{few q} trillion") + "rule few\n1..6: \"\{number n}\""
  expect verdict_on_planning(gap, numbers.quadrillion)
    == `7000000000000 has no name, because rule "few" has no line for 7`
}

test "a rule that never gets anywhere is refused" {
  expect verdict_on_planning(tiny(`0: a; 1..: b{n}`), 5)
    == `1 has no name, because rule "top" leads back to itself for 1`
  expect verdict_on_planning(tiny(`0.. by 2: {q}a{r}`), 5)
    == `0 has no name, because rule "top" leads back to itself for 0`
}

test "rules can nest as deep as the limit, and no deeper" {
  for depth in [max_nesting, max_nesting + 1] {
    calls = List.filled_by(depth - 1, i => "0: \"\{r{i} n}\"; rule r{i}; ").join("")
    expect verdict_on_planning(tiny(calls + "0: a"), 1)
      == if depth == max_nesting {
        "accepted"
      } else {
        "its rules call each other more than 1000 deep"
      }
  }
}

test "a rule that's already planned counts toward the depth of a later caller" {
  chain = max_nesting / 2
  for depth in [max_nesting, max_nesting + 1] {
    var lines: Text = `0: "{first0 n}"; 1 by 2: "{second0 q}"; `
    for i in 0..chain - 1 { lines += "rule first{i}; 0: \"\{first{i + 1} n}\"; " }
    lines += "rule first{chain - 1}; 0: a; "
    for i in 0..depth - chain - 2 { lines += "rule second{i}; 0: \"\{second{i + 1} n}\"; " }
    lines += "rule second{depth - chain - 2}; 0: \"b\{first0 n}\""
    expect verdict_on_planning(tiny(lines), 2)
      == if depth == max_nesting {
        "accepted"
      } else {
        "its rules call each other more than 1000 deep"
      }
  }
}

test "a plan can outgrow the state limit" {
  expect verdict_on_planning(english, numbers.quadrillion, max_states: 50) == outgrows(50)
}
