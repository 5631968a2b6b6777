// Works out every way that a grammar can go for a range of numbers, without visiting the numbers.
//
// Each rule is expanded once for each range that it's asked for. A line's range is cut into blocks
// in which any quotient goes with any remainder, so a block is just a sequence of smaller ranges.
// This is where a number that has no name comes to light.

import ./grammar { Grammar, Line, Part, Piece }
import ./numbers { Amount }
import ./refusal { Refusal, Request, check_size, max_nesting }

// A node uses only nodes that come before it, and no two are the same.
pub data Plan { nodes: List<Node>, words: List<Text>, root: Size }

// The names of a range of numbers. `nesting` is the longest chain of rules from here.
pub data Node { options: List<Option>, nesting: Int }

// One way to start a name. The number's distance from the start of the node's range is `offset`,
// plus `scale` times the distance that's chosen within each of the nodes in `steps`.
pub data Option { offset: Int, steps: List<Step> }

pub type Step = word(Size) | node(id: Size, scale: Int)

// From `low` up to but not including `high`.
data Range { low: Int, high: Int }

fn Range.size(self) -> Int { @high - @low }

// A range's first value occurs in `number`, and each later one `scale` further on. This lets a
// refusal name a whole number, and not just the part of it that went wrong.
data Origin { number: Int, scale: Int }

fn Origin.skip(self, values: Int) -> Origin { Origin { ..self, number: @number + values * @scale } }

// The numbers that have one of these quotients and one of these remainders.
data Block { quotients: Range, remainders: Range, divisor: Int }

fn Block.first(self) -> Int { @quotients.low * @divisor + @remainders.low }

fn Block.values(self, part: Part) -> Range {
  if part == :quotient { @quotients } else { @remainders }
}

// A part with only one value has the scale 0, so that a chain of such parts can't overflow.
fn Block.scale(self, part: Part) -> Int {
  if @values(part).size() == 1 { 0 } else if part == :quotient { @divisor } else { 1 }
}

type Planner {
  grammar: read Grammar,
  max_states: Int,
  nodes: Map<Node, ()> = Map(),
  words: Map<Text, ()> = Map(),
  option_count: Int = 0,

  // The node for each rule and range, which is none while it's being worked out.
  known: Map<(Size, Range), Size?> = Map(),
}

pub fn make(language: Grammar, below: Amount, max_states: Int) -> Plan fails Refusal {
  require below > 0

  var planner = Planner { grammar: language, max_states }
  everything = Range { low: 0, high: below }
  root = planner.expand_rule(0, everything, Origin { number: 0, scale: 1 }, depth: 1)
  Plan { nodes: planner.nodes.keys(), words: planner.words.keys(), root }
}

fn Planner.expand_rule(edit self, rule_id: Size, range: Range, origin: Origin, depth: Int) -> Size
    fails Refusal {
  rule = @grammar.rules[rule_id]
  if @known.get((rule_id, range)) is some(state) {
    // A call never raises a value, so if the same range comes round again, nothing has shrunk.
    return state
      else fail :endless(Request { number: origin.number, rule: rule.name, value: range.low })
  }

  if depth > max_nesting { fail :too_deep }
  @known[(rule_id, range)] = none

  var options = List<Option>(), low = range.low
  while low < range.high {
    span = rule.span_of(low) else {
      number = origin.skip(low - range.low).number
      fail :unnamed(Request { number, rule: rule.name, value: low })
    }

    line = rule.lines[span.line]
    high = min(span.high, range.high)
    for block in blocks(Range { low, high }, line.divisor) {
      offset = block.first() - range.low
      options.push(Option { offset, steps: @expand_block(line, block, origin.skip(offset), depth) })
    }

    low = high
  }

  id = @add_node(options, own_nesting: 1)
  @known[(rule_id, range)] = id
  id
}

// Cuts a range into a partial row of remainders, the whole rows, and another partial row.
fn blocks(range: Range, divisor: Int) -> List<Block> {
  var found = List<Block>(), low = range.low
  while low < range.high {
    (quotient, remainder) = (low / divisor, low % divisor)
    left = range.high - low
    rows = if remainder == 0 { max(left / divisor, 1) } else { 1 }
    columns = min(left, divisor - remainder)
    found.push(Block {
      quotients: Range { low: quotient, high: quotient + rows },
      remainders: Range { low: remainder, high: remainder + columns },
      divisor,
    })

    low += rows * columns
  }

  found
}

fn Planner.expand_block(
  edit self,
  line: Line,
  block: Block,
  origin: Origin,
  depth: Int,
) -> List<Step> fails Refusal {
  (round, other) = (line.template.round, line.template.other)
  remainders = block.remainders
  if remainders.low > 0 { return @expand_pieces(other, block, origin, depth) }
  if remainders.high == 1 { return @expand_pieces(round, block, origin, depth) }

  round_block = Block { ..block, remainders: Range { low: 0, high: 1 } }
  other_block = Block { ..block, remainders: Range { low: 1, high: remainders.high } }
  round_steps = @expand_pieces(round, round_block, origin, depth)
  other_steps = @expand_pieces(other, other_block, origin.skip(1), depth)

  // The two ways share whatever they start with. Otherwise a rule such as "{q}x[{r}]" would need
  // two copies of its quotient's automaton, each with two copies of the next, and so on.
  var shared = 0
  while shared < min(round_steps.size, other_steps.size)
      and round_steps[shared] == other_steps[shared] {
    shared += 1
  }

  endings: List<Option> = [
    Option { offset: 0, steps: round_steps[shared..] },
    Option { offset: 1, steps: other_steps[shared..] },
  ]

  var steps = copy round_steps[..shared]
  steps.push(:node(@add_node(endings, own_nesting: 0), 1))
  steps
}

fn Planner.expand_pieces(
  edit self,
  pieces: [Piece],
  block: Block,
  origin: Origin,
  depth: Int,
) -> List<Step> fails Refusal {
  var steps = List<Step>()
  for piece in pieces {
    match piece {
      :word(word) => steps.push(:word(@words.position_or_insert(word, ())))
      :call(rule_id, part) => {
        scale = block.scale(part)
        inner = Origin { ..origin, scale: origin.scale * scale }
        steps.push(:node(@expand_rule(rule_id, block.values(part), inner, depth + 1), scale))
      }
    }
  }

  // If a part varies but isn't spoken, numbers will share a name. Two of its values are enough to
  // show that, so they stand in for all, and the clash is found later along with any other.
  for part in Part.all {
    if block.values(part).size() > 1 and not pieces.any(piece => piece.says(part)) {
      silent: List<Option> = [Option { offset: 0, steps: [] }, Option { offset: 1, steps: [] }]
      steps.push(:node(@add_node(silent, own_nesting: 0), block.scale(part)))
    }
  }

  steps
}

fn Planner.add_node(edit self, take options: List<Option>, own_nesting: Int) -> Size fails Refusal {
  var deepest = 0
  for option in options {
    for step in option.steps {
      if step is :node(id, _) { deepest = max(deepest, @nodes.key_at(id).nesting) }
    }
  }

  nesting = deepest + own_nesting
  if nesting > max_nesting { fail :too_deep }

  // Options are what states are made from, so they count toward the limit.
  @option_count += options.size
  check_size(@option_count, @max_states)
  @nodes.position_or_insert(Node { options, nesting }, ())
}
