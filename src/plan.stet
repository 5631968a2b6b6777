// Works out every way that a grammar can go for a range of numbers, without visiting the numbers.
//
// Each rule is expanded once for each range that it's asked for. A clause's range is cut into
// blocks in which any quotient goes with any remainder, so a block is just a sequence of smaller
// ranges. This is where a number that has no name comes to light.

part plan_proofs

import ./grammar { Grammar, Clause, Part, Piece }
import ./numbers { Amount }
import ./refusal { Refusal, Request, check_size, max_nesting }
import ./sayings { Saying, is_within, joined, scaled, shifted, silence }

// A node uses only nodes that come before it, and no two are the same.
pub data Plan { nodes: List<Node>, words: List<Text>, root: Size, meanings: ProofOnly<Meanings> }

// The names of a range of numbers. `nesting` is the longest chain of rules from here.
pub data Node { options: List<Option>, nesting: Int }

// One way to start a name. The number's distance from the start of the node's range is `offset`,
// plus `scale` times the distance that's chosen within each of the nodes in `steps`.
pub data Option { offset: Int, steps: List<Step> }

pub type Step = word(Size) | node(id: Size, scale: Int)

// From `low` up to but not including `high`.
data Range { low: Int, high: Int }

fn Range.size(self) -> Int { @high - @low }

// A range's first value occurs in `number`, and each later one `scale` further on. This lets a
// refusal name a whole number, and not just the part of it that went wrong.
data Origin { number: Int, scale: Int }

fn Origin.skip(self, values: Int) -> Origin { Origin { ..self, number: @number + values * @scale } }

// The numbers that have one of these quotients and one of these remainders.
data Block { quotients: Range, remainders: Range, divisor: Int }

fn Block.first(self) -> Int { @quotients.low * @divisor + @remainders.low }

fn Block.values(self, part: Part) -> Range {
  if part == :quotient { @quotients } else { @remainders }
}

// A part with only one value has the scale 0, so that a chain of such parts can't overflow.
fn Block.scale(self, part: Part) -> Int {
  if @values(part).size() == 1 { 0 } else if part == :quotient { @divisor } else { 1 }
}

type Planner {
  grammar: read Grammar,
  max_states: Int,
  nodes: Map<Node, ()> = Map(),
  words: Map<Text, ()> = Map(),
  option_count: Int = 0,
  said: ProofOnly<List<List<Saying>>> = proof_only([]),

  // The node for each rule and range, which is none while it's being worked out.
  known: Map<(Size, Range), Size?> = Map(),
}

pub fn make(language: Grammar, below: Amount, max_states: Int) -> Plan fails Refusal {
  require below > 0

  // Whatever the plan says for a number is that number's name.
  claim if succeeds {
    result.meanings.fit(result.nodes)
      and result.meanings.words == result.words
      and result.root < result.meanings.nodes.size
      and are_names(result.meanings.nodes[result.root], language, 0, 0, below)
  }

  var planner = Planner { grammar: language, max_states }
  everything = Range { low: 0, high: below }
  root = planner.expand_rule(0, everything, Origin { number: 0, scale: 1 }, depth: 1)
  Plan {
    nodes: planner.nodes.keys(),
    words: planner.words.keys(),
    root,
    meanings: proof_only(planner.meanings()),
  }
}

fn Planner.expand_rule(edit self, rule_id: Size, range: Range, origin: Origin, depth: Int) -> Size
    fails Refusal {
  proved require @is_sound()
  claim if succeeds {
    @follows(old self)
      and result < @said.size
      and are_names(@said[result], @grammar, rule_id, range.low, range.high)
  }

  rule = @grammar.rules[rule_id]
  if @known.get((rule_id, range)) is some(state) {
    // A call never raises a value, so if the same range comes round again, nothing has shrunk.
    return state
      else fail :endless(Request { number: origin.number, rule: rule.name, value: range.low })
  }

  if depth > max_nesting { fail :too_deep }
  @known[(rule_id, range)] = none

  var options = List<Option>(), low = range.low
  while low < range.high {
    invariant @follows(old self) and range.low <= low and @meanings().knows_all(options)

    span = rule.span_of(low) else {
      number = origin.skip(low - range.low).number
      fail :unnamed(Request { number, rule: rule.name, value: low })
    }

    clause = rule.clauses[span.clause]
    high = min(span.high, range.high)
    for block in blocks(Range { low, high }, clause.divisor) {
      invariant are_names(@meanings().of_options(options), @grammar, rule_id, range.low, range.high)

      offset = block.first() - range.low
      spec before = @meanings()
      steps = @expand_block(clause, block, origin.skip(offset), depth)
      proof options_keep_meaning(before, @meanings(), options)
      proof block_gives_names(
        block,
        @grammar,
        rule_id,
        clause,
        range,
        Range { low, high },
        @meanings().of_steps(steps, 1),
      )
      options.push(Option { offset, steps })
    }

    low = high
  }

  id = @add_node(options, own_nesting: 1)
  @known[(rule_id, range)] = id
  id
}

// Cuts a range into a partial row of remainders, the whole rows, and another partial row.
fn blocks(range: Range, divisor: Int) -> List<Block> {
  proved require range.low >= 0, divisor > 0
  claim every block in result { block.is_inside(range) and block.divisor == divisor }

  var found = List<Block>(), low = range.low
  while low < range.high {
    (quotient, remainder) = (low / divisor, low % divisor)
    left = range.high - low
    rows = if remainder == 0 { max(left / divisor, 1) } else { 1 }
    columns = min(left, divisor - remainder)
    found.push(Block {
      quotients: Range { low: quotient, high: quotient + rows },
      remainders: Range { low: remainder, high: remainder + columns },
      divisor,
    })

    low += rows * columns
  }

  found
}

fn Planner.expand_block(
  edit self,
  clause: Clause,
  block: Block,
  origin: Origin,
  depth: Int,
) -> List<Step> fails Refusal {
  proved require @is_sound(), block.is_proper(), block.divisor == clause.divisor
  claim if succeeds {
    @follows(old self)
      and @meanings().knows(result)
      and block.has_names(@meanings().of_steps(result, 1), @grammar, clause)
  }

  (round, other) = (clause.template.round, clause.template.other)
  remainders = block.remainders
  if remainders.low > 0 or remainders.high == 1 {
    steps =
      @expand_pieces(clause.template.pieces(is_round: remainders.low == 0), block, origin, depth)
    return steps
  }

  round_block = Block { ..block, remainders: Range { low: 0, high: 1 } }
  other_block = Block { ..block, remainders: Range { low: 1, high: remainders.high } }
  round_steps = @expand_pieces(round, round_block, origin, depth)
  other_steps = @expand_pieces(other, other_block, origin.skip(1), depth)
  proof names_from_part(block, round_block, @grammar, clause, @meanings().of_steps(round_steps, 1))
  proof names_from_part(block, other_block, @grammar, clause, @meanings().of_steps(other_steps, 1))
  @either(round_steps, other_steps)
}

// Returns steps that go either way, where the other way's numbers are one further on.
//
// The two ways share whatever they start with. Otherwise a rule such as "{q}x[{r}]" would need
// two copies of its quotient's automaton, each with two copies of the next, and so on.
fn Planner.either(edit self, round_steps: [Step], other_steps: [Step]) -> List<Step> fails Refusal {
  spec before = (old self).meanings()
  proved require @is_sound(), @meanings().knows(round_steps), @meanings().knows(other_steps)
  claim if succeeds {
    @follows(old self)
      and @meanings().knows(result)
      and every saying in @meanings().of_steps(result, 1) {
        before.of_steps(round_steps, 1).has(saying)
          or before.of_steps(other_steps, 1).has(saying.plus(-1))
      }
  }

  var shared = 0
  while shared < min(round_steps.size, other_steps.size)
      and round_steps[shared] == other_steps[shared] {
    shared += 1
  }

  endings: List<Option> = [
    Option { offset: 0, steps: round_steps[shared..] },
    Option { offset: 1, steps: other_steps[shared..] },
  ]

  var steps = copy round_steps[..shared]
  proof shares_a_start(before, round_steps, steps, endings[0])
  proof shares_a_start(before, other_steps, steps, endings[1])
  spec said = before.of_options(endings)
  id = @add_node(endings, own_nesting: 0)
  proof steps_keep_meaning(before, @meanings(), steps)
  proof one_more_step(@meanings(), steps, :node(id, 1))
  prove @meanings().of_step(:node(id, 1), 1) == said
  prove every saying in joined(before.of_steps(steps, 1), said) {
    before.of_steps(round_steps, 1).has(saying.plus(0))
      or before.of_steps(other_steps, 1).has(saying.plus(-1))
  }

  steps.push(:node(id, 1))
  steps
}

fn Planner.expand_pieces(
  edit self,
  pieces: [Piece],
  block: Block,
  origin: Origin,
  depth: Int,
) -> List<Step> fails Refusal {
  proved require @is_sound(), block.is_proper()
  claim if succeeds {
    @follows(old self)
      and @meanings().knows(result)
      and block.is_said(@meanings().of_steps(result, 1), @grammar, pieces)
  }

  var steps = List<Step>()
  spec var varied: List<Part> = []
  for done, piece in pieces {
    invariant @follows(old self) and @meanings().knows(steps)
    invariant block.has_sayings(@meanings().of_steps(steps, 1), @grammar, pieces[..done], varied)
    invariant every part in varied { not grammar.leaves_out(pieces[..done], part) }

    spec before = @meanings()
    spec said = before.of_steps(steps, 1)
    step: Step = match piece {
      :word(word) => {
        proof adds_a_word(block, @grammar, pieces[..done], varied, said, word)
        :word(@add_word(word))
      }
      :call(rule_id, part) => {
        if pieces[..done].any(earlier => earlier.says(part)) { panic("a part is said only once") }
        scale = block.scale(part)
        inner = Origin { ..origin, scale: origin.scale * scale }
        id = @expand_rule(rule_id, block.values(part), inner, depth + 1)
        proof adds_a_call(
          block,
          @grammar,
          pieces[..done],
          varied,
          said,
          rule_id,
          part,
          scale,
          @said[id],
        )
        spec varied = varied + [part]
        :node(id, scale)
      }
    }

    proof steps_keep_meaning(before, @meanings(), steps)
    proof one_more_step(@meanings(), steps, step)
    prove block.has_sayings(
      joined(said, @meanings().of_step(step, 1)),
      @grammar,
      pieces[..done + 1],
      varied,
    )
    steps.push(step)
  }

  // If a part varies but isn't spoken, numbers will share a name. Two of its values are enough to
  // show that, so they stand in for all, and the clash is found later along with any other.
  prove pieces[..pieces.size] == pieces
  for done, part in Part.all {
    invariant @follows(old self) and @meanings().knows(steps)
    invariant block.has_sayings(@meanings().of_steps(steps, 1), @grammar, pieces, varied)
    invariant every each in varied {
      Part.all[..done].has(each) or not grammar.leaves_out(pieces, each)
    }

    if block.values(part).size() > 1 and not pieces.any(piece => piece.says(part)) {
      spec before = @meanings()
      id = @add_silence()
      scale = block.scale(part)
      proof adds_a_silence(
        block,
        @grammar,
        pieces,
        varied,
        before.of_steps(steps, 1),
        part,
        scale,
        @said[id],
      )
      proof one_more_step(@meanings(), steps, :node(id, scale))
      spec varied = varied + [part]
      steps.push(:node(id, scale))
    }
  }

  steps
}

fn Planner.add_word(edit self, word: Str) -> Size {
  proved require @is_sound()
  claim @follows(old self) and result < @meanings().words.size and @meanings().words[result] == word

  id = @words.position_or_insert(word, ())
  proof nodes_keep_meaning((old self).meanings(), @meanings(), @node_list())
  id
}

// Adds a node that says nothing for either of two numbers.
fn Planner.add_silence(edit self) -> Size fails Refusal {
  proved require @is_sound()
  claim if succeeds {
    @follows(old self) and result < @said.size and are_silent(@said[result])
  }

  @add_node([Option { offset: 0, steps: [] }, Option { offset: 1, steps: [] }], own_nesting: 0)
}

fn Planner.add_node(edit self, take options: List<Option>, own_nesting: Int) -> Size fails Refusal {
  spec said = (old self).meanings().of_options(old options)
  proved require @is_sound(), @meanings().knows_all(options)
  claim if succeeds {
    @follows(old self) and result < @said.size and @said[result] == said
  }

  var deepest = 0
  for option in options {
    for step in option.steps {
      if step is :node(id, _) { deepest = max(deepest, @nodes.key_at(id).nesting) }
    }
  }

  nesting = deepest + own_nesting
  if nesting > max_nesting { fail :too_deep }

  // Options are what states are made from, so they count toward the limit.
  @option_count += options.size
  check_size(@option_count, @max_states)
  id = @nodes.position_or_insert(Node { options, nesting }, ())
  @said = proof_only(if id < @said.size { @said } else { @said + [said] })
  proof nodes_keep_meaning((old self).meanings(), @meanings(), (old self).node_list())
  proof options_keep_meaning((old self).meanings(), @meanings(), old options)
  id
}
