// Why a plan says only what its grammar does.

part of plan

// What each node and each word of a plan says. A node's numbers are distances into its range.
pub spec data Meanings { nodes: List<List<Saying>>, words: List<Text> }

pub spec fn Meanings.knows(self, steps: [Step]) -> Bool {
  every step in steps {
    match step {
      :word(word) => word < @words.size
      :node(id, _) => id < @nodes.size
    }
  }
}

pub spec fn Meanings.of_step(self, step: Step, scale: Int) -> [Saying] {
  match step {
    :word(word) => if word < @words.size {
      [Saying { text: @words[word].bytes, number: 0 }]
    } else {
      []
    }
    :node(id, own) => if id < @nodes.size { scaled(@nodes[id], scale * own) } else { [] }
  }
}

pub spec fn Meanings.of_steps(self, steps: [Step], scale: Int) -> [Saying] {
  if steps.size == 0 {
    silence()
  } else {
    joined(@of_step(steps[0], scale), @of_steps(steps[1..], scale))
  }
}

pub spec fn Meanings.of_option(self, option: Option, scale: Int) -> [Saying] {
  shifted(@of_steps(option.steps, scale), option.offset * scale)
}

spec fn Meanings.of_options(self, options: [Option]) -> [Saying] {
  claim every option in options { is_within(@of_option(option, 1), result) }
  claim every saying in result {
    any option in options { @of_option(option, 1).has(saying) }
  }

  last = options.last() else return []
  @of_options(options[..options.size - 1]) + @of_option(last, 1)
}

spec fn Meanings.knows_all(self, options: [Option]) -> Bool {
  every option in options { @knows(option.steps) }
}

// Each node means what its options do.
pub spec fn Meanings.fit(self, nodes: [Node]) -> Bool {
  opaque

  @nodes.size == nodes.size and every id, node in nodes {
    @knows_all(node.options) and @nodes[id] == @of_options(node.options)
  }
}

spec fn Meanings.grow_to(self, later: Meanings) -> Bool {
  @nodes.is_prefix_of(later.nodes) and @words.is_prefix_of(later.words)
}

proof fn steps_keep_meaning(before: Meanings, after: Meanings, steps: [Step]) {
  require before.grow_to(after), before.knows(steps)
  claim after.knows(steps) and after.of_steps(steps, 1) == before.of_steps(steps, 1)
  decreases steps.size

  if steps.size > 0 { steps_keep_meaning(before, after, steps[1..]) }
}

proof fn options_keep_meaning(before: Meanings, after: Meanings, options: [Option]) {
  require before.grow_to(after), before.knows_all(options)
  claim after.knows_all(options) and after.of_options(options) == before.of_options(options)
  decreases options.size

  if options.last() is some(last) {
    options_keep_meaning(before, after, options[..options.size - 1])
    steps_keep_meaning(before, after, last.steps)
  }
}

proof fn nodes_keep_meaning(before: Meanings, after: Meanings, nodes: [Node]) {
  require before.grow_to(after), before.fit(nodes)
  claim before.nodes.size == nodes.size
  claim every id, node in nodes {
    after.knows_all(node.options) and after.nodes[id] == after.of_options(node.options)
  }

  prove every node in nodes {
    after.knows_all(node.options)
      and after.of_options(node.options) == before.of_options(node.options)
  } by {
    options_keep_meaning(before, after, node.options)
  }
}

proof fn steps_join(meanings: Meanings, first: [Step], second: [Step]) {
  spec apart = joined(meanings.of_steps(first, 1), meanings.of_steps(second, 1))
  spec together = meanings.of_steps(first + second, 1)
  claim is_within(apart, together) and is_within(together, apart)

  decreases first.size

  if first.size > 0 {
    (head, middle, tail) = (
      meanings.of_step(first[0], 1),
      meanings.of_steps(first[1..], 1),
      meanings.of_steps(second, 1),
    )
    rest = meanings.of_steps(first[1..] + second, 1)
    steps_join(meanings, first[1..], second)
    prove (first + second)[1..] == first[1..] + second
    sayings.joining_regroups(head, middle, tail)
    sayings.joining_keeps_within(head, rest, head, joined(middle, tail))
    sayings.joining_keeps_within(head, joined(middle, tail), head, rest)
  }
}

proof fn one_more_step(meanings: Meanings, steps: [Step], step: Step) {
  claim is_within(
    meanings.of_steps(steps + [step], 1),
    joined(meanings.of_steps(steps, 1), meanings.of_step(step, 1)),
  )

  steps_join(meanings, steps, [step])
  sayings.silence_adds_nothing(meanings.of_step(step, 1))
}

proof fn scales_out(meanings: Meanings, steps: [Step], scale: Int) {
  claim is_within(meanings.of_steps(steps, scale), scaled(meanings.of_steps(steps, 1), scale))
  decreases steps.size

  if steps.size > 0 {
    (head, rest) = (meanings.of_step(steps[0], 1), meanings.of_steps(steps[1..], 1))
    scales_out(meanings, steps[1..], scale)
    prove meanings.of_step(steps[0], scale) == scaled(head, scale)
    sayings.joining_keeps_within(
      scaled(head, scale),
      meanings.of_steps(steps[1..], scale),
      scaled(head, scale),
      scaled(rest, scale),
    )
    sayings.scaling_spreads(head, rest, scale)
  }
}

pub proof fn options_are_within_their_node(
  meanings: Meanings,
  nodes: [Node],
  id: Int,
  option: Option,
  scale: Int,
) {
  require meanings.fit(nodes), 0 <= id < nodes.size, nodes[id].options.has(option)
  claim meanings.nodes.size == nodes.size and meanings.knows(option.steps)
  claim is_within(meanings.of_option(option, scale), scaled(meanings.nodes[id], scale))

  scales_out(meanings, option.steps, scale)
  prove every saying in meanings.of_steps(option.steps, 1) {
    scaled(meanings.nodes[id], scale).has(saying.times(scale).plus(option.offset * scale))
  } by {
    prove meanings.of_option(option, 1).has(saying.plus(option.offset))
    prove meanings.nodes[id].has(saying.plus(option.offset))
  }
}

// Each saying is the rule's name for a number in the range.
pub spec fn are_names(said: [Saying], language: Grammar, rule: Int, low: Int, high: Int) -> Bool {
  every saying in said {
    0 <= saying.number < high - low and language.names(rule, low + saying.number, saying.text)
  }
}

spec fn Planner.meanings(self) -> Meanings {
  Meanings { nodes: @said, words: @words.entry_list().map(entry => entry.key) }
}

spec fn Planner.node_list(self) -> [Node] { @nodes.entry_list().map(entry => entry.key) }

spec fn Planner.is_sound(self) -> Bool {
  @meanings().fit(@node_list()) and every key, state in @known {
    if state is some(id) {
      id < @said.size and are_names(@said[id], @grammar, key.0, key.1.low, key.1.high)
    }
  }
}

spec fn Planner.follows(self, earlier: Planner) -> Bool {
  @is_sound() and identical(@grammar, earlier.grammar) and earlier.meanings().grow_to(@meanings())
}

spec fn Block.is_proper(self) -> Bool {
  0 <= @quotients.low < @quotients.high and 0 <= @remainders.low < @remainders.high <= @divisor
}

spec fn Block.start(self) -> Int { @quotients.low * @divisor + @remainders.low }

spec fn Block.is_inside(self, range: Range) -> Bool {
  @is_proper()
    and range.low <= @start()
    and (@quotients.high - 1) * @divisor + @remainders.high <= range.high
}

// A part of the number that's this far from the block's first.
spec fn Block.part_at(self, part: Part, distance: Int) -> Int {
  opaque

  if @divisor < 1 { return 0 }
  if part == :quotient {
    (@start() + distance) / @divisor
  } else {
    (@start() + distance) % @divisor
  }
}

spec fn Block.holds(self, distance: Int) -> Bool {
  @start() + distance >= 0
    and @quotients.low <= @part_at(:quotient, distance) < @quotients.high
    and @remainders.low <= @part_at(:remainder, distance) < @remainders.high
}

// The pieces say this for a number in the block. The parts that haven't `varied` are at their
// lowest.
spec fn Block.has_saying(
  self,
  saying: Saying,
  language: Grammar,
  pieces: [Piece],
  varied: [Part],
) -> Bool {
  (q, r) = (@part_at(:quotient, saying.number), @part_at(:remainder, saying.number))
  @holds(saying.number)
    and language.says(pieces, q, r, saying.text)
    and (varied.has(:quotient) or q == @quotients.low)
    and (varied.has(:remainder) or r == @remainders.low)
}

spec fn Block.has_sayings(
  self,
  said: [Saying],
  language: Grammar,
  pieces: [Piece],
  varied: [Part],
) -> Bool {
  every saying in said { @has_saying(saying, language, pieces, varied) }
}

spec fn Block.is_said(self, said: [Saying], language: Grammar, pieces: [Piece]) -> Bool {
  @has_sayings(said, language, pieces, [:quotient, :remainder])
}

spec fn Block.has_names(self, said: [Saying], language: Grammar, clause: Clause) -> Bool {
  every saying in said {
    @holds(saying.number) and language.clause_says(clause, @start() + saying.number, saying.text)
  }
}

proof fn divides(block: Block, distance: Int, q: Int, r: Int) {
  require 0 <= q, 0 <= r < block.divisor, block.start() + distance == q * block.divisor + r
  claim block.part_at(:quotient, distance) == q and block.part_at(:remainder, distance) == r
  claim block.start() + distance >= 0
}

proof fn adds_a_word(
  block: Block,
  language: Grammar,
  pieces: [Piece],
  varied: [Part],
  said: [Saying],
  word: Text,
) {
  require block.has_sayings(said, language, pieces, varied)

  spec more = Saying { text: word.bytes, number: 0 }
  claim block.has_sayings(joined(said, [more]), language, pieces + [:word(word)], varied)
}

spec fn Block.range_of(self, part: Part) -> Range {
  if part == :quotient { @quotients } else { @remainders }
}

spec fn Block.is_scale(self, part: Part, scale: Int) -> Bool {
  @range_of(part).high - @range_of(part).low == 1
    or scale == if part == :quotient { @divisor } else { 1 }
}

// A part that's yet to be said can move to any of its values.
proof fn varies(
  block: Block,
  language: Grammar,
  pieces: [Piece],
  varied: [Part],
  saying: Saying,
  part: Part,
  scale: Int,
  by: Int,
) {
  require block.is_proper(), block.has_saying(saying, language, pieces, varied)
  require not varied.has(part), grammar.leaves_out(pieces, part), block.is_scale(part, scale)
  require 0 <= by < block.range_of(part).high - block.range_of(part).low
  claim block.has_saying(saying.plus(by * scale), language, pieces, varied + [part])
  claim block.part_at(part, saying.number + by * scale) == block.range_of(part).low + by

  (q, r) = (block.part_at(:quotient, saying.number), block.part_at(:remainder, saying.number))
  (new_q, new_r) = if part == :quotient { (q + by, r) } else { (q, r + by) }
  divides(block, saying.number + by * scale, new_q, new_r)
  grammar.silent_parts_are_free(language, pieces, q, r, new_q, new_r, saying.text)
}

proof fn adds_a_call(
  block: Block,
  language: Grammar,
  pieces: [Piece],
  varied: [Part],
  said: [Saying],
  rule: Size,
  part: Part,
  scale: Int,
  names: [Saying],
) {
  require block.is_proper(), block.has_sayings(said, language, pieces, varied)
  require not varied.has(part), grammar.leaves_out(pieces, part), block.is_scale(part, scale)
  require are_names(names, language, rule, block.range_of(part).low, block.range_of(part).high)

  spec longer = pieces + [:call(rule, part)]
  claim block.has_sayings(joined(said, scaled(names, scale)), language, longer, varied + [part])

  prove every saying in said {
    every name in names {
      block.has_saying(saying.then(name.times(scale)), language, longer, varied + [part])
    }
  } by {
    varies(block, language, pieces, varied, saying, part, scale, name.number)
    distance = saying.number + name.number * scale
    (q, r) = (block.part_at(:quotient, distance), block.part_at(:remainder, distance))
    grammar.says_a_call(language, pieces, q, r, saying.text, rule, part, name.text)
  }
}

spec fn are_silent(said: [Saying]) -> Bool {
  every saying in said { saying.text.size == 0 and 0 <= saying.number <= 1 }
}

proof fn adds_a_silence(
  block: Block,
  language: Grammar,
  pieces: [Piece],
  varied: [Part],
  said: [Saying],
  part: Part,
  scale: Int,
  silent: [Saying],
) {
  require block.is_proper(), block.has_sayings(said, language, pieces, varied)
  require not varied.has(part), grammar.leaves_out(pieces, part), block.is_scale(part, scale)
  require are_silent(silent), block.range_of(part).high - block.range_of(part).low > 1
  claim block.has_sayings(joined(said, scaled(silent, scale)), language, pieces, varied + [part])

  prove every saying in said {
    every each in silent {
      block.has_saying(saying.then(each.times(scale)), language, pieces, varied + [part])
    }
  } by {
    varies(block, language, pieces, varied, saying, part, scale, each.number)
  }
}

// The names of some of a block's remainders are names of the block's.
proof fn names_from_part(
  block: Block,
  inner: Block,
  language: Grammar,
  clause: Clause,
  said: [Saying],
) {
  require block.is_proper(), block.divisor == clause.divisor
  require inner.quotients == block.quotients, inner.divisor == block.divisor
  require block.remainders.low
    <= inner.remainders.low
    < inner.remainders.high
    <= block.remainders.high
  require inner.remainders.low > 0 or inner.remainders.high == 1
  require inner.is_said(
    said,
    language,
    if inner.remainders.low > 0 { clause.template.other } else { clause.template.round },
  )

  spec offset = inner.remainders.low - block.remainders.low
  claim every saying in said {
    block.holds(saying.number + offset)
      and language.clause_says(clause, block.start() + saying.number + offset, saying.text)
  }
}

// Whatever follows the shared steps by way of this ending is said by the whole.
proof fn shares_a_start(meanings: Meanings, whole: [Step], start: [Step], ending: Option) {
  require whole == start + ending.steps
  claim every first in meanings.of_steps(start, 1) {
    every rest in meanings.of_option(ending, 1) {
      meanings.of_steps(whole, 1).has(first.then(rest).plus(-ending.offset))
    }
  }

  steps_join(meanings, start, ending.steps)
}

proof fn block_gives_names(
  block: Block,
  language: Grammar,
  rule: Size,
  clause: Clause,
  range: Range,
  span: Range,
  said: [Saying],
) {
  require rule < language.rules.size, range.low <= span.low, span.high <= range.high
  require every number in span.low..span.high { language.rules[rule].clause_for(number) == clause }
  require block.is_inside(span), block.has_names(said, language, clause)
  claim are_names(shifted(said, block.start() - range.low), language, rule, range.low, range.high)

  prove every saying in said {
    span.low <= block.start() + saying.number < span.high
      and language.names(rule, block.start() + saying.number, saying.text)
  } by {
    grammar.clauses_give_names(language, rule, clause, block.start() + saying.number, saying.text)
  }
}
