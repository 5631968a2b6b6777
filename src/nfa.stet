// An acyclic automaton with one path for each number.
//
// A path spells its number's name, and the weights along it add up to the number. The automaton is
// built backward from the end of a name, so that equal states are made once and shared, and every
// state leads only to states with smaller ids.

part nfa_proofs, nfa_builder_proofs

import ./alphabet { Alphabet, Letter }
import ./plan { Meanings, Plan, Step }
import ./refusal { Refusal, check_size, steps_left }
import ./sayings { Saying, is_within, joined, scaled, shifted, silence }

pub type StateId = u32

pub type State =
  | accept
  | letter(letter: Letter, next: StateId)
  // Adds the weight and goes to `next`, or else goes to `otherwise`. Neither reads a letter.
  | fork(weight: Int, next: StateId, otherwise: StateId?)

fn State.leads_below(self, limit: Int) -> Bool {
  match self {
    :accept => true
    :letter(_, next) | :fork(_, next, none) => next < limit
    :fork(_, next, some(otherwise)) => next < limit and otherwise < limit
  }
}

pub type Nfa {
  pub readonly states: List<State>,
  pub readonly start: StateId,

  // For each state, a bit for each thing that can be read next, so that backtracking skips dead
  // ends.
  lookahead: List<u64>,
}
  claim @start < @states.size and looks_ahead(@lookahead, @states)

const end_bit: u64 = 1 << 63

// Letters may share a bit, which only costs a wasted step.
fn letter_bit(letter: Letter) -> u64 { u64(1) << (letter % 63) }

// A plan's node, in a place where each step along its range adds `scale` to the number.
data Use { node: Size, scale: Int }

data Branch { weight: Int, state: StateId }

type Builder {
  nodes: [plan.Node],
  words: List<List<Letter>>,
  max_states: Int,
  states: Map<State, ()> = Map(),
  work: Int = 0,

  // The state that begins each use of a node, before each continuation.
  entries: Map<(Use, StateId), StateId> = Map(),

  // What the plan's nodes say, and what can be read from each state on.
  letters: ProofOnly<Alphabet>,
  meanings: ProofOnly<Meanings>,
  said: ProofOnly<List<List<Saying>>> = proof_only([]),
}

pub fn build(source: Plan, letters: Alphabet, max_states: Int) -> Nfa fails Refusal {
  proved require source.meanings.fit(source.nodes) and source.meanings.words == source.words
  proved require source.root < source.meanings.nodes.size

  // Each path is something that the plan says.
  claim if succeeds {
    result.reads_only(source.meanings.nodes[source.root], letters)
  }

  var builder = Builder {
    nodes: source.nodes,
    words: characters_of(source.words, letters),
    max_states,
    letters: proof_only(letters),
    meanings: source.meanings,
  }

  end = builder.share(:accept)
  start = builder.enter(Use { node: source.root, scale: 1 }, end)
  states = builder.states.keys()
  built = Nfa { lookahead: lookahead_of(states), states, start }
  proof paths_are_planned(built, builder.said, source.meanings.nodes[source.root], letters)
  built
}

fn characters_of(words: [Text], letters: Alphabet) -> List<List<Letter>> {
  claim are_words(result, words, letters)

  words.map(word => letters.characters(word) else panic("words are checked as the grammar is read"))
}

fn Builder.share(edit self, state: State) -> StateId fails Refusal {
  spec said = state.sayings(old @said, old @letters)
  proved require @is_sound() and state.is_ready(@said.size, @letters)
  claim if succeeds {
    @follows(old self) and result < @said.size and @said[result] == said
  }

  id = @states.position_or_insert(state, ())
  @said = proof_only(if id < @said.size { @said } else { @said + [said] })
  @work += 1
  check_size(@states.size, @max_states, @work)
  u32(id)
}

// Returns a state that reads one of the node's names, and then goes on to `next`.
//
// Where several options begin with the same smaller node, that node is built once, with a fork
// after it. Otherwise a language that starts from the small end, as in "[{r} and ]{q} hundred",
// would need twice as many states for each place.
fn Builder.enter(edit self, outer: Use, next: StateId) -> StateId fails Refusal {
  spec goal = joined(outer.sayings(old @meanings), (old @said)[next])
  proved require @is_sound() and next < @said.size
  claim if succeeds { @follows(old self) and @says_within(result, goal) }

  if @entries.get((outer, next)) is some(known) { return known }

  // A node's id is above those that it uses, so by its turn, all of its exits are known.
  var exits = Map<Use, List<Branch>>(), waiting = Heap<Use>(), starts = List<Branch>()
  exits[outer] = [Branch { weight: 0, state: next }]
  waiting.push(outer, is_outer)
  while waiting.pop(is_outer) is some(used) {
    invariant @follows(old self) and @are_exits(exits, goal) and @are_starts(starts, goal)
    decreases steps_left(@work, @max_states)  // Each turn counts toward the limit.

    @work += 1
    check_size(@states.size, @max_states, @work)
    exit = @merge(exits[used], proof_only(used.sayings(@meanings)), proof_only(goal))
    for option in @nodes[used.node].options {
      weight = exit.weight + option.offset * used.scale
      proof option_is_on_the_way(self, used, option, exit, goal)
      if option.steps is [:node(node, scale), ..] {
        leader = Use { node, scale: used.scale * scale }
        spec after = @said[exit.state]
        state = @enter_steps(option.steps[1..], used.scale, exit.state)
        proof leader_comes_first(
          leader.sayings(@meanings),
          @meanings.of_steps(option.steps[1..], used.scale),
          after,
          @said[state],
          weight,
          goal,
        )
        if not exits.has(leader) { waiting.push(leader, is_outer) }
        exits.get_or_insert(leader, []).push(Branch { weight, state })
      } else {
        starts.push(Branch { weight, state: @enter_steps(option.steps, used.scale, exit.state) })
      }
    }
  }

  entry = @fork(starts, 0)
  @entries[(outer, next)] = entry
  entry
}

fn is_outer(a: Use, b: Use) -> Bool { a.node > b.node }

// Joins branches into one. The weight that they all have is kept outside the fork, so that the fork
// can be shared with others that differ only by that.
fn Builder.merge(
  edit self,
  branches: [Branch],
  first: ProofOnly<List<Saying>>,
  goal: ProofOnly<List<Saying>>,
) -> Branch fails Refusal {
  proved require @is_sound() and every branch in branches { @is_exit(branch, first, goal) }
  claim if succeeds { @follows(old self) and @is_exit(result, first, goal) }

  if branches is [only] { return only }
  weight = branches.map(branch => branch.weight).min() else panic("a waiting node has an exit")
  state = @fork(branches, weight)
  proof merged_exit_fits(branches, (old self).said, @said[state], weight, first, goal)
  Branch { weight, state }
}

fn Builder.fork(edit self, branches: [Branch], less: Int) -> StateId fails Refusal {
  proved require @is_sound() and every branch in branches { branch.state < @said.size }
  claim if succeeds {
    @follows(old self)
      and result < @said.size
      and are_among(@said[result], less, branches, (old self).said)
  }

  var later: StateId? = none
  for branch in reverse branches {
    invariant @follows(old self)
    invariant if later is some(id) {
      id < @said.size and are_among(@said[id], less, branches, (old self).said)
    }

    prove every saying in @said[branch.state] {
      shifted(@said[branch.state], branch.weight).has(saying.plus(branch.weight - less).plus(less))
    }

    later = @share(:fork(branch.weight - less, branch.state, later))
  }

  later else panic("a plan's node has at least one option")
}

fn Builder.enter_steps(edit self, steps: [Step], scale: Int, next: StateId) -> StateId
    fails Refusal {
  spec after = (old self).said[next]
  proved require @is_sound() and next < @said.size
  claim if succeeds {
    @follows(old self) and @says_within(result, joined(@meanings.of_steps(steps, scale), after))
  }

  var state = next
  for at, step in reverse steps {
    invariant @follows(old self)
      and @says_within(state, joined(@meanings.of_steps(steps[at..], scale), after))

    proof step_goes_before(@meanings, steps[at..], scale, @said[state], after)
    state = match step {
      :word(word) => @enter_word(word, state)
      :node(node, inner_scale) => @enter(Use { node, scale: scale * inner_scale }, state)
    }
  }

  state
}

fn Builder.enter_word(edit self, word: Size, next: StateId) -> StateId fails Refusal {
  spec after = (old self).said[next]
  proved require @is_sound() and next < @said.size
  claim if succeeds {
    @follows(old self)
      and word < @words.size
      and @says_within(result, prefixed(@words[word], after, @letters))
  }

  var state = next
  proof sayings.silence_adds_nothing(after)
  for i in reverse 0..@words[word].size {
    proof letter_goes_before(@words[word][i..], @said[state], after, @letters)
    state = @share(:letter(@words[word][i], state))
  }

  state
}

fn lookahead_of(states: [State]) -> List<u64> {
  require every at, state in states { state.leads_below(at) }
  claim looks_ahead(result, states)

  var bits = List<u64>()
  for state in states {
    bits.push(match state {
      :accept => end_bit
      :letter(letter, _) => letter_bit(letter)
      :fork(_, next, none) => bits[next]
      :fork(_, next, some(otherwise)) => bits[next] | bits[otherwise]
    })
  }

  bits
}

// A path that has read the first `read` letters of a name.
data Attempt { state: StateId, read: Size, number: Int }

// Returns the number that has this name. This is the fallback for a language that has no tracer,
// and is slower, since it tries a rule's words one after another. But if no two numbers share a
// name, it can't reach a state twice at the same place in the name, so it never repeats any work.
pub fn Nfa.parse_by_backtracking(self, name: [Letter]) -> Int? {
  claim if result is some(number) { @reads(name, number) }
  claim (result is not none) == @can_finish(@start, name)

  var attempts: List<Attempt> = [Attempt { state: @start, read: 0, number: 0 }]
  while attempts.pop() is some(attempt) {
    invariant every each in attempts { @is_on_the_way(name, each) }
    invariant if @can_finish(@start, name) {
      any each in attempts { @can_finish(each.state, name[each.read..]) }
    }

    var state = attempt.state, read = attempt.read, number = attempt.number
    loop {
      invariant every each in attempts { @is_on_the_way(name, each) }
      invariant if @can_finish(@start, name) {
        @can_finish(state, name[read..])
          or any each in attempts { @can_finish(each.state, name[each.read..]) }
      }

      wanted = if name.get(read) is some(letter) { letter_bit(letter) } else { end_bit }
      proof lookahead_is_safe(self, state, name[read..])
      proof paths_go_on(self, @start, name[..read], number, state)
      if @lookahead[state] & wanted == 0 { break }
      match @states[state] {
        :accept => {
          proof paths_finish(self, @start, name, number)
          return number
        }
        :letter(letter, next) => {
          if letter != name[read] { break }
          (state, read) = (next, read + 1)
        }
        :fork(weight, next, otherwise) => {
          if otherwise is some(other) {
            proof lookahead_is_safe(self, next, name[read..])
            if @lookahead[next] & wanted == 0 {
              state = other
              continue
            }

            attempts.push(Attempt { state: other, read, number })
          }

          (state, number) = (next, number + weight)
        }
      }
    }
  }

  none
}
