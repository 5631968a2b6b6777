// Why each path through the automaton is something that its plan says.

part of nfa

pub spec data Route { name: List<Letter>, number: Int }

pub spec fn Nfa.reads_only(self, planned: [Saying], letters: Alphabet) -> Bool {
  every route: Route {
    if @reads(route.name, route.number) {
      letters.are_characters(route.name)
        and planned.has(Saying { text: letters.written(route.name), number: route.number })
    }
  }
}

spec fn prefixed(characters: [Letter], after: [Saying], letters: Alphabet) -> [Saying] {
  joined([Saying { text: letters.written(characters), number: 0 }], after)
}

spec fn State.is_ready(self, count: Int, letters: Alphabet) -> Bool {
  match self {
    :accept => true
    :letter(letter, next) => next < count and letters.are_characters([letter])
    :fork(_, next, otherwise) => next < count and if otherwise is some(other) { other < count }
  }
}

// What can be read from the state on, given that for the states that it leads to.
spec fn State.sayings(self, said: [List<Saying>], letters: Alphabet) -> [Saying] {
  match self {
    :accept => silence()
    :letter(letter, next) => prefixed([letter], said.get(next) else [], letters)
    :fork(weight, next, none) => shifted(said.get(next) else [], weight)
    :fork(weight, next, some(other)) =>
      shifted(said.get(next) else [], weight) + (said.get(other) else [])
  }
}

spec fn Use.sayings(self, meanings: Meanings) -> [Saying] {
  meanings.of_step(:node(@node, 1), @scale)
}

spec fn are_sayings(said: [List<Saying>], states: [State], letters: Alphabet) -> Bool {
  said.size == states.size and every id, state in states {
    state.is_ready(id, letters) and said[id] == state.sayings(said, letters)
  }
}

spec fn are_words(words: [List<Letter>], texts: [Text], letters: Alphabet) -> Bool {
  words.size == texts.size and every i, word in words {
    letters.are_characters(word) and letters.written(word) == texts[i].bytes
  }
}

spec fn Builder.is_sound(self) -> Bool {
  @meanings.fit(@nodes)
    and are_words(@words, @meanings.words, @letters)
    and are_sayings(@said, @states.entry_list().map(entry => entry.key), @letters)
    and every key, entry in @entries {
      key.1 < @said.size and @says_within(entry, joined(key.0.sayings(@meanings), @said[key.1]))
    }
}

spec fn Builder.follows(self, earlier: Builder) -> Bool {
  @is_sound()
    and earlier.said.is_prefix_of(@said)
    and earlier.work <= @work
    and @max_states == earlier.max_states
    and identical(@nodes, earlier.nodes)
    and identical(@words, earlier.words)
    and identical(@meanings, earlier.meanings)
    and identical(@letters, earlier.letters)
}

spec fn Builder.says_within(self, state: StateId, goal: [Saying]) -> Bool {
  state < @said.size and is_within(@said[state], goal)
}

// Any of the `first`, and then this branch, is within the goal.
spec fn Builder.is_exit(self, branch: Branch, first: [Saying], goal: [Saying]) -> Bool {
  branch.state < @said.size
    and is_within(joined(first, shifted(@said[branch.state], branch.weight)), goal)
}

spec fn Builder.are_exits(self, exits: Map<Use, List<Branch>>, goal: [Saying]) -> Bool {
  every used, branches in exits {
    every branch in branches { @is_exit(branch, used.sayings(@meanings), goal) }
  }
}

spec fn Builder.are_starts(self, starts: [Branch], goal: [Saying]) -> Bool {
  every branch in starts {
    branch.state < @said.size and is_within(shifted(@said[branch.state], branch.weight), goal)
  }
}

spec fn are_among(forked: [Saying], less: Int, branches: [Branch], said: [List<Saying>]) -> Bool {
  every saying in forked {
    any branch in branches {
      branch.state < said.size and shifted(said[branch.state], branch.weight).has(saying.plus(less))
    }
  }
}

proof fn merged_exit_fits(
  branches: [Branch],
  said: [List<Saying>],
  forked: [Saying],
  weight: Int,
  first: [Saying],
  goal: [Saying],
) {
  require are_among(forked, weight, branches, said)
  require every branch in branches {
    branch.state < said.size
      and is_within(joined(first, shifted(said[branch.state], branch.weight)), goal)
  }

  claim is_within(joined(first, shifted(forked, weight)), goal)

  prove every a in first {
    every b in forked { goal.has(a.then(b.plus(weight))) }
  }
}

proof fn option_is_on_the_way(
  builder: Builder,
  used: Use,
  option: plan.Option,
  exit: Branch,
  goal: [Saying],
) {
  require builder.meanings.fit(builder.nodes), used.node < builder.nodes.size
  require builder.nodes[used.node].options.has(option)
  require builder.is_exit(exit, used.sayings(builder.meanings), goal)

  spec steps = builder.meanings.of_steps(option.steps, used.scale)
  spec after = builder.said[exit.state]
  spec offset = option.offset * used.scale
  claim is_within(shifted(joined(steps, after), exit.weight + offset), goal)

  plan.options_are_within_their_node(builder.meanings, builder.nodes, used.node, option, used.scale)
  prove every a in steps {
    every b in after { goal.has(a.then(b).plus(exit.weight + offset)) }
  } by {
    prove used.sayings(builder.meanings).has(a.plus(offset))
  }
}

proof fn leader_comes_first(
  leader: [Saying],
  rest: [Saying],
  after: [Saying],
  built: [Saying],
  weight: Int,
  goal: [Saying],
) {
  require is_within(shifted(joined(joined(leader, rest), after), weight), goal)
  require is_within(built, joined(rest, after))
  claim is_within(joined(leader, shifted(built, weight)), goal)

  sayings.joining_regroups(leader, rest, after)
  prove is_within(joined(leader, built), joined(joined(leader, rest), after))
  prove every saying in joined(leader, built) { goal.has(saying.plus(weight)) }
}

proof fn step_goes_before(
  meanings: Meanings,
  steps: [Step],
  scale: Int,
  built: [Saying],
  after: [Saying],
) {
  require steps.size > 0, is_within(built, joined(meanings.of_steps(steps[1..], scale), after))

  spec first = meanings.of_step(steps[0], scale)
  claim is_within(joined(first, built), joined(meanings.of_steps(steps, scale), after))

  rest = meanings.of_steps(steps[1..], scale)
  sayings.joining_regroups(first, rest, after)
}

proof fn letter_goes_before(word: [Letter], built: [Saying], after: [Saying], letters: Alphabet) {
  require word.size > 0, is_within(built, prefixed(word[1..], after, letters))
  claim is_within(prefixed([word[0]], built, letters), prefixed(word, after, letters))

  first = Saying { text: letters.written([word[0]]), number: 0 }
  rest = Saying { text: letters.written(word[1..]), number: 0 }
  alphabet.writing_joins(letters, [word[0]], word[1..])
  prove every saying in after {
    first.then(rest.then(saying)) == Saying { text: letters.written(word), number: 0 }.then(saying)
  }
}

proof fn path_is_said(
  built: Nfa,
  said: [List<Saying>],
  letters: Alphabet,
  at: Int,
  name: [Letter],
  number: Int,
) {
  require are_sayings(said, built.states, letters), at >= 0, built.leads(at, name, number, finish)
  claim letters.are_characters(name)
    and said[at].has(Saying { text: letters.written(name), number })
  decreases at

  whole = Saying { text: letters.written(name), number }
  match built.states[at] {
    :accept => {}
    :letter(letter, next) => {
      path_is_said(built, said, letters, next, name[1..], number)
      prove whole == Saying { text: letters.written([letter]), number: 0 }.then(Saying {
        text: letters.written(name[1..]),
        number,
      })
    }
    :fork(weight, next, otherwise) => if built.leads(next, name, number - weight, finish) {
      path_is_said(built, said, letters, next, name, number - weight)
      prove whole == Saying { text: letters.written(name), number: number - weight }.plus(weight)
    } else if otherwise is some(other) {
      path_is_said(built, said, letters, other, name, number)
    }
  }
}

proof fn paths_are_planned(built: Nfa, said: [List<Saying>], planned: [Saying], letters: Alphabet) {
  require are_sayings(said, built.states, letters), built.start < said.size
  require is_within(said[built.start], joined(scaled(planned, 1), silence()))
  claim built.reads_only(planned, letters)

  prove every route: Route {
    if built.reads(route.name, route.number) {
      letters.are_characters(route.name) and said[built.start].has(Saying {
        text: letters.written(route.name),
        number: route.number,
      })
    }
  } by {
    path_is_said(built, said, letters, built.start, route.name, route.number)
  }
}
