// What the automaton's paths are, and why backtracking finds one if there is one.

part of nfa

// Where a path goes after the accepting state.
pub const finish = -1

// Whether some path between the two states reads these letters, and has this weight.
pub spec fn Nfa.leads(self, from: Int, name: [Letter], weight: Int, to: Int) -> Bool {
  decreases from + 1

  if from == to and name.size == 0 and weight == 0 { return true }
  if not 0 <= from < @states.size { return false }
  match @states[from] {
    :accept => to == finish and name.size == 0 and weight == 0
    :letter(letter, next) =>
      name.size > 0 and name[0] == letter and @leads(next, name[1..], weight, to)
    :fork(more, next, otherwise) => @leads(next, name, weight - more, to)
      or (otherwise is some(other) and @leads(other, name, weight, to))
  }
}

pub spec fn Nfa.reads(self, name: [Letter], number: Int) -> Bool {
  @leads(@start, name, number, finish)
}

// Whether some path from this state reads these letters and ends, whatever its weight.
pub spec fn Nfa.can_finish(self, from: Int, name: [Letter]) -> Bool {
  decreases from + 1

  if not 0 <= from < @states.size { return false }
  match @states[from] {
    :accept => name.size == 0
    :letter(letter, next) => name.size > 0 and name[0] == letter and @can_finish(next, name[1..])
    :fork(_, next, otherwise) =>
      @can_finish(next, name) or (otherwise is some(other) and @can_finish(other, name))
  }
}

// The weight of one such path.
pub spec fn Nfa.weight_from(self, from: Int, name: [Letter]) -> Int {
  claim if @can_finish(from, name) { @leads(from, name, result, finish) }
  decreases from + 1

  if not 0 <= from < @states.size { return 0 }
  match @states[from] {
    :accept => 0
    :letter(_, next) => if name.size > 0 { @weight_from(next, name[1..]) } else { 0 }
    :fork(_, next, some(other)) if not @can_finish(next, name) => @weight_from(other, name)
    :fork(weight, next, _) => weight + @weight_from(next, name)
  }
}

spec fn Nfa.is_on_the_way(self, name: [Letter], attempt: Attempt) -> Bool {
  attempt.read <= name.size and @leads(@start, name[..attempt.read], attempt.number, attempt.state)
}

spec fn looks_ahead(bits: [u64], states: [State]) -> Bool {
  bits.size == states.size and every at, state in states {
    state.leads_below(at)
      and bits[at] == match state {
        :accept => end_bit
        :letter(letter, _) => letter_bit(letter)
        :fork(_, next, none) => bits[next]
        :fork(_, next, some(otherwise)) => bits[next] | bits[otherwise]
      }
  }
}

proof fn lookahead_is_safe(source: Nfa, at: Int, name: [Letter]) {
  spec wanted = if name.size > 0 { letter_bit(name[0]) } else { end_bit }
  claim if source.can_finish(at, name) { source.lookahead[at] & wanted != 0 }
  claim if name.size > 0 { end_bit & wanted == 0 }

  decreases at + 1

  if 0 <= at < source.states.size and source.states[at] is :fork(_, next, otherwise) {
    lookahead_is_safe(source, next, name)
    if otherwise is some(other) { lookahead_is_safe(source, other, name) }
  }
}

pub proof fn paths_join(
  source: Nfa,
  from: Int,
  first: [Letter],
  weight: Int,
  middle: Int,
  second: [Letter],
  more: Int,
  to: Int,
) {
  claim if source.leads(from, first, weight, middle) and source.leads(middle, second, more, to) {
    source.leads(from, first + second, weight + more, to)
  }

  decreases from + 1

  if 0 <= from < source.states.size {
    match source.states[from] {
      :accept => {}
      :letter(_, next) => if first.size > 0 {
        paths_join(source, next, first[1..], weight, middle, second, more, to)
      }
      :fork(own, next, otherwise) => {
        paths_join(source, next, first, weight - own, middle, second, more, to)
        if otherwise is some(other) {
          paths_join(source, other, first, weight, middle, second, more, to)
        }
      }
    }
  }
}

// A path can take any step that its last state offers.
pub proof fn paths_go_on(source: Nfa, from: Int, name: [Letter], weight: Int, at: Int) {
  require source.leads(from, name, weight, at)
  claim if 0 <= at < source.states.size {
    match source.states[at] {
      :accept => source.leads(from, name, weight, finish)
      :letter(letter, next) => source.leads(from, name + [letter], weight, next)
      :fork(more, next, otherwise) => source.leads(from, name, weight + more, next)
        and if otherwise is some(other) { source.leads(from, name, weight, other) }
    }
  }

  if 0 <= at < source.states.size {
    match source.states[at] {
      :accept => paths_join(source, from, name, weight, at, [], 0, finish)
      :letter(letter, next) => paths_join(source, from, name, weight, at, [letter], 0, next)
      :fork(more, next, otherwise) => {}
    }
  }
}

pub proof fn paths_finish(source: Nfa, from: Int, name: [Letter], weight: Int) {
  claim if from >= 0 and source.leads(from, name, weight, finish) { source.can_finish(from, name) }
}

pub proof fn paths_lead_to_an_end(
  source: Nfa,
  from: Int,
  first: [Letter],
  weight: Int,
  to: Int,
  rest: [Letter],
) {
  claim if source.leads(from, first, weight, to) and source.can_finish(to, rest) {
    source.can_finish(from, first + rest)
  }

  decreases from + 1

  if 0 <= from < source.states.size {
    match source.states[from] {
      :accept => {}
      :letter(_, next) => if first.size > 0 {
        paths_lead_to_an_end(source, next, first[1..], weight, to, rest)
      }
      :fork(own, next, otherwise) => {
        paths_lead_to_an_end(source, next, first, weight - own, to, rest)
        if otherwise is some(other) { paths_lead_to_an_end(source, other, first, weight, to, rest) }
      }
    }
  }
}
