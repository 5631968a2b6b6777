// Makes the automaton deterministic, by following all of its paths at once.
//
// Each new state is the set of old states that some prefix leads to. Every old state goes on to the
// end of a name, and every path is a different number, so two numbers share a name exactly when
// one prefix reaches an old state along two paths.

import ./alphabet { Letter }
import ./dfa { Move }
import ./minimize { DraftState }
import ./nfa { Nfa, StateId }
import ./refusal { Refusal, check_size }

// Two numbers that have the same name.
pub data Clash { first: Int, second: Int }

// `number` is the weight of the path to this state, along the first prefix that led to its set.
data Member { state: StateId, number: Int }

// Where a member gets to by reading a letter.
data Advance { letter: Letter, member: Member }

// The last set that was seen to reach a state, and the weight with which it did.
data Visit { set: Int, number: Int }

type Explorer {
  source: read Nfa,
  visits: List<Visit>,
  visit_count: Int = 0,
  stack: List<Member> = [],
  advances: List<Advance> = [],
}

pub fn determinize(source: Nfa, max_states: Int) -> List<DraftState> fails Refusal | Clash {
  visits = List.filled(source.states.size, Visit { set: -1, number: 0 })
  var explorer = Explorer { source, visits }, draft = List<DraftState>()
  var sets = Map<List<StateId>, ()>(), waiting = Deque<List<Member>>(), key = List<StateId>()
  sets.put([source.start], ())
  waiting.push_back([Member { state: source.start, number: 0 }])

  // Sets are explored in the order that they're found, so a set's id is its place in the draft.
  while waiting.pop_front() is some(members) {
    is_final = explorer.explore(draft.size, members)
    var moves = List<Move>()
    for group in explorer.advances.chunks_by(advance => advance.letter) {
      key.clear()
      for advance in group { key.push(advance.member.state) }
      known = sets.size
      target = sets.position_or_insert(key, ())
      if target == known { waiting.push_back(group.map(advance => advance.member)) }
      moves.push(Move { letter: group[0].letter, target })
    }

    // Old states lead only to smaller ids, so each move lowers a set's largest member.
    draft.push(DraftState { is_final, moves, level: members[members.size - 1].state })
    check_size(sets.size, max_states, explorer.visit_count)
  }

  draft
}

// Follows every fork from the members, and leaves what can be read next in `advances`, in order.
// Returns whether a name can end here.
fn Explorer.explore(edit self, set: Int, members: [Member]) -> Bool fails Clash {
  var is_final = false
  @advances.clear()
  @stack.extend(members)
  while @stack.pop() is some(member) {
    (state, number) = (member.state, member.number)
    if @visits[state].set == set { fail clash_at(@source, state, @visits[state].number, number) }
    @visits[state] = Visit { set, number }
    @visit_count += 1

    match @source.states[state] {
      :accept => is_final = true
      :letter(letter, next) =>
        @advances.push(Advance { letter, member: Member { state: next, number } })
      :fork(weight, next, otherwise) => {
        if otherwise is some(other) { @stack.push(Member { state: other, number }) }
        @stack.push(Member { state: next, number: number + weight })
      }
    }
  }

  @advances.sort_by(advance => (advance.letter, advance.member.state))
  is_final
}

// Two paths with the same letters have met, so any way of finishing them gives one name twice.
fn clash_at(source: Nfa, meeting: StateId, one: Int, other: Int) -> Clash {
  var state = meeting, rest = 0
  loop {
    match source.states[state] {
      :accept => return Clash { first: min(one, other) + rest, second: max(one, other) + rest }
      :letter(_, next) => state = next
      :fork(weight, next, _) => (state, rest) = (next, rest + weight)
    }
  }
}
