// Makes the automaton deterministic, by following all of its paths at once.
//
// Each new state is the set of old states that some prefix leads to. Every old state goes on to the
// end of a name, and every path is a different number, so two numbers share a name exactly when
// one prefix reaches an old state along two paths.

import ./alphabet { Letter }
import ./dfa { Move }
import ./minimize { DraftState }
import ./nfa { Nfa, StateId }
import ./refusal { Refusal, check_size }
import ./tracer { Link, StateSet, Tracer, Turn, max_members }

// There's no tracer if its links would take too much memory.
pub data Determinized { draft: List<DraftState>, tracer: Tracer? }

const max_links = 1 << 20

// Two numbers that have the same name.
pub data Clash { first: Int, second: Int }

// `number` is the weight of the path to this state, along the first prefix that led to its set.
data Member { state: StateId, number: Int }

// Where the set's member at the place `origin` gets to by reading a letter.
data Advance { letter: Letter, origin: u32, member: Member }

// The member from which a name can end, and that name's number.
data Ending { origin: Size, number: Int }

// The last set that was seen to reach a state, and the weight with which it did.
data Visit { set: Int, number: Int }

type Explorer {
  source: read Nfa,
  visits: List<Visit>,
  visit_count: Int = 0,
  stack: List<Member> = [],
  advances: List<Advance> = [],
}

pub fn determinize(source: Nfa, max_states: Int) -> Determinized fails Refusal | Clash {
  visits = List.filled(source.states.size, Visit { set: -1, number: 0 })
  var explorer = Explorer { source, visits }, draft = List<DraftState>()
  var sets = Map<List<StateId>, ()>(), waiting = Deque<List<Member>>(), key = List<StateId>()
  var traced: Tracer? = Tracer {}
  sets.put([source.start], ())
  waiting.push_back([Member { state: source.start, number: 0 }])

  // Sets are explored in the order that they're found, so a set's id is its place in the draft.
  while waiting.pop_front() is some(members) {
    ending = explorer.explore(draft.size, members)
    var moves = List<Move>()
    for group in explorer.advances.chunks_by(advance => advance.letter) {
      key.clear()
      for advance in group { key.push(advance.member.state) }
      known = sets.size
      target = sets.position_or_insert(key, ())
      if target == known { waiting.push_back(group.map(advance => advance.member)) }
      moves.push(Move { letter: group[0].letter, target })
    }

    if members.size > max_members or (traced?.links.size else 0) > max_links { traced = none }
    if edit traced is some(record) {
      add_set(edit record, members, explorer.advances, moves, ending)
    }

    // Old states lead only to smaller ids, so each move lowers a set's largest member.
    level = members[members.size - 1].state
    draft.push(DraftState { is_final: ending is not none, moves, level })
    check_size(sets.size, max_states, explorer.visit_count)
  }

  Determinized { draft, tracer: traced }
}

fn add_set(
  edit record: Tracer,
  members: [Member],
  advances: [Advance],
  moves: [Move],
  ending: Ending?,
) {
  first_turn = record.turns.size
  for i, advance in advances {
    if i == 0 or advance.letter != advances[i - 1].letter {
      target = u32(moves[record.turns.size - first_turn].target)
      record.turns.push(Turn {
        character: advance.letter,
        target,
        first_link: u32(record.links.size),
      })
    }

    record.links.push(Link(advance.origin, advance.member.number - members[advance.origin].number))
  }

  record.sets.push(StateSet {
    members: u32(members.size),
    first_turn: u32(first_turn),
    turn_count: u32(moves.size),
    ending: ending.map(end => Link(end.origin, end.number - members[end.origin].number)),
  })
}

// Follows every fork from the members, and leaves what can be read next in `advances`, in order.
// Returns none if no name can end here.
fn Explorer.explore(edit self, set: Int, members: [Member]) -> Ending? fails Clash {
  var ending: Ending? = none
  @advances.clear()
  for origin, first in reverse members {
    @stack.push(first)
    while @stack.pop() is some(member) {
      (state, number) = (member.state, member.number)
      if @visits[state].set == set { fail clash_at(@source, state, @visits[state].number, number) }
      @visits[state] = Visit { set, number }
      @visit_count += 1

      match @source.states[state] {
        :accept => ending = Ending { origin, number }
        :letter(letter, next) => @advances.push(Advance {
          letter,
          origin: u32(origin),
          member: Member { state: next, number },
        })
        :fork(weight, next, otherwise) => {
          if otherwise is some(other) { @stack.push(Member { state: other, number }) }
          @stack.push(Member { state: next, number: number + weight })
        }
      }
    }
  }

  @advances.sort_by(advance => (advance.letter, advance.member.state))
  ending
}

// Two paths with the same letters have met, so any way of finishing them gives one name twice.
fn clash_at(source: Nfa, meeting: StateId, one: Int, other: Int) -> Clash {
  var state = meeting, rest = 0
  loop {
    match source.states[state] {
      :accept => return Clash { first: min(one, other) + rest, second: max(one, other) + rest }
      :letter(_, next) => state = next
      :fork(weight, next, _) => (state, rest) = (next, rest + weight)
    }
  }
}
