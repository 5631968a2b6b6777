// Makes the automaton deterministic, by following all of its paths at once.
//
// Each new state is the set of old states that some prefix leads to. Every old state goes on to the
// end of a name, and every path is a different number, so two numbers share a name exactly when
// one prefix reaches an old state along two paths.

part determinize_proofs

import ./alphabet { Letter }
import ./dfa { Move }
import ./minimize { DraftState, drafted }
import ./nfa { Nfa, StateId, finish }
import ./refusal { Refusal, check_size }
import ./tracer { Hop, Run, StateSet, Tracer, Turn }

// There's no tracer if its runs would take too much memory.
pub data Determinized { draft: List<DraftState>, tracer: Tracer? }

// A long list of words needs a few runs for each of its states. So only a grammar that blows up as
// it's made deterministic needs more, and giving up on those keeps refusing them cheap.
fn max_runs(source: Nfa) -> Int { (1 << 20) + 8 * source.states.size }

// Two numbers that have the same name.
pub data Clash { first: Int, second: Int }

// `number` is the weight of the path to this state, along the first prefix that led to its set.
data Member { state: StateId, number: Int }

// Where the set's member at the place `origin` gets to by reading a letter.
data Advance { letter: Letter, origin: u32, member: Member }

// The member from which a name can end, and that name's number.
data Ending { origin: Size, number: Int }

// The last set that was seen to reach a state, and the weight with which it did.
data Visit { set: Int, number: Int }

type Explorer {
  source: read Nfa,
  visits: List<Visit>,
  visit_count: Int = 0,
  stack: List<Member> = [],
  advances: List<Advance> = [],
}

// The sets so far, and the members of those that are yet to be explored. `key` is space to work in.
type Found {
  sets: Map<List<StateId>, ()> = Map(),
  waiting: Deque<List<Member>> = Deque(),
  key: List<StateId> = [],
}

pub fn determinize(source: Nfa, max_states: Int) -> Determinized fails Refusal | Clash {
  // No name is added.
  claim if succeeds {
    every name: List<Letter> {
      if drafted(result.draft, 0, name) { source.can_finish(source.start, name) }
    }
  }

  claim if succeeds and result.tracer is some(record) {
    record.is_true_to(source) and record.draft == result.draft
  }

  visits = List.filled(source.states.size, Visit { set: -1, number: 0 })
  var explorer = Explorer { source, visits }, draft = List<DraftState>()
  var found = Found {}, traced: Tracer? = Tracer {}
  found.sets.put([source.start], ())
  found.waiting.push_back([Member { state: source.start, number: 0 }])

  // Sets are explored in the order that they're found, so a set's id is its place in the draft.
  while found.waiting.pop_front() is some(members) {
    invariant found.waits_from(draft.size)
      and found.keys().size > 0
      and found.keys()[0] == [source.start]

    // Each state that's been drafted stands for the set with the same id.
    invariant every id, state in draft { is_true_state(state, found.keys(), id, source) }
    invariant if traced is some(record) {
      tracer.mirror(record.sets, record.turns, draft)
        and tracer.are_true(record.sets, record.turns, record.runs, found.keys(), source)
    }

    ending = explorer.explore(draft.size, members)
    if (traced?.runs.size else 0) > max_runs(source) { traced = none }
    groups = explorer.advances.chunks_by(advance => advance.letter)
    moves = found.add_targets(groups, proof_only(draft.size + 1))
    proof moves_are_true(groups, moves, members, ending, found.keys(), draft.size, source)
    if edit traced is some(record) {
      add_set(
        edit record,
        members,
        groups,
        moves,
        ending,
        proof_only(found.keys()),
        proof_only(source),
      )
    }

    // Old states lead only to smaller ids, so each move lowers a set's largest member.
    level = members[members.size - 1].state
    draft.push(DraftState { is_final: ending is not none, moves, level })
    check_size(found.sets.size, max_states, explorer.visit_count)
  }

  if edit traced is some(record) {
    record.members = proof_only(found.keys())
    record.draft = proof_only(draft)
  }

  prove every name: List<Letter> {
    if drafted(draft, 0, name) { source.can_finish(source.start, name) }
  } by {
    no_name_is_added(draft, found.keys(), 0, name, source)
  }

  Determinized { draft, tracer: traced }
}

// Returns a move for each group of advances. A set that's new joins the waiting.
fn Found.add_targets(edit self, groups: [[Advance]], first_waiting: ProofOnly<Int>) -> List<Move> {
  proved require @waits_from(first_waiting)
  claim @waits_from(first_waiting) and (old self).keys().is_prefix_of(@keys())
  claim result.size == groups.size
  claim every i, move in result { is_move_for(move, groups[i], @keys()) }

  var moves = List<Move>()
  for group in groups {
    @key.clear()
    for advance in group { @key.push(advance.member.state) }
    known = @sets.size
    target = @sets.position_or_insert(@key, ())
    if target == known { @waiting.push_back(group.map(advance => advance.member)) }
    moves.push(Move { letter: group[0].letter, target })
  }

  moves
}

fn add_set(
  edit record: Tracer,
  members: [Member],
  groups: [[Advance]],
  moves: [Move],
  ending: Ending?,
  keys: ProofOnly<List<List<StateId>>>,
  source: ProofOnly<Nfa>,
) {
  require every i in 1..moves.size { moves[i - 1].letter < moves[i].letter }
  spec id = old record.sets.size
  proved require tracer.are_true(record.sets, record.turns, record.runs, keys, source)
  proved require is_explored(groups, moves, members, ending, keys, record.sets.size, source)
  claim record.sets.size == id + 1
    and (old record.sets).is_prefix_of(record.sets)
    and (old record.turns).is_prefix_of(record.turns)
  claim record.sets[id].mirrors(record.turns, ending is not none, moves)
  claim tracer.are_true(record.sets, record.turns, record.runs, keys, source)

  first_turn = record.turns.size
  for done, move in moves {
    invariant record.turns.size == first_turn + done
      and (old record.turns).is_prefix_of(record.turns)
      and (old record.runs).is_prefix_of(record.runs)
    invariant every i in 0..done {
      record.turns[first_turn + i].character == moves[i].letter
        and record.turns[first_turn + i].target == moves[i].target
    }

    // Each turn so far leads back along real paths of the shared automaton.
    invariant every i in first_turn..record.turns.size {
      record.turns[i].is_true(record.runs, keys, id, source)
    }

    first_run = record.runs.size
    add_runs(edit record.runs, groups[done], members)
    record.turns.push(Turn {
      character: move.letter,
      target: u32(move.target),
      first_run: u32(first_run),
      run_count: u32(record.runs.size - first_run),
    })
  }

  record.sets.push(StateSet {
    members: u32(members.size),
    first_turn: u32(first_turn),
    turn_count: u32(moves.size),
    ending: ending.map(end => Hop {
      member: end.origin,
      weight: end.number - members[end.origin].number,
    }),
  })
}

fn add_runs(edit runs: List<Run>, group: [Advance], members: [Member]) {
  claim (old runs).is_prefix_of(runs) and are_runs_for(runs[old runs.size..], group, members)

  spec first = runs.size
  for i, advance in group {
    invariant every k in first..runs.size { runs[k].first < i }

    // The runs so far say where each advance so far came from.
    invariant are_runs_for(runs[first..], group[..i], members)

    weight = advance.member.number - members[advance.origin].number
    if i > 0 and runs[runs.size - 1].hop(i) == (Hop { member: advance.origin, weight }) { continue }
    runs.push(Run { first: u32(i), origin: advance.origin, weight })
  }
}

// Follows every fork from the members, and leaves what can be read next in `advances`, in order.
// Returns none if no name can end here.
fn Explorer.explore(edit self, set: Int, members: [Member]) -> Ending? fails Clash {
  proved require @stack.is_empty()
  claim identical(@source, old @source)
  claim if succeeds {
    @stack.is_empty() and is_true_ending(result, members, @source)
  }

  claim if succeeds {
    every advance in @advances { advance.is_true(members, @source) }
  }

  var ending: Ending? = none
  @advances.clear()
  for origin, first in reverse members {
    @stack.push(first)
    while @stack.pop() is some(member) {
      (state, number) = (member.state, member.number)
      if @visits[state].set == set { fail clash_at(@source, state, @visits[state].number, number) }
      @visits[state] = Visit { set, number }
      @visit_count += 1

      proof nfa.paths_go_on(@source, first.state, [], number - first.number, state)
      match @source.states[state] {
        :accept => ending = Ending { origin, number }
        :letter(letter, next) => @advances.push(Advance {
          letter,
          origin: u32(origin),
          member: Member { state: next, number },
        })
        :fork(weight, next, otherwise) => {
          if otherwise is some(other) { @stack.push(Member { state: other, number }) }
          @stack.push(Member { state: next, number: number + weight })
        }
      }
    }
  }

  @advances.sort_by(advance => (advance.letter, advance.member.state))
  ending
}

// Two paths with the same letters have met, so any way of finishing them gives one name twice.
fn clash_at(source: Nfa, meeting: StateId, one: Int, other: Int) -> Clash {
  var state = meeting, rest = 0
  loop {
    match source.states[state] {
      :accept => return Clash { first: min(one, other) + rest, second: max(one, other) + rest }
      :letter(_, next) => state = next
      :fork(weight, next, _) => (state, rest) = (next, rest + weight)
    }
  }
}
