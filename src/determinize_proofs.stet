// Why each move of the draft, and each run of the tracer, follows a path of the shared automaton.
//
// `keys` has the members of each set.

part of determinize

spec fn Found.keys(self) -> [List<StateId>] { @sets.entry_list().map(entry => entry.key) }

spec fn has_states(members: [Member], key: [StateId]) -> Bool {
  members.size == key.size and every i in 0..key.size { members[i].state == key[i] }
}

spec fn Found.waits_from(self, first: Int) -> Bool {
  0 <= first
    and first + @waiting.items().size == @keys().size
    and every i, members in @waiting.items() { has_states(members, @keys()[first + i]) }
}

spec fn Advance.is_true(self, members: [Member], source: Nfa) -> Bool {
  from = members.get(@origin) else return false
  source.leads(from.state, [@letter], @member.number - from.number, @member.state)
}

spec fn is_true_ending(ending: Ending?, members: [Member], source: Nfa) -> Bool {
  end = ending else return true
  from = members.get(end.origin) else return false
  source.leads(from.state, [], end.number - from.number, finish)
}

spec fn is_move_for(move: Move, group: [Advance], keys: [List<StateId>]) -> Bool {
  move.target < keys.size
    and group.size > 0
    and move.letter == group[0].letter
    and keys[move.target].size == group.size
    and every i in 0..group.size { keys[move.target][i] == group[i].member.state }
}

spec fn are_runs_for(runs: [Run], group: [Advance], members: [Member]) -> Bool {
  every i, run in runs {
    every member, advance in group {
      if tracer.is_in_run(runs, i, member) {
        advance.origin < members.size
          and run.origin_of(member) == advance.origin
          and run.weight == advance.member.number - members[advance.origin].number
      }
    }
  }
}

spec fn is_explored(
  groups: [[Advance]],
  moves: [Move],
  members: [Member],
  ending: Ending?,
  keys: [List<StateId>],
  id: Int,
  source: Nfa,
) -> Bool {
  0 <= id < keys.size
    and has_states(members, keys[id])
    and is_true_ending(ending, members, source)
    and moves.size == groups.size
    and every i, move in moves {
      is_move_for(move, groups[i], keys) and every advance in groups[i] {
        advance.letter == move.letter and advance.is_true(members, source)
      }
    }
}

spec data Weight { value: Int }

spec fn steps_to(from: [StateId], letter: Letter, to: StateId, source: Nfa) -> Bool {
  any state in from {
    any weight: Weight { source.leads(state, [letter], weight.value, to) }
  }
}

spec fn is_true_move(move: Move, keys: [List<StateId>], id: Int, source: Nfa) -> Bool {
  0 <= id < keys.size
    and move.target < keys.size
    and every to in keys[move.target] { steps_to(keys[id], move.letter, to, source) }
}

spec fn is_true_state(state: DraftState, keys: [List<StateId>], id: Int, source: Nfa) -> Bool {
  0 <= id < keys.size
    and (if state.is_final {
      any member in keys[id] { source.can_finish(member, []) }
    })
    and every move in state.moves { is_true_move(move, keys, id, source) }
}

proof fn moves_are_true(
  groups: [[Advance]],
  moves: [Move],
  members: [Member],
  ending: Ending?,
  keys: [List<StateId>],
  id: Int,
  source: Nfa,
) {
  require is_explored(groups, moves, members, ending, keys, id, source)
  claim if ending is not none {
    any member in keys[id] { source.can_finish(member, []) }
  }

  claim every move in moves { is_true_move(move, keys, id, source) }

  if ending is some(end) {
    nfa.paths_finish(source, keys[id][end.origin], [], end.number - members[end.origin].number)
  }
}

proof fn no_name_is_added(
  draft: [DraftState],
  keys: [List<StateId>],
  id: Int,
  name: [Letter],
  source: Nfa,
) {
  require every at, state in draft { is_true_state(state, keys, at, source) }
  require drafted(draft, id, name)
  claim any member in keys[id] { source.can_finish(member, name) }
  decreases name.size

  if name.size > 0 {
    moves = draft[id].moves
    if moves.first_where(move => move.letter == name[0] and drafted(draft, move.target, name[1..]))
        is some(move) {
      no_name_is_added(draft, keys, move.target, name[1..], source)
      if keys[move.target].first_where(to => source.can_finish(to, name[1..])) is some(to) {
        prove steps_to(keys[id], name[0], to, source)
        prove every from in keys[id] {
          every weight: Weight {
            if source.leads(from, [name[0]], weight.value, to) { source.can_finish(from, name) }
          }
        } by {
          nfa.paths_lead_to_an_end(source, from, [name[0]], weight.value, to, name[1..])
        }
      }
    }
  }
}
