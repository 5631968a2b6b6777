// Why tracing a name backward follows a path of the shared automaton.

part of tracer

// Every hop stands for a real path through the shared automaton.
pub spec fn Tracer.is_true_to(self, source: Nfa) -> Bool {
  @members.size == @sets.size > 0
    and @members[0] == [source.start]
    and are_true(@sets, @turns, @runs, @members, source)
    and mirror(@sets, @turns, @draft)
}

// Each set has a turn for each of its draft state's moves, so it can trace all of the draft's
// names.
pub spec fn mirror(sets: [StateSet], turns: [Turn], draft: [DraftState]) -> Bool {
  sets.size == draft.size
    and every id, set in sets { set.mirrors(turns, draft[id].is_final, draft[id].moves) }
}

pub spec fn StateSet.mirrors(self, turns: [Turn], is_final: Bool, moves: [Move]) -> Bool {
  (@ending is not none) == is_final
    and @turn_count == moves.size
    and @first_turn + @turn_count <= turns.size
    and are_in_order(turns[@first_turn..@first_turn + @turn_count])
    and every i, move in moves {
      turns[@first_turn + i].character == move.letter
        and turns[@first_turn + i].target == move.target
    }
}

pub spec fn are_in_order(turns: [Turn]) -> Bool {
  every j in 0..turns.size {
    every i in 0..j { turns[i].character < turns[j].character }
  }
}

// The set that the first `count` turns lead to.
spec fn reached(turns: [Turn], from: Int, count: Int) -> Int {
  if 0 < count <= turns.size { turns[count - 1].target } else { from }
}

spec fn Tracer.is_taken(
  self,
  turns: [Turn],
  from: Int,
  i: Int,
  characters: [Letter],
  source: Nfa,
) -> Bool {
  0 <= i < min(turns.size, characters.size)
    and turns[i].character == characters[i]
    and turns[i].is_true(@runs, @members, reached(turns, from, i), source)
}

pub spec fn Tracer.is_trail(
  self,
  trail: Trail,
  from: Int,
  characters: [Letter],
  source: Nfa,
) -> Bool {
  0 <= from < @sets.size
    and trail.turns.size == characters.size
    and trail.target == reached(trail.turns, from, characters.size) < @sets.size
    and every i in 0..characters.size { @is_taken(trail.turns, from, i, characters, source) }
}

pub spec fn are_true(
  sets: [StateSet],
  turns: [Turn],
  runs: [Run],
  members: [List<StateId>],
  source: Nfa,
) -> Bool {
  sets.size <= members.size and every id, set in sets {
    set.members == members[id].size
      and (if set.ending is some(hop) { hop.is_true(source, members[id], [], finish) })
      and set.first_turn + set.turn_count <= turns.size
      and every i in Int(set.first_turn)..set.first_turn + set.turn_count {
        turns[i].is_true(runs, members, id, source)
      }
  }
}

pub spec fn Turn.is_true(
  self,
  runs: [Run],
  members: [List<StateId>],
  from: Int,
  source: Nfa,
) -> Bool {
  0 <= from < members.size
    and @target < members.size
    and @first_run + @run_count <= runs.size
    and lead_back(
      runs[@first_run..@first_run + @run_count],
      members[from],
      @character,
      members[@target],
      source,
    )
}

pub spec fn lead_back(
  runs: [Run],
  from: [StateId],
  character: Letter,
  to: [StateId],
  source: Nfa,
) -> Bool {
  every i, run in runs {
    every member in 0..to.size {
      if is_in_run(runs, i, member) {
        origin = run.origin_of(member)
        0 <= origin < from.size and source.leads(from[origin], [character], run.weight, to[member])
      }
    }
  }
}

pub spec fn is_in_run(runs: [Run], i: Int, member: Int) -> Bool {
  0 <= i < runs.size
    and runs[i].first <= member
    and (i + 1 == runs.size or member < runs[i + 1].first)
}

pub spec fn Run.origin_of(self, member: Int) -> Int { @origin + member - @first }

pub spec fn Hop.is_true(self, source: Nfa, from: [StateId], characters: [Letter], to: Int) -> Bool {
  @member < from.size and source.leads(from[@member], characters, @weight, to)
}
