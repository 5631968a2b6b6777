// Finds a name's number from its path through the deterministic automaton, with no backtracking.
//
// A deterministic state is a set of the shared automaton's states, and which member the name really
// went through isn't known until it ends. But each member came from just one member of the set
// before, so the name can be traced backward from its end, adding up the weights on the way.

part tracer_proofs

import ./alphabet { Letter }
import ./dfa { Move }
import ./minimize { DraftState, drafted }
import ./nfa { Nfa, StateId, finish }
import ./numbers { Amount }

// A step back to a member of an earlier set, with the weight of the path from there.
pub data Hop { member: Size, weight: Amount }

// `ending` leads back from the end of a name, if one can end here.
pub data StateSet { members: u32, first_turn: u32, turn_count: u32, ending: Hop? }

// The runs say where the target's members came from, in order.
pub data Turn { character: Letter, target: u32, first_run: u32, run_count: u32 }

// From `first` up to the next run, the members came from those from `origin` on, one from each, by
// paths of the same weight. So words that go on side by side take just one run, however many.
pub data Run { first: u32, origin: u32, weight: Amount }

pub fn Run.hop(self, member: Size) -> Hop {
  Hop { member: @origin + (member - @first), weight: @weight }
}

// The first set is the start. Each set's turns are in alphabetical order.
pub data Tracer {
  sets: List<StateSet> = [],
  turns: List<Turn> = [],
  runs: List<Run> = [],

  // Each set's members, and the draft's state that it was made beside.
  members: ProofOnly<List<List<StateId>>> = proof_only([]),
  draft: ProofOnly<List<DraftState>> = proof_only([]),
}

// Returns none if no name goes on from this set with this character.
inline fn Tracer.turn(self, from: Size, character: Letter) -> Turn? {
  claim if result is some(turn) { turn.character == character and @turns_from(from).has(turn) }
  claim if are_in_order(@turns_from(from)) {
    every turn in @turns_from(from) {
      if turn.character == character { result == turn }
    }
  }

  turns = @turns_from(from)
  turn = try turns.get(count_while(turns, each => each.character < character))
  if turn.character == character { turn } else { none }
}

fn Tracer.turns_from(self, set: Size) -> [Turn] {
  @turns[@sets[set].first_turn..][..@sets[set].turn_count]
}

// Where this member of the turn's target came from.
inline fn Tracer.hop_back(self, turn: Turn, member: Size) -> Hop {
  claim any i in 0..Int(turn.run_count) {
    runs = @runs[turn.first_run..turn.first_run + turn.run_count]
    is_in_run(runs, i, member)
      and result.member == runs[i].origin_of(member)
      and result.weight == runs[i].weight
  }

  runs = @runs[turn.first_run..][..turn.run_count]
  runs[count_while(runs, each => each.first <= member) - 1].hop(member)
}

// The turns that some characters take, and the set that they lead to.
pub data Trail { turns: List<Turn>, target: Size }

// Returns none if no name goes on from this set with these characters.
pub fn Tracer.follow(self, from: Size, characters: [Letter], source: ProofOnly<Nfa>) -> Trail? {
  proved require @is_true_to(source) and from < @sets.size
  claim if result is some(trail) { @is_trail(trail, from, characters, source) }
  claim if drafted(@draft, from, characters) {
    result is some(trail) and @sets[trail.target].ending is not none
  }

  var turns = List<Turn>(), set = from
  turns.reserve(characters.size)
  for done, character in characters {
    invariant if drafted(@draft, from, characters) { drafted(@draft, set, characters[done..]) }

    turn = try @turn(set, character)
    turns.push(turn)
    set = turn.target
  }

  Trail { turns, target: set }
}

// Takes a member of the trail's target back to the set that the trail started from.
pub fn Tracer.trace_back(
  self,
  trail: Trail,
  member: Size,
  from: ProofOnly<Int>,
  characters: ProofOnly<List<Letter>>,
  source: ProofOnly<Nfa>,
) -> Hop {
  proved require @is_true_to(source) and @is_trail(trail, from, characters, source)
  proved require member < @members[trail.target].size
  spec end = @members[trail.target][member]
  claim result.is_true(source, @members[from], characters, end)

  var whole = Hop { member, weight: 0 }
  for at, turn in reverse trail.turns {
    invariant whole.is_true(source, @members[reached(trail.turns, from, at)], characters[at..], end)

    hop = @hop_back(turn, whole.member)
    proof nfa.paths_join(
      source,
      @members[reached(trail.turns, from, at)][hop.member],
      [characters[at]],
      hop.weight,
      @members[turn.target][whole.member],
      characters[at + 1..],
      whole.weight,
      end,
    )
    whole = Hop { member: hop.member, weight: hop.weight + whole.weight }
  }

  whole
}

// Returns none if this isn't a name.
pub fn Tracer.number_of(self, name: [Letter], source: ProofOnly<Nfa>) -> Int? {
  proved require @is_true_to(source)
  claim if result is some(number) { source.reads(name, number) }
  claim if drafted(@draft, 0, name) { result is not none }

  trail = try @follow(0, name, source)
  ending = try @sets[trail.target].ending
  before = @trace_back(trail, ending.member, proof_only(0), proof_only(name), source)
  spec last = @members[trail.target][ending.member]
  proof nfa.paths_join(source, source.start, name, before.weight, last, [], ending.weight, finish)
  before.weight + ending.weight
}

// Most sets have few turns and most turns few runs, and then a scan is quicker than a binary
// search.
inline fn count_while<T>(items: [T], is_before: fn(T) -> Bool) -> Size {
  if items.size > 8 { return items.partition_point(is_before) }
  items.find_where(item => not is_before(item)) else items.size
}
