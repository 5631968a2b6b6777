// Finds a name's number from its path through the deterministic automaton, with no backtracking.
//
// A deterministic state is a set of the shared automaton's states, and which member the name really
// went through isn't known until it ends. But each member came from just one member of the set
// before, so the name can be traced backward from its end, adding up the weights on the way.

import ./alphabet { Letter }
import ./nfa { Nfa, StateId, finish }
import ./numbers { Amount }

// An Amount leaves this many bits of a word free.
const member_bits = 14
pub const max_members = 1 << member_bits

// A member of an earlier set, and the weight of the path from there.
pub type Link { bits: u64 }

pub fn Link.new(member: Size, weight: Amount) -> Link {
  require member < max_members
  claim result.member() == member and result.weight() == weight

  Link { bits: (u64(weight) << member_bits) | u64(member) }
}

pub fn Link.member(self) -> Size { Int(@bits % max_members) }
pub fn Link.weight(self) -> Size { Int(@bits >> member_bits) }

// Goes further back, along the link that this one's member has.
pub fn Link.then(self, earlier: Link) -> Link {
  claim result.member() == earlier.member() and result.weight() == @weight() + earlier.weight()

  Link { bits: (@bits & ~u64(max_members - 1)) + earlier.bits }
}

// `ending` leads back from the end of a name, if one can end here.
pub data StateSet { members: u32, first_turn: u32, turn_count: u32, ending: Link? }

// The links from `first_link` on belong to the target's members, in order.
pub data Turn { character: Letter, target: u32, first_link: u32 }

// The first set is the start. Each set's turns are in alphabetical order.
pub data Tracer {
  sets: List<StateSet> = [],
  turns: List<Turn> = [],
  links: List<Link> = [],
  members: ProofOnly<List<List<StateId>>> = proof_only([]),
}

// Some name has to go on from this set with this character.
pub fn Tracer.turn(self, from: Size, character: Letter) -> Turn {
  claim result.character == character and @turns_from(from).has(result)

  turns = @turns_from(from)
  turn = turns[turns.partition_point(each => each.character < character)]
  if turn.character != character { panic("every name on the shelf can be traced") }
  turn
}

fn Tracer.turns_from(self, set: Size) -> [Turn] {
  @turns[@sets[set].first_turn..][..@sets[set].turn_count]
}

pub fn Tracer.links_of(self, turn: Turn) -> [Link] {
  @links[turn.first_link..][..@sets[turn.target].members]
}

// Every link stands for a real path through the shared automaton.
pub spec fn Tracer.is_true_to(self, source: Nfa) -> Bool {
  @members.size == @sets.size > 0
    and @members[0] == [source.start]
    and are_true(@sets, @turns, @links, @members, source)
}

pub spec fn are_true(
  sets: [StateSet],
  turns: [Turn],
  links: [Link],
  members: [List<StateId>],
  source: Nfa,
) -> Bool {
  sets.size <= members.size and every id, set in sets {
    set.members == members[id].size
      and (if set.ending is some(link) { link.is_true(source, members[id], [], finish) })
      and set.first_turn + set.turn_count <= turns.size
      and every i in Int(set.first_turn)..set.first_turn + set.turn_count {
        turns[i].is_true(links, members, id, source)
      }
  }
}

pub spec fn Turn.is_true(
  self,
  links: [Link],
  members: [List<StateId>],
  from: Int,
  source: Nfa,
) -> Bool {
  0 <= from < members.size
    and @target < members.size
    and @first_link + members[@target].size <= links.size
    and every i, state in members[@target] {
      links[@first_link + i].is_true(source, members[from], [@character], state)
    }
}

pub spec fn Link.is_true(
  self,
  source: Nfa,
  from: [StateId],
  characters: [Letter],
  to: Int,
) -> Bool {
  @member() < from.size and source.leads(from[@member()], characters, @weight(), to)
}
