// Finds a name's number from its path through the deterministic automaton, with no backtracking.
//
// A deterministic state is a set of the shared automaton's states, and which member the name really
// went through isn't known until it ends. But each member came from just one member of the set
// before, so the name can be traced backward from its end, adding up the weights on the way.

import ./alphabet { Letter }
import ./numbers { Amount }

// An Amount leaves this many bits of a word free.
const member_bits = 14
pub const max_members = 1 << member_bits

// A member of an earlier set, and the weight of the path from there.
pub type Link { bits: u64 }

pub fn Link.new(member: Size, weight: Amount) -> Link {
  require member < max_members

  Link { bits: (u64(weight) << member_bits) | u64(member) }
}

pub fn Link.member(self) -> Size { Int(@bits % max_members) }
pub fn Link.weight(self) -> Size { Int(@bits >> member_bits) }

// Goes further back, along the link that this one's member has.
pub fn Link.then(self, earlier: Link) -> Link {
  Link { bits: (@bits & ~u64(max_members - 1)) + earlier.bits }
}

// `ending` leads back from the end of a name, if one can end here.
pub data StateSet { members: u32, first_turn: u32, turn_count: u32, ending: Link? }

// The links from `first_link` on belong to the target's members, in order.
pub data Turn { character: Letter, target: u32, first_link: u32 }

// The first set is the start. Each set's turns are in alphabetical order.
pub data Tracer { sets: List<StateSet> = [], turns: List<Turn> = [], links: List<Link> = [] }

// Some name has to go on from this set with this character.
pub fn Tracer.turn(self, from: Size, character: Letter) -> Turn {
  turns = @turns[@sets[from].first_turn..][..@sets[from].turn_count]
  turns[turns.partition_point(each => each.character < character)]
}

pub fn Tracer.links_of(self, turn: Turn) -> [Link] {
  @links[turn.first_link..][..@sets[turn.target].members]
}
