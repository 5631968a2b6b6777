// The tracer's Hop in one word, as the fast searches' tables keep it. That only works for sets with
// few enough members, so the tracer itself doesn't use it.

import ./numbers { Amount }
import ./tracer { Hop }

// An Amount leaves this many bits of a word free.
const member_bits = 14
pub const max_members = 1 << member_bits

pub type PackedHop { bits: u64 }

pub fn PackedHop.new(member: Size, weight: Amount) -> PackedHop {
  require member < max_members
  claim result.member() == member and result.weight() == weight

  PackedHop { bits: (u64(weight) << member_bits) | u64(member) }
}

pub fn PackedHop.member(self) -> Size { Int(@bits % max_members) }
pub fn PackedHop.weight(self) -> Size { Int(@bits >> member_bits) }

// Goes further back, by the hop that this one's member has.
pub fn PackedHop.then(self, earlier: PackedHop) -> PackedHop {
  claim result.member() == earlier.member() and result.weight() == @weight() + earlier.weight()

  PackedHop { bits: (@bits & ~u64(max_members - 1)) + earlier.bits }
}

// The word has room for a weight that's too large for a Hop, and that gives none.
pub spec fn PackedHop.unpacked(self) -> Hop? {
  Hop { member: @member(), weight: try Amount.of(@weight()) }
}
