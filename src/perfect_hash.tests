import random

test "each hash gets a slot of its own" (seed: u32, size: u8) {
  var rng = random.new(seed)
  hashes = Set.of(List.filled_by(Int(size) * 4, _ => u64(rng.below(1 << 62)) << 2)).keys()
  slots = PerfectHash.of(hashes) else panic("the hashes differ")
  expect Set.of(hashes.map(hash => slots.slot(hash))).size == hashes.size
  expect (hashes + [0, u64.max_value()]).all(hash => slots.slot(hash) < slots.slot_count)
}

test "equal hashes can't be parted" { expect PerfectHash.of([7, 7]) is none }
