// Gives each of a fixed set of hashes a slot of its own.
//
// The hashes are dealt into small buckets, and each bucket gets a pilot: a number, found by trial,
// that sends all of its hashes to free slots. Any other hash gets some slot too.

pub type PerfectHash { pub readonly slot_count: Size, pilots: List<u16> }

pub inline fn PerfectHash.slot(self, hash: u64) -> Size {
  steered(hash, @pilots[scaled(hash, @pilots.size)], @slot_count)
}

inline fn steered(hash: u64, pilot: u16, slot_count: Size) -> Size {
  scaled((hash.rotate_left(32) ^ u64(pilot)) *% 0xd6e8_feb8_6659_fd93, slot_count)
}

inline fn scaled(hash: u64, size: Size) -> Size { Int(hash.mul_high(u64(size))) }

// The hashes' high bits should be well mixed. Returns none if some bucket has no pilot, as when two
// hashes are equal.
pub fn PerfectHash.of(hashes: [u64]) -> PerfectHash? {
  (bucket_count, slot_count) = (hashes.size / 2 + 1, hashes.size + hashes.size / 4 + 8)
  var starts = List<u32>.filled(bucket_count + 1, 0), dealt = List<u64>.filled(hashes.size, 0)
  for hash in hashes { starts[scaled(hash, bucket_count)] += 1 }
  for bucket in 0..bucket_count { starts[bucket + 1] += starts[bucket] }
  for hash in hashes {
    edit start = starts[scaled(hash, bucket_count)]
    start -= 1
    dealt[start] = hash
  }

  // The fullest buckets go first, while there's the most room.
  var order = List.filled_by(bucket_count, bucket => u32(bucket))
  order.sort_by_int(bucket => starts[bucket + 1] - starts[bucket])
  var pilots = List<u16>.filled(bucket_count, 0), is_taken = List.filled(slot_count, false)
  for bucket in reverse order {
    while not take_slots(dealt[starts[bucket]..starts[bucket + 1]], pilots[bucket], edit is_taken) {
      pilots[bucket] = try pilots[bucket].checked_add(1)
    }
  }

  PerfectHash { slot_count, pilots }
}

// Takes a slot for every hash, or else for none.
fn take_slots(bucket: [u64], pilot: u16, edit is_taken: [Bool]) -> Bool {
  for done, hash in bucket {
    slot = steered(hash, pilot, is_taken.size)
    if is_taken[slot] {
      for earlier in bucket[..done] { is_taken[steered(earlier, pilot, is_taken.size)] = false }
      return false
    }

    is_taken[slot] = true
  }

  true
}
