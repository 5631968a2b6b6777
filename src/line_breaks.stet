// Cuts a block of input into lines.

import masks
import ./sheet { Sheet }

// Returns the number of lines. `starts` gets where each one starts, and then where the last ends.
pub simd fn find_lines(input: Sheet, edit starts: List<Size>) -> Size {
  var count: Size = 0
  for at in 0..input.size by 64 {
    block = input.bytes[at..at + 64]
    var feeds = masks.bitmask_x64(k => block[k] == '\n')
    if input.size - at < 64 { feeds &= (u64(1) << (input.size - at)) - 1 }
    if starts.size < count + 65 { starts.grow_by(1024, 0) }

    // Few blocks have over four lines, so writing four at a time leaves no branch to mispredict.
    var next: Size = count + 1
    count += feeds.count_ones()
    loop {
      edit four = starts[next..next + 4]
      for k in 0..4 {
        four[k] = at + feeds.trailing_zeros() + 1
        feeds = masks.clear_first_set_bit(feeds)
      }

      if feeds == 0 { break }
      next += 4
    }
  }

  count
}

pub fn without_ending(line: [u8]) -> [u8] {
  line.strip_suffix("\r\n") else line.strip_suffix("\n") else line
}
