// Writes output in whole blocks, which is faster than copying exactly the bytes that are wanted.
//
// Each write may spoil up to `slack` bytes after its own, for the next one to cover.

import masks
import ./numbers { Amount }

// These sizes hold nearly every word or small number, phrase between hubs, and whole answer.
pub const word_size = 32
pub const short_size = 64
const long_size = 192
pub const slack = long_size

// Only the first `size` bytes have been written.
pub data Sheet { bytes: List<u8> = [], size: Size = 0 }

pub inline fn Sheet.make_room(edit self, more: Size) {
  if @bytes.size < @size + more + slack { @grow(more) }
}

fn Sheet.grow(edit self, more: Size) { @bytes.grow_to((@size + more + slack).round_up(4096), 0) }

pub fn Sheet.written(self) -> [u8] { @bytes[..@size] }

pub fn Sheet.add(edit self, text: [u8]) {
  @make_room(text.size)
  @bytes[@size..@size + text.size].copy_from(text)
  @size += text.size
}

// Some bytes of a larger text, which has `slack` bytes to spare at its end.
pub data Phrase { start: u32 = 0, size: u32 = 0 }

// The same, in a text of any size.
pub data Extent { start: Size = 0, end: Size = 0 }

// Whether `given` has the phrase at `at`.
pub inline fn has_phrase(given: [u8], at: Size, text: [u8], phrase: Phrase) -> Bool {
  claim at + phrase.size <= given.size
  claim result == (given[at..at + phrase.size] == text[phrase.start..phrase.start + phrase.size])

  (start, size) = (Int(phrase.start), Int(phrase.size))
  if size > short_size { return given[at..at + size] == text[start..start + size] }

  (ours, theirs) = (text[start..start + short_size], given[at..at + short_size])
  masks.bitmask_x64(k => ours[k] != theirs[k]).trailing_zeros() >= size
}

// Only the bytes from `start` to `end` may have changed.
pub spec fn is_kept_outside(before: [u8], after: [u8], start: Int, end: Int) -> Bool {
  after.size == before.size
    and every i in 0..before.size { start <= i < end or after[i] == before[i] }
}

// Each of these writes at `at`, and returns where the next write goes.
pub inline fn put_word(edit out: [u8], at: Size, text: [u8], word: Phrase) -> Size {
  put_blocks(edit out, at, text, word.start, word.size, word_size)
}

pub inline fn put_phrase(edit out: [u8], at: Size, text: [u8], phrase: Phrase) -> Size {
  put_blocks(edit out, at, text, phrase.start, phrase.size, short_size)
}

// For a whole name or answer.
pub inline fn put_long(edit out: [u8], at: Size, text: [u8], start: Size, size: Size) -> Size {
  put_blocks(edit out, at, text, start, size, long_size)
}

inline fn put_blocks(
  edit out: [u8],
  at: Size,
  text: [u8],
  start: Size,
  size: Size,
  usual: Size,
) -> Size {
  proved require usual % 32 == 0
  claim result == at + size and out[at..at + size] == text[start..start + size]
  claim is_kept_outside(old out, out, at, at + max(size, usual))

  edit to = out[at..at + usual]
  from = text[start..start + usual]
  for block in 0..usual / 32 {
    invariant to[..32 * block] == from[..32 * block]

    to[32 * block..32 * block + 32].copy_from(from[32 * block..32 * block + 32])
  }

  if size > usual { out[at..at + size].copy_from(text[start..start + size]) }

  at + size
}

pub const max_digits = 16
const zeros: u64 = 0x3030_3030_3030_3030

// Writes the number in decimal, and then the byte `after`.
pub inline fn put_number(edit out: [u8], at: Size, number: Amount, after: u8) -> Size {
  claim at < result <= at + max_digits + 1

  edit to = out[at..at + max_digits + 1]
  top = u32(number / 100_000_000)
  (high, low) = (eight_digits(top), eight_digits(u32(number % 100_000_000)))
  if top == 0 {
    unused = leading_zeros(low)
    to.store_le64(0, low >> (8 * unused))
    to[8 - unused] = after
    return at + 9 - unused
  }

  unused = leading_zeros(high)
  to.store_le64(0, high >> (8 * unused))
  to.store_le64(8 - unused, low)
  to[16 - unused] = after
  at + 17 - unused
}

// The last digit is kept, even if it's a zero.
inline fn leading_zeros(digits: u64) -> Int { ((digits ^ zeros) | (1 << 56)).trailing_zeros() / 8 }

// The first digit is in the lowest byte.
inline fn eight_digits(number: u32) -> u64 {
  require number < 100_000_000

  high = number / myriad
  u64(four_digits[high]) | (u64(four_digits[number - high * myriad]) << 32)
}

const myriad = 10_000
const four_digits: List<u32> = List.filled_by(myriad, n => n.zero_pad(4).bytes.load_le32(0))

// Numbers that go up by one. All but their last four digits are kept as text.
pub type Counter { myriads: Size, units: Units, head: [u8; 32] = [0; 32], head_size: HeadSize = 0 }
type Units = Int where 0 <= it < myriad
type HeadSize = Int where 0 <= it <= max_digits

pub fn Counter.new(first: Size) -> Counter {
  var counter = Counter { myriads: first / myriad, units: first % myriad }
  counter.head_size = put_number(edit counter.head, 0, counter.myriads, 0) - 1
  counter
}

// Like `put_number`, for the counter's next number.
pub inline fn Counter.put_next(edit self, edit out: [u8], at: Size, after: u8) -> Size {
  var end: Size = at + @head_size + 5
  if @myriads == 0 {
    end = put_number(edit out, at, @units, after)
  } else {
    edit to = out[at..at + 32]
    to[..max_digits].copy_from(@head[..max_digits])
    to.store_le64(@head_size, u64(four_digits[@units]) | (u64(after) << 32))
  }

  if @units + 1 < myriad { @units += 1 } else { self = Counter((@myriads + 1) * myriad) }
  end
}
