// Writes output in whole blocks, which is faster than copying exactly the bytes that are wanted.
//
// Each write may spoil up to `slack` bytes after its own, for the next one to cover.

part digits_proofs

import masks
import ./numbers { Amount }

// These sizes hold nearly every word or small number, phrase between hubs, and whole answer.
pub const word_size = 32
pub const short_size = 64
const long_size = 192
pub const slack = long_size

// Only the first `size` bytes have been written.
pub data Sheet { bytes: List<u8> = [], size: Size = 0 }

pub inline fn Sheet.make_room(edit self, more: Size) {
  if @bytes.size < @size + more + slack { @grow(more) }
}

fn Sheet.grow(edit self, more: Size) { @bytes.grow_to((@size + more + slack).round_up(4096), 0) }

pub fn Sheet.written(self) -> [u8] { @bytes[..@size] }

pub fn Sheet.add(edit self, text: [u8]) {
  @make_room(text.size)
  @bytes[@size..@size + text.size].copy_from(text)
  @size += text.size
}

// Some bytes of a larger text, which has `slack` bytes to spare at its end.
pub data Phrase { start: u32 = 0, size: u32 = 0 }

// The same, in a text of any size.
pub data Extent { start: Size = 0, end: Size = 0 }

// Whether `given` has the phrase at `at`.
pub inline fn has_phrase(given: [u8], at: Size, text: [u8], phrase: Phrase) -> Bool {
  claim at + phrase.size <= given.size
  claim result == (given[at..at + phrase.size] == text[phrase.start..phrase.start + phrase.size])

  (start, size) = (Int(phrase.start), Int(phrase.size))
  if size > short_size { return given[at..at + size] == text[start..start + size] }

  (ours, theirs) = (text[start..start + short_size], given[at..at + short_size])
  masks.bitmask_x64(k => ours[k] != theirs[k]).trailing_zeros() >= size
}

// Only the bytes from `start` to `end` may have changed.
pub spec fn is_kept_outside(before: [u8], after: [u8], start: Int, end: Int) -> Bool {
  after.size == before.size
    and every i in 0..before.size { start <= i < end or after[i] == before[i] }
}

// Each of these writes at `at`, and returns where the next write goes.
pub inline fn put_word(edit out: [u8], at: Size, text: [u8], word: Phrase) -> Size {
  put_blocks(edit out, at, text, word.start, word.size, word_size)
}

pub inline fn put_phrase(edit out: [u8], at: Size, text: [u8], phrase: Phrase) -> Size {
  put_blocks(edit out, at, text, phrase.start, phrase.size, short_size)
}

// For a whole name or answer.
pub inline fn put_long(edit out: [u8], at: Size, text: [u8], start: Size, size: Size) -> Size {
  put_blocks(edit out, at, text, start, size, long_size)
}

inline fn put_blocks(
  edit out: [u8],
  at: Size,
  text: [u8],
  start: Size,
  size: Size,
  usual: Size,
) -> Size {
  proved require usual % 32 == 0
  claim result == at + size and out[at..at + size] == text[start..start + size]
  claim is_kept_outside(old out, out, at, at + max(size, usual))

  edit to = out[at..at + usual]
  from = text[start..start + usual]
  for block in 0..usual / 32 {
    to[32 * block..32 * block + 32].copy_from(from[32 * block..32 * block + 32])
  }

  if size > usual { out[at..at + size].copy_from(text[start..start + size]) }

  at + size
}

pub const max_digits = 16
const zeros: u64 = 0x3030_3030_3030_3030

// Writes the number in decimal, and then the byte `after`.
pub inline fn put_number(edit out: [u8], at: Size, number: Amount, after: u8) -> Size {
  claim at < result <= at + max_digits + 1 and result <= out.size
  claim out[at..result] == signed_decimal(number) + [after]
  claim is_kept_outside(old out, out, at, at + max_digits + 1)

  edit to = out[at..at + max_digits + 1]
  top = u32(number / 100_000_000)
  (high, low) = (eight_digits(top), eight_digits(u32(number % 100_000_000)))
  if top == 0 {
    unused = leading_zeros(low)
    proof zeros_can_go(number, 8, unused)
    to.store_le64(0, low >> (8 * unused))
    to[8 - unused] = after
    prove to[..8 - unused] == signed_decimal(number)
    prove to[..9 - unused] == to[..8 - unused] + [after]
    return at + 9 - unused
  }

  unused = leading_zeros(high)
  proof zeros_can_go(top, 8, unused)
  proof digits_join(number, 8)
  proof shifting_drops_bytes(high, unused)
  to.store_le64(0, high >> (8 * unused))
  prove to[..8] == bytes_of(high >> (8 * unused))
  prove to[..8 - unused] == signed_decimal(top)
  to.store_le64(8 - unused, low)
  prove to[8 - unused..16 - unused] == bytes_of(low)
  to[16 - unused] = after
  prove to[..8 - unused] == signed_decimal(top) and to[8 - unused..16 - unused] == bytes_of(low)
  prove to[..17 - unused] == to[..8 - unused] + to[8 - unused..16 - unused] + [after]
  at + 17 - unused
}

// The last digit is kept, even if it's a zero.
inline fn leading_zeros(digits: u64) -> Int {
  claim 0 <= result < 8 and are_leading_zeros(bytes_of(digits), result)

  ((digits ^ zeros) | (1 << 56)).trailing_zeros() / 8
}

// The first digit is in the lowest byte.
inline fn eight_digits(number: u32) -> u64 {
  require number < 100_000_000
  claim bytes_of(result) == padded(number, 8)

  high = number / myriad
  u64(four_digits.of[high]) | (u64(four_digits.of[number - high * myriad]) << 32)
}

const myriad = 10_000
const four_digits = DigitTable()

type DigitTable { of: [u32; myriad] }
  claim every n, word in @of { is_four_digits(word, n) }

fn DigitTable.new() -> DigitTable {
  var of: [u32; myriad] = [0; myriad]
  for n in 0..myriad {
    of[n] = pack(u8(n / 1000), u8(n / 100 % 10), u8(n / 10 % 10), u8(n % 10))
  }

  DigitTable { of }
}

fn pack(a: u8, b: u8, c: u8, d: u8) -> u32 {
  require a < 10, b < 10, c < 10, d < 10
  claim bytes_of(result)[..4] == ['0' + a, '0' + b, '0' + c, '0' + d]

  u32('0' + a) | (u32('0' + b) << 8) | (u32('0' + c) << 16) | (u32('0' + d) << 24)
}

// Numbers that go up by one. All but their last four digits are kept as text.
pub type Counter { myriads: Size, units: Units, head: [u8; 32], head_size: HeadSize }
  claim @head[..@head_size] == signed_decimal(@myriads)

type Units = Int where 0 <= it < myriad
type HeadSize = Int where 0 <= it <= max_digits

pub spec fn Counter.next(self) -> Int { @myriads * myriad + @units }

pub fn Counter.new(first: Size) -> Counter {
  claim result.next() == first

  var head: [u8; 32] = [0; 32]
  head_size = put_number(edit head, 0, first / myriad, 0) - 1
  Counter { myriads: first / myriad, units: first % myriad, head, head_size }
}

// Like `put_number`, for the counter's next number.
pub inline fn Counter.put_next(edit self, edit out: [u8], at: Size, after: u8) -> Size {
  claim @next() == (old self).next() + 1
  claim at < result <= out.size and out[at..result] == signed_decimal((old self).next()) + [after]
  claim is_kept_outside(old out, out, at, at + 32)

  var end: Size = at + @head_size + 5
  if @myriads == 0 {
    end = put_number(edit out, at, @units, after)
  } else {
    edit to = out[at..at + 32]
    to[..max_digits].copy_from(@head[..max_digits])
    last = u64(four_digits.of[@units]) | (u64(after) << 32)
    proof bytes_join(four_digits.of[@units], after)
    proof digits_join(@next(), 4)
    to.store_le64(@head_size, last)
  }

  if @units + 1 < myriad { @units += 1 } else { self = Counter((@myriads + 1) * myriad) }
  end
}
