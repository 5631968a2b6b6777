// Standard input, in blocks of whole lines.

import io
import system
import ./sheet { Sheet }

pub const max_read_size = 1 << 15

// A block is longer than this only by the start of its first line.
pub type ReadSize = Int where 1 <= it <= max_read_size

// `unfinished` is the start of a line whose end hasn't come yet.
pub type Input {
  read_size: ReadSize,
  unread: Sheet? = none,
  unfinished: List<u8> = [],
  has_begun: Bool = false,
  has_ended: Bool = false,
}

pub fn Input.new(read_size: ReadSize) -> Input { Input { read_size } }

// Fills the block with lines that each end in a line feed, or returns false if there are no more.
// It never waits once it has a line, since the asker may be waiting for the answer.
pub fn Input.read(edit self, edit block: Sheet) -> Bool fails io.Error {
  if @unread.take() is some(lines) {
    block = lines
    return true
  }

  block.size = 0
  block.add(@unfinished)
  @unfinished.clear()
  while not @has_ended {
    searched = block.size
    if not read_more(edit block, @read_size) {
      // With this ending, a last line that has a carriage return of its own keeps it.
      if block.size > 0 { block.add("\r\n") }
      @has_ended = true
    } else if block.written()[searched..].find_last('\n') is some(feed) {
      @unfinished.extend(block.written()[searched + feed + 1..])
      block.size = searched + feed + 1
      break
    }
  }

  if not @has_begun { drop_byte_order_mark(edit block) }
  @has_begun = true
  block.size > 0
}

// The next read gives this block again.
pub fn Input.put_back(edit self, take block: Sheet) { @unread = block }

fn read_more(edit block: Sheet, read_size: ReadSize) -> Bool fails io.Error {
  wanted = read_size - block.size % read_size
  block.make_room(wanted)
  reason: system.FsError = match Stdin.read_into(
    edit block.bytes[block.size..block.size + wanted]
  ) {
    :ok(size) => {
      block.size += size
      return true
    }
    :closed => return false
    :failed(cause) => cause
    :canceled => :canceled
    :timed_out => :busy
    :malformed => :other
  }

  fail io.Error { path: "standard input", reason }
}

fn drop_byte_order_mark(edit block: Sheet) {
  mark = "\u{feff}"
  if not block.written().starts_with(mark) { return }
  block.size -= mark.size
  block.bytes.copy_items(mark.size, 0, block.size)
}
