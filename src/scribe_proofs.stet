// Why the lanes don't write over each other.

part of scribe

// The output starts with `kept`, and then each lane has room for the longest name.
pub spec data Layout { kept: List<u8>, starts: List<Int>, longest: Int }

// The lanes' texts are in their places, unless one is too long.
pub spec fn Layout.holds(self, out: [u8], cursors: [Size], texts: [List<u8>]) -> Bool {
  opaque

  @starts.size == texts.size == cursors.size == max_lanes
    and @is_spaced()
    and if @has_room_for(texts) {
      @kept.is_prefix_of(out)
        and every lane, start in @starts { has_text(out, start, cursors[lane], texts[lane]) }
    }
}

pub spec fn Layout.is_spaced(self) -> Bool {
  every j, start in @starts {
    @kept.size <= start and every i in 0..j { @starts[i] + @longest + word_size <= start }
  }
}

pub spec fn Layout.has_room_for(self, texts: [List<u8>]) -> Bool {
  every text in texts { text.size <= @longest }
}

pub spec fn has_text(out: [u8], start: Int, end: Int, text: [u8]) -> Bool {
  0 <= start
    and end == start + text.size
    and (text.size == 0 or (end <= out.size and out[start..end] == text))
}

proof fn a_phrase_is_written(
  layout: Layout,
  before: [u8],
  after: [u8],
  old_cursors: [Size],
  cursors: [Size],
  texts: [List<u8>],
  lane: Int,
  phrase: [u8],
) {
  require layout.holds(before, old_cursors, texts),
    0 <= lane < layout.starts.size,
    cursors.size == max_lanes

  spec at = old_cursors[lane]
  spec longer = texts.with_item_at(lane, texts[lane] + phrase)

  require every other in 0..max_lanes { other == lane or cursors[other] == old_cursors[other] }
  require has_text(after, at, cursors[lane], phrase)
  require sheet.is_kept_outside(before, after, at, at + max(phrase.size, word_size))

  claim layout.holds(after, cursors, longer)

  if layout.has_room_for(longer) {
    prove every other, text in texts { text.size <= longer[other].size }
    prove layout.has_room_for(texts) and has_text(before, layout.starts[lane], at, texts[lane])
    prove every other, start in layout.starts {
      has_text(after, start, cursors[other], longer[other])
    } by {
      prove has_text(before, start, old_cursors[other], texts[other])
      if texts[other].size > 0 {
        prove after[start..old_cursors[other]] == before[start..old_cursors[other]]
        prove after[start..cursors[other]]
          == after[start..old_cursors[other]] + after[old_cursors[other]..cursors[other]]
      }
    }
  }
}
