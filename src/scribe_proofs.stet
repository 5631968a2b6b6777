// Why the lanes don't write over each other.

part of scribe

// The output starts with `kept`, and then each lane has room for the longest name.
pub spec data Layout { kept: List<u8>, starts: List<Int>, longest: Int }

// The lanes' texts are in their places, unless one is too long.
pub spec fn Layout.holds(self, out: [u8], cursors: [Size], texts: [List<u8>]) -> Bool {
  opaque

  @starts.size == texts.size == cursors.size == max_lanes
    and @is_spaced()
    and if @has_room_for(texts) {
      @kept.is_prefix_of(out)
        and every lane, start in @starts { has_text(out, start, cursors[lane], texts[lane]) }
    }
}

pub spec fn Layout.is_spaced(self) -> Bool {
  every j, start in @starts {
    @kept.size <= start and every i in 0..j { @starts[i] + @longest + word_size <= start }
  }
}

pub spec fn Layout.has_room_for(self, texts: [List<u8>]) -> Bool {
  every text in texts { text.size <= @longest }
}

pub spec fn has_text(out: [u8], start: Int, end: Int, text: [u8]) -> Bool {
  0 <= start
    and end == start + text.size
    and (text.size == 0 or (end <= out.size and out[start..end] == text))
}
