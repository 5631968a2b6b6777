// Drafts the answers for one pile of a batch, by the fast searches. There's a function for each
// kind of question, and then what they share.

part of desk

fn Desk.answer_spell(
  edit self,
  tables: Tables,
  text: [u8],
  subjects: [Subject],
  batch: ProofOnly<Batch>,
) {
  proved require @is_ready(tables, batch) and batch.asks(text, subjects, :spell)
  claim @is_ready(tables, batch) and @answers.size == old @answers.size

  @read_numbers(text, subjects, 0, tables.size)
  (first, room) = (@drafts.size, scribe.room_for(tables.longest))
  @drafts.make_room(@values.size * room)
  proof drafts_stay(batch, @answers, old @drafts, @drafts)
  var writer = Scribe(@drafts.bytes.take(), first, tables.longest)
  tables.book.recite(@values, edit @items, edit writer)
  spec (layout, names) = (writer.layout, writer.texts)
  prove every lane, name in names { name.size <= tables.longest } by {
    if lane < @values.size {
      library.names_are_no_longer(batch.shelved, @values[lane], name, tables.longest)
    }
  }

  prove layout.has_room_for(names)
    and layout.holds(writer.out, writer.cursors, names)
    and layout.is_spaced()
  ends = writer.cursors
  @drafts.bytes = take writer.out
  for lane in 0..@values.size {
    invariant every i in lane..@values.size {
      @drafts.size <= layout.starts[i]
        and scribe.has_text(@drafts.bytes, layout.starts[i], ends[i], names[i])
    }

    @drafts.size = first + lane * room
    prove @drafts.size == layout.starts[lane]
    @drafts.bytes[ends[lane]] = '\n'
    @finish(@lines[lane], ends[lane] + 1)

    proof a_number_is_answered(batch, subjects, :spell, @lines[lane], @values[lane], names[lane])
  }
}

// The skimmer guesses the name's place, and the entry there says whether it's right.
simd fn Desk.answer_parse(
  edit self,
  tables: Tables,
  text: [u8],
  subjects: [Subject],
  batch: ProofOnly<Batch>,
) {
  proved require @is_ready(tables, batch) and batch.asks(text, subjects, :parse)
  claim @is_ready(tables, batch) and @answers.size == old @answers.size

  @names.clear()
  for done, subject in subjects {
    invariant @names.size == done and every i in 0..done {
      @names[i].start == subjects[i].start and @names[i].end == subjects[i].end
    }

    @names.push(Extent { start: subject.start, end: subject.end })
  }

  guesses = tables.reader.indexes(text, @names)
  @values.clear()
  for guess in guesses[..subjects.size] {
    @values.push(if guess < u64(tables.size) { Int(guess) } else { 0 })
  }

  @searches.run(tables.automaton, @values)
  meanings = @searches.compare_names(tables.automaton, text, @names)
  for lane, subject in subjects {
    invariant batch.are_drafts(@answers, @drafts) and @answers.size == old @answers.size

    if meanings[lane].number_if_from(subject.start) is some(number) {
      proof a_name_is_answered(batch, subject, number)
      @answer_with_number(subject.line, number, batch)
    }
  }
}

simd fn Desk.answer_find(
  edit self,
  tables: Tables,
  text: [u8],
  subjects: [Subject],
  batch: ProofOnly<Batch>,
) {
  proved require @is_ready(tables, batch) and batch.asks(text, subjects, :find)
  claim @is_ready(tables, batch) and @answers.size == old @answers.size

  @read_numbers(text, subjects, 0, tables.size)
  var listener = Ranker {
    automaton: tables.by_bytes,
    memory: replace(edit @memory, Memory()),
    is_trusted: proof_only(batch.is_trusted),
  }

  proof byte_automaton.reading_starts(tables.by_bytes)
  tables.book.recite(@values, edit @items, edit listener)
  for lane in 0..@values.size {
    position = listener.index(lane) + 1
    proof if batch.is_trusted {
      a_number_is_answered(
        batch,
        subjects,
        :find,
        @lines[lane],
        @values[lane],
        signed_decimal(position),
      )
    }

    @answer_with_number(@lines[lane], position, batch)
  }

  @memory = take listener.memory
}

simd fn Desk.answer_at(
  edit self,
  tables: Tables,
  text: [u8],
  subjects: [Subject],
  batch: ProofOnly<Batch>,
) {
  proved require @is_ready(tables, batch) and batch.asks(text, subjects, :at)
  claim @is_ready(tables, batch) and @answers.size == old @answers.size

  @read_numbers(text, subjects, 1, tables.size)
  @searches.run(tables.automaton, @values)
  first = @drafts.size
  var starts: [Size; max_lanes] = [0; max_lanes], ends: [Size; max_lanes] = [0; max_lanes]
  write_rows(@searches, tables.automaton, @values, edit starts, edit ends, edit @drafts)
  @drafts.size = first
  for lane in 0..@values.size {
    invariant every i in lane..@values.size {
      @drafts.size <= starts[i]
        and scribe.has_text(@drafts.bytes, starts[i], ends[i], row_of(batch.shelved, @values[i]))
    }

    spec row = row_of(batch.shelved, @values[lane])
    @drafts.size = starts[lane]
    @drafts.bytes[ends[lane]] = '\n'
    @finish(@lines[lane], ends[lane] + 1)

    proof a_number_is_answered(batch, subjects, :at, @lines[lane], @values[lane] + 1, row)
  }
}

// Adds a row for each entry that was found, with room after it for a line feed.
inline fn write_rows(
  found: Searches,
  automaton: Express,
  indexes: [Amount],
  edit starts: [Size; max_lanes],
  edit cursors: [Size; max_lanes],
  edit out: Sheet,
) {
  proved require found.has_found(automaton) and found.indexes == indexes
  proved require every lane in 0..indexes.size { found.name(automaton, lane).size <= 1 << 56 }
  proved require out.size <= out.bytes.size
  claim old out.size <= out.bytes.size
    and every i in 0..old out.size { out.bytes[i] == (old out).bytes[i] }
  claim every lane, index in indexes {
    old out.size <= starts[lane]
      and scribe.has_text(out.bytes, starts[lane], cursors[lane], row_of(automaton.source, index))
      and every earlier in 0..lane { cursors[earlier] < starts[lane] }
  }

  begin_rows(found, automaton, indexes, edit starts, edit cursors, edit out)
  spec (gaps, numbered) = (cursors, out.bytes)
  found.write_names(automaton, edit cursors, edit out.bytes)
  prove every lane, index in indexes {
    scribe.has_text(out.bytes, starts[lane], cursors[lane], row_of(automaton.source, index))
      and cursors[lane] + short_size == found.room_end(automaton, gaps, lane)
  } by {
    prove out.bytes[starts[lane]..gaps[lane]] == numbered[starts[lane]..gaps[lane]]
    prove out.bytes[starts[lane]..cursors[lane]]
      == out.bytes[starts[lane]..gaps[lane]] + out.bytes[gaps[lane]..cursors[lane]]
  }
}

// Writes each row's position and number, and leaves its cursor at a gap for its name.
inline fn begin_rows(
  found: Searches,
  automaton: Express,
  indexes: [Amount],
  edit starts: [Size; max_lanes],
  edit cursors: [Size; max_lanes],
  edit out: Sheet,
) {
  spec first = old out.size
  proved require found.has_found(automaton) and found.indexes == indexes
  proved require every lane in 0..indexes.size { found.name(automaton, lane).size <= 1 << 56 }
  proved require out.size <= out.bytes.size
  claim out.size <= out.bytes.size and (old out).written().is_prefix_of(out.bytes)
  claim are_begun(found, automaton, indexes.size, starts, cursors, first, out)

  totals = found.totals(automaton)
  for lane, index in indexes {
    invariant first <= out.size <= out.bytes.size and (old out).written().is_prefix_of(out.bytes)
    invariant are_begun(found, automaton, lane, starts, cursors, first, out)

    total = totals[lane]
    out.make_room(2 * (max_digits + 1) + total.name_size + 1 + short_size)
    starts[lane] = out.size
    proof library.an_entry_has_one_number(automaton.source, index, total.hop.weight())
    cursors[lane] = put_numerals(edit out.bytes, out.size, index + 1, total.hop.weight())
    out.size = cursors[lane] + total.name_size + 1 + short_size
  }
}

inline fn put_numerals(edit out: [u8], at: Size, position: Amount, number: Amount) -> Size {
  claim at < result <= min(out.size, at + 2 * (max_digits + 1))
    and sheet.is_kept_outside(old out, out, at, out.size)
  claim out[at..result] == signed_decimal(position) + "\t" + signed_decimal(number) + "\t"

  middle = put_number(edit out, at, position, '\t')
  end = put_number(edit out, middle, number, '\t')
  end
}

// Keeps the subjects that are among the `size` numbers from `first` on, less `first`.
fn Desk.read_numbers(edit self, text: [u8], subjects: [Subject], first: Amount, size: Amount) {
  claim @values.size == @lines.size and every i, value in @values {
    value < size and is_read(text, subjects, @lines[i], first + value)
  }

  @values.clear()
  @lines.clear()
  for subject in subjects {
    number = read_number(text[subject.start..subject.end]) else continue
    if first <= number < first + size {
      @values.push(number - first)
      @lines.push(subject.line)
    }
  }
}

inline fn read_number(written: [u8]) -> Int? {
  claim never panics
  claim terminates

  written.parse_digits(10) else Int(try numbers.parse(try written.utf8()))
}

inline fn Desk.answer_with_number(edit self, line: Line, number: Amount, batch: ProofOnly<Batch>) {
  proved require batch.are_drafts(@answers, @drafts)
    and batch.is_reply(line, signed_decimal(number))
  claim batch.are_drafts(@answers, @drafts) and @answers.size == old @answers.size

  @drafts.make_room(max_digits + 1)
  end = put_number(edit @drafts.bytes, @drafts.size, number, '\n')
  @finish(line, end)
}

// Takes the drafts from their size up to `end` as a line's answer, with its line feed.
inline fn Desk.finish(edit self, line: Line, end: Size) {
  @answers[line] = Phrase { start: u32(@drafts.size), size: u32(end - @drafts.size) }
  @drafts.size = end
}
