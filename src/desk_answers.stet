// Drafts the answers for one pile of a batch, by the fast searches. There's a function for each
// kind of question, and then what they share.

part of desk

fn Desk.answer_spell(
  edit self,
  tables: Tables,
  text: [u8],
  subjects: [Subject],
  batch: ProofOnly<Batch>,
) {
  proved require @is_ready(tables, batch) and batch.asks(text, subjects, :spell)
  claim @is_ready(tables, batch) and @answers.size == old @answers.size

  @read_numbers(text, subjects, 0, tables.size)
  (first, room) = (@drafts.size, scribe.room_for(tables.longest))
  @drafts.make_room(@values.size * room)
  proof drafts_stay(batch, @answers, old @drafts, @drafts)
  var writer = Scribe(@drafts.bytes.take(), first, tables.longest)
  tables.book.recite(@values, edit @items, edit writer)
  spec (layout, names) = (writer.layout, writer.texts)
  prove every lane, name in names { name.size <= tables.longest } by {
    if lane < @values.size {
      library.names_are_no_longer(batch.shelved, @values[lane], name, tables.longest)
    }
  }

  prove layout.has_room_for(names)
    and layout.holds(writer.out, writer.cursors, names)
    and layout.is_spaced()
  ends = writer.cursors
  @drafts.bytes = take writer.out
  for lane in 0..@values.size {
    invariant every i in lane..@values.size {
      @drafts.size <= layout.starts[i]
        and scribe.has_text(@drafts.bytes, layout.starts[i], ends[i], names[i])
    }

    @drafts.size = first + lane * room
    prove @drafts.size == layout.starts[lane]
    @drafts.bytes[ends[lane]] = '\n'
    @finish(@lines[lane], ends[lane] + 1)

    proof a_number_is_answered(batch, subjects, :spell, @lines[lane], @values[lane], names[lane])
  }
}

// The skimmer guesses the name's place, and the entry there says whether it's right.
simd fn Desk.answer_parse(
  edit self,
  tables: Tables,
  text: [u8],
  subjects: [Subject],
  batch: ProofOnly<Batch>,
) {
  proved require @is_ready(tables, batch) and batch.asks(text, subjects, :parse)
  claim @is_ready(tables, batch) and @answers.size == old @answers.size

  @names.clear()
  for done, subject in subjects {
    invariant @names.size == done and every i in 0..done {
      @names[i].start == subjects[i].start and @names[i].end == subjects[i].end
    }

    @names.push(Extent { start: subject.start, end: subject.end })
  }

  guesses = tables.reader.indexes(text, @names)
  @values.clear()
  for guess in guesses[..subjects.size] {
    @values.push(if guess < u64(tables.size) { Int(guess) } else { 0 })
  }

  @searches.run(tables.automaton, @values)
  meanings = @searches.compare_names(tables.automaton, text, @names)
  for lane, subject in subjects {
    invariant batch.are_drafts(@answers, @drafts) and @answers.size == old @answers.size

    if meanings[lane].number_if_from(subject.start) is some(number) {
      proof a_name_is_answered(batch, subject, number)
      @answer_with_number(subject.line, number, batch)
    }
  }
}

simd fn Desk.answer_find(
  edit self,
  tables: Tables,
  text: [u8],
  subjects: [Subject],
  batch: ProofOnly<Batch>,
) {
  proved require @is_ready(tables, batch) and batch.asks(text, subjects, :find)
  claim @is_ready(tables, batch) and @answers.size == old @answers.size

  @read_numbers(text, subjects, 0, tables.size)
  var listener = Ranker {
    automaton: tables.by_bytes,
    memory: replace(edit @memory, Memory()),
    is_trusted: proof_only(batch.is_trusted),
  }

  proof byte_automaton.reading_starts(tables.by_bytes)
  tables.book.recite(@values, edit @items, edit listener)
  for lane in 0..@values.size {
    position = listener.index(lane) + 1
    proof if batch.is_trusted {
      a_number_is_answered(
        batch,
        subjects,
        :find,
        @lines[lane],
        @values[lane],
        signed_decimal(position),
      )
    }

    @answer_with_number(@lines[lane], position, batch)
  }

  @memory = take listener.memory
}

simd fn Desk.answer_at(
  edit self,
  tables: Tables,
  text: [u8],
  subjects: [Subject],
  batch: ProofOnly<Batch>,
) {
  proved require @is_ready(tables, batch) and batch.asks(text, subjects, :at)
  claim @is_ready(tables, batch) and @answers.size == old @answers.size

  @read_numbers(text, subjects, 1, tables.size)
  @searches.run(tables.automaton, @values)
  totals = @searches.totals(tables.automaton)
  spec (found, automaton) = (@searches, tables.automaton)

  // Each row's numbers are written first, with a gap for its name.
  var starts: [Size; max_lanes] = [0; max_lanes], cursors: [Size; max_lanes] = [0; max_lanes]
  first = @drafts.size
  for lane in 0..@values.size {
    invariant first <= @drafts.size <= @drafts.bytes.size
      and (old @drafts).written().is_prefix_of(@drafts.bytes)
    invariant every i in 0..lane {
      first <= starts[i]
        and found.room_end(automaton, cursors, i) <= @drafts.size
        and scribe.has_text(
          @drafts.bytes,
          starts[i],
          cursors[i],
          numerals(batch.shelved, @values[i]),
        )
    }

    invariant every j in 0..lane {
      every i in 0..j { found.room_end(automaton, cursors, i) <= starts[j] }
    }

    total = totals[lane]
    @drafts.make_room(2 * (max_digits + 1) + total.name_size + 1 + short_size)
    starts[lane] = @drafts.size
    proof library.an_entry_has_one_number(batch.shelved, @values[lane], total.hop.weight())
    cursors[lane] =
      put_numerals(edit @drafts.bytes, @drafts.size, @values[lane] + 1, total.hop.weight())

    @drafts.size = cursors[lane] + total.name_size + 1 + short_size
  }

  spec (gaps, numbered) = (cursors, @drafts.bytes)
  @searches.write_names(tables.automaton, edit cursors, edit @drafts.bytes)
  prove every lane in 0..@values.size {
    scribe.has_text(
      @drafts.bytes,
      starts[lane],
      cursors[lane],
      queries.row_text(batch.shelved, @values[lane] + 1),
    ) and cursors[lane] + short_size == found.room_end(automaton, gaps, lane)
  } by {
    prove @drafts.bytes[starts[lane]..gaps[lane]] == numbered[starts[lane]..gaps[lane]]
    prove @drafts.bytes[starts[lane]..cursors[lane]]
      == @drafts.bytes[starts[lane]..gaps[lane]] + @drafts.bytes[gaps[lane]..cursors[lane]]
  }

  @drafts.size = first
  prove every i in 0..first { @drafts.bytes[i] == numbered[i] }
  for lane in 0..@values.size {
    invariant every i in lane..@values.size {
      @drafts.size <= starts[i]
        and scribe.has_text(
          @drafts.bytes,
          starts[i],
          cursors[i],
          queries.row_text(batch.shelved, @values[i] + 1),
        )
    }

    spec (answers, before, row) =
      (@answers, @drafts, queries.row_text(batch.shelved, @values[lane] + 1))
    @drafts.size = starts[lane]
    @drafts.bytes[cursors[lane]] = '\n'
    @finish(@lines[lane], cursors[lane] + 1)

    proof a_number_is_answered(batch, subjects, :at, @lines[lane], @values[lane] + 1, row)
  }
}

inline fn put_numerals(edit out: [u8], at: Size, position: Amount, number: Amount) -> Size {
  claim at < result <= min(out.size, at + 2 * (max_digits + 1))
    and sheet.is_kept_outside(old out, out, at, out.size)
  claim out[at..result] == signed_decimal(position) + "\t" + signed_decimal(number) + "\t"

  middle = put_number(edit out, at, position, '\t')
  end = put_number(edit out, middle, number, '\t')
  end
}

// Keeps the subjects that are among the `size` numbers from `first` on, less `first`.
fn Desk.read_numbers(edit self, text: [u8], subjects: [Subject], first: Amount, size: Amount) {
  claim @values.size == @lines.size and every i, value in @values {
    value < size and is_read(text, subjects, @lines[i], first + value)
  }

  @values.clear()
  @lines.clear()
  for subject in subjects {
    number = read_number(text[subject.start..subject.end]) else continue
    if first <= number < first + size {
      @values.push(number - first)
      @lines.push(subject.line)
    }
  }
}

inline fn read_number(written: [u8]) -> Int? {
  claim never panics
  claim terminates

  written.parse_digits(10) else Int(try numbers.parse(try written.utf8()))
}

inline fn Desk.answer_with_number(edit self, line: Line, number: Amount, batch: ProofOnly<Batch>) {
  proved require batch.are_drafts(@answers, @drafts)
    and batch.is_reply(line, signed_decimal(number))
  claim batch.are_drafts(@answers, @drafts) and @answers.size == old @answers.size

  @drafts.make_room(max_digits + 1)
  end = put_number(edit @drafts.bytes, @drafts.size, number, '\n')
  @finish(line, end)
}

// Takes the drafts from their size up to `end` as a line's answer, with its line feed.
inline fn Desk.finish(edit self, line: Line, end: Size) {
  @answers[line] = Phrase { start: u32(@drafts.size), size: u32(end - @drafts.size) }
  @drafts.size = end
}
