// The commands that can print a great deal. A small job is done by the plain searches, since the
// fast ones have tables to build first.

import cores
import parallel
import ./desk { Desk }
import ./express { Express }
import ./input { Input, ReadSize }
import ./library { Library }
import ./listing
import ./numbers { Amount }
import ./queries
import ./replies { Replies }
import ./sheet { Sheet }
import ./spares { Cupboard, Spares }
import ./tables { Tables }

// A list takes few steps for each row, so saving one is worth little.
const list_step_worth = 1000
const ask_step_worth = 10_000
const sheet_size = 1 << 18

// More than this would only wait for the printing.
const max_list_helpers = 3

// About as many plain searches as take the time of building the tables. Long names slow each.
fn small_job(shelved: Library) -> Int {
  shelved.shelf.states.size / max(4, longest_row(shelved) / 128)
}

// In bytes, leaving out the tabs and the line feed.
fn longest_row(shelved: Library) -> Int { shelved.longest_name() + 2 * sheet.max_digits }

pub fn list(shelved: Library, from: Amount, wanted: Amount) {
  count = queries.row_count(shelved, from, wanted)
  tables = if count > small_job(shelved) { Express.of(shelved, list_step_worth) } else { none }
  automaton = tables else return queries.list(shelved, from, count, row => Console.print(row))

  // This core prints one round's sheets while the others fill the next. Printing from just one core
  // is much faster into a pipe than taking turns.
  helpers = (cores.count() - 1).clamp(1, max_list_helpers)
  rows_per_sheet = sheet_size / longest_row(shelved) + 1
  var filling = List.filled(helpers, Sheet {}), full = List.filled(helpers, Sheet {})
  for first in from..from + count by helpers * rows_per_sheet {
    _ = parallel.both_complete(
      () => write_all(full),
      () => fill_sheets(automaton, first, from + count, rows_per_sheet, edit filling),
    )

    swap(edit filling, edit full)
  }

  write_all(full)
}

fn fill_sheets(
  automaton: Express,
  first: Size,
  end: Size,
  rows_per_sheet: Size,
  edit sheets: [Sheet],
) {
  proved require automaton.is_sound() and first >= 1 and end <= automaton.source.size + 1
  claim every i, out in sheets {
    from = first + i * rows_per_sheet
    out.size <= out.bytes.size
      and out.written()
        == queries.rows_text(automaton.source, from, min(from + rows_per_sheet, end))
  }

  sheets.parallel_each((i, edit slot) => {
    // The slots share a cache line, so each core works on a sheet that it has taken out.
    var out = Sheet { bytes: slot.bytes.take() }
    from = first + i * rows_per_sheet
    if from < end {
      listing.write_rows(automaton, from, min(rows_per_sheet, end - from), edit out)
    }

    slot = out
  })
}

fn write_all(sheets: [Sheet]) {
  for out in sheets { Stdout.write(out.written()) }
}

const max_held_bytes = 1 << 22

// A block's answers are all held until it's printed, so longer names need smaller blocks.
fn read_size_for(shelved: Library) -> ReadSize {
  rows = max_held_bytes / longest_row(shelved) + 1
  min(rows * "at 1\n".size, input.max_read_size)
}

// Prints one line for each that it reads, so that answers stay level with their questions. Returns
// how many had no answer.
pub fn ask(shelved: Library) -> Int {
  var source = Input(read_size_for(shelved)), block = Sheet {}, replies = Replies {}, asked = 0
  most_plain = small_job(shelved)
  loop {
    if not source.read(edit block) { return replies.unanswered }
    asked += block.written().count(byte => byte == '\n')
    if asked > most_plain { break }
    replies.text.size = 0
    replies.add_all_plainly(shelved, block)
    write(replies.text)
  }

  source.put_back(block)
  replies.unanswered + answer_on_all_cores(shelved, source)
}

fn answer_on_all_cores(shelved: Library, take source: Input) -> Int {
  tables = Tables.of(shelved, ask_step_worth)
  with Spares = Cupboard(cores.count()) {
    (unanswered, _) = cores.fold_stream(
      source,
      next_block,
      :in_order,
      0,
      (take block) => answer_block(shelved, tables, block),
      (edit total, take replies) => {
        write(replies.text)
        total += replies.unanswered
        Spares.return_output(take replies.text)
      },
    )

    unanswered
  }
}

fn next_block(edit source: Input) -> Sheet? {
  var block = Spares.swap_input(ThisCore.me(), Sheet {})
  if source.read(edit block) { block } else { none }
}

fn answer_block(shelved: Library, tables: Tables?, take block: Sheet) -> Replies {
  core = ThisCore.me()
  var clerk = Spares.swap_desk(core, Desk()), replies = Replies { text: Spares.take_output() }
  match tables {
    some(fast) => clerk.answer(shelved, fast, block, edit replies)
    none => replies.add_all_plainly(shelved, block)
  }

  _ = Spares.swap_desk(core, clerk)
  _ = Spares.swap_input(core, block)
  replies
}

// The asker may be waiting for this, while another core already waits for the next question. Output
// that's lost is reported as the program ends, so there's no failure to handle here.
fn write(out: Sheet) {
  Stdout.write(out.written())
  _ = Stdout.flush()
}
