// Writes down the names that a phrasebook recites.

part scribe_proofs

import ./phrasebook { Item, Listener, Phrasebook, word_page }
import ./searches { max_lanes }
import ./sheet { Phrase, put_word, word_size }

// Each lane's name goes at its cursor.
pub data Scribe {
  out: List<u8>,
  cursors: [Size; max_lanes],
  texts: ProofOnly<List<List<u8>>>,
  layout: ProofOnly<Layout>,
}

// What each lane takes, so that a word can spoil the bytes after it.
pub fn room_for(longest: Size) -> Size { longest + word_size }

// The lanes come one after another, from `first` on. `out` needs room for those that are used.
pub fn Scribe.new(take out: List<u8>, first: Size, longest: Size) -> Scribe {
  proved require first <= out.size
  claim result.layout.holds(result.out, result.cursors, result.texts)
    and result.texts == phrasebook.silence()
  claim result.layout.kept == (old out)[..first] and result.layout.longest == longest
  claim every lane, start in result.layout.starts { start == first + lane * (longest + word_size) }

  var cursors: [Size; max_lanes] = [0; max_lanes], at = first
  for lane in 0..max_lanes {
    invariant at == first + lane * room_for(longest)
    invariant every i in 0..lane {
      cursors[i] == first + i * room_for(longest) and cursors[i] + room_for(longest) <= at
    }

    invariant every j in 0..lane {
      every i in 0..j { cursors[i] + room_for(longest) <= cursors[j] }
    }

    cursors[lane] = at
    at += room_for(longest)
  }

  spec layout = Layout { kept: out[..first], starts: cursors[..].map(start => Int(start)), longest }
  Scribe { out, cursors, texts: proof_only(phrasebook.silence()), layout: proof_only(layout) }
}

pub Scribe is Listener {
  spec fn heard(self) -> [List<u8>] { @texts }
  spec fn is_faithful(self, book: Phrasebook) -> Bool { @layout.holds(@out, @cursors, @texts) }

  fn hear_word(edit self, book: Phrasebook, word: Size, items: [Item]) {
    write_items(book, word_page, word, items, edit @cursors, edit @out, @layout, @texts)
    @texts = proof_only(book.after_hearing(@texts, word_page, word, items))
  }

  fn hear_phrases(edit self, book: Phrasebook, page: Size, items: [Item]) {
    write_items(book, page, none, items, edit @cursors, edit @out, @layout, @texts)
    @texts = proof_only(book.after_hearing(@texts, page, none, items))
  }
}

// Writes `word` for each item, or else the phrase for its value.
simd fn write_items(
  book: Phrasebook,
  page: Size,
  word: Size?,
  items: [Item],
  edit cursors: [Size; max_lanes],
  edit out: [u8],
  layout: ProofOnly<Layout>,
  texts: ProofOnly<List<List<u8>>>,
) {
  proved require layout.holds(out, cursors, texts)
  claim layout.holds(out, cursors, book.after_hearing(texts, page, word, items))

  (text, phrases) = (book.text[..], book.pages[page][..])
  if word is some(index) {
    phrase = phrases[index]
    for done, item in items {
      write(
        text,
        phrase,
        item.lane(),
        edit cursors,
        edit out,
        layout,
        proof_only(book.after_hearing(texts, page, word, items[..done])),
      )
    }
  } else {
    for done, item in items {
      write(
        text,
        phrases[item.value()],
        item.lane(),
        edit cursors,
        edit out,
        layout,
        proof_only(book.after_hearing(texts, page, word, items[..done])),
      )
    }
  }
}

inline fn write(
  text: [u8],
  phrase: Phrase,
  lane: searches.Lane,
  edit cursors: [Size; max_lanes],
  edit out: [u8],
  layout: ProofOnly<Layout>,
  texts: ProofOnly<List<List<u8>>>,
) {
  proved require layout.holds(out, cursors, texts)
  claim layout.holds(
    out,
    cursors,
    texts.with_item_at(lane, texts[lane] + phrasebook.text_of(text, phrase)),
  )

  cursors[lane] = put_word(edit out, cursors[lane], text, phrase)
}
