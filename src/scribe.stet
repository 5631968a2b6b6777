// Writes down the names that a phrasebook recites.

import ./phrasebook { Item, Listener, Phrasebook, word_page }
import ./searches { max_lanes }
import ./sheet { Phrase, put_word }

// Each lane's name goes at its cursor, and needs `word_size` spare bytes after it.
pub data Scribe {
  out: List<u8>,
  cursors: [Size; max_lanes] = [0; max_lanes],
  texts: ProofOnly<List<List<u8>>> = proof_only(phrasebook.silence()),
}

pub Scribe is Listener {
  spec fn heard(self) -> [List<u8>] { @texts }
  spec fn is_faithful(self, book: Phrasebook) -> Bool { true }

  fn hear_word(edit self, book: Phrasebook, word: Size, items: [Item]) {
    write_word(book.text, book.pages[word_page][word], items, edit @cursors, edit @out)
    @texts = proof_only(book.after_hearing(@texts, word_page, word, items))
  }

  fn hear_phrases(edit self, book: Phrasebook, page: Size, items: [Item]) {
    write_phrases(book.text, book.pages[page], items, edit @cursors, edit @out)
    @texts = proof_only(book.after_hearing(@texts, page, none, items))
  }
}

simd fn write_word(
  text: [u8],
  word: Phrase,
  items: [Item],
  edit cursors: [Size; max_lanes],
  edit out: [u8],
) {
  for item in items {
    cursors[item.lane()] = put_word(edit out, cursors[item.lane()], text, word)
  }
}

simd fn write_phrases(
  text: [u8],
  page: [Phrase],
  items: [Item],
  edit cursors: [Size; max_lanes],
  edit out: [u8],
) {
  for item in items {
    cursors[item.lane()] = put_word(edit out, cursors[item.lane()], text, page[item.value()])
  }
}
