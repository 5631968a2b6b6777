// Makes up selections, and compares the tool with sorting every name and keeping those that fit.
//
// The model splits the options' text for itself, and matches by trying every way.
import random { Rng }
import ./agreement { found }
import ./filter { Wording }
import ./helpers { all_letters, sort_key }
import ./library { Entry, Library, default_max_states }
import ./queries

type Piece = star | question_mark | brackets(Text) | plain(Text)

data Puzzle {
  pieces: List<Piece>? = none,
  required: Text? = none,
  forbidden: Text? = none,
  lengths: (Int, Int)? = none,
  ignored: Text? = none,
}

fn Puzzle.wording(self) -> Wording {
  Wording {
    shape: @pieces.map(pieces => pieces.map(piece => piece.written()).join("")),
    required: @required,
    forbidden: @forbidden,
    lengths: @lengths.map(((least, most)) => "{least}..{most}"),
    ignored: @ignored,
  }
}

// The bar keeps plain text apart from the next piece's.
fn Piece.written(self) -> Text {
  match self {
    :star => "*"
    :question_mark => "?"
    :brackets(text) => "[{text}]"
    :plain(text) => "{text}|"
  }
}

fn letters_in(text: Str, letters: [Text]) -> List<Int> {
  text.split('|').list().flat_map(run => sort_key(run, letters))
}

fn fits(pieces: [Piece], name: [Int], letters: [Text]) -> Bool {
  piece = pieces.first() else return name.is_empty()
  for size in 0..=name.size {
    if piece.fits(name[..size], letters) and fits(pieces[1..], name[size..], letters) {
      return true
    }
  }

  false
}

fn Piece.fits(self, run: [Int], letters: [Text]) -> Bool {
  match self {
    :star => true
    :question_mark => run.size == 1
    :brackets(text) => run.size == 1 and letters_in(text, letters).has(run[0])
    :plain(text) => run == letters_in(text, letters)
  }
}

fn Puzzle.is_solved_by(self, name: [Int], letters: [Text]) -> Bool {
  ignored = letters_in(@ignored else "", letters)
  seen = name.filter(letter => not ignored.has(letter))
  (least, most) = @lengths else (0, seen.size)
  letters_in(@required else "", letters).all(letter => name.has(letter))
    and not letters_in(@forbidden else "", letters).any(letter => name.has(letter))
    and least <= seen.size <= most
    and fits(@pieces else [:star], seen, letters)
}

fn Puzzle.names_an_ignored_letter(self, letters: [Text]) -> Bool {
  ignored = letters_in(@ignored else "", letters)
  (@pieces else []).any(piece => match piece {
    :brackets(text) | :plain(text) => letters_in(text, letters).any(letter => ignored.has(letter))
    :star | :question_mark => false
  })
}

// Whatever any option names, whether or not that's a letter of the language.
fn Puzzle.named(self, letters: [Text]) -> List<Int> {
  in_pattern = (@pieces else []).filter_map(piece => match piece {
    :brackets(text) | :plain(text) => text
    :star | :question_mark => none
  })

  texts = in_pattern + [@required else "", @forbidden else "", @ignored else ""]
  texts.flat_map(text => letters_in(text, letters))
}

// Some neighbors get no bar, so they may run together into other letters.
fn typed(chosen: [Int], letters: [Text], edit rng: Rng) -> Text {
  var text = ""
  for letter in chosen {
    text += letters[letter] + if rng.below(2) == 0 { "|" } else { "" }
  }

  text
}

fn some_of(choices: [Int], count: Int, edit rng: Rng) -> List<Int> {
  List.filled_by(count, _ => choices[rng.below(choices.size)])
}

// Each option is given half of the time. Most are drawn from one name, or little would be selected.
fn puzzle_about(name: [Int], letters: [Text], edit rng: Rng) -> Puzzle {
  all = List.filled_by(letters.size, letter => letter)
  ignored = some_of(name, rng.below(2) * rng.below(3), edit rng)
  seen = name.filter(letter => not ignored.has(letter))
  var puzzle = Puzzle {}
  if not ignored.is_empty() { puzzle.ignored = typed(ignored, letters, edit rng) }
  if rng.below(2) == 0 { puzzle.pieces = pieces_about(seen, letters, edit rng) }
  if rng.below(2) == 0 {
    puzzle.required = typed(some_of(name, rng.below(4), edit rng), letters, edit rng)
  }

  if rng.below(2) == 0 {
    puzzle.forbidden = typed(some_of(all, rng.below(3), edit rng), letters, edit rng)
  }

  if rng.below(2) == 0 {
    least = max(seen.size + 1 - rng.below(6), 0)
    puzzle.lengths = (least, least + rng.below(8))
  }

  puzzle
}

// There are at most three stars, since the model is slow with more.
fn pieces_about(name: [Int], letters: [Text], edit rng: Rng) -> List<Piece> {
  var pieces = List<Piece>(), at = 0
  while at < name.size {
    left = name.size - at
    (piece, size) = match rng.below(5) {
      0 | 1 if pieces.count(each => each is :star) < 3 => (Piece.star, rng.below(left + 1))
      2 => (Piece.brackets(typed([name[at], rng.below(letters.size)], letters, edit rng)), 1)
      3 => (Piece.plain(typed(name[at..].first_items(2), letters, edit rng)), 2)
      else => (Piece.question_mark, 1)
    }

    pieces.push(piece)
    at += size
  }

  pieces
}

// The names are in the order of their numbers. Returns how much of the shelf was selected.
pub fn check_puzzle(whole: Library, names: [Text], listed: [Text], edit rng: Rng) -> Text {
  letters = all_letters(listed)
  keys = names.map(name => sort_key(name, letters))
  puzzle = puzzle_about(keys[rng.below(keys.size)], letters, edit rng)

  // The language's letters are those that are listed, and those that some name has.
  strays = puzzle.named(letters)
    .filter(letter => letter >= listed.size and not keys.any(key => key.has(letter)))
  wanted = filter.parse(puzzle.wording(), whole.grammar.alphabet, whole.shelf) catch bad {
    if not strays.is_empty() {
      expect strays.any(stray => bad.reason.contains("\"{letters[stray]}\" isn't in the alphabet"))
      return "no letter"
    }

    expect puzzle.names_an_ignored_letter(letters)
    return "refused"
  }

  expect strays.is_empty() and not puzzle.names_an_ignored_letter(letters)
  all = List.filled_by(names.size, number => number)
  kept = all.filter(number => puzzle.is_solved_by(keys[number], letters))
  order = kept.sorted_by(number => keys[number])
  shelved = if wanted is some(given) { whole.select(given, default_max_states) } else { whole }
  for index, number in order {
    expect shelved.entry_at(index + 1) == Entry { position: index + 1, number, name: names[number] }
  }

  expect shelved.entry_at(kept.size + 1) is none
  for number, name in names {
    expect shelved.position_of(number) == order.find(number).map(index => index + 1)
    expect found(shelved, name) == order.find(number).map(index => "{index + 1}")
    expect shelved.spell(number) == name and shelved.parse(name) == number
  }

  expect queries.tally(shelved, default_max_states)
    == if kept.is_empty() { "0" } else { "{kept.size}\t{kept[0]}\t{kept[kept.size - 1]}" }

  if kept.size < 2 { "few" } else if kept.size < names.size { "some" } else { "all" }
}
