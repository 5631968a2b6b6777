// A plain model of a grammar, which spells a number by following its lines.
//
// The model works from the made-up grammar itself, and the tool from its text, so they share no
// code. inventors.tests makes up the grammars, and made_up.tests compares the two.
import ./helpers { all_letters, sort_key }

pub type Atom = word(Text) | call(rule: Int, part: Char)

// An atom that's always said, or the two sides of a pair of brackets.
pub type Element = plain(Atom) | optional(unless_round: List<Atom>, if_round: List<Atom>)

pub data Line { first: Int, last: Int, divisor: Int?, elements: List<Element> }
pub data Language { letters: List<Text>, rules: List<List<Line>> }

pub fn Language.source(self) -> Text {
  var source = "alphabet \"{@letters.join(`" "`)}\"\n"
  for id, lines in @rules {
    source += "rule rule{id}\n"
    for line in lines {
      by = if line.divisor is some(divisor) { " by {divisor}" } else { "" }
      template = line.elements.map(element => match element {
        :plain(atom) => written([atom])
        :optional(unless_round, if_round) => "[{written(unless_round)}|{written(if_round)}]"
      })

      source += "{line.first}..{line.last}{by}: \"{template.join("")}\"\n"
    }
  }

  source
}

pub fn written(atoms: [Atom]) -> Text {
  atoms
    .map(atom => match atom {
      :word(word) => word
      :call(rule, part) => "\{rule{rule} {part}}"
    })
    .join("")
}

// Returns none if the number meets a gap or a loop. These grammars have at most 3 rules, and a
// number can shrink at most 50 times, so only a loop goes 160 deep.
pub fn Language.name(self, rule: Int, number: Int, depth: Int = 0) -> Text? {
  if depth > 160 { return none }
  line = try @rules[rule].first_where(each => each.first <= number <= each.last)
  divisor = line.divisor else 1
  var name = ""
  for atom in line.atoms(is_round: number % divisor == 0) {
    name += match atom {
      :word(word) => word
      :call(inner, 'q') => try @name(inner, number / divisor, depth + 1)
      :call(inner, 'r') => try @name(inner, number % divisor, depth + 1)
      :call(inner, _) => try @name(inner, number, depth + 1)
    }
  }

  name
}

fn Line.atoms(self, is_round: Bool) -> List<Atom> {
  @elements.flat_map(element => match element {
    :plain(atom) => [atom]
    :optional(unless_round, if_round) => if is_round { if_round } else { unless_round }
  })
}

// The number of the first line in the source that has a bad word.
pub fn Language.first_bad_line(self) -> Int? {
  var line_number = 1
  for lines in @rules {
    line_number += 1
    for line in lines {
      line_number += 1
      if line.has_bad_word(@letters) { return line_number }
    }
  }

  none
}

// Words are side by side only at the ends of brackets. Each of those may be a join or not, and some
// choice has to leave no character stranded inside a word.
fn Line.has_bad_word(self, letters: [Text]) -> Bool {
  [false, true].any(is_round => {
    runs = @atoms(is_round).split_where(atom => atom is :call(..))
    runs.any(words => not can_be_cut(words, letters))
  })
}

fn can_be_cut(words: [Atom], letters: [Text]) -> Bool {
  for size in 1..=words.size {
    if not strands_a_character(written(words[..size]), letters)
        and can_be_cut(words[size..], letters) {
      return true
    }
  }

  words.is_empty()
}

pub fn strands_a_character(text: Str, listed: [Text]) -> Bool {
  sort_key(text, all_letters(listed)).any(letter => letter >= listed.size)
}
