// The "h" is listed only inside "ch".
fn alphabet_for_tests() -> Alphabet { Alphabet(["a", "b", "n", "g", "ng", "c", "ch", "?", "*"]) }

fn spots_after(shape: Pattern, name: Str) -> List<Spot> {
  var spots: List<Spot> = [0]
  for letter in parse_letters(name, alphabet_for_tests()) { spots = shape.after(spots, letter) }
  spots
}

fn fitting(text: Str, names: Str) -> Text {
  shape = parse(text, alphabet_for_tests())
  names.split(' ').filter(name => shape.can_end(spots_after(shape, name))).join(" ")
}

fn mistake_in(text: Str) -> Text {
  letters = alphabet_for_tests()
  _ = parse(text, letters) catch mistake { return mistake.message }
  "none"
}

test "the whole name has to fit" {
  expect fitting("ab", "a ab abb bab") == "ab"
  expect fitting("a?", "a aa ab abb") == "aa ab"
  expect fitting("[ab]n", "an bn nn abn") == "an bn"
  expect fitting("", "a") == ""
}

test "a star is any run of letters, even none" {
  expect fitting(each("a*b", "a***b"), "a ab anb abab aba") == "ab anb abab"
  expect fitting("*aab*a", "aaaba aabba aab abaa") == "aaaba aabba"
  expect fitting("*a?", "a ab aab abb") == "ab aab"
}

test "letters are the longest that fit, unless a bar parts them" {
  expect fitting("?", "ng ch h an") == "ng ch h"
  expect fitting("n*", "na nga") == "na"
  expect fitting("[ng]", "n g ng") == "ng"
  expect fitting("[n|g]", "n g ng") == "n g"
  expect fitting("n|g", "ng") == ""
  expect fitting("|*||h|", "ah ach") == "ah"
}

test "in brackets, ? and * are letters" { expect fitting("[?*]", "a ? * **") == "? *" }

test "the spots before a star are forgotten" {
  expect spots_after(parse("*a*a*a*", alphabet_for_tests()), "aa") == [4]
}

test "a bad pattern gets a reason" {
  expect mistake_in(each("[", "a[b", "[a][")) == "a [ is never closed"
  expect mistake_in(each("[]", "[|]", "[]a]")) == "a pair of brackets is empty"
  expect mistake_in(each("ax", "[x]", "h|x")) == `"x" isn't in the alphabet`
  expect mistake_in("a]") == `"]" isn't in the alphabet`
  expect mistake_in("[[a]") == `"[" isn't in the alphabet`
}
