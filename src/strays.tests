test "a foreign character can't be in a word" {
  letters = Alphabet(["a", "b"])
  expect in_word("aBc", letters) == 'B'
  expect in_word("abba", letters) is none
}

test "nor can a fragment stand alone in one" {
  letters = Alphabet(["a", "gh", "n", "ng"])
  expect in_word("aga", letters) == 'g'
  expect in_word("aghang", letters) is none
}
