test "a foreign character can't be in a word" {
  letters = Alphabet(["a", "b"])
  expect in_word("aBc", letters) == 'B'
  expect in_word("abba", letters) is none
}

test "nor can a fragment stand alone in one" {
  letters = Alphabet(["a", "gh", "n", "ng"])
  expect in_word("aga", letters) == 'g'
  expect in_word("aghang", letters) is none
}

test "words are sound as far as some choice of joins leaves no fragment in one" {
  letters = Alphabet(["a", "gh", "n", "ng", "ch"])
  expect count_sound(["n", "gh"], letters) == 2
  expect count_sound(["c", "h", "n", "gh"], letters) == 4
  expect count_sound(["a", "ngh", "a"], letters) == 1
  expect count_sound(["a", "x"], letters) == 0
}
