test "letters are numbered in the order that they're listed" {
  alphabet = Alphabet(["z", "å", " ", "a"])
  expect alphabet.characters("aå z") == some([3, 1, 2, 0])
  expect alphabet.write([3, 1, 2, 0]) == "aå z"
}

test "a character outside the alphabet is noticed" {
  alphabet = Alphabet(["a", "b"])
  expect alphabet.characters("abc") is none
}

test "a bad letter is refused" {
  expect Alphabet(["a", "b", "a"]) fails :repeated("a")
  expect Alphabet([""]) fails :empty
  expect Alphabet(["|"]) fails :reserved('|')
  expect Alphabet(["\t"]) fails :unprintable
}

test "a name is split into the longest letters" {
  alphabet = Alphabet(["a", "gh", "n", "ng", "ngh"])
  expect alphabet.split("nangghangh") == some([2, 0, 3, 1, 0, 4])
}

test "a character that's only part of a letter comes last" {
  alphabet = Alphabet(["a", "gh", "n", "ng"])
  expect alphabet.split("ngh") == some([3, 5])
}
