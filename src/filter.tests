import ./helpers { filter_of }

fn alphabet_for_tests() -> Alphabet { Alphabet([" ", "a", "b", "n", "g", "ng"]) }

fn Filter.lets_through(self, name: [Letter]) -> Bool {
  var needs = @first_needs()
  for letter in name { needs = @after(needs, letter) else return false }
  @can_end(needs)
}

fn passing(wording: Wording, names: Str) -> Text {
  letters = alphabet_for_tests()
  wanted = filter_of(wording, letters, Dfa())
  names.split(',').filter(name => wanted.lets_through(parse_letters(name, letters))).join(",")
}

fn mistake_in(wording: Wording) -> Text {
  letters = alphabet_for_tests()
  _ = parse(wording, letters, Dfa()) catch bad { return bad.reason }
  "none"
}

test "a name has each letter of --with, and none of --without" {
  expect passing(Wording { required: each("ab", "baa") }, "a,bb,ab,bna") == "ab,bna"
  expect passing(Wording { forbidden: "ab" }, "a,nb,ng") == "ng"
  expect passing(Wording { required: "n|g", forbidden: "ng" }, "ng,gn,gnng") == "gn"
  expect passing(Wording { required: "a", forbidden: "a" }, "a,b") == ""
  expect passing(Wording { required: "", forbidden: "|" }, "a,b") == "a,b"
}

test "a length is a range as in a grammar" {
  names = "ng,aa,aaa,aaaa"
  expect passing(Wording { lengths: "2" }, names) == "aa"
  expect passing(Wording { lengths: each("2..3", "2..<2^2") }, names) == "aa,aaa"
  expect passing(Wording { lengths: "3.." }, names) == "aaa,aaaa"
}

test "only a pattern and a length pass over ignored letters" {
  expect passing(Wording { shape: "a?", lengths: "2", ignored: " " }, "a , a b ,ab") == " a b ,ab"
  expect passing(Wording { shape: "ng", ignored: " " }, "n g,ng ") == "ng "
  expect passing(Wording { shape: "", lengths: "0", ignored: "a" }, "aa,ab") == "aa"
  expect passing(Wording { required: " ", ignored: " " }, "a b,ab") == "a b"
  expect passing(Wording { forbidden: " ", ignored: " " }, "a b,ab") == "ab"
}

test "--ignore alone makes no filter" {
  expect parse(Wording {}, alphabet_for_tests(), Dfa()) is none
  expect parse(Wording { ignored: "a" }, alphabet_for_tests(), Dfa()) is none
}

test "a bad option is named, with the reason" {
  expect mistake_in(Wording { shape: "[a" }) == "--match: a [ is never closed"
  expect mistake_in(Wording { required: "a?" }) == `--with: "?" isn't in the alphabet`
  expect mistake_in(Wording { forbidden: "A" }) == `--without: "A" isn't in the alphabet`
  expect mistake_in(Wording { ignored: "-" }) == `--ignore: "-" isn't in the alphabet`
  expect mistake_in(Wording { lengths: "7..<7" }) == "--length: the range 7..<7 is empty"
  expect mistake_in(Wording { lengths: "..7" }) == `--length: "" isn't a number from 0 to 10^15`
  expect mistake_in(Wording { shape: each("ang", "*[ang]"), ignored: "ng" })
    == `--match: "ng" is an ignored letter`
  expect mistake_in(Wording { shape: "ng", ignored: "n" }) == "none"
}

test "text that can't be read is reported ahead of a fragment, and that ahead of an ignored letter" {
  letters = Alphabet(["a", "ch"])
  expect parse(Wording { shape: "h", lengths: "3..2" }, letters, Dfa()) fails BadOption {
    reason: "--length: the range 3..2 is empty",
  }

  expect parse(Wording { shape: "a", ignored: "ah" }, letters, Dfa()) fails BadOption {
    reason: `--ignore: "h" isn't in the alphabet, except inside longer letters`,
  }
}
