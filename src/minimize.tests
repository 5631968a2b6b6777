import ./alphabet { Letter }

type Small = Letter where it < 3

// A tree with a state for each prefix of the names.
fn tree_of(names: [List<Letter>]) -> List<DraftState> {
  var draft: List<DraftState> = [DraftState { is_final: false, moves: [], level: 0 }]
  for name in names {
    var at: Size = 0
    for depth, letter in name {
      if draft[at].moves.all(move => move.letter != letter) {
        draft[at].moves.push(Move { letter, target: draft.size })
        draft[at].moves.sort_by(move => move.letter)
        draft.push(DraftState { is_final: false, moves: [], level: -1 - depth })
      }

      at = draft[at].moves.first_where(move => move.letter == letter)?.target else panic("added")
    }

    draft[at].is_final = true
  }

  draft
}

test "names are numbered as sorting numbers them" (given: List<List<Small>>, other: List<Small>) {
  names = given.map(name => name.map(letter => Letter(letter)))
  var sorted = names.sorted()
  sorted.dedup()

  automaton = minimize(tree_of(names))
  expect automaton.count() == sorted.size
  for index, name in sorted {
    expect automaton.name_at(index) == name
    expect automaton.index_of(name) == index
  }

  stranger = other.map(letter => Letter(letter))
  expect automaton.index_of(stranger) == sorted.find(stranger)
}

test "states with the same names beyond them are merged" {
  expect minimize(tree_of([[0, 1, 2], [1, 1, 2], [2, 2]])).states.size == 4
}

test "a branch that leads to no name is dropped" {
  var draft = tree_of([[0], [1, 1]])
  draft[3].is_final = false
  automaton = minimize(draft)
  expect automaton.count() == 1 and automaton.states.size == 2
}
