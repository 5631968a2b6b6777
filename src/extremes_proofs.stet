// Why each step of the walk leaves the same numbers to be found.

part of extremes

// Whether the number of each name that's kept is within the limits.
pub spec fn are_within(limits: Limits, shared: Nfa, kept: Dfa, letters: Alphabet) -> Bool {
  opaque

  every route: Route {
    if kept.has(route.name)
        and are_letters(route.name, letters)
        and shared.reads(letters.spelled(route.name), route.number) {
      limits.least <= route.number <= limits.most
    }
  }
}

pub spec fn are_letters(name: [Letter], letters: Alphabet) -> Bool {
  every letter in name { letter < letters.spellings.size }
}

// Whether a selected name can end with these whole letters from the cursor.
spec fn Automata.allow(self, cursor: Cursor, rest: [Letter]) -> Bool {
  @kept.has_from(cursor.state, rest)
    and are_letters(rest, @letters)
    and cursor.left <= @letters.spelled([cursor.letter]).size
}

// The characters that are then still to be read.
spec fn Automata.unread(self, cursor: Cursor, rest: [Letter]) -> [Letter] {
  spelling = @letters.spelled([cursor.letter])
  spelling[max(spelling.size - cursor.left, 0)..] + @letters.spelled(rest)
}

spec fn Automata.can_take(self, at: Int, cursor: Cursor, rest: Route) -> Bool {
  at >= 0
    and @allow(cursor, rest.name)
    and @shared.leads(at, @unread(cursor, rest.name), rest.number, finish)
}

// Whether paths with these weights so far are within the limits, however they end.
spec fn Automata.end_within(
  self,
  limits: Limits,
  at: Int,
  cursor: Cursor,
  weights: Bounds,
) -> Bool {
  opaque

  every rest: Route {
    if @can_take(at, cursor, rest) {
      limits.least <= weights.least + rest.number and weights.most + rest.number <= limits.most
    }
  }
}

spec fn Frontier.ends_within(self, limits: Limits, both: Automata) -> Bool {
  limits.take_in(@ended) and every at, paths in @waiting {
    every cursor, weights in paths { both.end_within(limits, at, cursor, weights) }
  }
}

// Reading the character goes on with the cursor's letter, or else begins this one.
spec fn Automata.is_move(
  self,
  from: Cursor,
  character: Letter,
  letter: Letter,
  to: Cursor,
) -> Bool {
  spelling = @letters.spelled([letter])
  left = if from.left > 0 { from.left } else { spelling.size }
  0 < left <= spelling.size
    and spelling[spelling.size - left] == character
    and to.left == left - 1
    and to.letter == (if to.left == 0 { 0 } else { letter })
    and if from.left > 0 {
      letter == from.letter and to.state == from.state
    } else {
      to.state == @kept.after(from.state, [letter])
    }
}

spec fn Automata.are_moves(self, from: Cursor, character: Letter, cursors: [Cursor]) -> Bool {
  opaque

  (every to in cursors {
    any letter: Letter { @is_move(from, character, letter, to) }
  })
    and every letter: Letter {
      every to: Cursor {
        if @is_move(from, character, letter, to) { cursors.has(to) }
      }
    }
}

proof fn names_begin_at_the_start(both: Automata, limits: Limits, start: Cursor) {
  require start.state == both.kept.states.size - 1, start.left == 0
  claim both.end_within(limits, both.shared.start, start, Bounds.only(0))
    == are_within(limits, both.shared, both.kept, both.letters)
}

proof fn paths_fork(
  both: Automata,
  limits: Limits,
  at: Size,
  cursor: Cursor,
  weights: Bounds,
  heavier: Bounds,
  weight: Int,
  next: StateId,
  otherwise: StateId?,
) {
  require at < both.shared.states.size, both.shared.states[at] == :fork(weight, next, otherwise)
  require heavier.least == weights.least + weight, heavier.most == weights.most + weight
  claim both.end_within(limits, at, cursor, weights)
    == (both.end_within(limits, next, cursor, heavier)
      and if otherwise is some(other) { both.end_within(limits, other, cursor, weights) })

  prove every rest: Route {
    both.can_take(at, cursor, rest)
      == (both.can_take(next, cursor, Route { name: rest.name, number: rest.number - weight })
        or (otherwise is some(other) and both.can_take(other, cursor, rest)))
  }

  prove every rest: Route {
    if both.can_take(next, cursor, rest) {
      both.can_take(at, cursor, Route { name: rest.name, number: rest.number + weight })
    }
  }
}

proof fn a_move_reads_a_character(
  both: Automata,
  from: Cursor,
  character: Letter,
  letter: Letter,
  to: Cursor,
  rest: [Letter],
) {
  require both.is_move(from, character, letter, to)

  spec whole = if from.left > 0 { rest } else { [letter] + rest }
  claim both.allow(from, whole) == both.allow(to, rest)
  claim both.unread(from, whole) == [character] + both.unread(to, rest)
}

proof fn paths_read(
  both: Automata,
  limits: Limits,
  at: Size,
  cursor: Cursor,
  weights: Bounds,
  character: Letter,
  next: StateId,
  cursors: [Cursor],
) {
  require at < both.shared.states.size, both.shared.states[at] == :letter(character, next)
  require both.are_moves(cursor, character, cursors)
  claim both.end_within(limits, at, cursor, weights)
    == every moved in cursors { both.end_within(limits, next, moved, weights) }

  if both.end_within(limits, at, cursor, weights) {
    prove every moved in cursors {
      every letter: Letter {
        every rest: Route {
          if both.is_move(cursor, character, letter, moved) and both.can_take(next, moved, rest) {
            limits.least <= weights.least + rest.number
              and weights.most + rest.number <= limits.most
          }
        }
      }
    } by {
      whole = if cursor.left > 0 { rest.name } else { [letter] + rest.name }
      prove both.can_take(at, cursor, Route { name: whole, number: rest.number })
    }
  } else {
    prove every rest: Route {
      if both.can_take(at, cursor, rest)
          and every moved in cursors { both.end_within(limits, next, moved, weights) } {
        limits.least <= weights.least + rest.number and weights.most + rest.number <= limits.most
      }
    } by {
      if cursor.left > 0 {
        moved = cursor_in(cursor.state, cursor.letter, cursor.left - 1)
        a_move_reads_a_character(both, cursor, character, cursor.letter, moved, rest.name)
        prove cursors.has(moved) and both.can_take(next, moved, rest)
      } else {
        (letter, after) = (rest.name[0], rest.name[1..])
        dfa.names_go_through(both.kept, cursor.state, [letter], after)
        moved = cursor_in(
          both.kept.after(cursor.state, [letter]),
          letter,
          both.letters.spellings[letter].size - 1,
        )
        a_move_reads_a_character(both, cursor, character, letter, moved, after)
        prove cursors.has(moved)
          and both.can_take(next, moved, Route { name: after, number: rest.number })
      }
    }
  }
}
