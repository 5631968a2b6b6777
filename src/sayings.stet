// Sets of names with their numbers. Only proofs use these, to say what a plan or a state stands
// for.

pub spec data Saying { text: List<u8>, number: Int }

pub spec fn silence() -> [Saying] { [Saying { text: [], number: 0 }] }

pub spec fn Saying.then(self, next: Saying) -> Saying {
  Saying { text: @text + next.text, number: @number + next.number }
}

pub spec fn Saying.plus(self, weight: Int) -> Saying {
  Saying { text: @text, number: @number + weight }
}

pub spec fn Saying.times(self, scale: Int) -> Saying {
  Saying { text: @text, number: @number * scale }
}

pub spec fn is_within(some_of: [Saying], all: [Saying]) -> Bool {
  every saying in some_of { all.has(saying) }
}

// Any of the first, followed by any of the second.
pub spec fn joined(first: [Saying], second: [Saying]) -> [Saying] {
  opaque

  claim every a in first {
    every b in second { result.has(a.then(b)) }
  }

  claim every both in result {
    any a in first {
      any b in second { both == a.then(b) }
    }
  }

  first.flat_map(a => second.map(b => a.then(b)))
}

pub spec fn shifted(sayings: [Saying], weight: Int) -> [Saying] {
  sayings.map(each => each.plus(weight))
}

pub spec fn scaled(sayings: [Saying], scale: Int) -> [Saying] {
  sayings.map(each => each.times(scale))
}

pub proof fn joining_keeps_within(a: [Saying], b: [Saying], more_a: [Saying], more_b: [Saying]) {
  require is_within(a, more_a), is_within(b, more_b)
  claim is_within(joined(a, b), joined(more_a, more_b))
}

pub proof fn silence_adds_nothing(a: [Saying]) {
  claim is_within(a, joined(silence(), a)) and is_within(joined(silence(), a), a)
  claim is_within(a, joined(a, silence())) and is_within(joined(a, silence()), a)
}

pub proof fn joining_regroups(a: [Saying], b: [Saying], c: [Saying]) {
  claim is_within(joined(a, joined(b, c)), joined(joined(a, b), c))
  claim is_within(joined(joined(a, b), c), joined(a, joined(b, c)))

  prove every x in a {
    every y in b {
      every z in c {
        joined(joined(a, b), c).has(x.then(y.then(z)))
          and joined(a, joined(b, c)).has(x.then(y).then(z))
      }
    }
  } by {
    prove x.then(y.then(z)) == x.then(y).then(z)
    prove joined(a, b).has(x.then(y)) and joined(b, c).has(y.then(z))
  }
}

pub proof fn scaling_spreads(a: [Saying], b: [Saying], scale: Int) {
  claim is_within(joined(scaled(a, scale), scaled(b, scale)), scaled(joined(a, b), scale))

  prove every x in a {
    every y in b {
      scaled(joined(a, b), scale).has(x.times(scale).then(y.times(scale)))
    }
  }
}
