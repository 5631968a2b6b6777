// The reasons for which a grammar is refused.

// Keeps the recursion through a grammar's rules well inside the stack.
pub const max_nesting = 1000

// Spelling `number` leads to asking the rule for `value`.
pub data Request { number: Int, rule: Text, value: Int }

pub type Refusal =
  | incomplete
  | bad_line(line_number: Int, message: Text)
  | unnamed(Request)
  | endless(Request)
  | empty_name(number: Int)
  | same_name(first: Int, second: Int, name: Text)
  | too_deep
  | too_many_states(limit: Int)

pub Refusal is Shown {
  fn text(self) -> Text {
    match self {
      :incomplete => "a grammar needs an alphabet and at least one rule"
      :bad_line(line_number, message) => "line {line_number}: {message}"
      :unnamed(request) => request.explain("has no line for")
      :endless(request) => request.explain("leads back to itself for")
      :empty_name(number) => "{number} has no name, because it's spelled with no letters"
      :same_name(first, second, name) => "{first} and {second} are both named \"{name}\""
      :too_deep => "its rules call each other more than {max_nesting} deep"
      :too_many_states(limit) =>
        "its automaton outgrows the limit of {limit} states, which --max-states raises"
    }
  }
}

fn Request.explain(self, fault: Str) -> Text {
  "{@number} has no name, because rule \"{@rule}\" {fault} {@value}"
}

// A few states that each take a great deal of work cost as much time and memory as many states do,
// so work counts toward the state limit too, at this many steps to a state.
const steps_per_state = 64

// How many more steps it takes to be refused.
pub spec fn steps_left(steps: Int, max_states: Int) -> Int {
  (max(max_states, 0) + 1) * steps_per_state - steps
}

// Each stage of the compiler calls this as it grows.
pub fn check_size(states: Int, max_states: Int, steps: Int = 0) {
  claim if succeeds { steps_left(steps, max_states) > 0 }

  if max(states, steps / steps_per_state) > max_states { fail Refusal.too_many_states(max_states) }
}
