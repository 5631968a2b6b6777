// The reasons for which a grammar is refused.

// Keeps the recursion through a grammar's rules well inside the stack.
pub const max_nesting = 1000

// Spelling `number` leads to asking the rule for `value`.
pub data Request { number: Int, rule: Text, value: Int }

pub type Refusal =
  | incomplete
  | bad_line(line_number: Int, message: Text)
  | unnamed(Request)
  | endless(Request)
  | empty_name(number: Int)
  | same_name(first: Int, second: Int, name: Text)
  | too_deep
  | too_many_states(limit: Int)

pub Refusal is Shown {
  fn text(self) -> Text {
    match self {
      :incomplete => "a grammar needs an alphabet and at least one rule"
      :bad_line(line_number, message) => "line {line_number}: {message}"
      :unnamed(request) => request.explain("has no line for")
      :endless(request) => request.explain("leads back to itself for")
      :empty_name(number) => "{number} has no name, because it's spelled with no letters"
      :same_name(first, second, name) => "{first} and {second} are both named \"{name}\""
      :too_deep => "its rules call each other more than {max_nesting} deep"
      :too_many_states(limit) => "its automaton outgrows the limit of {limit} states"
    }
  }
}

fn Request.explain(self, fault: Str) -> Text {
  "{@number} has no name, because rule \"{@rule}\" {fault} {@value}"
}
