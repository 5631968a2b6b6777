// The reasons for which a grammar is refused.

pub type Refusal = incomplete | bad_line(line_number: Int, message: Text)

pub Refusal is Shown {
  fn text(self) -> Text {
    match self {
      :incomplete => "a grammar needs an alphabet and at least one rule"
      :bad_line(line_number, message) => "line {line_number}: {message}"
    }
  }
}
