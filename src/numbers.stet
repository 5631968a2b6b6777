// Numbers as people write them in grammars and queries.

must only panic explicitly

pub const quadrillion = 1_000_000_000_000_000

// A number, a place on the shelf, or the end of a range of either.
pub type Amount = Int where 0 <= it <= quadrillion

// Reads 1500, 1,500, 1_500, 20^3 or 15*10^2. Returns none for anything above a quadrillion.
pub fn parse(text: Str) -> Amount? {
  claim never panics
  claim terminates

  var product = 1
  for factor in text.split('*') { product = try product.checked_mul(try parse_power(factor)) }
  Amount.of(product)
}

fn parse_power(text: Str) -> Int? {
  (base, exponent) = text.cut('^')
  if exponent is none { return parse_digits(base) }
  (try parse_digits(base)).checked_pow(try parse_digits(try exponent))
}

// A separator has to be followed by three digits, so that "1,5" isn't taken for fifteen.
fn parse_digits(text: Str) -> Amount? {
  plain = text.replace("_", ",")
  groups = plain.split(',').list()
  for i, group in groups {
    if group.is_empty() or (i > 0 and group.size != 3) { return none }
  }

  Amount.of(try groups.join("").parse_digits(10))
}

// A number on the command line, in any form that `parse` reads.
pub data Written { value: Amount }

pub Written is Shown {
  fn text(self) -> Text { "{@value}" }
}

pub Written is FromText {
  misfit = "has to be a number up to 10^15"
  fn read(text: Str) -> Written? { Written { value: try parse(text) } }
}
