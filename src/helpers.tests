// What several test files share.

pub const english: Str = embed "../languages/english.numerals"

// A grammar over the letters a to d, whose first rule is `top`. A semicolon separates its lines.
pub fn tiny(lines: Str) -> Text { "alphabet a b c d\nrule top\n{lines.replace(";", "\n")}" }
