fn printed(number: Amount) -> Text {
  var out = List<u8>.filled(slack, 0)
  end = put_number(edit out, 0, number, '.')
  out[..end].utf8_lossy()
}

test "a number is written as it prints" (number: Amount) { expect printed(number) == "{number}." }

test "at every length" {
  power = 10.pow(each(0..=15))
  expect printed(power) == "{power}." and printed(power - 1) == "{power - 1}."
}

test "and with every group of four digits" {
  for group in 0..10_000 {
    number = group * 1_0001_0001 + group % 1000 * 1_0000_0000_0000
    expect printed(number) == "{number}."
  }
}

test "text of any size is copied whole" {
  text = List.filled_by(300 + slack, i => u8(i % 251))
  for size in 0..299 {
    var page = Sheet {}
    page.add("> ")
    page.make_room(2 * size)
    page.size = put_phrase(edit page.bytes, page.size, text, Phrase { start: 1, size: u32(size) })
    page.size = put_long(edit page.bytes, page.size, text, 0, size)
    expect page.written() == concat(["> ", text[1..1 + size], text[..size]])
  }
}

test "a counter carries into its kept digits" {
  first = max(10.pow(each(0..=15)) - 3, 0)
  var counter = Counter(first), out = List<u8>.filled(slack, 0)
  for number in first..min(first + 6, numbers.quadrillion + 1) {
    end = counter.put_next(edit out, 0, '.')
    expect out[..end].utf8() == "{number}."
  }
}
