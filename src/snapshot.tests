test "a name is 1 to 64 bytes" {
  expect Name.of(each("a", "é".repeat(32))) is not none
  expect Name.of(each("", "é".repeat(32) + "a")) is none
}

// A reply only has room for its names if escaping them does no more than double their size.
test "a name may have any character but a control, and none takes much room in JSON" {
  for code in 0..=0xffff {
    char = Char.of(u32(code)) else continue
    name = Name.of("a{char}")
    expect (name is none) == (code is 0..=0x1f | 0x7f..=0x9f)
    if name is some(text) { expect json.encode(text).size <= 2 * text.size + 2 }
  }
}
