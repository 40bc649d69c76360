test "a decimal is the number that the library reads" (units: u64, places: u8, digits: u8) {
  text = "{units}".first_bytes(1 + digits % 20)
  point = 1 + places % text.size
  written = if point == text.size { text } else { "{text[..point]}.{text[point..]}" }
  expect decimal(written) == written.to_float() and decimal("-{written}") == "-{written}".to_float()
}

test "other ways to write a number are left to the library" {
  expect decimal(each("", "-", ".5", "5.", "-.5", "1.2.3", "+1", "1e3", " 1", "NaN")) is none
}
