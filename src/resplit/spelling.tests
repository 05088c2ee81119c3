test "a control character counts as a zero-width space, unless it's a tab or a line break" {
  code = if each(true, false) { each(0..0x20) } else { each(0x7f..0xa0) }
  control = Char(u8(code))
  same_as = if code is 9..=13 | 0x85 { " " } else { "\u{200b}" }
  name = each("_", "_car", "car_", "blue_car", "blue _ car", "cafe_\u{301}")
  expect name_key(name.replace("_", "{control}")) == name_key(name.replace("_", same_as))
}
