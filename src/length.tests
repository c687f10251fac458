test "lengths agree with the standard library's" (text: Text) {
  mixed = "{text}é台𠊎"
  expect measure(mixed, :bytes) == mixed.size
  expect measure(mixed, :chars) == mixed.char_count()
  expect measure(mixed, :utf16) == mixed.utf16_size()
}

expect fitting_size("台灣", each(3, 4, 5), :bytes) == 3
expect fitting_size("台灣", 1, :chars) == 3
expect fitting_size("𠊎", 1, :utf16) == 0
