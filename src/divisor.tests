test "matches plain division" (number: u64, any: u64, shift: u8) {
  value = max(any >> (shift % 64), 1)
  expect Divisor.new(value).divide(number) == number / value
}

test "the smallest and largest numbers, and those beside a multiple" {
  last = u64.max_value()
  value: u64 = each(1, 2, 3, 1000, 1 << 32, 1 << 63, last - 1, last)
  multiple = last / value * value
  for number in [0, value - 1, value, multiple - 1, multiple, last] {
    expect Divisor.new(value).divide(number) == number / value
  }
}
