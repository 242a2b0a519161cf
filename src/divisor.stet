// Divides many numbers by the same one, with multiplications, which are several times as fast.

pub type Divisor { value: u64, reciprocal: u64 }
  claim @value > 0 and @reciprocal == u64.max_value() / @value

pub fn Divisor.new(value: u64) -> Divisor {
  require value > 0

  Divisor { value, reciprocal: u64.max_value() / value }
}

pub inline fn Divisor.divide(self, number: u64) -> u64 {
  tested claim result == number / @value

  // The reciprocal was rounded down, so this can be too low by one.
  estimate = number.mul_high(@reciprocal)
  estimate + u64(Int(number - estimate * @value >= @value))
}
