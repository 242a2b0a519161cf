// Divides many numbers by the same one, with multiplications, which are several times as fast.

pub type Divisor { pub readonly value: u64, reciprocal: u64 }
  claim @value > 0 and @reciprocal == u64.max_value() / @value

pub fn Divisor.new(value: u64) -> Divisor {
  require value > 0

  Divisor { value, reciprocal: u64.max_value() / value }
}

// The reciprocal was rounded down, so an estimate made with it can be too low, but only by one.
proof fn is_close(number: Int, value: Int, reciprocal: Int, estimate: Int) {
  require 0 <= number < 1 << 64, value > 0
  require (1 << 64) - value <= reciprocal * value < 1 << 64
  require estimate * (1 << 64) <= number * reciprocal < (estimate + 1) * (1 << 64)
  claim estimate * value <= number < (estimate + 2) * value
}

pub inline fn Divisor.divide(self, number: u64) -> u64 {
  claim result == number / @value

  estimate = number.mul_high(@reciprocal)
  proof is_close(number, @value, @reciprocal, estimate)
  estimate + u64(Int(number - estimate * @value >= @value))
}
