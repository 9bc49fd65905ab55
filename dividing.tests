test "a quotient is exact on both sides of each multiple" {
  set_time_limit(120s)
  for value in 1..=256 {
    divisor = Divisor.new(u16(value))
    expect divisor.quotient(0xffff) == u16(0xffff / value)
    for quotient in 1..=0xffff / value {
      expect divisor.quotient(u16(quotient * value)) == u16(quotient)
      expect divisor.quotient(u16(quotient * value - 1)) == u16(quotient - 1)
    }
  }
}

type Columns = Int where 1 <= it <= 256

test "every share of an amount is exact" (amount: u16, parts: Columns) {
  divisor = Divisor.new(u16(parts))
  for part in 0..=parts {
    expect divisor.share_of(amount, u16(part)) == u16(Int(amount) * part / parts)
  }
}

test "a stride puts every column where division would" (columns: Columns, extra: u16) {
  samples = columns + Int(extra) % (15 * columns + 1)
  stride = Stride.new(samples, columns)
  for first in [0, 64, 129, 193] {
    for k, low_byte in stride.places(first) {
      place = (first + k) * samples / columns
      expect stride.place(first + k) == place and low_byte == u8.wrap(place)
    }
  }
}
