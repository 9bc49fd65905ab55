// Exact division of small numbers by multiplying, since a vector can't divide.

part proofs/dividing

pub type Divisor { pub readonly value: u16, reciprocal: u16 }
  claim @value > 0 and @reciprocal == 0xffff / @value

pub inline fn Divisor.new(value: u16) -> Divisor {
  require value > 0
  claim result.value == value

  Divisor { value, reciprocal: 0xffff / value }
}

pub inline fn Divisor.quotient(self, dividend: u16) -> u16 {
  claim result == dividend / @value

  estimate = high_product(dividend, @reciprocal)  // This is right, or else one too low.
  proof estimate_is_close(dividend, @value, @reciprocal, estimate)
  estimate +% u16(dividend -% estimate *% @value >= @value)
}

// Returns amount * part / value, for a part of at most the value, and a value of at most 256. It
// wraps for any other, so that a lane that isn't in use can't panic.
pub inline fn Divisor.share_of(self, amount: u16, part: u16) -> u16 {
  claim if part <= @value <= 256 { result == Int(amount) * part / @value }

  each_part = @quotient(amount)
  each_part *% part +% @quotient((amount -% each_part *% @value) *% part)
}

// The samples for each column, in 65536ths. It's rounded up by too little to move any column.
pub type Stride { pub readonly fixed_point: Int } where 1 << 16 <= fixed_point <= 16 << 16

pub inline fn Stride.new(samples: Size, columns: Size) -> Stride {
  require 1 <= columns <= 256, columns <= samples <= 16 * columns
  claim every column in 0..257 {
    column * result.fixed_point / 65536 == column * samples / columns
  } by {
    rounding_moves_no_column(samples, columns, result.fixed_point, column)
  }

  Stride { fixed_point: ((samples << 16) + columns - 1) / columns }
}

// The fewest samples that any column has.
pub inline fn Stride.whole(self) -> u16 { u16(@fixed_point >> 16) }

// Returns a column's first sample, which is column * samples / columns.
pub inline fn Stride.place(self, column: Size) -> Size {
  require column <= 256
  claim result == column * @fixed_point / 65536

  (column * @fixed_point) >> 16
}

// Returns the low bytes of the places of 64 columns.
pub inline fn Stride.places(self, first: Size) -> [u8; 64] {
  require first + 63 <= 256
  claim every k in 0..64 { result[k] == @place(first + k) % 256 }

  var wide = [u16(0); 64], low = [u8(0); 64]
  for k in 0..32 { wide[k] = @narrow_place(u16(first) + u16(k)) }
  for k in 0..32 { wide[32 + k] = @narrow_place(u16(first) + u16(32 + k)) }
  for k in 0..64 { low[k] = u8.wrap(wide[k]) }
  low
}

inline fn Stride.narrow_place(self, column: u16) -> u16 {
  proved require column <= 256
  claim result == @place(column)

  column * @whole() + high_product(column, u16.wrap(@fixed_point))
}

inline fn high_product(a: u16, b: u16) -> u16 { u16((u32(a) * u32(b)) >> 16) }
