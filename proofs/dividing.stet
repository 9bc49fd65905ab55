// The arithmetic behind dividing by multiplying.

part of dividing

proof fn estimate_is_close(dividend: Int, value: Int, reciprocal: Int, estimate: Int) {
  require 0 <= dividend <= 0xffff, 0 < value <= 0xffff, reciprocal == 0xffff / value
  require estimate == dividend * reciprocal / 65536
  claim 0 <= estimate * value <= dividend < estimate * value + 2 * value

  prove dividend * (65536 - value) <= dividend * reciprocal * value <= dividend * 65536
}

proof fn rounding_moves_no_column(samples: Int, columns: Int, fixed_point: Int, column: Int) {
  require 1 <= columns <= 256, 0 <= column <= 256, samples >= 0
  require fixed_point == (samples * 65536 + columns - 1) / columns
  claim column * fixed_point / 65536 == column * samples / columns

  place = column * samples / columns
  excess = fixed_point * columns - samples * 65536
  prove 0 <= column * excess < 65536
  prove place * 65536 * columns <= column * fixed_point * columns < (place + 1) * 65536 * columns
}
