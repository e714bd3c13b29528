// An exact mean or deviation. A float has too few digits for the figures of a long sequence.
import big { Integer }
import ./reduce { BucketCount }

// The number √square / divisor.
pub data Root { square: Integer, divisor: BucketCount } where not square.negative

// Whether this is below `amount` / 10^places.
pub fn Root.is_below(self, amount: Int, places: Size) -> Bool {
  @scaled_square(places).compare(Integer.from_int(amount * @divisor).pow(2)) < 0
}

// A tie is rounded up.
pub fn Root.to_fixed(self, places: Size) -> Text {
  halves = @scaled_square(places).mul_int(4).magnitude.sqrt().to_integer()
  division = halves.add_int(@divisor).div_rem_floor(Integer.from_int(2 * @divisor)) else never
  digits = division.quotient.decimal().pad_start(places + 1, '0')
  point = digits.size - places
  if places == 0 { digits } else { "{digits[..point]}.{digits[point..]}" }
}

fn Root.scaled_square(self, places: Size) -> Integer {
  @square.mul(Integer.from_int(100).pow(places))
}
