// Reads the amount of space that the user needs, such as 4096, 24K or 1.5GiB.
//
// std's parse_size takes other forms too, rounds down, and limits the number of digits.

const max_need = 1_000_000 << 40  // 1000000T

pub type Need = Int where 1 <= it <= max_need

type UnitBytes = Int where 1 <= it <= 1 << 40

table bytes_in(unit: Str) -> UnitBytes? {
  ""           => 1
  "k" or "kib" => 1 << 10
  "m" or "mib" => 1 << 20
  "g" or "gib" => 1 << 30
  "t" or "tib" => 1 << 40
  else         => none
}

const digits_and_point = ascii_set("0123456789.")

// Rounds up to a whole byte. Returns none for any other form, and for a size that's out of range.
pub fn parse(text: Str) -> Need? {
  number_size = text.bytes.skip(0, digits_and_point)
  unit = try bytes_in(text[number_size..].lower_ascii())
  (whole, fraction) = text.bytes[..number_size].cut('.')
  whole_bytes = try (try whole.parse_digits(10)).checked_mul(unit)
  fraction_bytes = if fraction is some(digits) { try fraction_of(unit, digits) } else { 0 }
  Need.of(try whole_bytes.checked_add(fraction_bytes))
}

// Takes the digits after a point. Rounding up at each, from the last, gives just what rounding up
// the exact product would.
fn fraction_of(unit: UnitBytes, digits: [u8]) -> Int? {
  if digits.is_empty() { return none }

  var bytes = 0
  for digit in reverse digits {
    bytes = ((try digit.to_digit(10)) * unit + bytes).ceil_div(10)
  }

  bytes
}
