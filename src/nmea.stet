// The frame around every NMEA 0183 sentence: `$`, a body, `*` and a checksum of two hex digits.
must not panic

// The exclusive or of all the bytes.
fn checksum(body: [u8]) -> u8 {
  claim result == exclusive_or(body)

  var sum = u8(0)
  for byte in body { sum ^= byte }

  sum
}

spec fn exclusive_or(bytes: [u8]) -> u8 {
  last = bytes.last() else return 0
  exclusive_or(bytes[..bytes.size - 1]) ^ last
}

pub spec fn has_right_checksum(line: [u8]) -> Bool {
  line.size >= 4
    and line[0] == '$'
    and line[line.size - 3] == '*'
    and line[line.size - 2].to_digit(16) is some(high)
    and line[line.size - 1].to_digit(16) is some(low)
    and 16 * high + low == exclusive_or(line[1..line.size - 3])
}

// A `$` or a `*` inside a body means that two sentences have run together.
fn is_body_byte(byte: u8) -> Bool { ' ' <= byte <= '~' and byte != '$' and byte != '*' }

// Returns none unless the line is one whole sentence with the right checksum.
pub fn checked_body(line: [u8]) -> [u8]? {
  claim if result is some(body) { has_right_checksum(line) and body == line[1..line.size - 3] }
  claim if has_right_checksum(line) {
    (result is not none)
      == every byte in line[1..line.size - 3] { byte is ' '..='~' and byte is not '$' | '*' }
  }

  if line.size < 4 { return none }
  star = line.size - 3
  if line[0] != '$' or line[star] != '*' { return none }

  body = line[1..star]
  stated = try line[star + 1..].parse_digits(16)
  if stated == checksum(body) and body.all(is_body_byte) { body } else { none }
}

// Returns the whole sentence, with its line ending.
pub fn frame(body: Str) -> Text { "${body}*{Int(checksum(body)).hex(2).upper_ascii()}\r\n" }

// Reads a number such as "07.038" in units of its last allowed decimal place, so that with 3 places
// that's 7,038. Any further places are dropped.
pub fn parse_decimal(field: [u8], whole_digits: Int, places: Places) -> Int? {
  claim if result is some(units) { units == decimal_units(field, whole_digits, places) }
  claim if decimal_units(field, whole_digits, places) is some(units) and units < 1 << 63 {
    result is not none
  }

  (whole, after_point) = field.cut('.')
  fraction = after_point else "0".bytes
  if whole.size != whole_digits or fraction.is_empty() or not fraction.all(b => b.is_digit()) {
    return none
  }

  spec digits = kept_digits(field, whole_digits, places)
  proof valued_on(digits, 10, whole_digits)
  var units = try whole.parse_digits(10)
  for place in 0..places {
    invariant units == value_of_digits(digits[..whole_digits + place], 10)

    proof valued_on(digits, 10, whole_digits + place + 1)

    digit = if place < fraction.size { try fraction[place].to_digit(10) } else { 0 }
    units = try (try units.checked_mul(10)).checked_add(digit)
  }

  units
}

pub type Places = Int where 0 <= it <= 9

pub spec fn are_digits(bytes: [u8]) -> Bool {
  bytes.size > 0 and every byte in bytes { '0' <= byte <= '9' }
}

// A decimal has just so many digits, and then either nothing, or a point and more digits.
pub spec fn decimal_units(field: [u8], whole_digits: Int, places: Places) -> Int? {
  if not (0 < whole_digits <= field.size and are_digits(field[..whole_digits])) { return none }

  rest = field[whole_digits..]
  if rest.size > 0 and not (rest[0] == '.' and are_digits(rest[1..])) { return none }
  value_of_digits(kept_digits(field, whole_digits, places), 10)
}

// The digits without the point, padded with zeros or cut to that many places.
spec fn kept_digits(field: [u8], whole_digits: Int, places: Places) -> [u8] {
  require 0 <= whole_digits <= field.size

  fraction = field[min(whole_digits + 1, field.size)..]
  field[..whole_digits] + (fraction + repeated_byte('0', places))[..places]
}
