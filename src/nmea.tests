// This is the usual textbook example, so its checksum doesn't come from our code.
const example_body = "GPGGA,123519,4807.038,N,01131.000,E,1,08,0.9,545.4,M,46.9,M,,"
const example = "${example_body}*47"

expect frame(example_body) == "{example}\r\n"
expect checked_body(example) == example_body.bytes

test "a checksum is written in capitals, and read in either case" {
  expect frame("J") == "$J*4A\r\n"
  expect checked_body(each("$J*4A", "$J*4a")) == "J".bytes
}

test "a line that isn't one whole sentence has no body" {
  line =
    each("", "$", "$*", "$J", "$J*", "$J*4", "J*4A", "!J*4A", "$J*4A ", "$J*4B", "$\n*0A", "$\t*+9")
  expect checked_body(line) is none
}

test "two sentences that ran together are refused, even if the checksum fits" {
  expect checked_body(frame(each("GPGGA,12$PHRVS,1,120000", "A*41B")).trim_end()) is none
}

test "damage to any one byte is noticed" (flipped_bits: u8) {
  if flipped_bits == 0 { return }
  for at in 0..example.size {
    var damaged = copy example.bytes
    damaged[at] ^= flipped_bits
    expect checked_body(damaged) is none
  }
}

expect parse_decimal("07.038", 2, 3) == 7_038
expect parse_decimal("07.5", 2, 3) == 7_500
expect parse_decimal("07", 2, 3) == 7_000
expect parse_decimal("07.03899", 2, 3) == 7_038

test "a decimal has a fixed count of whole digits, and no sign" {
  field = each("", "7.0", "007.0", "07.", ".5", "-7.0", "+7.0", "07.-1", "07.0000x", "07.1.1", " 7")
  expect parse_decimal(field, 2, 3) is none
}
