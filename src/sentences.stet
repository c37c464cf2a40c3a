// What the machine's sentences mean.
import ./nmea
import ./time_of_day { TimeOfDay }

pub type StemNumber = Int where it >= 0

// A felled tree, as the machine announces it.
pub data Stem { number: StemNumber, time: TimeOfDay }

pub type Sentence =
  | stem(Stem)
  | unreadable_stem  // It has the right checksum, but its fields are wrong.
  | unsupported
  | damaged  // It has a bad checksum, or none.

pub fn parse(line: [u8]) -> Sentence {
  body = nmea.checked_body(line) else return :damaged
  (address, rest) = body.cut(',')
  fields = (rest else []).split(',').list()

  if address == "PHRVS" {
    :stem(parse_stem(fields) else return :unreadable_stem)
  } else {
    :unsupported
  }
}

fn parse_stem(fields: [[u8]]) -> Stem? {
  [number, time] = fields else return none
  Stem { number: try StemNumber.of(try number.parse_digits(10)), time: try time_of_day.parse(time) }
}
