fn parse_body(body: Str) -> Sentence { parse(nmea.frame(body).trim_end()) }

expect parse_body("PHRVS,017,000001.5") == :stem(Stem { number: 17, time: 1_500 })
expect parse("$PHRVS,17,000001.5*00") == :damaged
expect parse_body(each("", "GPRMC,123519,A", "PHRVR,17,LOGGED", "PHRVSX,17,120000")) == :unsupported

test "a stem needs a number and a time, and nothing else" {
  fields =
    each("", ",17", ",,120000", ",-1,120000", ",17,", ",17,120000,", ",{"9".repeat(19)},120000")
  expect parse_body("PHRVS{fields}") == :unreadable_stem
}

expect parse_body("PHRVQ,007") == :question(7)
expect parse_body("PHRVQ,9223372036854775807") == :question(Int.max_value())
expect parse_body(each("PHRVA,7,CLEAR", "PHRVQX,7")) == :unsupported

test "a question needs a number, and nothing else" {
  fields = each("", ",", ",x", ",-1", ",+1", ",7,", ",7,120000", ",9223372036854775808")
  expect parse_body("PHRVQ{fields}") == :unreadable_question
}

const textbook_gga = "GPGGA,123519,4807.038,N,01131.000,E,1,08,0.9,545.4,M,46.9,M,,"

fn fix_at(latitude: F64, longitude: F64) -> Sentence {
  :gga(:fix(45_319_000, 1, Point.from_degrees(latitude, longitude) else panic("it's on the map")))
}

test "a GGA sentence is read from any kind of receiver, in any hemisphere" {
  body = textbook_gga.replace("GP", each("GP", "GN", "GL")).replace("31.000", "30")
  expect parse_body(body) == fix_at(48.1173, 11.5)
  expect parse_body(body.replace(",N,", ",S,")) == fix_at(-48.1173, 11.5)
  expect parse_body(body.replace(",E,", ",W,")) == fix_at(48.1173, -11.5)
  expect parse_body("GPGGA,123519,9000.0,S,18000.0,W,1") == fix_at(-90.0, -180.0)
}

expect parse_body(textbook_gga.replace("GPGGA", each("PXGGA", "GGA", "GPSGGA"))) == :unsupported
expect parse("$GPGGA,,,,,,0,00,99.99,,,,,,*48") == :gga(:no_fix(none))
expect parse_body(textbook_gga.replace(",E,1,", ",E,0,")) == :gga(:no_fix(45_319_000))

expect parse_body(each("GPGGA", textbook_gga.replace("123519", ""))) == :gga(:unreadable(none))

test "a GGA sentence with a wrong field gives its time, and no position" {
  (part, replacement) = each(
    ("4807.038", ""),
    ("4807.038", "4860.000"),
    ("4807.038", "9000.001"),
    ("4807.038", "-807.038"),
    ("4807.038", "48.1173"),
    ("01131.000", "1131.000"),
    ("01131.000", "18000.001"),
    (",N,", ",E,"),
    (",E,", ",,"),
    (",E,1,", ",E,,"),
    (",E,1,", ",E,10,"),
    (",1,08,0.9,545.4,M,46.9,M,,", ""),
  )
  expect parse_body(textbook_gga.replace(part, replacement)) == :gga(:unreadable(45_319_000))
}

fn coordinate_field(coordinate: Longitude, degree_digits: Int) -> Text {
  size = coordinate.abs()
  degrees = (size / 60_000_000_000).zero_pad(degree_digits)
  "{degrees}{(size / 1_000_000_000 % 60).zero_pad(2)}.{(size % 1_000_000_000).zero_pad(9)}"
}

test "any point reads back exactly" (point: Point, quality: Quality) {
  latitude = "{coordinate_field(point.latitude, 2)},{if point.latitude < 0 { "S" } else { "N" }}"
  longitude = "{coordinate_field(point.longitude, 3)},{if point.longitude < 0 { "W" } else { "E" }}"
  expect parse_body("GNGGA,000000,{latitude},{longitude},{quality}")
    == :gga(:fix(0, quality, point))
}

test "any line can be parsed" (body: Text) {
  _ = parse(body)
  _ = parse_body(each("", "PHRVS,", "PHRVQ,", "GPGGA,", "GPGGA,123519,") + body)
}
