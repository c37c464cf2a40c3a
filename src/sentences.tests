fn parse_body(body: Str) -> Sentence { parse(nmea.frame(body).trim_end()) }

expect parse_body("PHRVS,017,000001.5") == :stem(Stem { number: 17, time: 1_500 })
expect parse("$PHRVS,17,000001.5*00") == :damaged
expect parse_body(each("", "GPRMC,123519,A", "PHRVR,17,LOGGED", "PHRVSX,17,120000")) == :unsupported

test "a stem needs a number and a time, and nothing else" {
  fields =
    each("", ",17", ",,120000", ",-1,120000", ",17,", ",17,120000,", ",{"9".repeat(19)},120000")
  expect parse_body("PHRVS{fields}") == :unreadable_stem
}

test "any line can be parsed" (body: Text, address: Bool) {
  _ = parse(body)
  _ = parse_body(if address { "PHRVS,{body}" } else { body })
}
