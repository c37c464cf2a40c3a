// NMEA gives times in UTC, with no date.
must not panic

import ./nmea

const ms_per_day = 86_400_000

// Milliseconds since midnight.
pub type TimeOfDay = Int where 0 <= it < ms_per_day

// Reads hhmmss, which may have a fraction. A leap second counts as the next day's first second.
pub fn parse(field: [u8]) -> TimeOfDay? {
  claim result == written_in(field)

  hours = try (try field.slice(0, 2)).parse_digits(10)
  minutes = try (try field.slice(2, 4)).parse_digits(10)
  ms = try nmea.parse_decimal(try field.slice(4, field.size), whole_digits: 2, places: 3)

  ms_in_minute = if hours == 23 and minutes == 59 { 61_000 } else { 60_000 }
  if hours >= 24 or minutes >= 60 or ms >= ms_in_minute { return none }
  TimeOfDay.of(((hours * 60 + minutes) * 60_000 + ms) % ms_per_day)
}

// The milliseconds since midnight that a field stands for.
pub spec fn written_in(field: [u8]) -> Int? {
  if field.size < 6 or not nmea.are_digits(field[..4]) { return none }

  hours = 10 * (field[0] - '0') + (field[1] - '0')
  minutes = 10 * (field[2] - '0') + (field[3] - '0')
  ms = nmea.decimal_units(field[4..], 2, 3) else return none
  if hours <= 23 and minutes <= 59 and ms < 60_000 {
    hours * 3_600_000 + minutes * 60_000 + ms
  } else if hours == 23 and minutes == 59 and ms < 61_000 {
    ms - 60_000
  } else {
    none
  }
}

// Supplies the date: returns the moment nearest to `now` that has this time of day.
pub fn nearest(time: TimeOfDay, now: Moment) -> Moment {
  // A Moment is clamped at the ends of its range, which are 18,000 years away.
  claim if now.micros().abs() < 1 << 58 {
    result.micros().floor_mod(86_400_000_000) == time * 1_000 and (result - now).abs() <= 12h
  }

  today = now.round_down(24h) + Duration.from_ms(time)
  if today - now > 12h { today - 24h } else if now - today > 12h { today + 24h } else { today }
}

expect parse("000000") == 0
expect parse("123519.25") == 45_319_250
expect parse("235959.9999") == ms_per_day - 1
expect parse("235960.5") == 500
expect parse(each("", "1235", "12351", "1235190", "240000", "126000", "123560", "235961")) is none

test "a time keeps its meaning across midnight" {
  midnight = Moment.epoch() + 24h * 20_000
  expect nearest(ms_per_day - 1_000, now: midnight + 1s) == midnight - 1s
  expect nearest(1_000, now: midnight - 1s) == midnight + 1s
  expect nearest(1_000, now: midnight + 11h) == midnight + 1s
}
