// Times are in seconds from a midnight, and a place is just a longitude.
fn at(second: Int) -> Moment {
  Moment.epoch() + 24h * 20_000 + Duration.from_seconds(second)
}

fn point(place: u8) -> Point { Point { latitude: 0, longitude: place } }

fn fix(second: Int, place: u8) -> Report { :fix(second.floor_mod(86_400) * 1_000, 4, point(place)) }

fn known(second: Int, place: u8) -> Position {
  :known(Fix { made_at: at(second), quality: 4, point: point(place) })
}

// Each report is paired with the time when it arrives.
fn tracker_after(reports: [(Report, Int)]) -> Tracker {
  var tracker = Tracker(at(-100))
  for (report, arrival) in reports { tracker.hear(report, at(arrival), Clock.monotonic()) }
  tracker
}

fn position_after(reports: [(Report, Int)]) -> Position { tracker_after(reports).position }

expect position_after([]) == :unknown(:no_position)
expect position_after([(fix(each(-101, -99, -98), 1), -99)]) == :unknown(:no_position)
expect position_after([(fix(-97, 1), -99)]) == known(-97, 1)

test "a repeat keeps its first time" {
  expect position_after([(fix(1, 7), 1), (fix(1, 7), 60)]) == known(1, 7)
}

type Second = Int where -5 <= it <= 5

test "the newest report wins in any order, even across midnight" (seconds: List<Second>) {
  newest = seconds.max() else return
  reports = seconds.map(second => (fix(second, u8(second + 5)), 5))
  expect position_after(reports) == known(newest, u8(newest + 5))
}

test "a doubtful report withdraws the position until there's a newer one" {
  (doubtful, gap) = each(
    (Report.no_fix(2_000), Gap.no_fix),
    (Report.no_fix(none), Gap.no_fix),
    (Report.unreadable(2_000), Gap.unreadable_position),
    (Report.unreadable(none), Gap.unreadable_position),
    (fix(1, 8), Gap.conflicting_positions),
    (fix(5, 7), Gap.clock_mismatch),
    (fix(3_600, 7), Gap.clock_mismatch),
  )
  reports = [(fix(1, 7), 1), (doubtful, 2), (fix(1, 7), 2), (fix(6, 9), 6)]
  expect position_after(reports[..2]) == :unknown(gap)
  expect position_after(reports[..3]) == :unknown(gap)
  expect position_after(reports) == known(6, 9)
}

test "after a report with no time, a position has to be dated over 2 seconds after its arrival" {
  undated = each(Report.no_fix(none), Report.unreadable(none))
  expect position_after([(undated, 0), (fix(each(1, 2), 7), 1)]) is :unknown(_)
  expect position_after([(undated, 0), (fix(3, 7), 1)]) == known(3, 7)
}

test "a late report with no position doesn't withdraw a newer one" {
  late = each(Report.no_fix(1_000), Report.unreadable(1_000))
  expect position_after([(fix(2, 7), 2), (late, 3)]) == known(2, 7)
}

test "the machine's clock may be a little ahead" {
  expect position_after([(fix(2, 7), 0)]) == known(2, 7)
  expect position_after([(fix(2, 7), 0), (:unreadable(none), 0), (fix(2, 7), 1)])
    == :unknown(:unreadable_position)
}

test "tracking goes on after the server's clock is set back" {
  expect position_after([(fix(3_600, 8), 3_600), (fix(each(1, 3), 7), 1)]) is :unknown(_)
  expect position_after([(:no_fix(none), 3_600), (fix(1, 7), 1), (fix(4, 8), 4)]) == known(4, 8)
}

test "a report that's dated too far ahead still outranks older ones, for up to a minute" {
  expect position_after([(:no_fix(4_000), 0), (fix(3, 7), 1)]) == :unknown(:clock_mismatch)
  expect position_after([(fix(60, 8), 0), (fix(each(59, 60), 7), 59)]) == :unknown(:clock_mismatch)
  expect position_after([(fix(60, 8), 0), (fix(61, 7), 61)]) == known(61, 7)
  expect position_after([(fix(61, 8), 0), (fix(3, 7), 3)]) == known(3, 7)
}

test "a small step back of the server's clock doesn't let a late position in" {
  reports = [(fix(10, 8), 10), (fix(9, 7), 7), (fix(11, 9), 9)]
  expect position_after(reports[..2]) == :unknown(:clock_mismatch)
  expect position_after(reports) == known(11, 9)
}

test "after starting afresh, a repeat of an earlier position isn't taken, and any other report is" {
  reports = [(fix(99, 7), 99), (fix(100, 8), 100), (fix(0, 6), 0), (fix(3, 6), 3)]
  expect position_after(reports + [(each(fix(99, 7), fix(100, 8)), 100)]) == known(3, 6)
  expect position_after(reports + [(fix(100, 9), 100)]) == known(100, 9)
  expect position_after(reports + [(fix(101, 8), 101)]) == known(101, 8)

  // The next day's report can be just the same.
  var tracker = tracker_after(reports)
  tracker.hear(fix(100, 8), at(86_500), Clock.monotonic() + 24h)
  expect tracker.position == known(86_500, 8)
}

test "nor is a repeat taken if it had been withdrawn, or after starting afresh twice" {
  reports = [(fix(200, 8), 200), (:no_fix(none), 200), (fix(100, 6), 100), (fix(0, 6), 0)]
  expect position_after(reports + [(fix(200, 8), 200)]) == :unknown(:clock_mismatch)
}

test "a repeat from before starting afresh can still be too early, or conflict" {
  reports = [(fix(100, 8), 100), (fix(0, 6), 0), (fix(3, 6), 3)]
  expect position_after(reports + [(fix(100, 8), 4)]) == :unknown(:clock_mismatch)
  expect position_after(reports + [(fix(100, 9), 100), (fix(100, 8), 100)])
    == :unknown(:conflicting_positions)
}

// ## Earlier positions

test "a moment has the newest position that isn't dated after it, even across midnight" {
  tracker = tracker_after([(fix(-2, 7), 5), (fix(1, 8), 5), (fix(4, 9), 5)])
  expect tracker.position_at(at(-2) - 1ms) == :unknown(:no_position)
  expect tracker.position_at(each(at(-2), at(1) - 1ms)) == known(-2, 7)
  expect tracker.position_at(each(at(1), at(4) - 1ms)) == known(1, 8)
  expect tracker.position_at(each(at(4), at(9))) == known(4, 9)
}

test "a report that came too late to be taken changes no earlier position" {
  late = each(fix(0, 8), fix(1, 8), fix(2, 8), Report.no_fix(1_000), Report.unreadable(2_000))
  reports = [(fix(1, 7), 1), (fix(3, 9), 3), (late, 4)]
  expect tracker_after(reports) == tracker_after(reports[..2])
}

test "a position that was withdrawn keeps the last reason, and the one before it stands" {
  (doubtful, gap) = each(
    (Report.no_fix(none), Gap.no_fix),
    (Report.unreadable(none), Gap.unreadable_position),
    (fix(1, 8), Gap.conflicting_positions),
    (fix(5, 7), Gap.clock_mismatch),
    (fix(3_600, 7), Gap.clock_mismatch),
  )
  reports = [(fix(0, 6), 0), (fix(1, 7), 1), (doubtful, 2)]
  tracker = tracker_after(reports + [(fix(6, 9), 6)])
  expect tracker.position_at(at(0)) == known(0, 6)
  expect tracker.position_at(at(each(1, 5))) == :unknown(gap)

  twice = tracker_after(reports + [(:unreadable(none), 3), (fix(6, 9), 6)])
  expect twice.position_at(at(1)) == :unknown(:unreadable_position)
}

test "a report with no time isn't a position of its own" {
  expect tracker_after([(:no_fix(none), 0), (fix(4, 7), 4)]).position_at(at(3))
    == :unknown(:no_position)
}

test "starting afresh forgets every position, and a smaller step back of the clock forgets none" {
  reports = [(fix(0, 6), 0), (fix(1, 7), 1), (fix(100, 8), 100)]
  expect tracker_after(reports + [(fix(39, 9), 39), (fix(42, 9), 42)]).position_at(at(each(0, 41)))
    == :unknown(:no_position)
  expect tracker_after(reports + [(fix(40, 9), 40), (fix(101, 9), 101)]).position_at(at(1))
    == known(1, 7)
}

test "a clock that jumps ahead for a while costs no earlier position" {
  tracker = tracker_after([(fix(0, 6), 0), (fix(1, 7), 1), (fix(2, 8), 9_000), (fix(3, 9), 9_001)])
  expect tracker.position_at(at(0)) == known(0, 6)
}

// ## A machine on a bad network
// This goes by the order in which the reports were really made, and not by their times.

type Kind = good | lost | lost_with_no_time | garbled | garbled_with_no_time
type Lateness = Int where 0 <= it <= 3  // How many newer reports the machine has made.
type Event = make(Kind) | deliver(Lateness) | pause
type LeadTenths = Int where -20 <= it <= 20

test "each position is the machine's last word by then, whatever is lost, late or repeated" (
  lead: LeadTenths,
  events: List<Event>,
) {
  var now = at(-1), tracker = Tracker(at(-100)), made = List<(Report, Fix?)>()
  var last_word = -1, doubted_at = at(-100)

  // When each report was made, and each one that was taken, with its fix unless that was withdrawn.
  var times_made = List<Moment>(), taken = List<(Moment, Fix?)>()
  for event in events {
    now += 100ms
    match event {
      :make(kind) => {
        made_at = now + 100ms * lead
        time = made_at.ms().floor_mod(86_400_000)
        place = point(u8.wrap(made.size))
        times_made.push(made_at)
        made.push(match kind {
          :good => (:fix(time, 4, place), Fix { made_at, quality: 4, point: place })
          :lost => (:no_fix(time), none)
          :lost_with_no_time => (:no_fix(none), none)
          :garbled => (:unreadable(time), none)
          :garbled_with_no_time => (:unreadable(none), none)
        })
      }
      :deliver(lateness) => {
        index = made.size - 1 - lateness
        (report, its_fix) = made.get(index) else continue
        tracker.hear(report, now, Clock.monotonic())
        if report is :no_fix(none) | :unreadable(none) {
          doubted_at = now
          if edit taken.last() is some(latest) { latest.1 = none }
        } else if index > last_word and times_made[index] - doubted_at > 2s {
          taken.push((times_made[index], its_fix))
        }

        last_word = max(last_word, index)

        match made[last_word].1 {
          some(good) if good.made_at - doubted_at > 2s => expect tracker.position == :known(good)
          else => expect tracker.position is :unknown(_)
        }
      }
      :pause => now += 1s
    }
  }

  for felled_at in times_made.flat_map(moment => [moment - 1ms, moment]) {
    felling = taken.last_where(((made_at, _)) => made_at <= felled_at)
    expect tracker.position_at(felled_at).fix() == felling?.1
  }
}
