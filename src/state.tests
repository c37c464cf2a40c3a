import server/saved_state { fake_tx, run_rules }
import ./areas { Area }
import ./points { Point }
import ./polygons { Polygon }

const logged_entry: Entry = Entry {
  felled_at: Moment.epoch(),
  judged_at: Moment.epoch(),
  permit: "west",
  fix: none,
  verdict: :logged,
}

fn broken_rule(before: State, after: State) -> Text {
  var tx = fake_tx("", Moment.epoch())
  run_rules(before, after, edit tx)
  if tx.broken_rule is some(rule) { "{rule.text()}" } else { "none" }
}

test "the store refuses to drop a verdict, or to log a number again under one permit" {
  var before = State {}
  before.stems.put((1, 0), logged_entry)
  expect broken_rule(State {}, before) == "none"
  expect broken_rule(before, State {}).contains("never changed or removed")

  var after = copy before
  after.stems.put((1, 500), logged_entry)
  expect broken_rule(before, after).contains("logged twice")

  after.stems.put((1, 500), Entry { ..logged_entry, permit: "east" })
  expect broken_rule(before, after) == "none"
}

// With so few numbers and times, repeats and reused numbers are common.
type Few = Int where 0 <= it <= 2
data Announcement { permit: Few, number: Few, time: Few, is_inside: Bool }

const permit_names: List<PermitName> = ["west", "West", "west 2"]

test "only a number's first announcement under each permit can be logged" (
  announcements: List<Announcement>,
) {
  area = Polygon([
    Point { latitude: 0, longitude: 0 },
    Point { latitude: 0, longitude: 9 },
    Point { latitude: 9, longitude: 0 },
  ])
  triangle = Permit {
    name: "triangle",
    accepted_qualities: [4],
    max_age: 5s,
    area: Area.plain(area),
    no_cut_zones: [],
  }

  (now, steady) = (Moment.epoch(), Clock.monotonic())

  var state = State {}, judged = List<(Announcement, Verdict)>()
  for announced in announcements {
    permit = Permit { ..triangle, name: permit_names[announced.permit] }
    point = Point { latitude: 1, longitude: if announced.is_inside { 1 } else { -1 } }
    stem = Stem { number: announced.number, time: announced.time }
    var tracker = Tracker(now - 1m)
    tracker.hear(:fix(0, 4, point), now, steady)
    verdict = state.announce(stem, tracker, permit, now, steady)?.verdict

    same_number = judged.filter(((earlier, _)) => earlier.number == announced.number)
    if same_number.first_where(((earlier, _)) => earlier.time == announced.time) is some(first) {
      expect verdict == first.1
      continue
    }

    is_used = same_number.any(((earlier, _)) => earlier.permit == announced.permit)
    expected: Verdict = match (is_used, announced.is_inside) {
      (false, true) => :logged
      (false, false) => :refused(:outside_permit)
      (true, _) => :refused(:number_in_use)
    }

    expect verdict == expected
    judged.push((announced, expected))
  }

  logged = state.stems_on(time.date(now)).filter(((_, entry)) => entry.verdict is :logged)
  expect logged.size == judged.count(((_, verdict)) => verdict is :logged)
}

type Hour = Int where -100 <= it <= 100

test "the days are those on which a stem was judged, each with its count" (hours: List<Hour>) {
  var state = State {}, counts = Map<time.Date, Int>()
  for number, hour in hours {
    judged_at = Moment.epoch() + 1h * hour
    state.stems.put((number, 0), Entry { ..logged_entry, judged_at })
    counts.increment(time.date(judged_at))
  }

  expect state.days() == counts.keys().sorted()
  expect counts.all((day, count) => state.count_on(day) == count)
}
