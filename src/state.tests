import server/saved_state { fake_tx, run_rules }
import ./areas { Area }
import ./points { Point }
import ./polygons { Polygon }

const logged_entry: Entry = Entry {
  felled_at: Moment.epoch(),
  judged_at: Moment.epoch(),
  permit: "west",
  fix: none,
  verdict: :logged,
}

fn broken_rule(before: State, after: State) -> Text {
  var tx = fake_tx("", Moment.epoch())
  run_rules(before, after, edit tx)
  if tx.broken_rule is some(rule) { "{rule.text()}" } else { "none" }
}

test "the store refuses to drop a verdict, or to log a number again" {
  var before = State {}
  before.stems.put((1, 0), logged_entry)
  expect broken_rule(State {}, before) == "none"
  expect broken_rule(before, State {}).contains("never changed or removed")

  var after = copy before
  after.stems.put((1, 500), logged_entry)
  expect broken_rule(before, after).contains("logged twice")
}

// With so few numbers and times, repeats and reused numbers are common.
type Few = Int where 0 <= it <= 2
data Announcement { number: Few, time: Few, is_inside: Bool }

test "only a number's first announcement can be logged" (announcements: List<Announcement>) {
  area = Polygon([
    Point { latitude: 0, longitude: 0 },
    Point { latitude: 0, longitude: 9 },
    Point { latitude: 9, longitude: 0 },
  ])
  permit = Permit {
    name: "triangle",
    accepted_qualities: [4],
    max_age: 5s,
    area: Area.plain(area),
    no_cut_zones: [],
  }

  now = Moment.epoch()

  var state = State {}, firsts = Map<Int, Announcement>()
  for announced in announcements {
    point = Point { latitude: 1, longitude: if announced.is_inside { 1 } else { -1 } }
    stem = Stem { number: announced.number, time: announced.time }
    var tracker = Tracker(now - 1m)
    tracker.hear(:fix(0, 4, point), now)
    verdict = state.announce(stem, tracker, permit, now)

    first = firsts.get_or_insert(stem.number, announced)
    expected: Verdict = match (first.time == stem.time, first.is_inside) {
      (true, true) => :logged
      (true, false) => :refused(:outside_permit)
      (false, _) => :refused(:number_in_use)
    }

    expect verdict == expected
  }

  logged = state.stems_on(time.date(now)).filter(((_, entry)) => entry.verdict is :logged)
  expect logged.size == firsts.count((_, first) => first.is_inside)
}

type Hour = Int where -100 <= it <= 100

test "the days are those on which a stem was judged, each with its count" (hours: List<Hour>) {
  var state = State {}, counts = Map<time.Date, Int>()
  for number, hour in hours {
    judged_at = Moment.epoch() + 1h * hour
    state.stems.put((number, 0), Entry { ..logged_entry, judged_at })
    counts.increment(time.date(judged_at))
  }

  expect state.days() == counts.keys().sorted()
  expect counts.all((day, count) => state.count_on(day) == count)
}
