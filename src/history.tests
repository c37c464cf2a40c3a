import ./points { Point }
import ./tracking { Fix }

fn known(made_at: Moment) -> Position {
  :known(Fix { made_at: made_at, quality: 4, point: Point { latitude: 0, longitude: 0 } })
}

const start: Moment = Moment.epoch() + 24h * 20_000

test "a position stands from its own time until the next one's" {
  var history = History()
  expect history.at(start) == :unknown(:no_position)

  history.add(start, known(start))
  history.add(start + 1s, :unknown(:no_fix))
  expect history.at(start - 1ms) == :unknown(:no_position)
  expect history.at(start + each(0s, 999ms)) == known(start)
  expect history.at(start + each(1s, 12h)) == :unknown(:no_fix)
}

test "an old position is kept while it stands at any moment that's within reach" {
  var history = History()
  for made_at in [start, start + 5h, start + 5h + 61m - 1ms] {
    history.add(made_at, known(made_at))
  }

  expect history.at(start + 5h - 1ms) == known(start)

  history.add(start + 5h + 61m, :unknown(:no_fix))
  expect history.at(start + 5h - 1ms) == :unknown(:no_position)
  expect history.at(start + 5h) == known(start + 5h)
}

test "at 20 positions a second, the history stops growing after 61 minutes" {
  var history = History()
  for tick in 0..=3 * 72_000 { history.add(start + 50ms * tick, known(start + 50ms * tick)) }
  expect history.entries.size == 61 * 60 * 20 + 1
  expect history.at(start + 2h + 49ms) == known(start + 2h)
}
