// The machine's earlier positions, for a stem that arrives after it has moved on.
must not panic

import ./sentences { Report }
import ./time_of_day
import ./tracking { Fix, Position }

// How far back a history reaches from its newest position. That's the hour that a stem may take to
// arrive, and the minute by which the server's clock can be set back before tracking starts afresh.
const reach = 61m

type Entry { made_at: Moment, position: Position }
  claim if @position is :known(fix) { fix.made_at == @made_at }

pub type History { entries: Deque<Entry> = Deque() }
  claim every i in 0..@entries.size {
    every j in 0..i { @entries[j].made_at < @entries[i].made_at }
  }

  // Only one entry is out of reach, so the history doesn't keep growing.
  claim every i in 1..@entries.size {
    @entries[@entries.size - 1].made_at - @entries[i].made_at < 61m
  }

pub fn History.new() -> History {
  claim every moment: Moment { result.ends_before(moment) }
  claim every moment: Moment { result.at(moment) == :unknown(:no_position) }

  History {}
}

pub spec fn History.ends_before(self, moment: Moment) -> Bool {
  @entries.size == 0 or @entries[@entries.size - 1].made_at < moment
}

pub fn History.add(edit self, made_at: Moment, position: Position) {
  proved require @ends_before(made_at)
  proved require if position is :known(fix) { fix.made_at == made_at }
  claim every moment: Moment { @ends_before(moment) == (made_at < moment) }

  // The new position stands from its own time on. Before that, nothing changes, except that what's
  // out of reach may be forgotten.
  claim every moment: Moment {
    if moment >= made_at {
      @at(moment) == position
    } else {
      @at(moment) == (old self).at(moment)
        or (made_at - moment > 61m and @at(moment) == :unknown(:no_position))
    }
  }

  @entries.push_back(Entry { made_at, position })

  // An entry stands until the next one's time, so it's that which has to be out of reach.
  spec all = @entries
  while @entries.get(1) is some(next) and made_at - next.made_at >= reach {
    invariant 1 <= @entries.size <= all.size
    invariant every i in 0..@entries.size { @entries[i] == all[all.size - @entries.size + i] }
    invariant @entries.size == all.size or made_at - @entries[0].made_at >= reach

    @entries.pop_front()
  }

  spec dropped = all.size - @entries.size
  prove every i in 0..@entries.size - 1 { @entries[i] == (old @entries)[dropped + i] }
}

// The newest position that's dated at or before this moment.
pub fn History.at(self, moment: Moment) -> Position {
  claim if result is :known(fix) { fix.made_at <= moment }

  count = @count_until(moment)
  if count == 0 { :unknown(:no_position) } else { @entries[count - 1].position }
}

// Whether one of the positions may have come from this report. One that was withdrawn has lost its
// place, so there the time has to do.
pub fn History.may_hold(self, report: Report) -> Bool {
  :fix(time, quality, point) = report else return false
  newest = @entries.last() else return false
  made_at = time_of_day.nearest(time, newest.made_at)
  entry = @entries.get(@count_until(made_at) - 1) else return false

  entry.made_at == made_at and match entry.position {
    :known(fix) => fix == Fix { made_at, quality, point }
    :unknown(_) => true
  }
}

fn History.count_until(self, moment: Moment) -> Size {
  claim result <= @entries.size
  claim every i in 0..@entries.size { (i < result) == (@entries[i].made_at <= moment) }

  @entries.size.partition_point(i => @entries[i].made_at <= moment)
}
