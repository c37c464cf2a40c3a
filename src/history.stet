// The machine's earlier positions, for a stem that arrives after it has moved on.
must not panic

import ./tracking { Position }

// How far back a history reaches from its newest position. That's the hour that a stem may take to
// arrive, and the minute by which the server's clock can be set back before tracking starts afresh.
const reach = 61m

data Entry { dated: Moment, position: Position }

pub type History { entries: Deque<Entry> = Deque() }
  claim every i in 0..@entries.size {
    every j in 0..i { @entries[j].dated < @entries[i].dated }
  }

  // Only one entry is out of reach, so the history doesn't keep growing.
  claim every i in 1..@entries.size { @entries[@entries.size - 1].dated - @entries[i].dated < 61m }

pub fn History.new() -> History {
  claim every moment: Moment { result.ends_before(moment) }
  claim every moment: Moment { result.at(moment) == :unknown(:no_position) }

  History {}
}

pub spec fn History.ends_before(self, moment: Moment) -> Bool {
  @entries.size == 0 or @entries[@entries.size - 1].dated < moment
}

pub fn History.add(edit self, dated: Moment, position: Position) {
  proved require @ends_before(dated)
  claim every moment: Moment { @ends_before(moment) == (dated < moment) }

  // The new position stands from its own time on. Before that, nothing changes, except that what's
  // out of reach may be forgotten.
  claim every moment: Moment {
    if moment >= dated {
      @at(moment) == position
    } else {
      @at(moment) == (old self).at(moment)
        or (dated - moment > 61m and @at(moment) == :unknown(:no_position))
    }
  }

  // An entry stands until the next one's time, so it's that which has to be out of reach.
  @entries.push_back(Entry { dated, position })
  while @entries.get(1) is some(next) and dated - next.dated >= reach { @entries.pop_front() }
}

// The newest position that's dated at or before this moment.
pub fn History.at(self, moment: Moment) -> Position {
  count = @entries.size.partition_point(i => @entries[i].dated <= moment)
  if count == 0 { :unknown(:no_position) } else { @entries[count - 1].position }
}
