// The machine's latest position, and those before it. Datagrams can be delayed, repeated and
// reordered, so "latest" goes by the time in each report, and not by when it arrives.
//
// A report is "made" by the machine, and `made_at` is always the time that's written in it. It's
// "taken" when the tracker accepts it as the latest.
must not panic

import server/store
import ./history { History }
import ./permits { Quality }
import ./points { Point }
import ./sentences { Report }
import ./time_of_day

// How far the machine's clock may be ahead of the server's.
pub const max_clock_lead = 2s

// The tracker waits this long at most for the server's clock to reach a time that it has seen. A
// time that's further ahead is taken for a mistake, or one wild report could stop a day's work.
const max_wait = 1m

// How long it remembers the positions from before it started afresh. A report has no date, so one
// that's much later than this could be the next day's.
const max_memory = 12h

pub data Fix { made_at: Moment, quality: Quality, point: Point }

// Data folders have this field under its earlier name.
pub Fix is store.Row { made_at as "taken_at" }

// Why there's no position. A case's name is the reason that's reported.
pub type Gap =
  | no_position  // Nothing has been reported that's newer than the server's start.
  | no_fix       // The receiver says that it doesn't know.
  | unreadable_position
  | conflicting_positions  // Two different reports have the same time.
  | clock_mismatch         // A report is dated in the server's future.

pub type Position = known(Fix) | unknown(Gap)

pub fn Position.fix(self) -> Fix? {
  if self is :known(fix) { fix } else { none }
}

// When a report was made, and its real age. That's by the steady clock, which can't be set back.
pub data Timing {
  made_at: Moment,
  since_taken: Duration,
  since_made: Duration,  // This adds how old it looked when it was taken.
}

// The timing is the last report's, with a fix or not. There's none if that has been withdrawn.
pub data Latest { position: Position, timing: Timing? }
  where if position is :known(fix) { timing?.made_at == fix.made_at }

// The last report that was taken.
data LastReport {
  made_at: Moment,
  steady_made: MonotonicTime,   // When it was made, by the steady clock.
  steady_taken: MonotonicTime,  // When it was taken, by the steady clock.

  // This is set by a later report that's undated or dated in the future. It's also set by any that
  // finds this one's fix in the future, after a step back of the server's clock. A conflict isn't
  // enough.
  is_withdrawn: Bool = false,
}

// The positions that the tracker had when it started afresh.
data Abandoned { at: MonotonicTime, history: History }

// `as_of` is the latest time, by the machine's clock, at which the report that `position` came from
// can have been made.
pub type Tracker {
  as_of: Moment,
  pub readonly position: Position,
  last: LastReport? = none,
  earlier: History = History(),  // How each report before that stood when the next was taken.
  abandoned: List<Abandoned> = [],
}
  claim if @position is :known(fix) {
    fix.made_at == @as_of and @last?.made_at == @as_of and @last?.is_withdrawn == false
  }
  claim if @last is some(last) {
    last.made_at <= @as_of and @earlier.ends_before(last.made_at)
  }
  claim if @last is none { @earlier == History() }

// A report that may be from before the start is ignored, since an earlier run may have heard a
// newer one.
pub fn Tracker.new(started_at: Moment) -> Tracker {
  claim result.as_of == started_at + 2s and result.position == :unknown(:no_position)
  claim result.last is none and result.abandoned.size == 0
  claim every moment: Moment { result.position_at(moment) == :unknown(:no_position) }

  Tracker { as_of: started_at + max_clock_lead, position: :unknown(:no_position) }
}

pub fn Tracker.latest(self, steady: MonotonicTime) -> Latest {
  claim result.position == @position
  claim match @last {
    some(last) if not last.is_withdrawn => result.timing is some(timing)
      and timing.made_at == last.made_at
      and timing.since_taken == steady - last.steady_taken
      and timing.since_made == steady - last.steady_made
    else => result.timing is none
  }

  Latest { position: @position, timing: @timing(steady) }
}

fn Tracker.timing(self, steady: MonotonicTime) -> Timing? {
  last = try @last
  if last.is_withdrawn { return none }

  Timing {
    made_at: last.made_at,
    since_taken: steady - last.steady_taken,
    since_made: steady - last.steady_made,
  }
}

// Where the machine was at a moment, by the newest report that was taken and isn't dated after it.
pub fn Tracker.position_at(self, moment: Moment) -> Position {
  // A position from after a felling can't vouch for it.
  claim if result is :known(fix) { fix.made_at <= moment }

  if @last is some(last) and last.made_at <= moment { @position } else { @earlier.at(moment) }
}

// `steady` is the steady clock's reading at `now`.
pub fn Tracker.hear(edit self, report: Report, now: Moment, steady: MonotonicTime) {
  spec stated_time = report_time(report, now)
  spec is_too_early = stated_time is some(made_at) and made_at - now > 2s
  spec has_usable_time = stated_time is not none and not is_too_early

  // Neither of these is so until the server's clock has been set far back.
  spec starts_afresh = old @as_of - now > 1m
  spec is_abandoned = (old self).has_abandoned(report, steady)

  spec is_taken =
    has_usable_time and not is_abandoned and stated_time is some(made_at) and made_at > old @as_of

  // ## How new the next report has to be

  // The tracker never goes back in time, unless it starts afresh.
  claim starts_afresh or @as_of >= old @as_of

  // It's never more than a minute ahead of the server's clock, so no report stops it for longer.
  claim @as_of - now <= 1m

  // Nor does a report hold up new positions for longer than its own time calls for.
  claim @as_of <= old @as_of
    or @as_of == stated_time
    or (@as_of == now + 2s and not has_usable_time)

  // A report that's dated up to a minute ahead counts as newer than all that's dated before it.
  claim if stated_time is some(made_at) and made_at - now <= 1m {
    @as_of >= made_at or is_abandoned
  }

  // However far ahead the machine's clock is, up to the limit, a report with no time counts as
  // newer than all that the machine made before it.
  claim if report.time() is none {
    every lead: Duration {
      if lead <= 2s { @as_of >= now + lead }
    }
  }

  // So does one that's dated too far ahead to be believed.
  claim if is_too_early { @as_of >= now + 2s }

  // ## Taking a position

  // A position is only ever replaced by a newer one, which is just what the report says.
  claim if @position is :known(fix) and @position != old @position {
    report is :fix(time, quality, point)
      and fix == Fix { made_at: time_of_day.nearest(time, now), quality, point }
      and fix.made_at > old @as_of
  }

  // A newer position is always taken, unless it's dated in the future or was abandoned.
  claim if is_taken and report is :fix(time, quality, point) {
    @position == :known(Fix { made_at: time_of_day.nearest(time, now), quality, point })
  }

  // A position's real age counts from when it was taken, and nothing else renews it.
  claim if @position is :known(_) {
    if is_taken and stated_time is some(made_at) {
      @last?.steady_taken == steady and @last?.steady_made == steady - (now - made_at)
    } else {
      @position == old @position and @last == old @last
    }
  }

  // ## Keeping or losing it

  // A position outlasts a report only if that's an older one, or a repeat.
  claim if @position is :known(fix) { is_late_or_repeat(report, fix, now) or is_abandoned }

  // Those never cost the machine its position, unless the server's clock has been set back.
  claim if old @position is :known(fix) and fix.made_at - now <= 2s {
    if is_late_or_repeat(report, fix, now) { self == old self }
  }

  // Nor does an older report change the reason for having none.
  claim if stated_time is some(made_at) and made_at < old @as_of {
    if old @as_of - now <= 2s { self == old self }
  }

  // When a position is lost, or the reason for having none changes, that reason is true.
  claim if @position is :unknown(gap) and @position != old @position {
    match gap {
      :no_position => false
      :no_fix => report is :no_fix(_)
      :unreadable_position => report is :unreadable(_)
      :conflicting_positions => old @position is :known(fix)
        and stated_time == fix.made_at
        and not is_late_or_repeat(report, fix, now)
      :clock_mismatch => old @as_of - now > 2s or is_too_early
    }
  }

  // The last report that was taken keeps its time, even through a conflict, until one comes that's
  // undated or dated in the future.
  claim if old @as_of - now <= 2s and @last is some(last) {
    was_withdrawn = (old @last)?.is_withdrawn == true
    last.is_withdrawn == (not has_usable_time or (was_withdrawn and not is_taken))
  }

  // ## Earlier positions

  // A report that's taken stands from its own time on, and earlier moments keep what they had. One
  // is only forgotten when it's too old for any stem, even if the clock is set back by a minute.
  claim if is_taken and stated_time is some(made_at) {
    @last?.made_at == made_at and says(report, @position, made_at) and every moment: Moment {
      if moment >= made_at {
        @position_at(moment) == @position
      } else {
        @position_at(moment) == (old self).position_at(moment)
          or (made_at - moment > 1h + 1m and @position_at(moment) == :unknown(:no_position))
      }
    }
  }

  // Any other report can only withdraw the last one that was taken, or change the reason.
  claim if not is_taken and not starts_afresh {
    @last?.made_at == (old @last)?.made_at and every moment: Moment {
      if @last is some(last) and moment >= last.made_at {
        @position_at(moment) == @position
      } else {
        @position_at(moment) == (old self).position_at(moment)
      }
    }
  }

  // Starting afresh forgets them all, and nothing else abandons any.
  claim if starts_afresh {
    @last is none and every moment: Moment { @position_at(moment) == :unknown(:no_position) }
  }

  claim starts_afresh or @abandoned == old @abandoned

  // In both cases the server's clock has been set back. After a long step, every report would look
  // old until it had caught up.
  if @as_of - now > max_wait {
    @start_afresh(now, steady)
  } else if @position is :known(_) and is_in_future(@as_of, now) {
    @withdraw(:clock_mismatch, now)
  }

  match report {
    :fix(time, _, _) | :no_fix(some(time)) | :unreadable(some(time)) =>
      @hear_dated(report, time_of_day.nearest(time, now), now, steady)
    :no_fix(none) => @withdraw(:no_fix, now)
    :unreadable(none) => @withdraw(:unreadable_position, now)
  }
}

fn Tracker.hear_dated(
  edit self,
  report: Report,
  made_at: Moment,
  now: Moment,
  steady: MonotonicTime,
) {
  position: Position = match report {
    :fix(_, quality, point) => :known(Fix { made_at, quality, point })
    :no_fix(_) => :unknown(:no_fix)
    :unreadable(_) => :unknown(:unreadable_position)
  }

  if is_in_future(made_at, now) {
    @withdraw(:clock_mismatch, now)

    // An older report from the same clock could be held up until it no longer looks early.
    if made_at - now <= max_wait { @as_of = max(@as_of, made_at) }
  } else if made_at > @as_of and not @has_abandoned(report, steady) {
    if @last is some(last) { @earlier.add(last.made_at, @position) }
    @last = LastReport { made_at, steady_made: steady - (now - made_at), steady_taken: steady }
    @as_of = made_at
    @position = position
  } else if made_at == @as_of and @position is :known(_) and position != @position {
    @position = :unknown(:conflicting_positions)
  }
}

// A report with no usable time may be the newest, so no earlier position can be trusted after it.
// If the machine's clock is ahead, an earlier position can be dated after this report's arrival.
fn Tracker.withdraw(edit self, gap: Gap, now: Moment) {
  @as_of = max(@as_of, now + max_clock_lead)
  @position = :unknown(gap)
  if edit @last is some(last) { last.is_withdrawn = true }
}

// The clock will show the old positions' times again, and a repeat of one would then look new.
fn Tracker.start_afresh(edit self, now: Moment, steady: MonotonicTime) {
  var history = @earlier
  if @last is some(last) { history.add(last.made_at, @position) }

  var abandoned = @abandoned.filter(it => steady - it.at < max_memory)
  abandoned.push(Abandoned { at: steady, history })
  self = Tracker { as_of: now + max_clock_lead, position: :unknown(:clock_mismatch), abandoned }
}

fn Tracker.has_abandoned(self, report: Report, steady: MonotonicTime) -> Bool {
  @abandoned.any(it => steady - it.at < max_memory and it.history.may_hold(report))
}

pub fn is_in_future(moment: Moment, now: Moment) -> Bool { moment - now > max_clock_lead }

// ## Terms for the claims

spec fn report_time(report: Report, now: Moment) -> Moment? {
  time_of_day.nearest(try report.time(), now)
}

spec fn says(report: Report, position: Position, made_at: Moment) -> Bool {
  match report {
    :fix(_, quality, point) => position == :known(Fix { made_at, quality, point })
    :no_fix(_) => position == :unknown(:no_fix)
    :unreadable(_) => position == :unknown(:unreadable_position)
  }
}

// The report is dated before the fix, or says just the same.
spec fn is_late_or_repeat(report: Report, fix: Fix, now: Moment) -> Bool {
  made_at = report_time(report, now) else return false
  made_at < fix.made_at
    or (report is :fix(_, quality, point) and fix == Fix { made_at, quality, point })
}
