// Copies the saved verdicts into CSV files for the contractor, two for each day. Nothing reads them
// back, and every start writes them all again, so a crash can't leave them wrong for good.
import csv
import io
import tasks
import time
import ./points
import ./sentences { StemNumber }
import ./state { database, Entry, State }

const update_interval = 1s

pub type LogFiles {
  folder: Path,
  stems_written: Map<time.Date, Int> = Map(),  // How many stems each day's files have.
  is_failing: Bool = false,
}

pub fn LogFiles.new(folder: Path) -> LogFiles { LogFiles { folder } }

// Runs until it's canceled.
pub fn LogFiles.keep_up_to_date(edit self) {
  loop {
    @update()
    if tasks.sleep(update_interval) is not :woke { return }
  }
}

// Whatever can't be written now is tried again at the next call.
pub fn LogFiles.update(edit self) {
  @write_changed_days(database.state()) catch e {
    if e.reason is :canceled { return }
    if not @is_failing { Log.line("the log's files are out of date: {e}") }
    @is_failing = true
    return
  }

  if @is_failing { Log.line("the log's files are up to date again") }
  @is_failing = false
}

fn LogFiles.write_changed_days(edit self, state: State) {
  // The latest day comes first, since it's the one that someone is likely to be waiting for.
  for day in state.days().reversed() {
    count = state.count_on(day)
    if @stems_written.get(day) == count { continue }

    stems = state.stems_on(day)
    io.make_folders(@folder)
    io.save("{@folder}/{day}-harvest.csv", harvest_csv(stems))
    io.save("{@folder}/{day}-refused.csv", refused_csv(stems))
    @stems_written[day] = count
  }
}

const columns: List<Text> = [
  "stem", "felled_at", "judged_at", "permit", "position_at", "latitude", "longitude", "quality",
]

fn harvest_csv(stems: [(StemNumber, Entry)]) -> Text {
  var sheet = csv.Writer.for_people(',')
  sheet.write_row(columns)
  for (number, entry) in stems {
    if entry.verdict is :logged { sheet.write_row(cells(number, entry)) }
  }

  sheet.take_text()
}

fn refused_csv(stems: [(StemNumber, Entry)]) -> Text {
  var sheet = csv.Writer.for_people(',')
  sheet.write_row(columns + ["reason"])
  for (number, entry) in stems {
    if entry.verdict is :refused(refusal) {
      sheet.write_row(cells(number, entry) + ["{refusal.reason()}"])
    }
  }

  sheet.take_text()
}

fn cells(number: StemNumber, entry: Entry) -> List<Text> {
  position: List<Text> = match entry.fix {
    some(fix) => [
      "{fix.taken_at}",
      points.degrees_text(fix.point.latitude),
      points.degrees_text(fix.point.longitude),
      "{fix.quality}",
    ]
    none => ["", "", "", ""]
  }

  stem: List<Text> = ["{number}", "{entry.felled_at}", "{entry.judged_at}", entry.permit]
  stem + position
}
