// Copies the saved verdicts into CSV files for the contractor, two for each day. Nothing reads them
// back, and every start writes them all again, so a crash can't leave them wrong for good.
import csv
import io
import tasks
import time
import ./points
import ./sentences { StemNumber }
import ./state { database, Entry, SavedStem, State }
import ./tracking { Fix }

const update_interval = 1s

pub type LogFiles {
  folder: Path,
  stems_written: Map<time.Date, Int> = Map(),  // How many stems each day's files have.
  is_failing: Bool = false,
}

pub fn LogFiles.new(folder: Path) -> LogFiles { LogFiles { folder } }

// Runs until it's canceled.
pub fn LogFiles.keep_up_to_date(edit self) {
  loop {
    @update()
    if tasks.sleep(update_interval) is not :woke { return }
  }
}

// Whatever can't be written now is tried again at the next call.
pub fn LogFiles.update(edit self) {
  @write_changed_days(database.state()) catch e {
    if e.reason is :canceled { return }
    if not @is_failing { Log.line("the log's files are out of date: {e}") }
    @is_failing = true
    return
  }

  if @is_failing { Log.line("the log's files are up to date again") }
  @is_failing = false
}

fn LogFiles.write_changed_days(edit self, state: State) {
  claim never uses files except [io.make_folders, io.save]

  // Each file gets its own day's stems, of its own kind.
  claim before io.save(path, text) {
    last State.stems_on(source, day) returned stems
      and identical(source, state)
      and ((path == harvest_path(old @folder, day) and reads_as(text, harvest_table(stems)))
        or (path == refused_path(old @folder, day) and reads_as(text, refused_table(stems))))
  }

  // The latest day comes first, since it's the one that someone is likely to be waiting for.
  for day in state.days().reversed() {
    count = state.count_on(day)
    if @stems_written.get(day) == count { continue }

    stems = state.stems_on(day)
    io.make_folders(@folder)
    io.save(harvest_path(@folder, day), harvest_csv(stems))
    io.save(refused_path(@folder, day), refused_csv(stems))
    @stems_written[day] = count
  }
}

fn harvest_path(folder: Path, day: time.Date) -> Path { "{folder}/{day}-harvest.csv" }
fn refused_path(folder: Path, day: time.Date) -> Path { "{folder}/{day}-refused.csv" }

const columns: List<Text> = [
  "stem", "felled_at", "judged_at", "permit", "position_at", "latitude", "longitude", "quality",
  "felled_position_at", "felled_latitude", "felled_longitude", "felled_quality", "block",
]

fn harvest_csv(stems: [SavedStem]) -> Text {
  claim reads_as(result, harvest_table(stems))

  var sheet = new_sheet(columns)
  for at, ((number, _), entry) in stems {
    invariant holds(sheet, harvest_table(stems[..at]))

    if entry.verdict is :logged {
      add_row(edit sheet, cells(number, entry), proof_only(harvest_table(stems[..at])))
    }
  }

  sheet.take_text()
}

fn refused_csv(stems: [SavedStem]) -> Text {
  claim reads_as(result, refused_table(stems))

  var sheet = new_sheet(columns + ["reason", "zone"])
  for at, ((number, _), entry) in stems {
    invariant holds(sheet, refused_table(stems[..at]))

    if entry.verdict is :refused(refusal) {
      zone: Text = if refusal is :no_cut_zone(name) { name } else { "" }
      row = cells(number, entry) + ["{refusal.reason()}", zone]
      add_row(edit sheet, row, proof_only(refused_table(stems[..at])))
    }
  }

  sheet.take_text()
}

fn new_sheet(heading: [Text]) -> csv.Writer {
  claim if heading.size > 0 { holds(result, [heading]) }

  var sheet = csv.Writer.for_people(',')
  add_row(edit sheet, heading, proof_only([]))
  sheet
}

fn add_row(edit sheet: csv.Writer, row: [Text], so_far: ProofOnly<List<List<Text>>>) {
  proved require holds(sheet, so_far)
  claim if row.size > 0 { holds(sheet, so_far + [row]) }

  spec before = sheet.pending_text()
  sheet.write_row(row)
  proof if row.size > 0 {
    csv.written_table_grows(sheet.pending_text(), before, so_far + [row], so_far.size, sheet)
  }
}

fn cells(number: StemNumber, entry: Entry) -> List<Text> {
  claim result.size == columns.size
  claim every at, heading in columns { belongs_under(heading, result[at], number, entry) }

  stem: List<Text> = ["{number}", "{entry.felled_at}", "{entry.judged_at}", entry.permit]
  stem + position_cells(entry.fix) + position_cells(entry.felled_fix) + ["{entry.block else ""}"]
}

fn position_cells(position: Fix?) -> List<Text> {
  match position {
    some(fix) => [
      "{fix.taken_at}",
      points.degrees_text(fix.point.latitude),
      points.degrees_text(fix.point.longitude),
      "{fix.quality}",
    ]
    none => ["", "", "", ""]
  }
}

// ## What the files should say

spec fn harvest_table(stems: [SavedStem]) -> [List<Text>] {
  logged = stems.filter(((_, entry)) => entry.verdict is :logged)
  [columns] + logged.map(((key, entry)) => cells(key.0, entry))
}

spec fn refused_table(stems: [SavedStem]) -> [List<Text>] {
  refused = stems.filter(((_, entry)) => entry.verdict is not :logged)
  [columns + ["reason", "zone"]]
    + refused.map(((key, entry)) => cells(key.0, entry) + [reason(entry), zone_name(entry)])
}

spec fn reason(entry: Entry) -> Text {
  if entry.verdict is :refused(refusal) { refusal.reason() } else { "" }
}

spec fn zone_name(entry: Entry) -> Text {
  if entry.verdict is :refused(:no_cut_zone(name)) { name } else { "" }
}

spec fn belongs_under(heading: Str, cell: Str, number: StemNumber, entry: Entry) -> Bool {
  match (heading, entry.fix, entry.felled_fix) {
    ("stem", _, _) => cell == "{number}"
    ("felled_at", _, _) => cell == "{entry.felled_at}"
    ("judged_at", _, _) => cell == "{entry.judged_at}"
    ("permit", _, _) => cell == entry.permit
    ("block", _, _) => cell == (entry.block else "")
    ("position_at", some(fix), _) | ("felled_position_at", _, some(fix)) => cell == "{fix.taken_at}"
    ("latitude", some(fix), _) | ("felled_latitude", _, some(fix)) =>
      cell == points.degrees_text(fix.point.latitude)
    ("longitude", some(fix), _) | ("felled_longitude", _, some(fix)) =>
      cell == points.degrees_text(fix.point.longitude)
    ("quality", some(fix), _) | ("felled_quality", _, some(fix)) => cell == "{fix.quality}"
    ("position_at" | "latitude" | "longitude" | "quality", none, _) => cell == ""
    ("felled_position_at" | "felled_latitude" | "felled_longitude" | "felled_quality", _, none) =>
      cell == ""
    else => false
  }
}

// A CSV reader finds just this table in the text, whatever commas or line breaks its cells have.
spec fn reads_as(text: [u8], table: [List<Text>]) -> Bool {
  csv.is_written_table(text, table, ',', for_people: true)
}

spec fn holds(sheet: csv.Writer, table: [List<Text>]) -> Bool {
  sheet.separator_byte() == ','
    and sheet.escapes_formulas()
    and reads_as(sheet.pending_text(), table)
}
