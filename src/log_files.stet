// Copies the saved verdicts into CSV files for the contractor, two for each day. Every start writes
// them all again, so a crash can't leave them wrong for good. If the store has lost stems, an old
// file may be their only record, so that one is kept.
import csv
import io
import tasks
import time
import ./points
import ./sentences { StemNumber }
import ./state { database, Entry, SavedStem, State }
import ./tracking { Fix }

const update_interval = 1s

type Kind = harvest | refused

data LogFile { day: time.Date, kind: Kind }

fn LogFile.name(self) -> Text { "{@day}-{@kind.name}.csv" }

fn LogFile.path(self, folder: Path) -> Path { "{folder}/{@name()}" }

type Problem = cannot_write | cannot_keep(LogFile)

pub type LogFiles {
  folder: Path,

  // For each file that has been written since the start, how many stems its day had then.
  stems_written: Map<LogFile, Int> = Map(),

  // Those that have been printed and haven't ended, so that each is only printed once.
  problems: Set<Problem> = Set(),
}

pub fn LogFiles.new(folder: Path) -> LogFiles {
  claim result.stems_written.size == 0

  LogFiles { folder }
}

// Runs until it's canceled.
pub fn LogFiles.keep_up_to_date(edit self) {
  loop {
    @update()
    if tasks.sleep(update_interval) is not :woke { return }
  }
}

// Whatever can't be written now is tried again at the next call.
pub fn LogFiles.update(edit self) {
  @write_changed_days(database.state()) catch e {
    if e.reason is :canceled { return }
    if @problems.add(:cannot_write) { Log.line("the log's files are out of date: {e}") }
    return
  }

  // They're still out of date while any can't be kept.
  if @problems.size == 1 and @problems.has(:cannot_write) {
    @problems.clear()
    Log.line("the log's files are up to date again")
  }
}

fn LogFiles.write_changed_days(edit self, state: State) {
  claim never uses files except [io.make_folders, LogFiles.replace]

  // Each file gets its own day's stems, of its own kind.
  claim before LogFiles.replace(_, file, text, _) {
    last State.stems_on(source, day) returned stems
      and identical(source, state)
      and file.day == day
      and match file.kind {
        :harvest => reads_as(text, harvest_table(stems))
        :refused => reads_as(text, refused_table(stems))
      }
  }

  // The latest day comes first, since it's the one that someone is likely to be waiting for.
  for day in state.days().reversed() {
    count = state.count_on(day)
    due = Kind.all.filter(kind => @stems_written.get(LogFile { day, kind }) != count)
    if due.is_empty() { continue }

    stems = state.stems_on(day)
    io.make_folders(@folder)
    for kind in due {
      @replace(LogFile { day, kind }, csv_text(kind, stems), count)
    }
  }
}

fn LogFiles.replace(edit self, file: LogFile, text: Str, count: Int) {
  claim never uses files except [io.save, make_way]

  // The first time after a start, a file is only replaced once way has been made for this text.
  claim before io.save(path, saved) {
    path == file.path(old @folder)
      and saved == text.bytes
      and ((old @stems_written).has(file) or any make_way(folder, cleared, checked) returned _ {
        folder == old @folder and cleared == file and checked == text
      })
  }

  claim every other: LogFile {
    if @stems_written.has(other) {
      (old @stems_written).has(other) or (other == file and io.save returned _)
    }
  }

  path = file.path(@folder)

  // One file that can't be kept doesn't hold up the others.
  if not @stems_written.has(file) {
    make_way(@folder, file, text) catch e {
      if e.reason is :canceled { fail e }
      if @problems.add(:cannot_keep(file)) {
        Log.line("can't keep {path}, so it won't be replaced: {e}")
      }

      return
    }
  }

  @problems.swap_remove(:cannot_keep(file))
  io.save(path, text)
  @stems_written[file] = count
}

// ## Keeping a file that knows more than the store

// Moves the file aside if replacing it with this text could lose a stem. Unlike a copy, that takes
// no room, works on a file that can't be read, and isn't done twice after a crash.
fn make_way(folder: Path, file: LogFile, text: Str) {
  // So a kept file is never changed or removed.
  claim never uses files except [io.read, io.rename_new]
  claim before io.rename_new(from, _) { from == file.path(folder) }

  claim if succeeds {
    io.rename_new returned _
      or io.read failed io.Error { reason: :missing, .. }
      or (last io.read returned found and lists_no_more(found, text))
  }

  is_expendable = lists_no_more(io.read(file.path(folder)), text) catch e {
    if e.reason is :canceled or e.reason.is_transient() { fail e }
    e.reason is :missing
  }

  if not is_expendable { keep_under_free_name(folder, file) }
}

fn keep_under_free_name(folder: Path, file: LogFile) {
  var number = 1
  loop {
    kept: Path = "{folder}/{file.name()}.kept-{number}"
    io.rename_new(file.path(folder), kept) catch io.Error { reason: :exists, .. } {
      number += 1
      continue
    }

    Log.line("kept {kept}, since it may list stems that aren't saved")
    return
  }
}

// Whether what was found is a log, and the new text lists each of its stems too.
fn lists_no_more(found: [u8], text: Str) -> Bool {
  if found == text.bytes { return true }

  earlier = listed_stems(found) else return false
  listed_stems(text) is some(later) and later.has_all(earlier)
}

// Each row's number and `felled_at`, which every version has had. Returns none if it isn't a log.
fn listed_stems(contents: [u8]) -> Set<(Text, Text)>? {
  var reader = csv.named_reader(try contents.utf8(), ',') catch _ { return none }
  (number, felled_at) = (try reader.names.find("stem"), try reader.names.find("felled_at"))

  var stems = Set<(Text, Text)>()
  while (reader.next() catch _ { return none }) {
    stems.add((reader.row[number], reader.row[felled_at]))
  }

  stems
}

// ## A file's text

const columns: List<Text> = [
  "stem", "felled_at", "judged_at", "permit", "position_at", "latitude", "longitude", "quality",
  "felled_position_at", "felled_latitude", "felled_longitude", "felled_quality", "block",
]

fn csv_text(kind: Kind, stems: [SavedStem]) -> Text {
  match kind {
    :harvest => harvest_csv(stems)
    :refused => refused_csv(stems)
  }
}

fn harvest_csv(stems: [SavedStem]) -> Text {
  claim reads_as(result, harvest_table(stems))

  var sheet = new_sheet(columns)
  for at, ((number, _), entry) in stems {
    invariant holds(sheet, harvest_table(stems[..at]))

    if entry.verdict is :logged {
      add_row(edit sheet, cells(number, entry), proof_only(harvest_table(stems[..at])))
    }
  }

  sheet.take_text()
}

fn refused_csv(stems: [SavedStem]) -> Text {
  claim reads_as(result, refused_table(stems))

  var sheet = new_sheet(columns + ["reason", "zone"])
  for at, ((number, _), entry) in stems {
    invariant holds(sheet, refused_table(stems[..at]))

    if entry.verdict is :refused(refusal) {
      zone: Text = if refusal is :no_cut_zone(name) { name } else { "" }
      row = cells(number, entry) + ["{refusal.reason()}", zone]
      add_row(edit sheet, row, proof_only(refused_table(stems[..at])))
    }
  }

  sheet.take_text()
}

fn new_sheet(heading: [Text]) -> csv.Writer {
  claim if heading.size > 0 { holds(result, [heading]) }

  var sheet = csv.Writer.for_people(',')
  add_row(edit sheet, heading, proof_only([]))
  sheet
}

fn add_row(edit sheet: csv.Writer, row: [Text], so_far: ProofOnly<List<List<Text>>>) {
  proved require holds(sheet, so_far)
  claim if row.size > 0 { holds(sheet, so_far + [row]) }

  spec before = sheet.pending_text()
  sheet.write_row(row)
  proof if row.size > 0 {
    csv.written_table_grows(sheet.pending_text(), before, so_far + [row], so_far.size, sheet)
  }
}

fn cells(number: StemNumber, entry: Entry) -> List<Text> {
  claim result.size == columns.size
  claim every at, heading in columns { belongs_under(heading, result[at], number, entry) }

  stem: List<Text> = ["{number}", "{entry.felled_at}", "{entry.judged_at}", entry.permit]
  stem + position_cells(entry.fix) + position_cells(entry.felled_fix) + ["{entry.block else ""}"]
}

fn position_cells(position: Fix?) -> List<Text> {
  match position {
    some(fix) => [
      "{fix.made_at}",
      points.degrees_text(fix.point.latitude),
      points.degrees_text(fix.point.longitude),
      "{fix.quality}",
    ]
    none => ["", "", "", ""]
  }
}

// ## What the files should say

spec fn harvest_table(stems: [SavedStem]) -> [List<Text>] {
  logged = stems.filter(((_, entry)) => entry.verdict is :logged)
  [columns] + logged.map(((key, entry)) => cells(key.0, entry))
}

spec fn refused_table(stems: [SavedStem]) -> [List<Text>] {
  refused = stems.filter(((_, entry)) => entry.verdict is not :logged)
  [columns + ["reason", "zone"]]
    + refused.map(((key, entry)) => cells(key.0, entry) + [reason(entry), zone_name(entry)])
}

spec fn reason(entry: Entry) -> Text {
  if entry.verdict is :refused(refusal) { refusal.reason() } else { "" }
}

spec fn zone_name(entry: Entry) -> Text {
  if entry.verdict is :refused(:no_cut_zone(name)) { name } else { "" }
}

spec fn belongs_under(heading: Str, cell: Str, number: StemNumber, entry: Entry) -> Bool {
  match (heading, entry.fix, entry.felled_fix) {
    ("stem", _, _) => cell == "{number}"
    ("felled_at", _, _) => cell == "{entry.felled_at}"
    ("judged_at", _, _) => cell == "{entry.judged_at}"
    ("permit", _, _) => cell == entry.permit
    ("block", _, _) => cell == (entry.block else "")
    ("position_at", some(fix), _) | ("felled_position_at", _, some(fix)) => cell == "{fix.made_at}"
    ("latitude", some(fix), _) | ("felled_latitude", _, some(fix)) =>
      cell == points.degrees_text(fix.point.latitude)
    ("longitude", some(fix), _) | ("felled_longitude", _, some(fix)) =>
      cell == points.degrees_text(fix.point.longitude)
    ("quality", some(fix), _) | ("felled_quality", _, some(fix)) => cell == "{fix.quality}"
    ("position_at" | "latitude" | "longitude" | "quality", none, _) => cell == ""
    ("felled_position_at" | "felled_latitude" | "felled_longitude" | "felled_quality", _, none) =>
      cell == ""
    else => false
  }
}

// A CSV reader finds just this table in the text, whatever commas or line breaks its cells have.
spec fn reads_as(text: [u8], table: [List<Text>]) -> Bool {
  csv.is_written_table(text, table, ',', for_people: true)
}

spec fn holds(sheet: csv.Writer, table: [List<Text>]) -> Bool {
  sheet.separator_byte() == ','
    and sheet.escapes_formulas()
    and reads_as(sheet.pending_text(), table)
}
