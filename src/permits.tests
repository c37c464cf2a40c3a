import system { FakeDisk }
import ./samples { block, permit_with, rectangle, two_blocks, west_permit }

with Fs, Disk, FileInfo, FileControl = FakeDisk.new()

fn load_text(text: Str) -> Permit {
  Fs.files["permit.json"] = copy text.bytes
  load("permit.json")
}

// Returns the complaint about the sample file, after one edit to it.
fn complaint(part: Str, replacement: Str) -> Text {
  complaint_about(west_permit.replace(part, replacement))
}

fn complaint_about(text: Str) -> Text {
  _ = load_text(text) catch e { return "{e}" }
  "none"
}

test "a permit is read from its file" {
  permit = load_text(west_permit)
  expect permit.name == "west" and permit.accepted_qualities == [4, 5] and permit.max_age == 5s
  expect permit.area.blocks is [only] and only.boundary.corners[1] == Point.from_degrees(61.0, 25.0)
  expect load_text(west_permit.replace(`"name"`, `"max_age_seconds": 30, "name"`)).max_age == 30s
}

test "a mistake in the file is named" {
  expect complaint("west", " ").contains("name")
  expect complaint("[4, 5]", each("[]", "[0]", "[10]")).contains("accepted_qualities")
  expect complaint(`"name"`, `"max_age_seconds": 0, "name"`).contains("max_age_seconds")
  expect complaint(`"name"`, `"max_age": 9, "name"`).contains("max_age")
  expect complaint("62", "92").contains("92 25 isn't a latitude and a longitude")
  expect complaint(`61, "longitude": 25`, `63, "longitude": 24.5`).contains("cross or touch")
  expect complaint("25", "-170").contains("180th meridian")
}

test "blocks are read in order" {
  expect load_text(permit_with([two_blocks()])).area.blocks is [west, east]
    and west.name == "west"
    and east.name == "east"
    and east.boundary.corners[1] == Point.from_degrees(61.498, 24.515)
}

test "a permit has either a boundary or some blocks" {
  boundary = "\"boundary\": {rectangle(61.0, 62.0, 24.0, 25.0)}"
  expect complaint_about(permit_with([boundary, two_blocks()])).contains("not both")
  expect complaint_about(permit_with([boundary, `"blocks": []`])).contains("not both")
  expect complaint_about(permit_with([])).contains("either a boundary or blocks")
  expect complaint_about(permit_with([`"blocks": []`])).contains("can't be empty")
  expect complaint_about(permit_with([`"boundary": null`, two_blocks()])) == "none"
}

fn complaint_about_block(name: Str, east: F64 = 24.515) -> Text {
  blocks = "\"blocks\": [{block("west", 24.495, 24.505)}, {block(name, 24.505, east)}]"
  complaint_about(permit_with([blocks]))
}

test "a block needs a plain name of its own, and a sound boundary" {
  expect complaint_about_block(each("West", "-", "Az-09", "x".repeat(24))) == "none"
  expect complaint_about_block(each("", "a,b", "a b", "a_b", "a*", "pöllö", "x".repeat(25)))
    .contains("1 to 24 ASCII letters")
  expect complaint_about_block("west").contains("two are named west")
  expect complaint_about_block("east", 24.505).contains("in east, it needs at least three")
  expect complaint_about_block("east", 181.0).contains("isn't a latitude and a longitude")
}
