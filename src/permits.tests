import system { FakeDisk }
import ./samples {
  block, corner, nest, no_cut_zones, permit_with, rectangle, two_blocks, west_permit, zone,
}

with Fs, Disk, FileInfo, FileControl = FakeDisk.new()

fn load_text(text: Str) -> Permit {
  Fs.files["permit.json"] = copy text.bytes
  from_contents(read("permit.json"))
}

// Returns the complaint about the sample file, after one edit to it.
fn complaint(part: Str, replacement: Str) -> Text {
  complaint_about(west_permit.replace(part, replacement))
}

fn complaint_about(text: Str) -> Text {
  _ = load_text(text) catch e { return "{e}" }
  "none"
}

test "a permit is read from its file" {
  permit = load_text(west_permit)
  expect permit.name == "west" and permit.accepted_qualities == [4, 5] and permit.max_age == 5s
  expect permit.area.blocks is [only] and only.boundary.corners[1] == Point.from_degrees(61.0, 25.0)
  expect load_text(west_permit.replace(`"name"`, `"max_age_seconds": 30, "name"`)).max_age == 30s
}

test "a mistake in the file is named" {
  expect complaint("west", " ").contains("name")
  expect complaint("[4, 5]", each("[]", "[0]", "[10]")).contains("accepted_qualities")
  expect complaint(`"name"`, `"max_age_seconds": 0, "name"`).contains("max_age_seconds")
  expect complaint(`"name"`, `"max_age": 9, "name"`).contains("max_age")
  expect complaint("[4, 5]", each("[0]", "[4", `[4], "size": 1`)).count("line ") == 1
  expect complaint("[4, 5]", "[0]").contains("line 3: ")
  expect complaint("62", "92").contains("92 25 isn't a latitude and a longitude")
  expect complaint(`61, "longitude": 25`, `63, "longitude": 24.5`).contains("cross or touch")
  expect complaint("25", "-170").contains("180th meridian")
}

test "blocks are read in order" {
  expect load_text(permit_with([two_blocks()])).area.blocks is [west, east]
    and west.name == "west"
    and east.name == "east"
    and east.boundary.corners[1] == Point.from_degrees(61.498, 24.515)
}

test "a permit has either a boundary or some blocks" {
  boundary = "\"boundary\": {rectangle(61.0, 62.0, 24.0, 25.0)}"
  expect complaint_about(permit_with([boundary, two_blocks()])).contains("not both")
  expect complaint_about(permit_with([boundary, `"blocks": []`])).contains("not both")
  expect complaint_about(permit_with([])).contains("either a boundary or blocks")
  expect complaint_about(permit_with([`"blocks": []`])).contains("can't be empty")
  expect complaint_about(permit_with([`"boundary": null`, two_blocks()])) == "none"
}

fn complaint_about_block(name: Str, east: F64 = 24.515) -> Text {
  blocks = "\"blocks\": [{block("west", 24.495, 24.505)}, {block(name, 24.505, east)}]"
  complaint_about(permit_with([blocks]))
}

test "a block needs a plain name of its own, and a sound boundary" {
  expect complaint_about_block(each("West", "-", "Az-09", "x".repeat(24))) == "none"
  expect complaint_about_block(each("", "a,b", "a b", "a_b", "a*", "pöllö", "x".repeat(25)))
    .contains("1 to 24 ASCII letters")
  expect complaint_about_block("west").contains("two are named west")
  expect complaint_about_block("east", 24.505).contains("in east, it needs at least three")
  expect complaint_about_block("east", 181.0).contains("isn't a latitude and a longitude")
}

fn complaint_about_zones(listed: [Text]) -> Text {
  complaint_about(permit_with([two_blocks(), no_cut_zones(listed)]))
}

// Returns the complaint about a zone of each kind that has this corner.
fn complaint_about_corner(latitude: F64, longitude: F64) -> Text {
  (far, near) = (corner(latitude, longitude), corner(0.0, 0.0))
  (kind, shape) = each(
    ("point", far),
    ("line", "[{near}, {far}]"),
    ("boundary", "[{near}, {far}, {corner(1.0, 0.0)}]"),
  )

  complaint_about_zones([zone("far", 0.0, kind, shape)])
}

test "a zone may reach its limits, and have a block's name" {
  expect complaint_about_corner(each(-80.0, 80.0), each(-179.0, 179.0)) == "none"
  expect complaint_about_zones([zone("west", each(0.25, 1000.0), "point", corner(1.0, 1.0))])
    == "none"
}

test "a zone can't go beyond its limits" {
  (latitude, longitude) =
    each((80.000000001, 9.0), (-80.1, 9.0), (9.0, 179.000000001), (9.0, -179.1))
  expect complaint_about_corner(latitude, longitude)
    .contains("in far, its corners have to be within")
}

test "a line may repeat a corner, or go most of the way around the world" {
  line = "[{corner(0.0, 179.0)}, {corner(0.0, each(179.0, -179.0))}]"
  expect complaint_about_zones([zone("long", 0.0, "line", line)]) == "none"
}

test "a zone needs one sound shape" {
  expect complaint_about_zones([`{ "name": "bare", "margin_metres": 1 }`]).contains("exactly one")
  expect complaint_about_zones([nest().replace("point", "spot")]).contains("isn't allowed")
  flat = zone("flat", 0.0, "boundary", rectangle(61.0, 61.0, 24.0, 25.0))
  expect complaint_about_zones([flat]).contains("in flat, it needs at least three")
}
