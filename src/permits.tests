import system { FakeDisk }
import ./samples { west_permit }

with Fs, Disk, FileInfo, FileControl = FakeDisk.new()

fn load_text(text: Str) -> Permit {
  Fs.files["permit.json"] = copy text.bytes
  load("permit.json")
}

// Returns the complaint about the sample file, after one edit to it.
fn complaint(part: Str, replacement: Str) -> Text {
  _ = load_text(west_permit.replace(part, replacement)) catch e { return "{e}" }
  "none"
}

test "a permit is read from its file" {
  permit = load_text(west_permit)
  expect permit.name == "west" and permit.accepted_qualities == [4, 5] and permit.max_age == 5s
  expect permit.area.corners[1] == Point.from_degrees(61.0, 25.0)
  expect load_text(west_permit.replace(`"name"`, `"max_age_seconds": 30, "name"`)).max_age == 30s
}

test "a mistake in the file is named" {
  expect complaint("west", " ").contains("name")
  expect complaint("[4, 5]", each("[]", "[0]", "[10]")).contains("accepted_qualities")
  expect complaint(`"name"`, `"max_age_seconds": 0, "name"`).contains("max_age_seconds")
  expect complaint(`"name"`, `"max_age": 9, "name"`).contains("max_age")
  expect complaint("62", "92").contains("92 25 isn't a latitude and a longitude")
  expect complaint(`61, "longitude": 25`, `63, "longitude": 24.5`).contains("cross or touch")
  expect complaint("25", "-170").contains("180th meridian")
}
