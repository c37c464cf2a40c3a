// What several modules' tests use.

// A permit file for the square from 61°N 24°E to 62°N 25°E, which accepts RTK positions.
pub const west_permit = """
  \{
    "name": "west",
    "accepted_qualities": [4, 5],
    "boundary": [
      \{ "latitude": 61, "longitude": 24 },
      \{ "latitude": 61, "longitude": 25 },
      \{ "latitude": 62, "longitude": 25 },
      \{ "latitude": 62, "longitude": 24 }
    ]
  }
  """

// The square next to the west permit's, to its east. It accepts plain GPS too.
pub fn east_permit() -> Text {
  west_permit.replace("west", "east").replace("24", "26").replace("[4, 5]", "[1, 4]")
}

// The permit in README.md.
pub const stand_permit = """
  \{
    "name": "Stand 114",
    "accepted_qualities": [4, 5],
    "max_age_seconds": 5,
    "boundary": [
      \{ "latitude": 61.498, "longitude": 24.495 },
      \{ "latitude": 61.498, "longitude": 24.505 },
      \{ "latitude": 61.502, "longitude": 24.505 },
      \{ "latitude": 61.502, "longitude": 24.495 }
    ]
  }
  """

// The stand's permit is named Stand 114, and this one lies north of it.
pub fn next_stand_permit() -> Text {
  stand_permit.replace("114", "115").replace("61.498", "61.508").replace("61.502", "61.512")
}

// ## Permits that are built from their parts

pub fn corner(latitude: F64, longitude: F64) -> Text {
  "\{ \"latitude\": {latitude}, \"longitude\": {longitude} }"
}

pub fn rectangle(south: F64, north: F64, west: F64, east: F64) -> Text {
  "[{corner(south, west)}, {corner(south, east)}, {corner(north, east)}, {corner(north, west)}]"
}

// A block at the stand's latitudes.
pub fn block(name: Str, west: F64, east: F64) -> Text {
  "\{ \"name\": \"{name}\", \"boundary\": {rectangle(61.498, 61.502, west, east)} }"
}

// The west block is the stand, and the east one touches it.
pub fn two_blocks(east_begins: F64 = 24.505) -> Text {
  "\"blocks\": [{block("west", 24.495, 24.505)}, {block("east", east_begins, 24.515)}]"
}

pub fn permit_with(members: [Text]) -> Text {
  basics: List<Text> = [`"name": "Stand 115"`, `"accepted_qualities": [4, 5]`]
  "\{ {(basics + members).join(", ")} }"
}

pub fn zone(name: Str, margin_metres: F64, kind: Str, shape: Str) -> Text {
  "\{ \"name\": \"{name}\", \"margin_metres\": {margin_metres}, \"{kind}\": {shape} }"
}

pub fn no_cut_zones(zones: [Text]) -> Text { "\"no_cut_zones\": [{zones.join(", ")}]" }

pub fn nest() -> Text { zone("nest", 50.0, "point", corner(61.501, 24.5)) }

pub fn stand_with_nest() -> Text {
  stand_permit.replace(`"boundary"`, "{no_cut_zones([nest()])}, \"boundary\"")
}

// The two blocks, with a brook and a nest in the west one, and a group of trees across both.
pub fn zoned_permit() -> Text {
  brook = zone("brook", 15.0, "line", "[{corner(61.499, 24.496)}, {corner(61.499, 24.504)}]")
  group = zone("group", 0.0, "boundary", rectangle(61.4985, 61.4995, 24.504, 24.507))
  permit_with([two_blocks(), no_cut_zones([brook, nest(), group])])
}
