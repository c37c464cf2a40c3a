// What several modules' tests use.

// A permit file for the square from 61°N 24°E to 62°N 25°E, which accepts RTK positions.
pub const west_permit = """
  \{
    "name": "west",
    "accepted_qualities": [4, 5],
    "boundary": [
      \{ "latitude": 61, "longitude": 24 },
      \{ "latitude": 61, "longitude": 25 },
      \{ "latitude": 62, "longitude": 25 },
      \{ "latitude": 62, "longitude": 24 }
    ]
  }
  """

// The permit in README.md.
pub const stand_permit = """
  \{
    "name": "Stand 114",
    "accepted_qualities": [4, 5],
    "max_age_seconds": 5,
    "boundary": [
      \{ "latitude": 61.498, "longitude": 24.495 },
      \{ "latitude": 61.498, "longitude": 24.505 },
      \{ "latitude": 61.502, "longitude": 24.505 },
      \{ "latitude": 61.502, "longitude": 24.495 }
    ]
  }
  """

// ## Permits that are built from their parts

pub fn corner(latitude: F64, longitude: F64) -> Text {
  "\{ \"latitude\": {latitude}, \"longitude\": {longitude} }"
}

pub fn rectangle(south: F64, north: F64, west: F64, east: F64) -> Text {
  "[{corner(south, west)}, {corner(south, east)}, {corner(north, east)}, {corner(north, west)}]"
}

// A block at the stand's latitudes.
pub fn block(name: Str, west: F64, east: F64) -> Text {
  "\{ \"name\": \"{name}\", \"boundary\": {rectangle(61.498, 61.502, west, east)} }"
}

// The west block is the stand, and the east one touches it.
pub fn two_blocks(east_begins: F64 = 24.505) -> Text {
  "\"blocks\": [{block("west", 24.495, 24.505)}, {block("east", east_begins, 24.515)}]"
}

pub fn permit_with(members: [Text]) -> Text {
  basics: List<Text> = [`"name": "Stand 115"`, `"accepted_qualities": [4, 5]`]
  "\{ {(basics + members).join(", ")} }"
}
