// What several modules' tests use.

// A permit file for the square from 61°N 24°E to 62°N 25°E, which accepts RTK positions.
pub const west_permit = """
  \{
    "name": "west",
    "accepted_qualities": [4, 5],
    "boundary": [
      \{ "latitude": 61, "longitude": 24 },
      \{ "latitude": 61, "longitude": 25 },
      \{ "latitude": 62, "longitude": 25 },
      \{ "latitude": 62, "longitude": 24 }
    ]
  }
  """

// The permit in README.md.
pub const stand_permit = """
  \{
    "name": "Stand 114",
    "accepted_qualities": [4, 5],
    "max_age_seconds": 5,
    "boundary": [
      \{ "latitude": 61.498, "longitude": 24.495 },
      \{ "latitude": 61.498, "longitude": 24.505 },
      \{ "latitude": 61.502, "longitude": 24.505 },
      \{ "latitude": 61.502, "longitude": 24.495 }
    ]
  }
  """
