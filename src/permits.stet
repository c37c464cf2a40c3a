// Where the contractor may fell, and which positions can be trusted to show it.
import cores
import json { Json }
import settings
import ./points { Point }
import ./polygons { Polygon }

const max_file_size = 4 << 20

pub type PermitName = Text where not it.is_blank() and it.size <= 200, "must have 1 to 200 bytes"

// GGA's code for how a position was obtained. Its 0 means that there's no position.
pub type Quality = Int where 1 <= it <= 9

// This has to stay well under 12 hours, since NMEA's times have no date.
type MaxAgeSeconds = Int where 1 <= it <= 3_600

pub data Permit {
  name: PermitName,
  accepted_qualities: List<Quality>,
  max_age: Duration,
  area: Polygon,
}

// The coordinates are named, since maps don't agree on which comes first.
data Corner is Json { latitude: F64, longitude: F64 }

data PermitFile is Json {
  name: PermitName,
  accepted_qualities: List<Quality>,
  max_age_seconds: MaxAgeSeconds = 5,
  boundary: List<Corner>,
}

pub fn load(path: Path) -> Permit {
  file = settings.json_file<PermitFile>(path, max_file_size)

  // A huge, jagged boundary can take a minute to check, and positions mustn't go stale meanwhile.
  cores.compute(() => file.to_permit())
    else fail settings.invalid("the permit", "its check was interrupted")
}

fn PermitFile.to_permit(self) -> Permit {
  claim if succeeds {
    result.name == @name
      and result.accepted_qualities == @accepted_qualities
      and result.max_age == 1s * @max_age_seconds
  }

  // The area is made from the file's corners, in order, each with its latitude first.
  claim before Polygon.new(given) {
    given.size == @boundary.size and every at, corner in @boundary {
      given[at] == Point.from_degrees(corner.latitude, corner.longitude)
    }
  }

  claim if succeeds { last Polygon.new returned made and result.area == made }

  if @accepted_qualities.is_empty() {
    fail settings.invalid("the permit's accepted_qualities", "can't be empty")
  }

  corners = @boundary.map(corner => {
    Point.from_degrees(corner.latitude, corner.longitude) else fail settings.invalid(
      "the permit's boundary",
      "{corner.latitude} {corner.longitude} isn't a latitude and a longitude",
    )
  })

  area = Polygon(corners) catch flaw { fail settings.invalid("the permit's boundary", "{flaw}") }

  Permit {
    name: @name,
    accepted_qualities: @accepted_qualities,
    max_age: Duration.from_seconds(@max_age_seconds),
    area,
  }
}
