// Where the contractor may fell, and which positions can be trusted to show it.
import cores
import io
import json { Json }
import settings
import ./areas { Area, Block }
import ./points { Point }
import ./polygons { Flaw, Polygon }
import ./zones { Margin, Shape, Zone }

const max_file_size = 4 << 20

pub type PermitName = Text where not it.is_blank() and it.size <= 200, "must have 1 to 200 bytes"

// The name of a block or a zone. It can go in a sentence just as it is.
pub type PlaceName = Text
  where 1 <= it.size <= 24
      and it.bytes.all(byte => byte is 'a'..='z' | 'A'..='Z' | '0'..='9' | '-'),
    "must have 1 to 24 ASCII letters, digits or hyphens"

// GGA's code for how a position was obtained. Its 0 means that there's no position.
pub type Quality = Int where 1 <= it <= 9

// This has to stay well under 12 hours, since NMEA's times have no date.
type MaxAgeSeconds = Int where 1 <= it <= 3_600

pub data Permit {
  name: PermitName,
  accepted_qualities: List<Quality>,
  max_age: Duration,
  area: Area,
  no_cut_zones: List<Zone>,
}

// The coordinates are named, since maps don't agree on which comes first.
data Corner is Json { latitude: F64, longitude: F64 }

data ListedBlock is Json { name: PlaceName, boundary: List<Corner> }

data ListedZone is Json {
  name: PlaceName,
  margin_metres: Margin,
  point: Corner?,
  line: List<Corner>?,
  boundary: List<Corner>?,
}

data PermitFile is Json {
  name: PermitName,
  accepted_qualities: List<Quality>,
  max_age_seconds: MaxAgeSeconds = 5,
  boundary: List<Corner>?,
  blocks: List<ListedBlock>?,
  no_cut_zones: List<ListedZone> = [],
}

pub fn read(path: Path) -> List<u8> {
  io.read(path, max_file_size) catch e { fail settings.invalid("the permit's file", "{e}") }
}

// A huge, jagged boundary can take a minute to check. This is a port so that a scene, in which work
// takes no time, can have a check that does.
pub port Checker {
  check(contents: [u8]) within forever -> sound(Permit) | mistaken(settings.Invalid)
}

// It leaves the core free, or positions would go stale during a check.
pub data HelperThread {}

pub HelperThread is Checker {
  fn check(self, contents: [u8]) -> Checker.check {
    permit = cores.compute(() => parse(contents)) catch mistake { return :mistaken(mistake) }
    :sound(permit else return :canceled)
  }
}

default Checker = HelperThread {}

// Fails unless the contents are found to be a sound permit.
pub fn from_contents(contents: [u8]) -> Permit {
  match Checker.check(contents) {
    :sound(permit) => permit
    :mistaken(mistake) => fail mistake
    else => fail settings.invalid("the permit", "its check was interrupted")
  }
}

fn parse(contents: [u8]) -> Permit {
  file = json.decode_strict<PermitFile>(contents) catch e {
    // Some errors name their line already.
    if e.offset is some(offset) and not "{e}".contains("line ") {
      line = 1 + contents.first_items(offset).count(byte => byte == '\n')
      fail settings.invalid("the permit's file", "line {line}: {e}")
    }

    fail settings.invalid("the permit's file", "{e}")
  }

  file.to_permit()
}

fn PermitFile.to_permit(self) -> Permit {
  claim if succeeds {
    result.name == @name
      and result.accepted_qualities == @accepted_qualities
      and result.max_age == 1s * @max_age_seconds
      and @describes(result.area)
  }

  // No zone is left out.
  claim if succeeds {
    result.no_cut_zones.size == @no_cut_zones.size
      and every at, zone in @no_cut_zones { zone.describes(result.no_cut_zones[at]) }
  }

  if @accepted_qualities.is_empty() {
    fail settings.invalid("the permit's accepted_qualities", "can't be empty")
  }

  if repeated_name(@no_cut_zones.map(zone => zone.name)) is some(name) {
    fail settings.invalid("the permit's no_cut_zones", "two are named {name}")
  }

  Permit {
    name: @name,
    accepted_qualities: @accepted_qualities,
    max_age: Duration.from_seconds(@max_age_seconds),
    area: @to_area(),
    no_cut_zones: @no_cut_zones.map(zone => zone.to_zone()),
  }
}

fn PermitFile.to_area(self) -> Area {
  claim if succeeds { @describes(result) }

  match (@boundary, @blocks) {
    (some(corners), none) => Area.plain(to_polygon(corners) catch mistake {
      fail settings.invalid("the permit's boundary", "{mistake}")
    })
    (none, some(blocks)) => {
      if blocks.is_empty() {
        fail settings.invalid("the permit's blocks", "can't be empty")
      }

      if repeated_name(blocks.map(block => block.name)) is some(name) {
        fail settings.invalid("the permit's blocks", "two are named {name}")
      }

      Area { blocks: blocks.map(block => block.to_block()) }
    }
    else => fail settings.invalid("the permit", "needs either a boundary or blocks, and not both")
  }
}

fn ListedBlock.to_block(self) -> Block {
  claim if succeeds { @describes(result) }

  boundary = to_polygon(@boundary) catch mistake {
    fail settings.invalid("the permit's blocks", "in {@name}, {mistake}")
  }

  Block { name: @name, boundary }
}

fn ListedZone.to_zone(self) -> Zone {
  claim if succeeds { @describes(result) }

  shape = @to_shape() catch mistake {
    fail settings.invalid("the permit's no_cut_zones", "in {@name}, {mistake}")
  }

  Zone { name: @name, margin_metres: @margin_metres, shape }
}

fn ListedZone.to_shape(self) -> Shape fails Mistake {
  claim if succeeds { @has_shape(result) }

  shape: Shape = match (@point, @line, @boundary) {
    (some(corner), none, none) => :point(corner.to_point())
    (none, some(corners), none) if corners.size < 2 => fail :short_line
    (none, some(corners), none) => :line(to_points(corners))
    (none, none, some(corners)) => :boundary(to_polygon(corners))
    else => fail :not_one_shape
  }

  if shape.is_within_limits() { shape } else { fail :beyond_zone_limits }
}

fn repeated_name(names: [PlaceName]) -> PlaceName? {
  var seen = Set<Text>()
  for name in names {
    if not seen.add(name) { return name }
  }

  none
}

// What's wrong with a shape in the file.
type Mistake = off_the_map(Corner) | flawed(Flaw) | not_one_shape | short_line | beyond_zone_limits

Mistake is Shown {
  fn text(self) -> LogLine {
    match self {
      :off_the_map(corner) =>
        "{corner.latitude} {corner.longitude} isn't a latitude and a longitude"
      :flawed(flaw) => "{flaw}"
      :not_one_shape => "it needs exactly one of point, line and boundary"
      :short_line => "a line needs at least two corners"
      :beyond_zone_limits => "its corners have to be within latitudes ±80 and longitudes ±179"
    }
  }
}

fn to_polygon(corners: [Corner]) -> Polygon fails Mistake {
  claim if succeeds { is_outline(corners, result) }

  Polygon(to_points(corners)) catch Flaw(flaw) { fail :flawed(flaw) }
}

fn to_points(corners: [Corner]) -> List<Point> fails Mistake {
  claim if succeeds { are_at(corners, result) }

  corners.map(corner => corner.to_point())
}

fn Corner.to_point(self) -> Point fails Mistake {
  Point.from_degrees(@latitude, @longitude) else fail :off_the_map(self)
}

// ## What a file describes

spec fn PermitFile.describes(self, area: Area) -> Bool {
  match (@boundary, @blocks) {
    (some(corners), none) =>
      area.blocks is [block] and block.name is none and is_outline(corners, block.boundary)
    (none, some(listed)) => area.blocks.size == listed.size
      and every at, block in listed { block.describes(area.blocks[at]) }
    else => false
  }
}

spec fn ListedBlock.describes(self, block: Block) -> Bool {
  block.name == @name and is_outline(@boundary, block.boundary)
}

spec fn ListedZone.describes(self, zone: Zone) -> Bool {
  zone.name == @name and zone.margin_metres == @margin_metres and @has_shape(zone.shape)
}

spec fn ListedZone.has_shape(self, shape: Shape) -> Bool {
  match (@point, @line, @boundary, shape) {
    (some(corner), none, none, :point(point)) => are_at([corner], [point])
    (none, some(corners), none, :line(line)) => corners.size >= 2 and are_at(corners, line)
    (none, none, some(corners), :boundary(polygon)) => is_outline(corners, polygon)
    else => false
  }
}

spec fn is_outline(corners: [Corner], polygon: Polygon) -> Bool {
  any given: List<Point> { are_at(corners, given) and polygon.is_made_from(given) }
}

// The points are the file's corners, in order, each with its latitude first.
spec fn are_at(corners: [Corner], given: [Point]) -> Bool {
  given.size == corners.size and every at, corner in corners {
    given[at] == Point.from_degrees(corner.latitude, corner.longitude)
  }
}
