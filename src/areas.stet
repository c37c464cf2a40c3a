// All the ground on which a permit lets the contractor fell.
must not panic

import ./permits { PlaceName }
import ./points { Point }
import ./polygons { Location, Polygon }

// A permit's plain boundary is one block with no name.
pub data Block { name: PlaceName?, boundary: Polygon }

// Blocks may touch or overlap.
pub data Area { blocks: List<Block> }

pub fn Area.plain(take boundary: Polygon) -> Area {
  Area { blocks: [Block { name: none, boundary }] }
}

pub spec fn Area.encloses(self, point: Point) -> Bool {
  any block in @blocks { block.boundary.encloses(point) }
}

// One block's edge doesn't count where it's inside another.
pub spec fn Area.touches(self, point: Point) -> Bool {
  not @encloses(point) and any block in @blocks { block.boundary.touches(point) }
}

pub fn Area.locate(self, point: Point) -> Location {
  claim (result is :inside) == @encloses(point)
  claim (result is :on_boundary) == @touches(point)

  var is_on_edge = false
  for block in @blocks {
    match block.boundary.locate(point) {
      :inside => return :inside
      :on_boundary => is_on_edge = true
      :outside => {}
    }
  }

  if is_on_edge { :on_boundary } else { :outside }
}

// Names the first block that the point is inside.
pub fn Area.block_at(self, point: Point) -> PlaceName? {
  claim if not @encloses(point) { result is none }
  claim every at, block in @blocks {
    if block.boundary.encloses(point)
        and every i in 0..at { not @blocks[i].boundary.encloses(point) } {
      result == block.name
    }
  }

  (try @blocks.first_where(block => block.boundary.locate(point) is :inside)).name
}
