// The shape of one side of the road, from the centerline outward.
import ./geometry { Millimeters, Point }
import ./stakes { Slopes }

// A straight piece of the surface or of a ditch. One with no width is upright, like a curb's face.
pub data Piece { width: Millimeters, rise: Millimeters } where width >= 0
pub data Template { pieces: List<Piece>, slopes: Slopes }

// A template at a station's elevation. Its offsets are measured outward on either side.
pub type HalfRoad { pub readonly corners: List<Point>, pub readonly slopes: Slopes }
  claim @corners.size > 0

pub fn HalfRoad.edge(self) -> Point { @corners[@corners.size - 1] }

// Returns none if a corner would be too far away for Millimeters to hold.
pub fn Template.lay(self, centerline_elevation: Millimeters) -> HalfRoad? {
  claim if result is some(half) {
    half.slopes == @slopes
      and half.edge().offset == @pieces.sum(piece => piece.width)
      and half.edge().elevation == centerline_elevation + @pieces.sum(piece => piece.rise)
  }

  var corner = Point { offset: 0, elevation: centerline_elevation }
  var corners: List<Point> = [corner]
  for piece in @pieces {
    invariant corners.size > 0 and corners[corners.size - 1] == corner

    corner = Point {
      offset: try Millimeters.of(try corner.offset.checked_add(piece.width)),
      elevation: try Millimeters.of(try corner.elevation.checked_add(piece.rise)),
    }

    corners.push(corner)
  }

  HalfRoad { corners, slopes: @slopes }
}
