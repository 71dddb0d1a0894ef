// The shape of one side of the road, from the centerline outward.
import ./geometry { Millimeters, Point }
import ./stakes { Slopes }

pub type PieceKind = surface | ditch

// A straight piece of the surface or of a ditch. One with no width is upright, like a curb's face.
pub data Piece { kind: PieceKind, width: Millimeters, rise: Millimeters } where width >= 0
pub data Template { pieces: List<Piece>, slopes: Slopes }

// One side of a station: its template, laid at the road's elevation. Offsets are measured outward.
pub type LaidSide {
  pub readonly corners: List<Point>,
  pub readonly shoulder_at: Size,  // The corner where the last surface piece ends.
  pub readonly slopes: Slopes,
}
  claim @shoulder_at < @corners.size
  claim @corners.size > 0 and @corners[0].offset == 0
  claim every outer in 0..@corners.size {
    every inner in 0..outer { @corners[inner].offset <= @corners[outer].offset }
  }

pub fn LaidSide.edge(self) -> Point { @corners[@corners.size - 1] }

// The outer end of each piece beyond the shoulder.
pub fn LaidSide.ditch(self) -> [Point] { @corners[@shoulder_at + 1..] }

pub fn LaidSide.without_ditch(self) -> LaidSide {
  claim result.corners == @corners[..@shoulder_at + 1] and result.slopes == @slopes

  LaidSide { corners: @corners[..@shoulder_at + 1], shoulder_at: @shoulder_at, slopes: @slopes }
}

// Returns none if a corner would be too far away for Millimeters to hold.
pub fn Template.lay(self, centerline_elevation: Millimeters) -> LaidSide? {
  claim if result is some(side) {
    side.slopes == @slopes
      and side.edge().offset == width_of(@pieces)
      and side.edge().elevation == centerline_elevation + rise_of(@pieces)
  }

  // Each corner is where the pieces before it end.
  claim if result is some(side) {
    side.corners.size == @pieces.size + 1 and every at, laid in side.corners {
      laid.offset == width_of(@pieces[..at])
        and laid.elevation == centerline_elevation + rise_of(@pieces[..at])
    }
  }

  // The shoulder ends a surface piece, and only ditch pieces come after it.
  claim if result is some(side) {
    side.shoulder_at > 0
      and @pieces[side.shoulder_at - 1].kind is :surface
      and every at in side.shoulder_at..@pieces.size { @pieces[at].kind is :ditch }
  }

  claim if result is none {
    any count in 0..=@pieces.size {
      width_of(@pieces[..count]) > Int.max_value()
        or (centerline_elevation + rise_of(@pieces[..count])).abs() > Int.max_value()
    }
  }

  var corner = Point { offset: 0, elevation: centerline_elevation }
  var corners: List<Point> = [corner]
  for done, piece in @pieces {
    invariant corners.size == done + 1 and corners[done] == corner
    invariant every at, laid in corners {
      laid.offset == width_of(@pieces[..at])
        and laid.elevation == centerline_elevation + rise_of(@pieces[..at])
    }

    corner = Point {
      offset: try Millimeters.of(try corner.offset.checked_add(piece.width)),
      elevation: try Millimeters.of(try corner.elevation.checked_add(piece.rise)),
    }

    corners.push(corner)
  }

  last_surface =
    @pieces.find_last_where(piece => piece.kind is :surface) else panic("a template has a surface")
  LaidSide { corners, shoulder_at: last_surface + 1, slopes: @slopes }
}

spec fn width_of(pieces: [Piece]) -> Int { pieces.sum(piece => piece.width) }
spec fn rise_of(pieces: [Piece]) -> Int { pieces.sum(piece => piece.rise) }
