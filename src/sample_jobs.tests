// Writes the jobs that tests spell out by hand.

pub const example: [u8] = embed "../examples/widening.txt"

// These two are the example's.
pub const ditched_template = "template ditched\nsurface 3600 -72\nsurface 1200 -48\n"
  + "ditch 1800 -450\nditch 600 0\ncut 1.5:1\nfill 3:1\n"

pub const plain_template =
  "template plain\nsurface 3600 -72\nsurface 1200 -48\ncut 1.5:1\nfill 3:1\n"

// These all have a level surface, which makes a road 8 m wide.
pub const flat_template = "template flat\nsurface 4000 0\ncut 2:1\nfill 3:1\n"
pub const simple_template = "template simple\nsurface 4000 0\ncut 1:1\nfill 1:1\n"
pub const steep_template = "template steep\nsurface 4000 0\nditch 500 -500\ncut 1:1\nfill 3:1\n"

pub const vee_template =
  "template vee\nsurface 4000 0\nditch 1000 -500\nditch 1000 500\ncut 1:1\nfill 2:1\n"

// `road` is the rest of the station's `road` line, and `ground` has each offset and elevation.
pub fn station(distance: Int, road: Str, ground: [(Int, Int)], is_unfit: Bool = false) -> Text {
  var text = "station {distance}\n"
  if is_unfit { text.add("unfit\n") }
  text.add("road {road}\n")
  for (offset, elevation) in ground { text.add("ground {offset} {elevation}\n") }
  text
}

// Level ground, which is surveyed from 20 m on the left to the offset `until`.
pub fn level(elevation: Int, until: Int = 20000) -> List<(Int, Int)> {
  [(-20000, elevation), (until, elevation)]
}

// Evenly spaced stations from 0, one over level ground at each of these elevations.
pub fn level_stations(road: Str, spacing: Int, elevations: [Int]) -> Text {
  List.filled_by(elevations.size, at => station(at * spacing, road, level(elevations[at]))).join("")
}
