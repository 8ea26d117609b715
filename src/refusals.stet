// The reasons why a polygon can't be split, or pieces can't be joined, in the user's words.
import ./degrees { Angle }
import ./grid { Longitude, Position, half_turn }
import ./plane { Fraction, Point }
import ./rings { AmbiguousEdge }
import ./sweep { Tangle }
import ./written_rings { WrittenEdge }

pub type RingName = outer | hole(number: Int)

// Rings are listed with the outer one first, and then the holes.
pub fn RingName.at(index: Int) -> RingName {
  if index == 0 { :outer } else { :hole(index) }
}

pub RingName is Shown {
  fn text(self) -> Text {
    match self {
      :outer => "the outer ring"
      :hole(number) => "hole {number}"
    }
  }
}

pub type Refusal =
  | half_world(RingName, AmbiguousEdge)
  | too_many_turns(RingName, Int)
  | spike_on_seam(RingName, Position)
  | two_readings(RingName, WrittenEdge)   // This 360° edge may have no width, or go right across.
  | overlong_edge(RingName, WrittenEdge)  // Only GeoJSON can have one.
  | even_halves(RingName)
  | pole_not_circled
  | only_hole_circles(RingName)
  | no_area(RingName)
  | no_area_once_rounded(RingName)  // Only GeoJSON is rounded.
  | tangled_ring(RingName, Tangle)
  | misplaced_hole(Tangle)
  | only_holes

// What the user wrote. A message uses its units, and offers only what it can express.
pub type Format = shapes | geojson

fn Format.position(self, lon: Angle, lat: Fraction) -> Text {
  match self {
    :shapes => Point { lon, lat }.text()
    :geojson => degrees.position_text(lon, lat)
  }
}

// Names places as the user knows them. If a polygon was moved west before it was refused, its
// places are moved back.
data Wording { format: Format, moved_west: Longitude = 0 }

fn Wording.point(self, point: Point) -> Text {
  @format.position(degrees.wrap(point.lon + @moved_west), point.lat)
}

fn Wording.unwrapped(self, lon: Angle, lat: Fraction) -> Text {
  @format.position(lon + @moved_west, lat)
}

fn Wording.edge(self, from: Point, to: Point) -> Text {
  // Wrapped, the ends of such a long edge would make it seem to go the short way.
  if (to.lon - from.lon).abs() > half_turn {
    return "the edge {@unwrapped(from.lon, from.lat)} to {@unwrapped(to.lon, to.lat)}"
  }

  "the edge {@point(from)} to {@point(to)}"
}

fn Wording.long_edge(self, edge: WrittenEdge) -> Text {
  ends = [edge.from, edge.to].map(end => @unwrapped(end.lon, Fraction.whole(end.lat)))
  "the edge {ends[0]} to {ends[1]}"
}

// What to call the meridian that was the seam when the polygon was refused.
fn Wording.seam(self) -> Text {
  if @moved_west == 0 { return "the seam" }
  "longitude {degrees.whole_text(degrees.wrap(half_turn + @moved_west))}"
}

fn describe(tangle: Tangle, wording: Wording) -> Text {
  match tangle {
    :crossing(a, b) => "{wording.edge(a.from, a.to)} crosses {wording.edge(b.from, b.to)}"
    :crossing_on_seam(point) => "two edges go through {wording.point(point)}"
    :overlap(point) => "two edges run along each other from {wording.point(point)}"
    :inside_out(point) => "there's no clear inside near {wording.point(point)}"
  }
}

fn Refusal.fault(self, wording: Wording) -> Text {
  match self {
    :half_world(ring, edge) => "{wording.edge(Point.at(edge.from), Point.at(edge.to))} of {ring} spans exactly half the world"
    :too_many_turns(ring, turns) =>
      "{ring} goes round the world {turns} times, so it crosses itself"
    :spike_on_seam(ring, tip) =>
      "{ring} doubles back along {wording.seam()} at {wording.point(Point.at(tip))}"
    :two_readings(ring, edge) => "{wording.long_edge(edge)} of {ring} can be read two ways"
    :overlong_edge(ring, edge) => "{wording.long_edge(edge)} of {ring} spans more than 360°"
    :even_halves(ring) => "{ring} divides the world into equal halves"
    :pole_not_circled => "a pole is given, but the outer ring doesn't go round the world, "
      + "or run all along that pole"
    :only_hole_circles(ring) => "{ring} goes round the world, but the outer ring doesn't"
    :no_area(ring) => "{ring} has no area, so it's flat or crosses itself"
    :no_area_once_rounded(ring) =>
      "{ring} has no area, and rounding to millionths of a degree may be why"
    :tangled_ring(ring, tangle) => "{ring} crosses or overlaps itself: {describe(tangle, wording)}"
    :misplaced_hole(tangle) =>
      "each hole has to lie inside the outer ring and outside the other holes, "
        + "but {describe(tangle, wording)}"
    :only_holes => "the holes leave no area"
  }
}

fn Refusal.remedy_in_shapes(self) -> Text? {
  match self {
    :half_world(_, edge) => "give its direction, as in [{edge.from.lon},{edge.from.lat},\"east\"]"
    :spike_on_seam(_, _) =>
      "if the edge from there is meant to go right round the world, it needs a direction"
    :two_readings(_, edge) => {
      way = if edge.from.lon < edge.to.lon { "east" } else { "west" }
      "if it goes right across the map, give its direction, "
        + "as in [{edge.from.lon},{edge.from.lat},\"{way}\"], "
        + `and if the ring is a cap, give "pole":"north" or "pole":"south"`
    }
    :even_halves(:outer) => `say which is inside, with "pole":"north" or "pole":"south"`
    :even_halves(_) => `say which it cuts out, with "pole":"north" or "pole":"south"`
    :no_area(_) =>
      "an edge that's meant to go the long way, or right round the world, needs a direction"
    else => none
  }
}

fn Refusal.remedy_in_geojson(self, wording: Wording) -> Text? {
  match self {
    :half_world(_, _) => "add a vertex along it, to show which way it goes"
    :spike_on_seam(_, _) => "if the edge from there is meant to go right round the world, "
      + "add a vertex every 120° along it"
    :two_readings(_, _) => "if it goes right across the map, add a vertex every 120° along it, "
      + "and if it has no width, give both its ends the same longitude"
    :even_halves(_) => "to say which it encloses, add vertices that take it along {wording.seam()} "
      + "to latitude 90 or -90, and back"
    :no_area(_) => "if an edge is meant to go the long way, or right round the world, "
      + "add a vertex every 120° along it"
    else => none
  }
}

pub fn Refusal.message(self, format: Format, moved_west: Longitude = 0) -> Text {
  wording = Wording { format, moved_west }
  remedy = match format {
    :shapes => @remedy_in_shapes()
    :geojson => @remedy_in_geojson(wording)
  }

  if remedy is some(offered) { "{@fault(wording)}; {offered}" } else { @fault(wording) }
}

pub type JoinRefusal = bad_piece(number: Int, Refusal) | overlapping(Tangle) | unmatched_cut(Point)

pub JoinRefusal is Shown {
  fn text(self) -> Text {
    match self {
      :bad_piece(number, :no_area(ring)) => "piece {number}: {ring} has no area"
      :bad_piece(number, refusal) => "piece {number}: {refusal.message(:shapes)}"
      :overlapping(tangle) => "pieces may only share edges at the seam, and may not overlap, but "
        + describe(tangle, Wording { format: :shapes })
      :unmatched_cut(point) =>
        "the cut at {point} doesn't continue in a straight edge across the seam"
    }
  }
}
