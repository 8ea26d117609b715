// The reasons why a polygon can't be split, or pieces can't be joined, in the user's words.
import ./grid { Position }
import ./plane { Point }
import ./rings { AmbiguousEdge, Edge }
import ./sweep { Tangle }

pub type RingName = outer | hole(number: Int)

// Rings are listed with the outer one first, and then the holes.
pub fn RingName.at(index: Int) -> RingName {
  if index == 0 { :outer } else { :hole(index) }
}

pub RingName is Shown {
  fn text(self) -> Text {
    match self {
      :outer => "the outer ring"
      :hole(number) => "hole {number}"
    }
  }
}

pub type Refusal =
  | half_world(RingName, AmbiguousEdge)
  | too_many_turns(RingName, Int)
  | spike_on_seam(RingName, Position)
  | bare_edge(RingName, Edge)
  | even_halves(RingName)
  | pole_not_circled
  | only_hole_circles(RingName)
  | no_area(RingName)
  | tangled_ring(RingName, Tangle)
  | misplaced_hole(Tangle)
  | only_holes

fn describe(tangle: Tangle) -> Text {
  match tangle {
    :crossing(a, b) => "the edge {a.from} to {a.to} crosses the edge {b.from} to {b.to}"
    :crossing_on_seam(point) => "two edges go through {point}"
    :overlap(point) => "two edges run along each other from {point}"
    :inside_out(point) => "there's no clear inside near {point}"
  }
}

pub Refusal is Shown {
  fn text(self) -> Text {
    match self {
      :half_world(ring, edge) =>
        "the edge {edge.from} to {edge.to} of {ring} spans exactly half the world; "
          + "give its direction, as in [{edge.from.lon},{edge.from.lat},\"east\"]"
      :too_many_turns(ring, turns) =>
        "{ring} goes round the world {turns} times, so it crosses itself"
      :spike_on_seam(ring, tip) => "{ring} doubles back along the seam at {tip}; "
        + "if the edge from there is meant to go right round the world, it needs a direction"
      :bare_edge(ring, edge) => {
        way = if edge.from.lon < edge.to.lon { "east" } else { "west" }
        "the edge {edge.from} to {edge.to} of {ring} can be read two ways; "
          + "if it goes right across the map, give its direction, "
          + "as in [{edge.from.lon},{edge.from.lat},\"{way}\"], "
          + `and if the ring is a cap, give "pole":"north" or "pole":"south"`
      }
      :even_halves(:outer) => "the outer ring divides the world into equal halves; "
        + `say which is inside, with "pole":"north" or "pole":"south"`
      :even_halves(hole) => "{hole} divides the world into equal halves; "
        + `say which it cuts out, with "pole":"north" or "pole":"south"`
      :pole_not_circled => "a pole is given, but the outer ring doesn't go round the world, "
        + "or run all along that pole"
      :only_hole_circles(ring) => "{ring} goes round the world, but the outer ring doesn't"
      :no_area(ring) => "{ring} has no area, so it's flat or crosses itself; "
        + "an edge that's meant to go the long way, or right round the world, needs a direction"
      :tangled_ring(ring, tangle) => "{ring} crosses or overlaps itself: {describe(tangle)}"
      :misplaced_hole(tangle) =>
        "each hole has to lie inside the outer ring and outside the other holes, "
          + "but {describe(tangle)}"
      :only_holes => "the holes leave no area"
    }
  }
}

pub type JoinRefusal = bad_piece(number: Int, Refusal) | overlapping(Tangle) | unmatched_cut(Point)

pub JoinRefusal is Shown {
  fn text(self) -> Text {
    match self {
      :bad_piece(number, :no_area(ring)) => "piece {number}: {ring} has no area"
      :bad_piece(number, refusal) => "piece {number}: {refusal}"
      :overlapping(tangle) =>
        "pieces may only share edges at the seam, and may not overlap, but {describe(tangle)}"
      :unmatched_cut(point) =>
        "the cut at {point} doesn't continue in a straight edge across the seam"
    }
  }
}
