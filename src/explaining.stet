// Says in plain sentences what was done to a shape, and why a flat map needed it.
import ./bounds { Bounds }
import ./grid { Pole, Position, degree, full_turn, half_turn }
import ./pieces { Piece }
import ./plane { Fraction, Point }
import ./refusals { RingName }
import ./regions { PoleReason }
import ./rings { Edge }
import ./seam
import ./shapes { SplitShape }
import ./splitting { Split }

// Shows an angle exactly, without its sign.
fn degrees(angle: Int) -> Text {
  "{angle.abs() / degree}.{(angle.abs() % degree).zero_pad(6)}".without_trailing_zeros() + "°"
}

fn with_compass(angle: Int, positive: Str, negative: Str) -> Text {
  degrees(angle) + (if angle > 0 { positive } else if angle < 0 { negative } else { "" })
}

fn longitude(lon: Int) -> Text { with_compass(lon, "E", "W") }
fn latitude(lat: Int) -> Text { with_compass(lat, "N", "S") }
fn distance(span: Int) -> Text { with_compass(span, " east", " west") }
fn place(position: Position) -> Text { "{longitude(position.lon)} {latitude(position.lat)}" }

// Whether the pieces reach both sides of the seam at this pole.
fn meet_at(pole: Pole, all: [Piece]) -> Bool {
  [-half_turn, half_turn].all(lon => {
    all.any(piece => piece.outer.has(Point.at(Position { lon, lat: pole.lat })))
  })
}

// Returns none for an edge that a flat map draws correctly as it's written.
fn about_edge(edge: Edge, ring: RingName, uncut_poles: [Pole]) -> Text? {
  drawn = edge.to.lon - edge.from.lon
  if drawn == edge.span { return none }

  remedy: Text = match seam.cut(edge) {
    [first, _] if uncut_poles.any(pole => first.to.lat == Fraction.whole(pole.lat)) =>
      "It runs along the pole, and is dropped where it has no area beside it."
    [first, _] => "It is cut at the seam, at latitude {first.to.lat} (in millionths) on both sides."
    [] => "Its ends are the same place, so it is dropped."
    else => "It only touches the seam, so it needs no cut."
  }

  "in {ring}, the edge from {place(edge.from)} to {place(edge.to)} goes {distance(edge.span)}, "
    + "but a flat map would draw it going {distance(drawn)}. {remedy}"
}

table why(reason: PoleReason) -> Str {
  :given             => "that is the pole given"
  :has_circling_hole => "a hole on that side goes round too"
  :touched           => "the ring touches only that pole"
  :smaller_side      => "that side is the smaller"
}

fn about_polygon(polygon: Split) -> List<Text> {
  uncut_poles = Pole.all.filter(pole => not meet_at(pole, polygon.pieces))
  var sentences = List<Text>()
  for index, ring in polygon.region.rings {
    name = RingName.at(index)
    sentences.append(ring.edges.filter_map(edge => about_edge(edge, name, uncut_poles)))
    if name is :hole(_) and polygon.region.poles[index] is some(pole) {
      sentences.push(match polygon.region.cap {
        some(_) => "{name} goes round the world, which leaves a band."
        none => "{name} goes round the world, and cuts out the {pole.name} pole."
      })
    }
  }

  sentences.push(match polygon.region.cap {
    some(cap) =>
      "the outer ring circles the {cap.pole.name} pole, which is inside because {why(cap.reason)}."
    none => match polygon.region.rings[0].held_poles() {
      [] => "the outer ring circles no pole."
      [pole] => "the outer ring runs all along the {pole.name} pole, which is inside."
      else => "the outer ring runs all along both poles, which are inside."
    }
  })

  holes = polygon.pieces.sum(piece => Int(piece.holes.size))
  sentences.push(
    "it is drawn as {polygon.pieces.size.with_noun("piece", "pieces")}, with {holes.with_noun("hole", "holes")}."
  )
  sentences
}

fn about_box(box: Bounds) -> Text {
  height = "from {latitude(box.south)} to {latitude(box.north)}"
  if box.arc.width() == full_turn {
    return "The narrowest box goes right round the world, {height}."
  }

  across = if box.arc.crosses_seam() { " across the seam" } else { "" }
  "The narrowest box is {degrees(box.arc.width())} wide, from {longitude(box.arc.west)} "
    + "east{across} to {longitude(box.arc.east)}, and {height}."
}

pub fn explain(shape: SplitShape) -> List<Text> {
  var sentences = List<Text>()
  for index, polygon in shape.polygons {
    for sentence in about_polygon(polygon) { sentences.push("Polygon {index + 1}: {sentence}") }
  }

  sentences.push(about_box(shape.bounds))
  sentences.push(
    "The grid area is exactly {shape.area()} square millionths of a degree, before and after splitting."
  )
  sentences
}
