// Shapes as people write them: whole millionths of a degree, on a grid that wraps sideways.

pub const degree = 1_000_000
pub const quarter_turn = 90 * degree
pub const half_turn = 180 * degree
pub const full_turn = 360 * degree

// Both ends of this range name the same meridian, which is the seam.
pub type Longitude = Int where -half_turn <= it <= half_turn
pub type Latitude = Int where -quarter_turn <= it <= quarter_turn

pub type Direction = east | west

pub table Pole | lat: Latitude {
  north        | quarter_turn
  south        | -quarter_turn
}

pub data Position { lon: Longitude, lat: Latitude }

pub fn Position.is_same_place(self, other: Position) -> Bool {
  (@lon - other.lon) % full_turn == 0 and @lat == other.lat
}

pub Position is Shown {
  fn text(self) -> Text { "[{@lon},{@lat}]" }
}

// `direction` is that of the edge from this vertex to the next.
pub data Vertex { position: Position, direction: Direction? = none }

// `pole` says which side is inside each ring that goes round the world.
pub data Polygon { outer: List<Vertex>, holes: List<List<Vertex>> = [], pole: Pole? = none }
