// Short ways for tests to write shapes, in whole degrees.
import ./degrees { Place }
import ./grid { Direction, Polygon, Position, Vertex, degree }
import ./pieces { Piece }
import ./plane { Point, Segment }
import ./written_rings { WrittenPolygon }

// Its ring comes all the way back along the pole, so it doesn't go round the world.
pub const slit_antarctica: Str =
  "-180 -70, -60 -65, 60 -75, 180 -70, 180 -90, 60 -90, -60 -90, -180 -90"

// The whole world as GeoJSON writes it, with bare edges, and as `split` needs it, with directions.
pub const world_box: Str = "-180 -90, 180 -90, 180 90, -180 90"
pub const world_mask: Str = "-180 -90 east, 180 -90, 180 90 west, -180 90"

pub fn at(lon: Int, lat: Int) -> Position { Position { lon: lon * degree, lat: lat * degree } }

// Reads vertices such as "0 0 east, 180 0, 90 45".
pub fn ring(text: Str) -> List<Vertex> {
  text.split(',').map(vertex => {
    words = vertex.words().list()
    numbers = words.filter_map(word => word.to_int())
    Vertex {
      position: at(numbers[0], numbers[1]),
      direction: Direction.from_name(words[words.size - 1]),
    }
  })
}

pub fn doubled(square_degrees: Int) -> i128 { i128(square_degrees) * 2 * degree * degree }

// A ring on the flat map, whose edges don't wrap.
pub fn outline(text: Str) -> List<Point> { ring(text).map(vertex => Point.at(vertex.position)) }

// The segments of outlines that are separated by semicolons.
pub fn boundary(text: Str) -> List<Segment> {
  text.split(';').list().flat_map(part => plane.segments_around(outline(part)))
}

// Reads an outer ring and its holes, which are separated by semicolons.
pub fn polygon(text: Str) -> Polygon {
  all = text.split(';').map(part => ring(part))
  Polygon { outer: all[0], holes: copy all[1..] }
}

// The same for GeoJSON, whose longitudes may go past the seam.
pub fn written(text: Str) -> WrittenPolygon {
  all = text.split(';').map(part => part.split(',').map(place => {
    numbers = place.words().filter_map(word => word.to_int())
    Place { lon: numbers[0] * degree, lat: numbers[1] * degree }
  }))

  WrittenPolygon { outer: all[0], holes: copy all[1..] }
}

// A polygon as GeoJSON would have it, with no directions or pole.
pub fn as_written(given: Polygon) -> WrittenPolygon {
  all = ([given.outer] + given.holes).map(vertices => {
    vertices.map(vertex => Place { lon: vertex.position.lon, lat: vertex.position.lat })
  })

  WrittenPolygon { outer: all[0], holes: copy all[1..] }
}

pub fn piece(text: Str) -> Piece {
  all = text.split(';').map(part => outline(part))
  Piece { outer: all[0], holes: copy all[1..] }
}

pub fn geometry(kind: Str, coordinates: Str) -> Text {
  `{"type":"` + kind + `","coordinates":` + coordinates + "}"
}

// A document for `split`, given the members of its only polygon.
pub fn one_polygon(members: Str) -> Text { `{"shapes":[{"polygons":[{` + members + "}]}]}" }
