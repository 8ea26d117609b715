// Tries every short ring on a lattice of nine points. Nearly all of them touch something, and most
// have no clear inside.
import ./comparing { checked_split }
import ./grid { Direction, Pole, Polygon, Position, Vertex, degree }
import ./sketch { polygon, world_mask }

fn lattice(lons: [Int], lats: [Int], direction: Direction? = none) -> List<Vertex> {
  lons.flat_map(lon => lats.map(lat => Vertex { position: Position { lon, lat }, direction }))
}

fn in_degrees(angles: [Int]) -> List<Int> { angles.map(angle => angle * degree) }

// Every list of this many points, with repeats.
pub fn all_rings<T: Copy>(points: [T], size: Int) -> List<List<T>> {
  if size == 0 { return [[]] }
  all_rings(points, size - 1).flat_map(ring => points.map(point => ring + [point]))
}

// Fails unless some of the polygons are drawn, and some are refused.
fn check_all(polygons: [Polygon]) {
  expect 0 < polygons.count(each => checked_split(each) is not none) < polygons.size
}

test "every quadrilateral within two millionths of the seam is judged as the model says" {
  south = each(-90_000_000, -1, 89_999_998)
  points = lattice([179_999_999, 180_000_000, -179_999_998], [south, south + 1, south + 2])
  check_all(all_rings(points, 4).map(outer => Polygon { outer }))
}

test "every quadrilateral between the poles is judged as the model says" {
  pole = each(none, Pole.north, Pole.south)
  points = lattice(in_degrees([-180, -60, 60]), in_degrees([-90, 10, 90]))
  check_all(all_rings(points, 4).map(outer => Polygon { outer, pole }))
}

fn quadrilaterals_with_a_bare_edge(lon: Int) -> List<List<Vertex>> {
  lats = in_degrees([-90, 10, 30, 90])
  bare_edges = lattice([lon], lats).flat_map(from => lattice([-lon], lats).map(to => [from, to]))
  rests = all_rings(lattice(in_degrees([-180, -60, 60, 180]), lats), 2)
  bare_edges.flat_map(edge => rests.map(rest => rest + edge))
}

// Those quadrilaterals as holes in the ring `around`, or alone if that's none. The test is run with
// the bare edge going each way.
pub fn bare_quadrilaterals(around: Str?) -> List<Polygon> {
  all = quadrilaterals_with_a_bare_edge(each(-180, 180) * degree)
  outer = around else return all.map(ring => Polygon { outer: ring })
  all.map(hole => Polygon { ..polygon(outer), holes: [hole] })
}

test "every quadrilateral with a bare edge is judged as the model says" {
  check_all(bare_quadrilaterals(around: none))
}

test "every four-sided hole with a bare edge is judged as the model says, in a mask or a cap" {
  around = polygon(each(world_mask, "-180 -20 east"))
  check_all(quadrilaterals_with_a_bare_edge(180 * degree)
    .map(hole => Polygon { ..around, holes: [hole] }))
}

test "every triangle with directions is judged as the model says" {
  points = [none, Direction.east, Direction.west].flat_map(direction => {
    lattice(in_degrees([-180, 0, 180]), in_degrees([10, 90]), direction)
  })

  check_all(all_rings(points, 3).map(outer => Polygon { outer }))
}

test "every triangular hole at the seam is judged as the model says" {
  around = polygon(
    each(
      "160 60, -160 60, -160 90, 160 90",  // This crosses the seam.
      "160 60, 180 60, 180 90, 160 90",    // This ends at it.
      "160 60, -160 60, -160 90, 160 90; 180 70, 170 80, -170 80",
      "0 60 east",
      "-180 60 east, 180 60, 180 90, -180 90",       // A slit cap.
      "-180 70 east, 180 70, 180 90 west, -180 90",  // A band that meets itself.
    )
  )
  points = lattice(in_degrees([170, 180, -170]), in_degrees([60, 70, 90]))
  check_all(all_rings(points, 3).map(hole => Polygon { ..around, holes: around.holes + [hole] }))
}

test "every four-sided hole between the poles is judged as the model says, in a mask or a slit cap" {
  around = each(
    polygon(world_mask),
    Polygon { ..polygon(world_mask), pole: :north },
    polygon("{world_mask}; -180 10, -60 -20, 60 -90"),
    polygon("-180 10, -60 90, 60 40, 180 10, 180 -90 west, -180 -90"),
  )
  points = lattice(in_degrees([-180, -60, 60]), in_degrees([-90, 10, 90]))
  check_all(all_rings(points, 4).map(hole => Polygon { ..around, holes: around.holes + [hole] }))
}
