// Splits a polygon into pieces that a flat map can draw.
import ./border
import ./grid { Pole, Polygon }
import ./pieces { Piece }
import ./plane { Segment }
import ./refusals { Refusal, RingName }
import ./regions { Cap, Region }
import ./rings { Ring }
import ./seam
import ./sweep
import ./written_rings { WrittenEdge }

pub data Split { region: Region, pieces: List<Piece> }

// The boundary, on the flat map, of what's inside one ring.
fn flat_boundary(ring: Ring, inside: Pole?) -> List<Segment> {
  oriented = if ring.has_inside_on_left(inside) { ring } else { ring.reversed() }
  segments = oriented.edges.flat_map(seam.cut)
  var loose = segments.filter(border.runs_backward_along)
  if inside is some(pole) { loose.push(border.along_pole(pole)) }
  border.close(segments.filter(segment => not border.runs_backward_along(segment)), loose)
}

// Each ring is swept alone first, so that one ring's fault can't be hidden by another's.
fn faces_of(region: Region) -> List<List<Segment>> {
  claim never (fails Refusal.half_world(_, _))

  var boundary = List<Segment>()
  for index, ring in region.rings {
    name = RingName.at(index)
    if region.doubled_area_inside(index) == 0 { fail Refusal.no_area(name) }
    faces = sweep.faces(flat_boundary(ring, region.poles[index])) catch tangle {
      fail Refusal.tangled_ring(name, tangle)
    }

    if region.rings.size == 1 { return faces }
    for face in faces {
      boundary.append(if name is :outer { face } else { plane.inside_out(face) })
    }
  }

  // Where a hole was cut, its stretch of the seam cancels the outer ring's, and leaves a notch.
  inner = boundary.filter(segment => not border.runs_along(segment))
  sweep.faces(border.close(inner, boundary.filter(border.runs_along))) catch tangle {
    fail Refusal.misplaced_hole(tangle)
  }
}

// Whether the ring has a clear inside, as a polygon with no holes and no `pole`.
pub fn is_valid_alone(take ring: Ring) -> Bool {
  if ring.turns().abs() > 1 or ring.spike_on_seam() is not none { return false }
  cap: Cap? = if ring.turns() == 0 { none } else { regions.likely_cap(ring) else return false }
  _ = faces_of(Region { rings: [ring], poles: [cap?.pole], cap }) catch _ { return false }
  true
}

pub fn encloses_ground_without_circling(take ring: Ring) -> Bool {
  ring.turns() == 0 and is_valid_alone(ring)
}

// Refuses a ring that goes round the world, if its bare edges let it be other ground too. One that
// lies along the pole inside bounds the same ground either way.
fn refuse_second_reading(ring: Ring, name: RingName, inside: Pole?) {
  bare = ring.edges.first_where(edge => {
    edge.is_bare() and not (inside is some(pole) and edge.lies_along(pole))
  }) else return

  if encloses_ground_without_circling(ring.with_bare_edges_across()) {
    fail Refusal.two_readings(name, WrittenEdge.of(bare))
  }
}

spec fn has_second_reading(ring: Ring, inside: Pole?) -> Bool {
  inside is some(pole)
    and (any edge in ring.edges { edge.is_bare() and not edge.lies_along(pole) })
    and encloses_ground_without_circling(ring.with_bare_edges_across())
}

// A hole that goes round may cut the other pole out of a mask than it does out of a cap.
spec fn may_be_a_pierced_mask(region: Region) -> Bool {
  region.cap is not none
    and region.rings is [outer, ..]
    and (any hole in region.rings[1..] { hole.turns() != 0 })
    and (any edge in outer.edges { edge.is_bare() })
    and outer.with_bare_edges_across().holds(:north)
    and outer.with_bare_edges_across().holds(:south)
    and encloses_ground_without_circling(outer.with_bare_edges_across())
}

spec fn is_in_doubt(region: Region) -> Bool {
  may_be_a_pierced_mask(region) or any i, ring in region.rings {
    region.poles.get(i) is some(inside) and has_second_reading(ring, inside)
  }
}

fn refuse_second_readings(region: Region) {
  claim fails == is_in_doubt(region)

  for index, ring in region.rings {
    if region.poles[index] is some(pole) { refuse_second_reading(ring, RingName.at(index), pole) }
  }

  if region.cap is not none and region.rings[1..].any(hole => hole.turns() != 0) {
    across = region.rings[0].with_bare_edges_across()
    if across.holds(:north) and across.holds(:south) {
      refuse_second_reading(region.rings[0], :outer, none)
    }
  }
}

pub fn split(polygon: Polygon) -> Split {
  claim (fails Refusal.half_world(_, _)) == regions.has_ambiguous_edge(polygon)
  claim if succeeds { result.region == Region(polygon) }
  claim if succeeds and polygon.pole is none { not is_in_doubt(result.region) }
  claim if fails Refusal.two_readings(_, _) { polygon.pole is none }

  // This holds because it's checked on every call.
  claim if succeeds {
    pieces.doubled_area(result.pieces) == result.region.doubled_area()
  }

  region = Region(polygon) catch refusal {
    // Neither message offers a direction, which may be all that the ring lacks.
    if polygon.pole is none and refusal is :even_halves(name) | :only_hole_circles(name) {
      vertices = if name is :hole(number) { polygon.holes[number - 1] } else { polygon.outer }
      ring = regions.unwrap(vertices, name)
      refuse_second_reading(ring, name, regions.likely_cap(ring)?.pole)
    }

    fail refusal
  }

  if polygon.pole is none { refuse_second_readings(region) }

  found = pieces.of_faces(faces_of(region))
  if found.is_empty() { fail Refusal.only_holes }

  if pieces.doubled_area(found) != region.doubled_area() { panic("splitting changed the area") }
  Split { region, pieces: found }
}
