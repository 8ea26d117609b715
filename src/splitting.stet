// Splits a polygon into pieces that a flat map can draw.
import ./border
import ./grid { Pole, Polygon }
import ./pieces { Piece }
import ./plane { Segment }
import ./refusals { Refusal, RingName }
import ./regions { Region }
import ./rings { Ring }
import ./seam
import ./sweep

pub data Split { region: Region, pieces: List<Piece> }

// The boundary, on the flat map, of what's inside one ring.
fn flat_boundary(ring: Ring, inside: Pole?) -> List<Segment> {
  oriented = if ring.has_inside_on_left(inside) { ring } else { ring.reversed() }
  segments = oriented.edges.flat_map(seam.cut)
  var loose = segments.filter(border.runs_backward_along)
  if inside is some(pole) { loose.push(border.along_pole(pole)) }
  border.close(segments.filter(segment => not border.runs_backward_along(segment)), loose)
}

// Each ring is swept alone first, so that one ring's fault can't be hidden by another's.
fn faces_of(region: Region) -> List<List<Segment>> {
  claim never (fails Refusal.half_world(_, _))

  var boundary = List<Segment>()
  for index, ring in region.rings {
    name = RingName.at(index)
    if region.doubled_area_inside(ring) == 0 { fail Refusal.no_area(name) }
    faces = sweep.faces(flat_boundary(ring, region.pole_inside(ring))) catch tangle {
      fail Refusal.tangled_ring(name, tangle)
    }

    if region.rings.size == 1 { return faces }
    for face in faces {
      boundary.append(if name is :outer { face } else { plane.inside_out(face) })
    }
  }

  // Where a hole was cut, its stretch of the seam cancels the outer ring's, and leaves a notch.
  inner = boundary.filter(segment => not border.runs_along(segment))
  sweep.faces(border.close(inner, boundary.filter(border.runs_along))) catch tangle {
    fail Refusal.misplaced_hole(tangle)
  }
}

pub fn split(polygon: Polygon) -> Split {
  claim (fails Refusal.half_world(_, _)) == regions.has_ambiguous_edge(polygon)
  claim if succeeds { result.region == Region(polygon) }

  // This holds because it's checked on every call.
  claim if succeeds {
    pieces.doubled_area(result.pieces) == result.region.doubled_area()
  }

  region = Region(polygon)
  var found = faces_of(region).map(face => Piece.of_face(face))
  if found.is_empty() { fail Refusal.only_holes }
  found.sort_with((a, b) => a.outer[0].is_before(b.outer[0]))

  if pieces.doubled_area(found) != region.doubled_area() { panic("splitting changed the area") }
  Split { region, pieces: found }
}
