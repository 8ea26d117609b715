// A polygon once it's unwrapped, and it's known which side of each ring is the inside.
import ./grid { Pole, Polygon, Vertex }
import ./refusals { Refusal, RingName }
import ./rings { Ring }

// What settled which side of the outer ring is the inside. The first that applies is used.
pub type PoleReason = given | has_circling_hole | touched | smaller_side

pub data Cap { pole: Pole, reason: PoleReason }

// The first ring is the outer one. Each runs the way that it was written. Every ring that goes
// round the world encloses the cap's pole.
pub data Region { rings: List<Ring>, cap: Cap? }

pub fn unwrap(vertices: [Vertex], name: RingName) -> Ring {
  claim fails == rings.has_ambiguous_edge(vertices)
  claim if succeeds {
    result == rings.unwrap(rings.without_closing_vertex(vertices))
  }

  rings.unwrap(rings.without_closing_vertex(vertices)) catch edge {
    fail Refusal.half_world(name, edge)
  }
}

spec fn circles(ring: Ring) -> Bool { ring.travel() != 0 }

spec fn circles_at_most_once(ring: Ring) -> Bool {
  ring.travel() == 0 or ring.travel().abs() == 360_000_000
}

spec fn opposite(pole: Pole) -> Pole {
  if pole is :north { :south } else { :north }
}

// Nothing but the sizes of its two sides can say which pole is inside the outer ring.
spec fn has_no_clue(outer: Ring, holes: [Ring], given: Pole?) -> Bool {
  given is none
    and (every hole in holes { not circles(hole) })
    and outer.touches(:north) == outer.touches(:south)
}

fn cap_of(outer: Ring, holes: [Ring], given: Pole?) -> Cap? {
  proved require circles_at_most_once(outer), every hole in holes { circles_at_most_once(hole) }
  claim fails
    == if circles(outer) {
      has_no_clue(outer, holes, given)
        and outer.doubled_area_to(:north) == outer.doubled_area_to(:south)
    } else {
      (given is some(pole) and not outer.holds(pole)) or any hole in holes { circles(hole) }
    }

  claim if succeeds { (result is not none) == circles(outer) }
  claim if succeeds and result is some(cap) {
    match cap.reason {
      :given => given == cap.pole
      :has_circling_hole => given is none and any hole in holes {
        circles(hole) and hole.doubled_area_to(cap.pole) <= outer.doubled_area_to(cap.pole)
      }
      :touched => given is none
        and (every hole in holes { not circles(hole) })
        and outer.touches(cap.pole)
        and not outer.touches(opposite(cap.pole))
      :smaller_side => has_no_clue(outer, holes, given)
        and outer.doubled_area_to(cap.pole) < outer.doubled_area_to(opposite(cap.pole))
    }
  }

  circling_hole = holes.find_where(hole => hole.turns() != 0)
  if outer.turns() == 0 {
    if circling_hole is some(index) { fail Refusal.only_hole_circles(:hole(index + 1)) }
    if given is some(pole) and not outer.holds(pole) { fail Refusal.pole_not_circled }
    return none
  }

  if given is some(pole) { return Cap { pole, reason: :given } }

  north = outer.doubled_cap_area(:north)
  if circling_hole is some(index) {
    // So a hole that isn't the smaller to the north is no larger to the south.
    proof rings.sides_make_up_the_world(outer)
    pole: Pole = if holes[index].doubled_cap_area(:north) < north { :north } else { :south }
    return Cap { pole, reason: :has_circling_hole }
  }

  if Pole.all.filter(each => outer.touches(each)) is [pole] {
    return Cap { pole, reason: :touched }
  }

  south = outer.doubled_cap_area(:south)
  if north == south { fail Refusal.even_halves }
  Cap { pole: if north < south { :north } else { :south }, reason: :smaller_side }
}

pub spec fn has_ambiguous_edge(polygon: Polygon) -> Bool {
  rings.has_ambiguous_edge(polygon.outer)
    or any hole in polygon.holes { rings.has_ambiguous_edge(hole) }
}

pub fn Region.new(polygon: Polygon) -> Region {
  claim (fails Refusal.half_world(_, _)) == has_ambiguous_edge(polygon)
  claim if succeeds {
    result.rings.size == 1 + polygon.holes.size
      and result.rings[0] == unwrap(polygon.outer, :outer)
      and every i, hole in polygon.holes { result.rings[i + 1] == unwrap(hole, :hole(i + 1)) }
  }

  claim if succeeds {
    every ring in result.rings { circles_at_most_once(ring) }
  }

  claim if succeeds {
    result.cap == cap_of(result.rings[0], result.rings[1..], polygon.pole)
  }

  var unwrapped: List<Ring> = [unwrap(polygon.outer, :outer)]
  for index, hole in polygon.holes {
    // Stating this keeps the proof quick.
    invariant every done in unwrapped { done.travel() % 360_000_000 == 0 }

    unwrapped.push(unwrap(hole, :hole(index + 1)))
  }

  for index, ring in unwrapped {
    // Stating this keeps the proof quick.
    invariant every done in unwrapped[..index] { circles_at_most_once(done) }

    turns = ring.turns().abs()
    if turns > 1 { fail Refusal.too_many_turns(RingName.at(index), turns) }

    // This is usually a band whose edge from -180 to 180 lacks a direction. It would pass for a
    // cap.
    if ring.spike_on_seam() is some(tip) { fail Refusal.spike_on_seam(RingName.at(index), tip) }
  }

  cap = cap_of(unwrapped[0], unwrapped[1..], polygon.pole)
  Region { rings: unwrapped, cap }
}

pub fn Region.pole_inside(self, ring: Ring) -> Pole? {
  if ring.turns() == 0 { none } else { @cap?.pole }
}

pub fn Region.doubled_area_inside(self, ring: Ring) -> i128 {
  if @pole_inside(ring) is some(pole) {
    ring.doubled_cap_area(pole)
  } else {
    ring.doubled_area().abs()
  }
}

pub fn Region.doubled_area(self) -> i128 {
  @doubled_area_inside(@rings[0]) - @rings[1..].sum(hole => @doubled_area_inside(hole))
}
