// A polygon once it's unwrapped, and it's known which side of each ring is the inside.
import ./grid { Pole, Polygon, Vertex }
import ./refusals { Refusal, RingName }
import ./rings { Ring }

// What settled which side of the outer ring is the inside. The first that applies is used.
pub type PoleReason = given | has_circling_hole | touched | smaller_side

pub data Cap { pole: Pole, reason: PoleReason }

// The first ring is the outer one. Each runs the way that it was written, and encloses the pole at
// its index in `poles`, which is none unless it goes round the world.
pub data Region { rings: List<Ring>, poles: List<Pole?>, cap: Cap? }

pub fn unwrap(vertices: [Vertex], name: RingName) -> Ring {
  claim fails == rings.has_ambiguous_edge(vertices)
  claim if succeeds {
    result == rings.unwrap(rings.without_closing_vertex(vertices))
  }

  rings.unwrap(rings.without_closing_vertex(vertices)) catch edge {
    fail Refusal.half_world(name, edge)
  }
}

spec fn circles(ring: Ring) -> Bool { ring.travel() != 0 }

spec fn circles_at_most_once(ring: Ring) -> Bool {
  ring.travel() == 0 or ring.travel().abs() == 360_000_000
}

spec fn opposite(pole: Pole) -> Pole {
  if pole is :north { :south } else { :north }
}

// Nothing but the sizes of its two sides can say which pole is inside the outer ring.
spec fn has_no_clue(outer: Ring, holes: [Ring], given: Pole?) -> Bool {
  given is none
    and (every hole in holes { not circles(hole) })
    and outer.touches(:north) == outer.touches(:south)
}

// The cap that a ring which goes round has by its shape alone. It's none if there's a tie.
pub fn likely_cap(ring: Ring) -> Cap? {
  if Pole.all.filter(each => ring.touches(each)) is [pole] { return Cap { pole, reason: :touched } }

  (north, south) = (ring.doubled_cap_area(:north), ring.doubled_cap_area(:south))
  if north == south { return none }
  Cap { pole: if north < south { :north } else { :south }, reason: :smaller_side }
}

fn cap_of(outer: Ring, holes: [Ring], given: Pole?) -> Cap? {
  proved require circles_at_most_once(outer), every hole in holes { circles_at_most_once(hole) }
  claim fails
    == if circles(outer) {
      has_no_clue(outer, holes, given)
        and outer.doubled_area_to(:north) == outer.doubled_area_to(:south)
    } else {
      (given is some(pole) and not outer.holds(pole))
        or (not outer.holds(:north)
          and not outer.holds(:south)
          and any hole in holes { circles(hole) })
    }

  claim if succeeds { (result is not none) == circles(outer) }
  claim if succeeds and result is some(cap) {
    match cap.reason {
      :given => given == cap.pole
      :has_circling_hole => given is none and any hole in holes {
        circles(hole) and hole.doubled_area_to(cap.pole) <= outer.doubled_area_to(cap.pole)
      }
      :touched => given is none
        and (every hole in holes { not circles(hole) })
        and outer.touches(cap.pole)
        and not outer.touches(opposite(cap.pole))
      :smaller_side => has_no_clue(outer, holes, given)
        and outer.doubled_area_to(cap.pole) < outer.doubled_area_to(opposite(cap.pole))
    }
  }

  circling_hole = holes.find_where(hole => hole.turns() != 0)
  if outer.turns() == 0 {
    if circling_hole is some(index) and outer.held_poles().is_empty() {
      fail Refusal.only_hole_circles(:hole(index + 1))
    }

    if given is some(pole) and not outer.holds(pole) { fail Refusal.pole_not_circled }
    return none
  }

  if given is some(pole) { return Cap { pole, reason: :given } }

  if circling_hole is some(index) {
    north = outer.doubled_cap_area(:north)

    // So a hole that isn't the smaller to the north is no larger to the south.
    proof rings.sides_make_up_the_world(outer)
    pole: Pole = if holes[index].doubled_cap_area(:north) < north { :north } else { :south }
    return Cap { pole, reason: :has_circling_hole }
  }

  likely_cap(outer) else fail Refusal.even_halves(:outer)
}

// The pole that a hole which goes round cuts out of a slit cap or a mask. It's none if there's a
// tie.
fn pole_cut_out(hole: Ring, held: [Pole], given: Pole?) -> Pole? {
  if held is [only] { only } else { given else likely_cap(hole)?.pole }
}

spec fn cuts_out(hole: Ring, pole: Pole, outer: Ring, given: Pole?) -> Bool {
  if not outer.holds(pole) { return false }
  if not outer.holds(opposite(pole)) { return true }
  if given is not none { return given == pole }
  if hole.touches(:north) != hole.touches(:south) { return hole.touches(pole) }
  hole.doubled_area_to(pole) < hole.doubled_area_to(opposite(pole))
}

spec fn is_tied(hole: Ring, outer: Ring, given: Pole?) -> Bool {
  outer.holds(:north)
    and outer.holds(:south)
    and has_no_clue(hole, [], given)
    and hole.doubled_area_to(:north) == hole.doubled_area_to(:south)
}

fn poles_of(all: [Ring], cap: Cap?, given: Pole?) -> List<Pole?> {
  proved require all.size > 0, every ring in all { circles_at_most_once(ring) }
  proved require if cap is none and any ring in all { circles(ring) } {
    all[0].holds(:north) or all[0].holds(:south)
  }

  claim fails
    == (cap is none and any ring in all { circles(ring) and is_tied(ring, all[0], given) })
  claim if fails { fails Refusal.even_halves(_) }
  claim if succeeds {
    result.size == all.size and every i, ring in all {
      match (result[i], cap) {
        (none, _) => not circles(ring)
        (some(pole), some(outer)) => circles(ring) and pole == outer.pole
        (some(pole), none) => circles(ring) and cuts_out(ring, pole, all[0], given)
      }
    }
  }

  held = all[0].held_poles()
  var poles = List<Pole?>()
  for index, ring in all {
    if ring.turns() == 0 {
      poles.push(none)
    } else {
      pole = cap?.pole else pole_cut_out(ring, held, given)
      if pole is none { fail Refusal.even_halves(RingName.at(index)) }
      poles.push(pole)
    }
  }

  poles
}

pub spec fn has_ambiguous_edge(polygon: Polygon) -> Bool {
  rings.has_ambiguous_edge(polygon.outer)
    or any hole in polygon.holes { rings.has_ambiguous_edge(hole) }
}

pub fn Region.new(polygon: Polygon) -> Region {
  claim (fails Refusal.half_world(_, _)) == has_ambiguous_edge(polygon)
  claim if succeeds {
    result.rings.size == 1 + polygon.holes.size
      and result.rings[0] == unwrap(polygon.outer, :outer)
      and every i, hole in polygon.holes { result.rings[i + 1] == unwrap(hole, :hole(i + 1)) }
  }

  claim if succeeds {
    every ring in result.rings { circles_at_most_once(ring) }
  }

  claim if succeeds {
    result.cap == cap_of(result.rings[0], result.rings[1..], polygon.pole)
      and result.poles == poles_of(result.rings, result.cap, polygon.pole)
  }

  var unwrapped: List<Ring> = [unwrap(polygon.outer, :outer)]
  for index, hole in polygon.holes {
    // Stating this keeps the proof quick.
    invariant every done in unwrapped { done.travel() % 360_000_000 == 0 }

    unwrapped.push(unwrap(hole, :hole(index + 1)))
  }

  for index, ring in unwrapped {
    // Stating this keeps the proof quick.
    invariant every done in unwrapped[..index] { circles_at_most_once(done) }

    turns = ring.turns().abs()
    if turns > 1 { fail Refusal.too_many_turns(RingName.at(index), turns) }

    // This is usually a band whose edge from -180 to 180 lacks a direction. It would pass for a
    // cap.
    if ring.spike_on_seam() is some(tip) { fail Refusal.spike_on_seam(RingName.at(index), tip) }
  }

  cap = cap_of(unwrapped[0], unwrapped[1..], polygon.pole)
  poles = poles_of(unwrapped, cap, polygon.pole)
  Region { rings: unwrapped, poles, cap }
}

pub fn Region.doubled_area_inside(self, index: Int) -> i128 {
  ring = @rings[index]
  if @poles[index] is some(pole) { ring.doubled_cap_area(pole) } else { ring.doubled_area().abs() }
}

pub fn Region.doubled_area(self) -> i128 {
  var area = @doubled_area_inside(0)
  for hole in 1..@rings.size { area -= @doubled_area_inside(hole) }
  area
}
