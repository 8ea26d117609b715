// Says when rounding may be why a ring of GeoJSON's has no area.
import ./degrees { Place }
import ./refusals { Refusal, RingName }
import ./written_rings { WrittenPolygon, full_turns_in }

fn ring_called(name: RingName, polygon: WrittenPolygon) -> [Place] {
  if name is :hole(number) { polygon.holes[number - 1] } else { polygon.outer }
}

// Blames rounding, if a refusal is for a ring with no area that rounding has changed.
pub fn with_blame(refusal: Refusal, polygon: WrittenPolygon) -> Refusal {
  :no_area(name) = refusal else return refusal
  was_moved = ring_called(name, polygon).any(place => place.was_moved_by_rounding)
  if was_moved { :no_area_once_rounded(name) } else { refusal }
}

// Whether rounding is blamed for a ring that has no area further west either. A ring with a 360°
// edge may only lack area because that edge was given no width.
pub fn is_about_speck(refusal: Refusal, polygon: WrittenPolygon) -> Bool {
  :no_area_once_rounded(name) = refusal else return false
  full_turns_in(ring_called(name, polygon)).is_empty()
}
