// Gives a refused polygon a second try, half a turn further west, if it's written from 0 to 360.
import ./blaming { is_about_speck, with_blame }
import ./degrees { Place }
import ./full_turns
import ./grid { full_turn, half_turn }
import ./moving
import ./pieces { Piece }
import ./refusals { Refusal }
import ./shapes { Refused }
import ./splitting
import ./written_rings { WrittenPolygon }

// The polygon half a turn further west, if its longitudes run from 0 to 360. Its slit, if it has
// one, is then on the seam.
fn further_west(polygon: WrittenPolygon) -> WrittenPolygon? {
  lons = ([polygon.outer] + polygon.holes).flat_map(ring => ring.map(place => Int(place.lon)))
  if lons.min() != 0 or lons.max() != full_turn { return none }
  WrittenPolygon {
    outer: moved_west(polygon.outer),
    holes: polygon.holes.map(hole => moved_west(hole)),
  }
}

fn moved_west(ring: [Place]) -> List<Place> {
  ring.map(place => Place { ..place, lon: place.lon - half_turn })
}

// The pieces of a polygon that was refused where it's written, unless it's refused for good.
// `index` is its place in the geometry, for the message.
pub fn pieces_of(polygon: WrittenPolygon, index: Int, refusal: Refusal) -> List<Piece> {
  first = with_blame(refusal, polygon)
  west = further_west(polygon) else fail Refused.of_polygon(index, first.message(:geojson))
  found = splitting.split(full_turns.directed(west)) catch again {
    // The second try may not get as far as a speck, or may take one on its seam for a spike.
    if is_about_speck(first, polygon) { fail Refused.of_polygon(index, first.message(:geojson)) }
    fail Refused.of_polygon(index, with_blame(again, west).message(:geojson, moved_west: half_turn))
  }

  moving.by_half_turn(found.pieces)
}
