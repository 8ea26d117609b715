// Checks the reasons that polygons from 0 to 360 are given, and the places that those point to.
import decimal
import ./cells { seam, top, with_copies, world_width }
import ./grid { Polygon }
import ./growing { Grower, on_map }
import ./mending
import ./model
import ./shapes { Refused }
import ./sketch { as_written, polygon, world_box }
import ./small_worlds
import ./written_rings { WrittenPolygon }

// A place in a message. Its latitude is in millionths of the grid's unit, since it may be a cut's.
data Spot { lon: Int, fine_lat: Int }

// There are words before and after each place.
data Message { words: List<Text>, spots: List<Spot> }

fn Message.read(text: Str) -> Message {
  parts = text.split_in(ascii_set("[]")).list()
  var message = Message { words: [], spots: [] }
  for i, part in parts {
    if i % 2 == 0 {
      message.words.push(part)
    } else {
      (lon, some(lat)) = part.cut(',') else panic("a place has two numbers")
      message.spots.push(Spot {
        lon: decimal.read(lon, 6) else panic("a longitude is on the grid"),
        fine_lat: decimal.read(lat, 12) else panic("a latitude has at most 12 places"),
      })
    }
  }

  message
}

fn refusal_of(given: WrittenPolygon) -> Message? {
  _ = mending.mend([given]) catch Refused(refused) { return Message.read(refused.message) }
  none
}

// Whether a place ends an edge that would seem to go the other way round if it were wrapped.
fn Message.ends_long_edge(self, at: Int) -> Bool {
  [at - 1, at].any(start => {
    @words[start + 1] == " to " and (@spots[start + 1].lon - @spots[start].lon).abs() > seam
  })
}

fn Message.moved_back(self) -> Message {
  Message {
    words: @words.map(words => words.replace("the seam", "longitude 0")),
    spots: List.filled_by(@spots.size, i => {
      lon = @spots[i].lon + seam
      Spot { ..@spots[i], lon: if @ends_long_edge(i) { lon } else { on_map(lon) } }
    }),
  }
}

// Whether it's on one of the polygon's edges, whichever way those of 360° are read.
fn Spot.is_on(self, given: WrittenPolygon) -> Bool {
  edges = ([given.outer] + given.holes).flat_map(ring => model.lines_as_written(ring))
  flattened = edges
    .filter(line => (line.x2 - line.x1).abs() == world_width)
    .map(line => cells.Line { ..line, x2: line.x1 })
  with_copies(edges + flattened).any(line => {
    (width, rise) = (line.x2 - line.x1, (line.y2 - line.y1) * 1_000_000)
    miss = width * (@fine_lat - line.y1 * 1_000_000) - rise * (@lon - line.x1)
    min(line.x1, line.x2) <= @lon <= max(line.x1, line.x2)
      and min(line.y1, line.y2) * 1_000_000 <= @fine_lat <= max(line.y1, line.y2) * 1_000_000
      and 2 * miss.abs() <= width.abs()
  })
}

// Two holes that go round may both cut out the south pole, and then overlap there.
fn Spot.is_in_two_holes(self, given: WrittenPolygon) -> Bool {
  @fine_lat == -top * 1_000_000 and model.wrapped(given).holes.count(model.goes_round) >= 2
}

// Returns false if the polygon is mended once it's written half a turn further east.
fn is_refused_from_zero(given: Polygon) -> Bool {
  west = as_written(given)
  east = model.moved(west, seam)
  message = refusal_of(east) else return false
  for spot in message.spots {
    if not spot.is_on(east) and not spot.is_in_two_holes(east) { panic("{spot} isn't on {east}") }
  }

  lons = model.rings_of(given).flat_map(ring => ring.map(vertex => Int(vertex.position.lon)))
  if lons.has(-seam) and lons.has(seam) { expect refusal_of(west)?.moved_back() == message }
  true
}

test "every quadrilateral from 0 to 360 that's refused has its reason from further west" {
  slit_cap = "-180 20, 180 20, 180 90, -180 90"
  all = small_worlds.bare_quadrilaterals(around: each(none, world_box, slit_cap))
  expect all.count(is_refused_from_zero) > 0
}

test "a grown polygon from 0 to 360 that's refused has its reason from further west" (seed: u64) {
  var grower = Grower.on_each_grid(seed)
  grower.grow_flat_maps(rings: 8, edits: 11, candidate => not is_refused_from_zero(candidate))
}

test "two holes that cut out the south pole are reported there" {
  mask = polygon("{world_box}; -180 -10, -60 -10, 60 -10; -180 -20, -60 -20, 60 -20")
  expect is_refused_from_zero(mask)
  expect refusal_of(model.moved(as_written(mask), seam))?.spots
    == [Spot { lon: 0, fine_lat: -top * 1_000_000 }]
}
