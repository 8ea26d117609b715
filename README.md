# dateline

Why does your Pacific polygon stretch across the whole world? A flat map draws the edge from 170°E to
160°W the long way, through Greenwich. This command cuts shapes at the 180° seam into pieces that draw
correctly, gives their narrowest bounding box, explains what it did, and joins the pieces again. It
handles holes and rings that circle a pole, and its arithmetic is exact.

    stet build && cp tmp/main tmp/dateline

    tmp/dateline fix map.geojson > fixed.geojson        # mend a GeoJSON file as it comes
    tmp/dateline fix --boxes map.geojson                # the same, and give every polygon a box
    tmp/dateline split examples/wedge.json              # pieces, box, area and explanation
    tmp/dateline split --geojson examples/wedge.json    # the same in degrees, ready for a map
    tmp/dateline explain examples/gallery.json          # just the explanation
    tmp/dateline split examples/gallery.json | tmp/dateline join

With no file, it reads standard input. It exits with 1 if the input is refused, 2 for a wrong command
line or a file that can't be read, 3 if output was lost, and 4 if `fix` refused some geometries.

## GeoJSON

    $ echo '{"type":"Polygon","coordinates":[[[170,0],[190,0],[170,10],[170,0]]]}' | tmp/dateline fix
    {"type":"MultiPolygon","coordinates":[[[[-180,0],[-170,0],[-180,5],[-180,0]]],[[[170,0],[180,0],[180,5],[170,10],[170,0]]]],"bbox":[170,0,-170,10]}

`fix` reads a FeatureCollection, a Feature or a lone geometry, and prints it on one line. Whatever it
doesn't mend is kept as it's written. If the input isn't GeoJSON, it prints nothing and exits with 1.

- A geometry needs mending if, once rounded to millionths of a degree, it has a longitude beyond ±180° or
  an edge whose longitudes differ by 180° or more. Any other is kept, unchecked and unrounded.
- A Polygon or MultiPolygon is split by the rules for shapes below, and becomes a MultiPolygon of its
  pieces. Longitudes up to ±360° wrap, and heights of 0 are dropped. An edge of 180° or more gains a vertex
  wherever it passes -60° or 60°.
- If a ring's 360° edges all lie along poles, they go right across the map as they're written, at any
  longitudes, provided that it's then valid and doesn't go round.
- In any other ring, the edges from -180° to 180°, or back, go right across if it's then valid and doesn't go
  round, so the usual world box, band and Antarctica work. Otherwise they have no width. A ring that's
  valid both ways is refused, unless those edges all lie along poles.
- Any other 360° edge, such as one from 0° to 360°, has no width. But unless it lies along a pole, its ring
  is refused if it would be valid, and not go round, with all its 360° edges going right across.
- A polygon that these rules refuse gets a second try if its longitudes all lie from 0° to 360°, and include
  both. If they accept it 180° further west, it has that ground, moved back, with no slit or border left along
  0°. So the world box, band and Antarctica work from 0 to 360 too. If they refuse it there as well, it gets
  that reason, with each place moved back.
- An edge whose longitudes differ by more than 360°, such as one from -180.125 to 180.125, is refused.
- A mended feature, or a lone geometry, gets the narrowest box as its `bbox`. Any other on that geometry
  or on the collection is dropped.
- A geometry that needs mending is refused if it breaks those rules, has a coordinate out of range or a
  height that isn't 0, or is of another type, such as a line. It's kept as it's written, standard error
  gets its feature's number and the reason, and the run goes on.

With `--boxes`, a Polygon or MultiPolygon that needs no mending gets the narrowest box too, in the same
place, so a map can zoom to a Fiji that's already cut at the seam. Nothing but boxes changes.

- Each polygon covers the longitudes from its least to its greatest, even if it's tangled or flat.
- The box has four numbers, rounded outward to millionths of a degree, but never past ±180° or ±90°.
- A geometry with no positions, or with a latitude that rounds to beyond ±90°, is left as it is, with no
  message. Other types, refused geometries and the collection's own `bbox` are as without `--boxes`.

## Shapes

`split` and `explain` read this format, and not GeoJSON.

    {"shapes": [{"name": "Wedge", "polygons": [
      {"outer": [[170000000,0], [-160000000,10000000], [170000000,20000000]]}
    ]}]}

- A vertex is `[longitude,latitude]` in whole millionths of a degree, within ±180° and ±90°. A ring may
  run either way, and may repeat its first vertex at its end. `name` is optional.
- An edge is straight on the grid, and goes the short way round. To choose its way, add `"east"` or
  `"west"` to the vertex that it leaves, as in `[0,0,"east"]`. An edge of exactly 180° needs that. An
  edge with a direction that ends on its own meridian goes right round, so `[[0,66000000,"east"]]` is a
  whole parallel.
- An edge from -180° to 180°, or back, with no direction is *bare*. If an outer ring or a hole then goes
  round the world, but could as well be a band or other ground, it's refused until you give that edge a
  direction or the polygon a `pole`. So is an outer ring that goes round but could be a mask, if a hole goes
  round too. A bare edge that isn't refused has no width.
- A polygon may have `"holes"`, a list of rings.
- A ring that goes round the world usually encloses its smaller side. To choose, give its polygon
  `"pole": "north"` or `"south"`. A hole that goes round too leaves a band.
- An outer ring that doesn't go round *holds* a pole if its inside borders that pole's whole length. A
  slit cap that comes back along its pole holds one, and a mask of the world holds both. `pole` may name
  a held pole.
- In such a ring, a hole that goes round cuts out the held pole. In a mask it usually cuts out its
  smaller side, as Antarctica does in [examples/ocean.json](examples/ocean.json). There `pole` chooses
  the pole that every such hole cuts out.

## Pieces

    "pieces": [
      {"polygon":1,"outer":[[-180000000,"10000000/3"],[-160000000,10000000],[-180000000,"50000000/3"]],"holes":[]},
      {"polygon":1,"outer":[[170000000,0],[180000000,"10000000/3"],[180000000,"50000000/3"],[170000000,20000000]],"holes":[]}
    ],
    "bbox": {"west":170000000,"south":0,"east":-160000000,"north":20000000},
    "area": "300000000000000",

A cut that falls between grid lines has its latitude as an exact fraction. The box crosses the seam if
`west` is greater than `east`. The area is on the grid, in square millionths of a degree, and may end in
`.5`. `--geojson` rounds cuts to 12 decimal places of a degree, so `join` reads only the exact form. It also
gives an edge of 180° or more a vertex wherever it passes -60° or 60°, so `fix` finds nothing to mend in it.
[NOTES.md](NOTES.md) has the finer rules.

## Limits

- GeoJSON has no directions, so `fix` takes an edge of less than 360° the short way round, even from 100 to
  300, which is 160° west. So a box from -179.9 to 179.9 becomes a strip 0.2° wide at the seam, with no
  message. If you mean the long way, add vertices along the edge, less than 180° apart.
- A last vertex that repeats the first, direction and all, is only a copy. It's dropped even if you meant
  it to go right round, which can turn a band into a cap. Start such a ring at another vertex.
- A shape's polygons aren't compared, so ground that they share counts twice in the area.
- `--geojson` and `fix` keep a sliver that rounding a cut flattens, as a ring with no area, which a strict
  reader may refuse.

A shape with a million vertices takes about 2 seconds and 500 MB. If every edge crosses the seam, it
takes about 9 seconds and 1.7 GB. `fix` takes about 3 seconds and 550 MB to mend a million-vertex
Antarctica, or 6 seconds and 700 MB if it's written from 0 to 360. It takes about 2 seconds and 650 MB for
each 100 MB that it keeps, or 3 seconds with `--boxes`.

## How sure it is

**Proved.** The proofs start once the JSON has been read, and stop before anything is written. They don't
rule out a crash, and they don't say that a good shape is accepted.

Edges
- A shape is refused if an edge spans exactly half the world and has no direction. No other shape gets that
  refusal.
- Each edge goes to its next vertex in the direction given, or else by the short way. No vertex is left out,
  except a last one that repeats the first.
- A cut has the same latitude on both sides of the seam, lies exactly on its edge, and keeps the area under
  that edge. Joining the two parts gives the edge back.
- Telling which side of an edge a point is on is exact, and can't overflow.

Poles. The choice of pole is proved. That the pieces then lie on that side is only tested.
- A polygon circles a pole just if its outer ring goes round the world. The first of these chooses the pole:
  its `pole`; the side that has a hole which also goes round; the only pole that the ring touches; the
  smaller side. A tie is refused.
- Any other polygon may name only a pole that it holds, and a hole that goes round cuts out a held pole. If
  both are held, the first of these chooses: the polygon's `pole`; the only pole that the hole touches; the
  hole's smaller side. A tie is refused. Finding which poles are held is only tested.

Rings with two readings, where a 360° edge could have no width or go right across. The decision is proved.
Making the two readings, and judging whether each is valid, are only tested.
- `split` refuses a polygon with no `pole` if a ring goes round, has a bare edge that isn't along the pole
  inside it, and would be valid without going round if its bare edges went across. It also refuses one whose
  outer ring and a hole both go round, if that outer ring could be a mask. A polygon with a `pole` gets
  neither refusal.
- `fix` chooses a ring's reading, or refuses it, by each of the three rules for such edges under GeoJSON above.
  That it applies them in order to every ring, and then draws the reading that it chose, is only tested.

Boxes. Choosing between two that are as narrow is only tested.
- A shape's box holds every piece of all its polygons, and a mended geometry's holds all its pieces. No box
  that does is narrower or less tall. That those pieces are the shape's ground is only tested.
- The box from `--boxes` covers each polygon from its least longitude and latitude to its greatest. No box
  that does is narrower or less tall. Finding the positions and rounding them outward are only tested.

Mending
- A line or a ring needs mending just if its rounded longitudes are off the map, or 180° or more apart along
  an edge. Wrapping a longitude keeps its meridian. Rounding, and finding a geometry's lines and rings, are
  only tested.
- A geometry isn't mended if any of its rings has an edge whose rounded longitudes are more than 360° apart.
- A ring that `fix` mends or `split --geojson` prints has no edge of 180° or more, so it needs no mending. The
  vertices that a long edge gains are exactly on it, until printing rounds them to 12 places. That the ring
  also keeps its own vertices is only tested.

**Checked on every split, mend and join:** a polygon's pieces together have exactly its area. If they didn't,
the program would stop and print nothing. The two measurements themselves are only tested.

**Only tested:** assembling cut edges into pieces, keeping each hole with its piece, refusing shapes with
no clear inside and accepting the rest, joining whole polygons, the second try for a polygon from 0 to 360 and
its messages, the explanation, reading and writing JSON and GeoJSON, that `fix` keeps whatever it doesn't mend,
that `--boxes` changes only boxes, and that a second run changes nothing.
- A plain model slices a polygon into cells with exact corners, or says that it has to be refused. The
  pieces and the joined polygons have to have just those cells, and the box has to be theirs.
- It's compared with random polygons, from world-wide ones to those a few millionths wide at the seam,
  with random bands, slit caps and masks as flat maps write them, with holes that go round in those, and
  with every short ring on small lattices at the seam and the poles.
- For random shapes of several polygons, it's compared with what `split` and `join` print, and
  `--geojson` is compared with the exact form, point by point, and has to come through `fix` unchanged.
- For those random polygons and short rings, the cuts that are explained are compared with the pieces, and
  the poles that are said to be held are compared with the model.
- The ground that `fix` mends, and what it refuses, are compared with the model for the rings that flat
  maps write, whatever their middle, and for quadrilaterals with a 360° edge on small lattices. For random
  polygons, what it prints is compared with the exact pieces, and fixed again, with and without `--boxes`.
  Random JSON has to come through unchanged.
- Those rings and polygons are also written from 0 to 360. One that spans the map and is mended from -180 to
  180 has to be mended that way too, and one that's mended both ways has to have the same ground. One that's
  refused both ways has to get the same reason, with its places moved back. Those have to lie on its own
  edges, or at a pole that two holes may cut out.
- For random islands, the box from `--boxes` is compared with the best of all boxes on a coarse grid.
- `join` is also given random pieces that are damaged, or lack the vertices in straight edges. It has to give
  back the model's ground for them, or refuse them.
- The rest of the explanation, other messages and which pieces `join` refuses are tested by examples
  alone. Large shapes are measured with Python's fractions, and rounded with its decimals.
