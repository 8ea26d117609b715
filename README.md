# dateline

Why does your Pacific polygon stretch across the whole world? A flat map draws the edge from 170°E to
160°W the long way, through Greenwich. This command cuts such shapes at longitude 180°, which it calls the
*seam*, into pieces that draw correctly, and gives their narrowest bounding box. It handles holes and rings
that circle a pole, and its arithmetic is exact.

## Mend a GeoJSON file

Build the program, and give `fix` a triangle that crosses the seam.

    $ stet build && cp tmp/main tmp/dateline
    $ echo '{"type":"Polygon","coordinates":[[[170,0],[-170,0],[170,10],[170,0]]]}' | tmp/dateline fix
    {"type":"MultiPolygon","coordinates":[[[[-180,0],[-170,0],[-180,5],[-180,0]]],[[[170,0],[180,0],[180,5],[170,10],[170,0]]]],"bbox":[170,0,-170,10]}

The triangle now has a piece on each side of the seam. Its box runs east from 170° to -170°. To mend a file
of your own, run `tmp/dateline fix map.geojson > fixed.geojson`.

`fix` reads a FeatureCollection, a Feature or a lone geometry, and prints it on one line. A geometry needs
mending if it has a longitude beyond ±180°, or an edge whose longitudes differ by 180° or more. A Polygon or
MultiPolygon that needs it is rounded to millionths of a degree, and becomes a MultiPolygon of its pieces,
with a new `bbox` in place of any old ones. Everything else is kept as it's written.

If `fix` can't mend a geometry, such as a line or a ring that crosses itself, it keeps that geometry, prints
the feature's number and the reason on standard error, and goes on.

With `fix --boxes`, a Polygon or MultiPolygon that needs no mending gets the narrowest box too, so a map can
zoom to a Fiji that's already cut at the seam.

## Split and join exact shapes

The other commands don't read GeoJSON. `split` and `explain` read shapes in whole millionths of a degree, like
this one in [examples/wedge.json](examples/wedge.json).

    {"shapes": [{"name": "Wedge", "polygons": [
      {"outer": [[170000000,0], [-160000000,10000000], [170000000,20000000]]}
    ]}]}

- A vertex is `[longitude,latitude]`, within ±180° and ±90°. A ring may run either way, and may repeat its
  first vertex at its end. A shape's `name` is optional, and a polygon may have `"holes"`, a list of rings.
- An edge is straight on the grid, and goes the short way round. To choose its way, add `"east"` or `"west"`
  to the vertex that it leaves, as in `[0,0,"east"]`. An edge of exactly 180° needs that.
- A ring that goes round the world usually encloses its smaller side. To choose the side, give its polygon
  `"pole": "north"` or `"south"`.

These are the commands, and [examples/](examples) has more shapes to try them on.

    tmp/dateline split examples/wedge.json                        # pieces, box, area and explanation
    tmp/dateline split --geojson examples/wedge.json              # the same in degrees, ready for a map
    tmp/dateline explain examples/wedge.json                      # just the explanation
    tmp/dateline split examples/wedge.json | tmp/dateline join    # the wedge, whole again

What `split` prints for the wedge includes these lines.

    "pieces": [
      {"polygon":1,"outer":[[-180000000,"10000000/3"],[-160000000,10000000],[-180000000,"50000000/3"]],"holes":[]},
      {"polygon":1,"outer":[[170000000,0],[180000000,"10000000/3"],[180000000,"50000000/3"],[170000000,20000000]],"holes":[]}
    ],
    "bbox": {"west":170000000,"south":0,"east":-160000000,"north":20000000},
    "area": "300000000000000",

A cut that falls between grid lines has its latitude as an exact fraction. The box crosses the seam if `west`
is greater than `east`. The area is in square millionths of a degree, and may end in `.5`. `--geojson` and `fix`
round cuts to 12 decimal places of a degree, so `join` reads only the exact form.

Every command reads standard input if you name no file. It exits with 1 if the input is refused, 2 for a wrong
command line or a file that can't be read, 3 if output was lost, and 4 if `fix` refused some geometries.
[NOTES.md](NOTES.md) has the finer rules, such as those for poles and for edges that span the whole map.

## Limits

- GeoJSON has no directions, so `fix` takes an edge of less than 360° the short way round, even from 100 to
  300, which is 160° west. So a box from -179.9 to 179.9 becomes a strip 0.2° wide at the seam, with no
  message. If you mean the long way, add vertices along the edge, less than 180° apart.
- `fix` ignores `crs`, and takes all coordinates as degrees.
- A box around the whole world, or an Antarctica that's slit to its pole, is mended from -180 to 180 or from
  0 to 360, but is refused at other longitudes, such as -30 to 330.
- `--geojson` and `fix` keep a sliver that rounding a cut flattens, as a ring with no area, which a strict
  reader may refuse.
- Rounding a cut can leave a vertex outside its piece, by less than 10⁻¹² of a degree.
- A last vertex that repeats the first, direction and all, is only a copy. It's dropped even if you meant
  it to go right round, which can turn a band into a cap. Start such a ring at another vertex.
- A shape's polygons aren't compared, so ground that they share counts twice in the area.

A shape with a million vertices takes about 2 seconds and 500 MB. If every edge crosses the seam, it
takes about 9 seconds and 1.7 GB. `fix` takes about 3 seconds and 550 MB to mend a million-vertex
Antarctica, or 6 seconds and 700 MB if it's written from 0 to 360. It takes about 2 seconds and 650 MB for
each 100 MB that it keeps, or 3 seconds with `--boxes`.

## What's proved, and what's only tested

`stet prove` proves the following. The proofs start once the JSON has been read and rounded, and stop before
anything is written. They don't rule out a crash, and they don't say that a good shape is accepted.

- Each edge goes in the direction given, or else the short way. A shape is refused if an edge spans exactly
  half the world and has no direction.
- A cut has the same latitude on both sides of the seam, lies exactly on its edge, and keeps the area under
  that edge. Joining the two parts gives the edge back.
- A box holds all the pieces, or with `--boxes` all the polygons, and no box that does is narrower or less tall.
- The pole that a ring encloses is chosen by the rules in NOTES.md. Finding which poles an outer ring runs all
  along is only tested.
- Each rule on whether a 360° edge goes right across the map, or has its ring refused, decides as NOTES.md
  says. Making the ring's two readings, judging whether each is valid, and applying `fix`'s rules in order are
  only tested.
- A line or a ring needs mending just if its longitudes are as described above. A geometry with an edge of
  more than 360° is never mended. A ring that `fix` mends or `split --geojson` prints has no edge of 180° or more.

Every split, mend and join also checks as it runs that a polygon's pieces have exactly its area, and would stop
and print nothing if they didn't. The two measurements are only tested.

Everything else is only tested, by `stet test --scripts`. That includes assembling cut edges into pieces that
cover the right ground, keeping each hole with its piece, refusing shapes with no clear inside, joining whole
polygons, and the second try that `fix` gives a polygon from 0 to 360. It also includes messages, explanations,
reading, rounding and writing, and that `fix` keeps what it doesn't mend. Pieces, boxes and joined polygons are
compared with a slow, exact model, for random polygons and for every short ring on small grids at the seam and
the poles. Large shapes are measured with Python's fractions.
