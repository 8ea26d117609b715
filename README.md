# dateline

Why does your Pacific polygon stretch across the whole world? A flat map draws the edge from 170°E to
160°W the long way, through Greenwich. This command cuts shapes at the 180° seam into pieces that draw
correctly, gives their narrowest bounding box, explains what it did, and joins the pieces again. It
handles holes and rings that circle a pole, and its arithmetic is exact.

    stet build && cp tmp/main tmp/dateline

    tmp/dateline split examples/wedge.json              # pieces, box, area and explanation
    tmp/dateline split --geojson examples/wedge.json    # the same in degrees, ready for a map
    tmp/dateline explain examples/gallery.json          # just the explanation
    tmp/dateline split examples/gallery.json | tmp/dateline join

With no file, it reads standard input. It exits with 1 if the input is refused, 2 for a wrong command
line or a file that can't be read, and 3 if output was lost.

## Shapes

    {"shapes": [{"name": "Wedge", "polygons": [
      {"outer": [[170000000,0], [-160000000,10000000], [170000000,20000000]]}
    ]}]}

- A vertex is `[longitude,latitude]` in whole millionths of a degree, within ±180° and ±90°. A ring may
  run either way, and may repeat its first vertex at its end. `name` is optional.
- An edge is straight on the grid, and goes the short way round. To choose its way, add `"east"` or
  `"west"` to the vertex that it leaves, as in `[0,0,"east"]`. An edge of exactly 180° needs that. An
  edge with a direction that ends on its own meridian goes right round, so `[[0,66000000,"east"]]` is a
  whole parallel. Without one, an edge from -180° to 180° has no width.
- A polygon may have `"holes"`, a list of rings.
- A ring that goes round the world usually encloses its smaller side. To choose, give its polygon
  `"pole": "north"` or `"south"`. A hole that goes round too leaves a band.

## Pieces

    "pieces": [
      {"polygon":1,"outer":[[-180000000,"10000000/3"],[-160000000,10000000],[-180000000,"50000000/3"]],"holes":[]},
      {"polygon":1,"outer":[[170000000,0],[180000000,"10000000/3"],[180000000,"50000000/3"],[170000000,20000000]],"holes":[]}
    ],
    "bbox": {"west":170000000,"south":0,"east":-160000000,"north":20000000},
    "area": "300000000000000",

A cut that falls between grid lines has its latitude as an exact fraction. The box crosses the seam if
`west` is greater than `east`. The area is on the grid, in square millionths of a degree, and may end in
`.5`. `--geojson` rounds cuts to 12 decimal places of a degree, so `join` reads only the exact form.
[NOTES.md](NOTES.md) has the finer rules.

A shape with a million vertices takes about 2 seconds and 500 MB. If every edge crosses the seam, it
takes about 9 seconds and 1.7 GB.

## How sure it is

**Proved,** for every call that returns:
- Unwrapping refuses a ring exactly when an edge spans half the world and has no direction. Every other
  edge reaches its next vertex in the direction given, or else by the short way.
- Cutting one edge gives the same latitude on both sides of the seam, exactly on that edge, and keeps
  the area under it. Mending the two parts gives that edge back.
- The box's longitudes hold each piece's range from west to east, and no narrower ones do. Finding those
  ranges, and the box's latitudes, is only tested.
- The test of which side of a line a point is on is exact, and can't overflow.

**Checked on every split:** the pieces together have exactly the polygon's area. If they didn't, the
program would stop and print none of them.

**Only tested:** choosing the pole, assembling cut edges into pieces, keeping each hole with its piece,
refusing tangled shapes, joining whole polygons, the explanation, and reading and writing JSON. Besides
examples, random polygons are compared with a plain model, and large ones are measured with Python's
fractions.
