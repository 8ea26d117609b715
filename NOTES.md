# Notes

## Rules that must always hold
A *bare* edge goes from -180° to 180°, or back, with no direction.
1. My pieces cover just what my shape covered, and their grid area is exactly its area. That includes a mask
   or a slit cap with holes that go round the world.
2. A cut has the same exact latitude on both sides of the seam, and lies on the edge that I drew.
3. An edge that spans exactly half the world is refused unless I give its direction.
4. Each hole stays with the piece that surrounds it.
5. The box holds my whole shape, and no narrower box does.
6. Joining the pieces that `split` printed gives me my shape's ground back, and `split` accepts what `join`
   prints. Given any other pieces, `join` gives back their ground or refuses them with a message. It never
   crashes.
7. A shape with no clear inside is refused, and never drawn as a guess.
8. If my outer ring or hole goes round the world as it's read, and a bare edge lets it be other ground
   too, `split` refuses it until I say which.
9. `fix` loses and changes nothing of mine, except mended geometries and their boxes. `--boxes` changes
   nothing in what it prints, except boxes.
10. A mended geometry has my ground, apart from rounding, and no edge of 180° or more. So if a polygon from
    0 to 360 is mended, and so is the same one written 180° further west, they have the same ground once it's
    moved back.
11. Running `fix`, or `fix --boxes`, again on its own output changes nothing, and `fix` finds nothing to mend
    in what `split --geojson` prints.
12. A place in a message is a place on my polygon, and never one half a world away.

## Other rules
These are the ones that neither SPEC.md nor README.md gives.

### Rings and holes
- Rings may touch themselves and each other at points. They may not cross, share an edge or enclose
  nothing, and a hole lies inside its outer ring and outside the other holes.
- Three or more edges can cross at one point so that inside and outside alternate round it. That's
  refused too, except that it can pass for touching if the point is a vertex or a whole cut.
- Shapes that were already cut for a flat map are accepted: a cap that's slit along the seam to its
  pole, a band that meets itself along the seam, and a mask of the whole world.
- A ring may run along itself only as a slit through its own inside, on the seam or a pole.
- A ring that goes along the seam and straight back, other than at a pole, is refused. It's usually a
  band whose long edge lacks a direction.
- A hole that crosses the seam becomes a notch in the pieces on each side. It may also cross or share the
  outer ring's edges along the seam or a pole, and becomes a notch there.
- Parts of a polygon that meet only at points are separate pieces, and join into separate polygons. An
  edge that another ring touches in its middle gains a vertex there.

### Poles
- The order of a ring's vertices doesn't decide which pole an outer ring circles. The first of these
  does: the polygon's `pole`; the side that has a hole which also goes round, and so leaves a band; the only
  pole that the ring touches; the smaller side. A tie is refused.
- An outer ring that doesn't go round the world *holds* a pole if its inside borders that pole's whole
  length, even if a coast comes down to the pole at a point. A slit cap that comes back along its pole holds
  one, and a mask of the world holds both. Its `pole` is refused unless it's held.
- A hole may go round only if its outer ring does too, or holds a pole. It cuts out its side toward a
  held pole. If both are held, the first of these chooses for each hole: the polygon's `pole`; the only
  pole that the hole touches; the hole's smaller side, as for Antarctica in examples/ocean.json. A tie is refused.

### What's printed
- A shape's polygons share one box. Of two boxes that are as narrow, the one with the least `west` is
  printed, so it crosses the seam only if that makes it narrower.
- Printed rings have their area on the left, so outer rings run counterclockwise and holes clockwise.
  Each starts at its least longitude, and then latitude. Only GeoJSON repeats the first vertex.
- From `split --geojson`, or once it's mended, an edge of 180° or more gains a vertex wherever it passes
  longitude -60° or 60°.
- Messages count shapes, polygons and holes from 1. A JSON path, such as `shapes[0]`, counts from 0. A
  message about the whole document calls it "the input".
- `explain` shows no control character or direction mark from a name. The JSON forms keep them.

### The input of `split`, `explain` and `join`
- A shape is always an area, so lines and lone points aren't read.
- An unknown or repeated field is refused, and so is input of 1 GiB or more, even if `split` printed it.
- A document whose `type` is one of GeoJSON's is refused, with the suggestion to try `fix`.
- The first refusal ends the run, and nothing is printed for other shapes.

### `split` and `explain`: edges of 360°
- An edge with a direction that ends on its own meridian goes right round, so `[[0,66000000,"east"]]` is a
  whole parallel.
- A bare edge that isn't refused has no width. So an edge of a slit cap, a band or a mask that crosses the
  whole map needs a direction, unless it's along a cap's own pole.
- A polygon with no `pole` is refused if its outer ring or a hole goes round the world, has a bare edge
  that doesn't lie along the pole that it would enclose, and would also be accepted, alone, as a ring
  that doesn't go round, if every bare edge went right across the map. The message names the first such
  edge, and takes the place of one about equal halves, no area, a crossing, a misplaced hole or a hole
  that goes round alone.
- It's also refused, wherever its bare edges lie, if its outer ring and a hole both go round, and the
  outer ring would be a mask with those edges across. A polygon with a `pole` gets neither refusal.

### `join`
- It gives back the same ground, but not always the same spelling. It drops repeated vertices and
  those where a straight edge passes through the seam, writes a direction only where one is needed, and
  always names a circled pole. A band's outer ring is its southern one.
- It reads a piece's rings whichever way they run.
- It joins only pieces with the same `polygon` number, which is 1 if it's left out. Its messages
  count pieces within that polygon.
- It refuses an edge that runs right across the map between two fractional cuts, unless a ring touches it.
- It refuses a fractional cut that has no other half, and pieces that don't add up to `area`, if
  that's given, which has to be spelled as `split` prints it. It ignores `bbox` and `explanation`.

### `fix`: what it reads and keeps
- Whatever isn't mended keeps its order and its spelling, even a string's escapes and a repeated name. Only a
  byte-order mark and the spaces between tokens go. A geometry that needs no mending isn't checked or rounded.
- Input that isn't GeoJSON is refused whole, and nothing is printed. That's so if a `type`, `features`,
  `geometry`, `geometries` or `coordinates` that it needs is missing, repeated or of the wrong form, or if a
  position isn't two or more numbers. Other members, such as `properties` and `bbox`, aren't checked.
- Input of 1 GiB or more is refused, even if `fix` printed it, and so are GeometryCollections that are
  nested about 5,000 deep. Those are the JSON reader's limits.
- Coordinates are rounded to millionths of a degree, ties to even, before any limit is applied, and before
  it's decided whether a geometry needs mending. A ring's closing edge counts, written or not. A
  GeometryCollection needs mending if a member does.
- A geometry that needs mending is refused unless it's a Polygon or a MultiPolygon, its longitudes are within
  ±360°, its latitudes are within ±90° and its heights are 0. Its longitudes then wrap, its heights are dropped,
  and it's split by the rules for rings and poles above.
- A height isn't rounded, so it has to be exactly 0. Any number after it counts as a height too.
- A ring that rounding leaves with no area isn't dropped, so its geometry is refused.

### `fix`: edges of 360° or more
A ring is *valid alone* if it would be accepted with no holes and no `pole`, so one that divides the world into
equal halves isn't. The three rules for 360° edges apply to each ring in this order.
1. If a ring's 360° edges all lie along poles, they go right across as written, at any longitudes, if it's
   then valid alone and doesn't go round. Holes are judged against that ground. Such a ring doesn't go round,
   so as a hole it doesn't choose the outer ring's pole.
2. In any other ring, the bare edges all go right across the map if it's then valid alone and doesn't go round,
   and otherwise have no width. If it's valid alone both ways it's refused as having two readings, unless they
   all lie along poles.
3. Any other edge whose longitudes are 360° apart, such as one from 0° to 360°, has no width. But a ring
   with one that doesn't lie along a pole is refused as having two readings, if it's valid alone and doesn't
   go round once all its 360° edges, even bare ones and those along poles, go right across as written.

An edge of more than 360°, such as one from -180.125 to 180.125, is refused, even if it's a closing edge that
isn't written.

### `fix`: the second try
- A polygon that's refused for its edges, rings or poles gets a second try, 180° further west, if its longitudes
  all lie from 0° to 360°, and include both. Its holes' longitudes count toward that range, and other polygons' don't.
- If it's accepted there, it has that ground, moved back, with no slit or border left along 0°. It keeps its
  vertices, except those on a slit and most at 0° in a straight edge.
- If the second try fails too, its reason is given, with each place moved back and "longitude 0" for the seam.
  But the first try's stands if it blames rounding for a ring that has no 360° edge, such as a speck.
- That reason may name just part of an edge, which ends where it passes 0° or is touched. The ends of a part
  that's more than 180° wide aren't wrapped.

### `fix`: boxes
- A mended feature, or a lone geometry, gets the narrowest box as `bbox`, in the old one's place or else
  last. Any other `bbox` on that geometry is dropped. So is the collection's, if anything was mended.
  If the feature or lone geometry repeats `bbox`, each gets the new box.
- The box from `--boxes` is placed in the same way. Adding it doesn't count as mending, so the collection's own
  box stays. Other types, refused geometries and the members of a GeometryCollection get none.
- For that box, each polygon covers the longitudes from its least to its greatest, in any of its rings,
  however flat or tangled. Heights are ignored, so it has four numbers. A flat polygon on the seam stays on the
  side where it's written, so a box may run from 170° to -180°.
- That box is rounded outward, so longitudes from 1.0000006 to 2.0000004 give 1 and 2.000001. A coordinate
  that's off the map but rounds onto its edge, such as 180.00000000000006, counts as on the edge.
- A geometry with no positions, or with a latitude that rounds to beyond ±90°, gets no box from `--boxes`.
  It keeps its old ones, and there's no message.

### `fix`: messages
- A refused geometry gets one line, and its feature's members are kept as written. A lone Feature or geometry is
  feature 1.
- If it has several faults, the first of these in any of its polygons is reported: a position's range or height;
  an edge of more than 360°; an edge of exactly 180°, or a ring with two readings; any other. If a polygon gets
  a second try, the fault that's found there ranks as the first try's did.
- Places are in degrees, rounded and wrapped, but a position that's out of range or has a height is quoted as
  it's written, and the ends of an edge of 360° or more aren't wrapped.
- If rounding moved any position of a ring with no area, the message says that this may be why, and offers no
  other cause or advice.
- Two holes that both cut out the south pole may be reported at that pole, though no edge reaches it.
