# Notes

## Open questions
Vertices here are in degrees. A *bare* edge goes from -180° to 180°, or back, with no direction.
- **Should a hole's bare edge be refused too?** Only an outer ring's is. So as a hole in a mask, the band
  `[-180,20] [180,20] [180,10] [60,5] [-60,5]` goes round, and cuts out everything north of it too. It
  could be refused as an outer ring is.
- **Should a mask with one bare edge be read as a mask?** `[-180,-90,"east"] [180,-90] [180,90] [-180,90]`
  goes round. With Antarctica as a hole it encloses the north pole, along which its bare edge lies, so
  it isn't refused. The band that's left is Antarctica, and not the ocean. It could be refused.
- **Does rule 8 cover a ring that doesn't go round as it's read?** It's taken not to.
  `[-180,10] [180,10] [170,20] [-170,20]` is drawn as a small triangle, though with `"east"` on its bare
  edge it's a cap. `join` prints bare edges in such rings, so it would have to change too.

## Rules that must always hold
1. My pieces cover just what my shape covered, and their grid area is exactly its area.
2. A cut has the same exact latitude on both sides of the seam, and lies on the edge that I drew.
3. An edge that spans exactly half the world is refused unless I give its direction.
4. Each hole stays with the piece that surrounds it.
5. The box holds my whole shape, and no narrower box does.
6. Joining the pieces gives me my shape back.
7. A shape with no clear inside is refused, and never drawn as a guess.
8. If a bare edge lets my outer ring be read as a cap or as other ground, it's refused until I say
   which.
9. A mask or slit cap with holes that go round gives pieces with exactly its ground and area, and the
   narrowest box.
10. Joining those pieces gives the same ground back, and `split` accepts what `join` prints.

## Other rules
- A shape is always an area, so lines and lone points aren't read.
- A shape may have several polygons, which share one box. They aren't compared, so ground that they
  share counts twice in the area.
- A last vertex that repeats the first, direction and all, is only a copy, and is dropped.
- The order of a ring's vertices doesn't decide which pole an outer ring circles. The first of these
  does: the polygon's `pole`; the side that has a hole which also goes round; the only pole that the
  ring touches; the smaller side. A tie is refused.
- Rings may touch themselves and each other at points. They may not cross, share an edge or enclose
  nothing, and a hole lies inside its outer ring and outside the other holes.
- Three or more edges can cross at one point so that inside and outside alternate round it. That's
  refused too, except that it can pass for touching if the point is a vertex or a whole cut.
- Shapes that were already cut for a flat map are accepted: a cap that's slit along the seam to its
  pole, a band that meets itself along the seam, and a mask of the whole world. An edge of theirs
  that crosses the whole map still needs a direction, unless it's along a cap's own pole.
- A hole may cross or share the outer ring's edges along the seam or a pole, and becomes a notch there.
- A ring may run along itself only as a slit through its own inside, on the seam or a pole.
- A ring that goes along the seam and straight back, other than at a pole, is refused. It's usually a
  band whose long edge lacks a direction.
- A polygon with no `pole` is refused if its outer ring goes round the world, has a bare edge that
  doesn't lie along the pole that it would enclose, and would also be accepted, alone, as a ring that
  doesn't go round, if every bare edge went right across the map. The message names the first such
  edge, and takes the place of one about equal halves, no area, a crossing or a misplaced hole.
- An outer ring that doesn't go round the world holds a pole if its inside borders that pole's whole
  length, even if a coast comes down to the pole at a point. Its `pole` is refused unless it's held.
- A hole may go round only if its outer ring does too, or holds a pole. It cuts out its side toward a
  held pole. If both are held, the first of these chooses for each hole: the polygon's `pole`; the only
  pole that the hole touches; the hole's smaller side. A tie is refused.
- A hole that crosses the seam becomes a notch in the pieces on each side.
- Parts of a polygon that meet only at points are separate pieces, and join into separate polygons. An
  edge that another ring touches in its middle gains a vertex there.
- Of two boxes that are as narrow, the one with the least `west` is printed, so it crosses the seam only
  if that makes it narrower.
- Printed rings have their area on the left, so outer rings run counterclockwise and holes clockwise.
  Each starts at its least longitude, and then latitude. Only GeoJSON repeats the first vertex.
- `--geojson` keeps a sliver that rounding flattens.
- `join` gives back the same ground, but not always the same spelling. It drops repeated vertices and
  those where a straight edge passes through the seam, writes a direction only where one is needed, and
  always names a circled pole. A band's outer ring is its southern one.
- `join` reads a piece's rings whichever way they run.
- `join` joins only pieces with the same `polygon` number, which is 1 if it's left out. Its messages
  count pieces within that polygon.
- `join` refuses a fractional cut that has no other half, and pieces that don't add up to `area`, if
  that's given, which has to be spelled as `split` prints it. It ignores `bbox` and `explanation`.
- An unknown or repeated field is refused, and so is input of 1 GiB or more, even if `split` printed it.
- The first refusal ends the run, and nothing is printed for other shapes.
- Messages count shapes, polygons and holes from 1. A JSON path, such as `shapes[0]`, counts from 0. A
  message about the whole document calls it "the input".
- `explain` shows no control character or direction mark from a name. The JSON forms keep them.
