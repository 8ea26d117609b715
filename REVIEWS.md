# Reviews

## 2027-01-08, at 76d11ed: no bug found
Tried on the built program:
- 380,000 random polygons with holes, directions and poles. For the 28,000 that `split` accepted, the ground
  (at random points), area and box matched a separate Python model, and `join` and `split` again kept the
  ground and area. 41,000 more kept their area, or their refusal, when they were slid onto the seam.
- 124,000 hand-made sets of pieces for `join`, which accepted 11,000 and kept their ground.
- 550,000 random geometries for `fix` and `fix --boxes`. The 104,000 that were mended had the model's ground,
  and they and 20,000 others had its box. `--boxes` changed only boxes, and a second run changed nothing.
- Odd numbers and ties in rounding, escaped and repeated names, lone surrogates, deep nesting, input that's
  cut short, doubled or not UTF-8, links, pipes, closed streams and a full disk.
- 200,000 holes, islands, features or refusals (8 seconds at most), a million edges across the seam
  (16 seconds), and a collection just under 1 GiB (21 seconds).

### For the owner to decide
README.md or NOTES.md allows each of these, but they could hurt a user. The worst is first, and vertices are
in degrees.
1. **`fix` replaces a wide polygon that a flat map already draws correctly, with no message and exit 0.** Its
   edges go the short way. Should it warn about, or refuse, a ring that's also valid as it's written?
   - The near-world box `[[-179.9,-85],[179.9,-85],[179.9,85],[-179.9,85],[-179.9,-85]]` becomes a strip 0.2°
     wide at the seam.
   - The triangle `[[-100,10],[100,10],[0,40],[-100,10]]` becomes a cap that reaches the north pole.
   - The Pacific box `[[100,0],[300,0],[300,10],[100,10],[100,0]]` lands on Africa, from -60 to 100.
   - `[[-180,20],[180,20],[60,5],[-60,5],[-180,20]]` is refused as having two readings, but with 179.9999 in
     place of 180 it becomes a cap.
2. **`split` can turn a band into a cap, with exit 0,** when it drops a last vertex that repeats the first.
   `[[0,20,"west"],[-10,25],[100,40],[-140,40],[-30,25],[0,20,"west"]]` is a cap of 20,000 square degrees.
   Started at its second vertex, it's a band of 5,200. Should a ring that's valid both ways be refused?
3. **`fix` can't mend a band or an Antarctica that's written from 0 to 360, and its advice doesn't help.**
   `[[0,10],[360,10],[360,20],[0,20],[0,10]]` is told to "add a vertex every 120°". Once that's done, it's
   refused because "two edges run along each other from [0,10]". Should a slit be allowed on any meridian?
4. **One speck stops a whole MultiPolygon from being mended.** Beside a polygon that crosses the seam,
   `[[1,1],[1.0000004,1],[1,1.0000004],[1,1]]` rounds to nothing. The geometry is refused because that ring
   "has no area", and the message doesn't mention rounding.
5. **Three edges that cross at a whole cut are drawn, against rule 7.** `split` gives four pieces for
   `[[178,0],[-178,0],[-179,2],[179,-2],[-179,-2],[179,2]]`, and refuses the same ring at longitude 0.
6. **`fix` can print more than it will read.** A collection just under 1 GiB grew by 4%, and a second run
   refused it, against rule 13.

The other gaps that are named did as they say: shared ground counts twice in the area, and a flattened sliver
is kept.

## 2027-01-08, at 221ff00: one rare bug
Tried on the built program, where the last review didn't look:
- Refusals. For 80,000 random polygons at the seam and the poles, `split` accepted just those that a separate
  Python model of validity did, apart from 90 that it said have two readings, which the model doesn't judge.
- For the 30,000 that it accepted, the ground, the area, the explanation of each edge and `--geojson` were
  right. `join` was given their pieces shuffled, reversed, closed and without vertices in straight edges. It
  kept the ground of all but 6, which it refused for a cut that doesn't continue.
- 15,000 shapes built from known triangles, with many touching holes, for `split`, `join` and `fix`. The only
  refusals were for two readings, or for a hole that's just a pole.
- Shapes that could be slow, of up to 200,000 parts: fans and chains of touching holes, a spiral, nested
  rings, teeth along the seam or a pole. None took over 8 seconds, nor did a million names or heights.
- Ways of writing Antarctica, GeoJSON inside `properties`, null and empty members, odd names and command lines.

### Bug
**`join` panics on valid pieces, where a hole touches a sloping edge that runs right across the map between
two fractional cuts.** `split` prints a vertex at the touch, so this takes pieces that were written by hand, or
passed through something that drops vertices from straight edges. These make a strip that winds just over once
round the world:

    {"shapes":[{"pieces":[
      {"outer":[[-180000000,"-26000000/3"],[180000000,"178000000/21"],[180000000,"283000000/21"],[2000000,5000000],[-180000000,"-11000000/3"]],
       "holes":[[[2000000,0],[2000000,1000000],[3000000,1000000]]]},
      {"outer":[[-180000000,"178000000/21"],[-169000000,9000000],[-169000000,14000000],[-180000000,"283000000/21"]]},
      {"outer":[[173000000,-9000000],[180000000,"-26000000/3"],[180000000,"-11000000/3"],[173000000,-4000000]]}]}]}

- The right answer is one polygon with one hole, and exit 0. NOTES.md lets rings touch at points, and says that
  an edge which is touched in its middle gains a vertex there. `join` gives that answer if `[2000000,0]`, which
  is exactly on the first edge, is written as the first ring's second vertex. It also does so, with no such
  vertex, for the same strip 1° further west.
- The program printed `Panic at src/joining.stet:155 "joining changed the area"`, and exited with 101.

### For the owner to decide
The six above are still open. Vertices are in degrees.

7. **A world box that overshoots the seam becomes a sliver, with no message and exit 0.** This is 1 again, but
   for edges of more than 360°, such as a raster's outline has. `fix` turns
   `[[-180.125,-60],[180.125,-60],[180.125,60],[-180.125,60],[-180.125,-60]]` into a strip 0.25° wide. Should
   such an edge be refused?
8. **`fix` ignores `crs`.** A plot in metres whose numbers are small enough, such as
   `[[10,10],[250,10],[250,60],[10,60],[10,10]]` in a collection whose `crs` is EPSG:27700, is moved to run
   from -110 to 10, with exit 0. RFC 7946 has no `crs`, but older files do. Should another system be refused?
9. **Rounding a cut can make rings cross,** where README.md warns only of flat slivers. `fix` mends
   `[[170,0],[190.000033,1.000003],[170,10],[170,0]]` with the hole
   `[[175.185193,0.25926],[175,2],[174,2],[175.185193,0.25926]]`, and the hole's first vertex is then outside
   its piece, by less than 10⁻¹² of a degree. A strict reader may refuse that.
