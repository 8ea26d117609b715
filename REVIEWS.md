# Reviews

## 2027-01-08, at 76d11ed: no bug found
Tried on the built program:
- 380,000 random polygons with holes, directions and poles. For the 28,000 that `split` accepted, the ground
  (at random points), area and box matched a separate Python model, and `join` and `split` again kept the
  ground and area. 41,000 more kept their area, or their refusal, when they were slid onto the seam.
- 124,000 hand-made sets of pieces for `join`, which accepted 11,000 and kept their ground.
- 550,000 random geometries for `fix` and `fix --boxes`. The 104,000 that were mended had the model's ground,
  and they and 20,000 others had its box. `--boxes` changed only boxes, and a second run changed nothing.
- Odd numbers and ties in rounding, escaped and repeated names, lone surrogates, deep nesting, input that's
  cut short, doubled or not UTF-8, links, pipes, closed streams and a full disk.
- 200,000 holes, islands, features or refusals (8 seconds at most), a million edges across the seam
  (16 seconds), and a collection just under 1 GiB (21 seconds).

### For the owner to decide
README.md or NOTES.md allows each of these, but they could hurt a user. The worst is first, and vertices are
in degrees.
1. **`fix` replaces a wide polygon that a flat map already draws correctly, with no message and exit 0.** Its
   edges go the short way. Should it warn about, or refuse, a ring that's also valid as it's written?
   - The near-world box `[[-179.9,-85],[179.9,-85],[179.9,85],[-179.9,85],[-179.9,-85]]` becomes a strip 0.2°
     wide at the seam.
   - The triangle `[[-100,10],[100,10],[0,40],[-100,10]]` becomes a cap that reaches the north pole.
   - The Pacific box `[[100,0],[300,0],[300,10],[100,10],[100,0]]` lands on Africa, from -60 to 100.
   - `[[-180,20],[180,20],[60,5],[-60,5],[-180,20]]` is refused as having two readings, but with 179.9999 in
     place of 180 it becomes a cap.
2. **`split` can turn a band into a cap, with exit 0,** when it drops a last vertex that repeats the first.
   `[[0,20,"west"],[-10,25],[100,40],[-140,40],[-30,25],[0,20,"west"]]` is a cap of 20,000 square degrees.
   Started at its second vertex, it's a band of 5,200. Should a ring that's valid both ways be refused?
3. **`fix` can't mend a band or an Antarctica that's written from 0 to 360, and its advice doesn't help.**
   `[[0,10],[360,10],[360,20],[0,20],[0,10]]` is told to "add a vertex every 120°". Once that's done, it's
   refused because "two edges run along each other from [0,10]". Should a slit be allowed on any meridian?
4. **One speck stops a whole MultiPolygon from being mended.** Beside a polygon that crosses the seam,
   `[[1,1],[1.0000004,1],[1,1.0000004],[1,1]]` rounds to nothing. The geometry is refused because that ring
   "has no area", and the message doesn't mention rounding.
5. **Three edges that cross at a whole cut are drawn, against rule 7.** `split` gives four pieces for
   `[[178,0],[-178,0],[-179,2],[179,-2],[-179,-2],[179,2]]`, and refuses the same ring at longitude 0.
6. **`fix` can print more than it will read.** A collection just under 1 GiB grew by 4%, and a second run
   refused it, against rule 13.

The other gaps that are named did as they say: shared ground counts twice in the area, and a flattened sliver
is kept.
