# Notes

## Open questions
- **Which pole does a ring circle?** On a grid that wraps, a ring that goes round the world has a
  pole on each side, and the spec doesn't say which is inside. Real data is wound both ways, so the
  order of the vertices doesn't decide. The first of these does: the polygon's `pole`; the side that
  has a hole which also goes round; the only pole that the ring touches; the smaller side. A tie is
  refused.
- **Is a shape always an area?** The spec speaks only of rings and holes, so lines and lone points
  aren't read. A shape may have several polygons, which share one box.

## Rules that must always hold
1. My pieces cover just what my shape covered, and their grid area is exactly its area.
2. A cut has the same exact latitude on both sides of the seam, and lies on the edge that I drew.
3. An edge that spans exactly half the world is refused unless I give its direction.
4. Each hole stays with the piece that surrounds it.
5. The box holds my whole shape, and no narrower box does.
6. Joining the pieces gives me my shape back.
7. A shape with no clear inside is refused, and never drawn as a guess.
