{"type":"FeatureCollection","features":[{"type":"Feature","bbox":[-100,0,100,10],"properties":{"name":"Wide box","area":"2000000000000000","explanation":["Polygon 1: the outer ring circles no pole.","Polygon 1: it is drawn as 1 piece, with 0 holes.","The narrowest box is 200° wide, from 100°W east to 100°E, and from 0° to 10°N.","The grid area is exactly 2000000000000000 square millionths of a degree, before and after splitting."]},"geometry":{"type":"MultiPolygon","coordinates":[[[[-100,0],[-60,0],[60,0],[100,0],[100,10],[60,10],[-60,10],[-100,10],[-100,0]]]]}},{"type":"Feature","bbox":[-180,66,180,90],"properties":{"name":"Arctic","area":"8640000000000000","explanation":["Polygon 1: in the outer ring, the edge from 120°E 66°N to 120°W 66°N goes 120° east, but a flat map would draw it going 240° west. It is cut at the seam, at latitude 66000000 (in millionths) on both sides.","Polygon 1: the outer ring circles the north pole, which is inside because that side is the smaller.","Polygon 1: it is drawn as 1 piece, with 0 holes.","The narrowest box goes right round the world, from 66°N to 90°N.","The grid area is exactly 8640000000000000 square millionths of a degree, before and after splitting."]},"geometry":{"type":"MultiPolygon","coordinates":[[[[-180,66],[-120,66],[0,66],[120,66],[180,66],[180,90],[60,90],[-60,90],[-180,90],[-180,66]]]]}},{"type":"Feature","bbox":[-110,0,100,50],"properties":{"name":"Sloping, with a wide hole","area":"7500000000000000","explanation":["Polygon 1: the outer ring circles no pole.","Polygon 1: it is drawn as 1 piece, with 1 hole.","The narrowest box is 210° wide, from 110°W east to 100°E, and from 0° to 50°N.","The grid area is exactly 7500000000000000 square millionths of a degree, before and after splitting."]},"geometry":{"type":"MultiPolygon","coordinates":[[[[-110,0],[-60,2.380952380952],[60,8.095238095238],[100,10],[100,40],[0,50],[-110,40],[-110,0]],[[-90,20],[0,30],[90,20],[60,20],[-60,20],[-90,20]]]]}}]}
