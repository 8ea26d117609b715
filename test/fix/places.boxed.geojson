{"type":"FeatureCollection","bbox":[-180,-18.5,180,41.25],"features":[{"type":"Feature","bbox":[177.25,-18.5,-178.125,-16],"properties":{"name":"Fiji"},"geometry":{"type":"MultiPolygon","coordinates":[[[[177.25,-17],[180.0,-18.5],[180.0,-16],[177.25,-17]]],[[[-180,-18.5],[-178.125,-17],[-180,-16],[-180,-18.5]]]]}},{"type":"Feature","properties":{"name":"Park"},"geometry":{"type":"Polygon","coordinates":[[[1.50,4.0e1],[2.123456,41.250],[3.000001,40],[1.50,4.0e1]],[[2,40.25],[2.25,40.25],[2.125,40.5],[2,40.25]]]},"bbox":[1.5,40,3.000001,41.25]}]}
