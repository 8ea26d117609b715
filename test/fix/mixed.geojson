{"type":"FeatureCollection","bbox":[-170,0,180,42],"features":[
{"type":"Feature","properties":{"name":"Wedge"},"geometry":{"type":"Polygon","coordinates":[[[170,0],[-170,0],[170,10],[170,0]]]}},
{"type":"Feature","bbox":[0,0,180,11],"properties":{"name":"Half the world"},"geometry":{"type":"Polygon","coordinates":[[[0,0],[180,0],[180,10],[0,10],[0,0]]]}},
{"type":"Feature","properties":{"name":"Park"},"geometry":{"type":"Polygon","coordinates":[[[1.50,4.0e1],[2.123456,41.250],[3.000001,40],[1.50,4.0e1]],[[2,40.25],[2.25,40.25],[2.125,40.5],[2,40.25]]]}}
]}
