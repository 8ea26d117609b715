{"type":"FeatureCollection","features":[
{"type":"Feature","properties":{"name":"Point"},"geometry":{"type":"Point","coordinates":[1,2]}},
{"type":"Feature","bbox":[0,0,9,9],"properties":{"name":"Line"},"geometry":{"type":"LineString","coordinates":[[1,2],[3,4]]}},
{"type":"Feature","properties":{"name":"Nowhere"},"geometry":null},
{"type":"Feature","properties":{"name":"Empty"},"geometry":{"type":"Polygon","bbox":[0,0,1,1],"coordinates":[[]]}},
{"type":"Feature","bbox":[0,0,9,9],"properties":{"name":"Swapped"},"geometry":{"type":"Polygon","coordinates":[[[10,120],[11,120],[11,121],[10,120]]]}},
{"type":"Feature","properties":{"name":"Group"},"geometry":{"type":"GeometryCollection","geometries":[{"type":"Polygon","coordinates":[[[-170,0],[0,-5],[170,0],[0,5],[-170,0]]]}]}}
]}
