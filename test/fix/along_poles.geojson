{"type":"FeatureCollection","features":[
{"type":"Feature","properties":{"name":"The world less a wedge"},"geometry":{"type":"Polygon","coordinates":[[[0,-90],[360,-90],[300,0],[360,90],[0,90],[0,-90]]]}},
{"type":"Feature","properties":{"name":"The north side"},"geometry":{"type":"Polygon","coordinates":[[[0,90],[120,-90],[240,-60],[360,90],[0,90]]]}},
{"type":"Feature","properties":{"name":"From -30 to 330, with a hole"},"geometry":{"type":"Polygon","coordinates":[[[-30,-90],[330,-90],[270,0],[330,90],[-30,90],[-30,-90]],[[10,10],[20,10],[20,20],[10,10]]]}},
{"type":"Feature","properties":{"name":"Same ground either way"},"geometry":{"type":"Polygon","coordinates":[[[0,-90],[120,-60],[240,-60],[360,-90],[0,-90]]]}},
{"type":"Feature","properties":{"name":"Goes round if the edge goes across"},"geometry":{"type":"Polygon","coordinates":[[[350,80],[10,80],[0,90],[360,90],[350,80]]]}}
]}
