{"type":"FeatureCollection","features":[
{"type":"Feature","properties":{"name":"Arctic"},"geometry":{"type":"Polygon","coordinates":[[[0,66],[120,66],[240,66],[360,66],[0,66]]]}},
{"type":"Feature","properties":{"name":"Closed along the pole"},"geometry":{"type":"Polygon","coordinates":[[[0,-90],[120,-70],[240,-60],[360,-90],[0,-90]]]}}
]}
