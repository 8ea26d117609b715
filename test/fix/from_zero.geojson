{"type":"FeatureCollection","features":[
{"type":"Feature","properties":{"name":"Sloping band"},"geometry":{"type":"Polygon","coordinates":[[[0,10],[360,16],[360,26],[0,20],[0,10]]]}},
{"type":"Feature","properties":{"name":"Band with an island at Greenwich"},"geometry":{"type":"Polygon","coordinates":[[[0,10],[120,5],[240,7],[360,10],[360,20],[240,30],[120,24],[0,20],[0,10]],[[355,14],[5,14],[5,17],[355,14]]]}},
{"type":"Feature","properties":{"name":"Twisted"},"geometry":{"type":"Polygon","coordinates":[[[0,10],[120,25],[240,5],[360,10],[360,20],[240,30],[120,15],[0,20],[0,10]]]}}
]}
