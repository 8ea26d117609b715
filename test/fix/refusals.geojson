{"type":"FeatureCollection","features":[
{"type":"Feature","properties":{"name":"Half the world"},"geometry":{"type":"Polygon","coordinates":[[[0,0],[180,0],[180,10],[0,10],[0,0]]]}},
{"type":"Feature","properties":{"name":"Two readings"},"geometry":{"type":"Polygon","coordinates":[[[-180,20],[180,20],[180,10],[60,5],[-60,5],[-180,20]]]}},
{"type":"Feature","properties":{"name":"Route"},"geometry":{"type":"LineString","coordinates":[[170,0],[-170,5]]}},
{"type":"Feature","properties":{"name":"High"},"geometry":{"type":"Polygon","coordinates":[[[170,0,5],[-170,0,5],[170,10,5],[170,0,5]]]}},
{"type":"Feature","properties":{"name":"Meters"},"geometry":{"type":"Polygon","coordinates":[[[500000,0],[500100,0],[500100,50],[500000,0]]]}},
{"type":"Feature","properties":{"name":"Bow tie"},"geometry":{"type":"Polygon","coordinates":[[[170,0],[-170,10],[-170,0],[170,12],[170,0]]]}},
{"type":"Feature","properties":{"name":"Good"},"geometry":{"type":"Polygon","coordinates":[[[170,0],[-170,0],[170,10],[170,0]]]}}
]}
