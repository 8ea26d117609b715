{"type":"FeatureCollection","features":[
{"type":"Feature","properties":{"name":"Tie"},"geometry":{"type":"MultiPolygon","coordinates":[[[[80,-3],[100,0],[100,4],[80,-3]]],[[[-100,0],[-80,0],[-80,5],[-100,0]]]]}},
{"type":"Feature","properties":{"name":"Bow tie"},"geometry":{"type":"Polygon","coordinates":[[[0,0,7],[2,2,7],[2,0,9],[0,2,7],[0,0,7]]]}},
{"type":"Feature","properties":{"name":"Flat"},"geometry":{"type":"Polygon","coordinates":[[[5,1],[5,3],[5,2],[5,1]]]}},
{"type":"Feature","properties":{"name":"Wide"},"geometry":{"type":"Polygon","coordinates":[[[-170,0],[0,-5],[170,0],[0,5],[-170,0]]]}}
]}
