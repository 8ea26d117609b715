{"type":"FeatureCollection","features":[
{"type":"Feature","properties":{"name":"Arctic"},"geometry":{"type":"Polygon","coordinates":[[[-180,66],[-60,66],[60,66],[180,66],[-180,66]]]}},
{"type":"Feature","properties":{"name":"Both names for the seam"},"geometry":{"type":"Polygon","coordinates":[[[170,0],[180,1],[-180,1],[-170,0],[-170,10],[-180,9],[180,9],[170,10],[170,0]]]}},
{"type":"Feature","properties":{"name":"From 0 to 360"},"geometry":{"type":"MultiPolygon","coordinates":[[[[350,40],[10,40],[10,50],[350,40]]],[[[20,40],[30,40],[30,45],[20,40]]]]}}
]}
