{"type":"FeatureCollection","features":[{"type":"Feature","properties":{"name":"Arctic"},"geometry":{"type":"MultiPolygon","coordinates":[[[[-180,66],[-60,66],[60,66],[180,66],[180,90],[60,90],[-60,90],[-180,90],[-180,66]]]]},"bbox":[-180,66,180,90]},{"type":"Feature","properties":{"name":"Both names for the seam"},"geometry":{"type":"MultiPolygon","coordinates":[[[[-180,1],[-170,0],[-170,10],[-180,9],[-180,1]]],[[[170,0],[180,1],[180,9],[170,10],[170,0]]]]},"bbox":[170,0,-170,10]},{"type":"Feature","properties":{"name":"From 0 to 360"},"geometry":{"type":"MultiPolygon","coordinates":[[[[-10,40],[10,40],[10,50],[-10,40]]],[[[20,40],[30,40],[30,45],[20,40]]]]},"bbox":[-10,40,30,50]}]}
