{"type":"FeatureCollection","features":[{"type":"Feature","properties":{"name":"Sloping band"},"geometry":{"type":"MultiPolygon","coordinates":[[[[-180,13],[-60,15],[0,16],[0,10],[60,11],[180,13],[180,23],[60,21],[0,20],[0,26],[-60,25],[-180,23],[-180,13]]]]},"bbox":[-180,10,180,26]},{"type":"Feature","properties":{"name":"Band with an island at Greenwich"},"geometry":{"type":"MultiPolygon","coordinates":[[[[-180,6],[-120,7],[0,10],[120,5],[180,6],[180,27],[120,24],[0,20],[-120,30],[-180,27],[-180,6]],[[-5,14],[5,17],[5,14],[-5,14]]]]},"bbox":[-180,5,180,30]},{"type":"Feature","properties":{"name":"Twisted"},"geometry":{"type":"Polygon","coordinates":[[[0,10],[120,25],[240,5],[360,10],[360,20],[240,30],[120,15],[0,20],[0,10]]]}}]}
