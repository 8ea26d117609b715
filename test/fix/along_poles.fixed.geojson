{"type":"FeatureCollection","features":[{"type":"Feature","properties":{"name":"The world less a wedge"},"geometry":{"type":"MultiPolygon","coordinates":[[[[-180,-90],[-60,-90],[0,-90],[-60,0],[0,90],[-60,90],[-180,90],[-180,-90]]],[[[0,-90],[60,-90],[180,-90],[180,90],[60,90],[0,90],[0,-90]]]]},"bbox":[-180,-90,180,90]},{"type":"Feature","properties":{"name":"The north side"},"geometry":{"type":"MultiPolygon","coordinates":[[[[-180,-75],[-120,-60],[0,90],[-60,90],[-180,90],[-180,-75]]],[[[0,90],[120,-90],[180,-75],[180,90],[60,90],[0,90]]]]},"bbox":[-180,-90,180,90]},{"type":"Feature","properties":{"name":"From -30 to 330, with a hole"},"geometry":{"type":"MultiPolygon","coordinates":[[[[-180,-90],[-30,-90],[-90,0],[-30,90],[-180,90],[-180,-90]]],[[[-30,-90],[60,-90],[180,-90],[180,90],[60,90],[-30,90],[-30,-90]],[[10,10],[20,20],[20,10],[10,10]]]]},"bbox":[-180,-90,180,90]},{"type":"Feature","properties":{"name":"Same ground either way"},"geometry":{"type":"MultiPolygon","coordinates":[[[[-180,-90],[-60,-90],[0,-90],[-120,-60],[-180,-60],[-180,-90]]],[[[0,-90],[60,-90],[180,-90],[180,-60],[120,-60],[0,-90]]]]},"bbox":[-180,-90,180,-60]},{"type":"Feature","properties":{"name":"Goes round if the edge goes across"},"geometry":{"type":"MultiPolygon","coordinates":[[[[-10,80],[10,80],[0,90],[-10,80]]]]},"bbox":[-10,80,10,90]}]}
