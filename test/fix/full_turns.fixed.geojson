{"type":"FeatureCollection","features":[{"type":"Feature","properties":{"name":"Arctic"},"geometry":{"type":"MultiPolygon","coordinates":[[[[-180,66],[-120,66],[0,66],[120,66],[180,66],[180,90],[60,90],[-60,90],[-180,90],[-180,66]]]]},"bbox":[-180,66,180,90]},{"type":"Feature","properties":{"name":"Closed along the pole"},"geometry":{"type":"MultiPolygon","coordinates":[[[[-180,-90],[-60,-90],[0,-90],[-120,-60],[-180,-65],[-180,-90]]],[[[0,-90],[60,-90],[180,-90],[180,-65],[120,-70],[0,-90]]]]},"bbox":[-180,-90,180,-60]}]}
