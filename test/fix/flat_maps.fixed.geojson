{"type":"FeatureCollection","features":[{"type":"Feature","properties":{"name":"World"},"geometry":{"type":"MultiPolygon","coordinates":[[[[-180,-90],[-60,-90],[60,-90],[180,-90],[180,90],[60,90],[-60,90],[-180,90],[-180,-90]]]]},"bbox":[-180,-90,180,90]},{"type":"Feature","properties":{"name":"Sloping band"},"geometry":{"type":"MultiPolygon","coordinates":[[[[-180,-23.5],[-60,-23.5],[60,-23.5],[180,-23.5],[180,21],[60,20.666666666667],[-60,20.333333333333],[-180,20],[-180,-23.5]]]]},"bbox":[-180,-23.5,180,21]},{"type":"Feature","properties":{"name":"Antarctica"},"geometry":{"type":"MultiPolygon","coordinates":[[[[-180,-90],[-60,-90],[60,-90],[180,-90],[180,-70],[60,-75],[-60,-65],[-180,-70],[-180,-90]]]]},"bbox":[-180,-90,180,-65]},{"type":"Feature","properties":{"name":"Ocean"},"geometry":{"type":"MultiPolygon","coordinates":[[[[-180,-65],[-120,-70],[0,-65],[120,-60],[180,-65],[180,90],[60,90],[-60,90],[-180,90],[-180,-65]]]]},"bbox":[-180,-70,180,90]}]}
