{"type":"FeatureCollection","features":[
{"type":"Feature","properties":{"name":"World"},"geometry":{"type":"Polygon","coordinates":[[[-180,-90],[180,-90],[180,90],[-180,90],[-180,-90]]]}},
{"type":"Feature","properties":{"name":"Sloping band"},"geometry":{"type":"Polygon","coordinates":[[[-180,-23.5],[180,-23.5],[180,21],[-180,20],[-180,-23.5]]]}},
{"type":"Feature","properties":{"name":"Antarctica"},"geometry":{"type":"Polygon","coordinates":[[[-180,-70],[-60,-65],[60,-75],[180,-70],[180,-90],[-180,-90],[-180,-70]]]}},
{"type":"Feature","properties":{"name":"Ocean"},"geometry":{"type":"Polygon","coordinates":[[[-180,-90],[180,-90],[180,90],[-180,90],[-180,-90]],[[-120,-70],[0,-65],[120,-60],[-120,-70]]]}}
]}
