{"type":"FeatureCollection","features":[{"type":"Feature","properties":{"name":"A millionth over, not closed"},"geometry":{"type":"Polygon","coordinates":[[[-180,20],[-60,5],[60,5],[180.000001,25]]]}},{"type":"Feature","properties":{"name":"In a hole"},"geometry":{"type":"Polygon","coordinates":[[[170,0],[190,0],[190,10],[170,10],[170,0]],[[-182,2],[182,2],[182,4],[-182,2]]]}},{"type":"Feature","properties":{"name":"Rounds to 360"},"geometry":{"type":"MultiPolygon","coordinates":[[[[-180,10],[-60,10],[60,10],[180,10],[180,20],[60,20],[-60,20],[-180,20],[-180,10]]]]},"bbox":[-180,10,180,20]},{"type":"Feature","properties":{"name":"Short way"},"geometry":{"type":"MultiPolygon","coordinates":[[[[-180,-17],[-179.9,-17],[-179.9,-16],[-180,-16],[-180,-17]]],[[[179.9,-17],[180,-17],[180,-16],[179.9,-16],[179.9,-17]]]]},"bbox":[179.9,-17,-179.9,-16]}]}
