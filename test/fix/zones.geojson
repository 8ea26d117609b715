{"type": "FeatureCollection", "name": "zones", "bbox": [-160, 0, 170, 20], "features": [
  {"type": "Feature", "id": 9007199254740993, "bbox": [-160, 0, 170, 20], "properties": {"name": "Wedge one", "area": 1.50, "bbox": "mine"},
   "geometry": {"type": "Polygon", "bbox": [-160, 0, 170, 20], "coordinates": [[[170, 0], [-160, 10], [170, 20], [170, 0]]], "source": "survey"}},
  {"type": "Feature", "bbox": [0, 0, 2.1, 2], "properties": null, "geometry": {"type": "Polygon", "coordinates": [[[0, 0, 7], [2.123456789, 2.0, 7], [2, 0, 7], [0, 2, 7], [0, 0, 7]]]}},
  {"type": "Feature", "properties": {}, "geometry": {"type": "MultiPoint", "coordinates": [[170, 1], [-170, 1]]}},
  {"type": "Feature", "properties": {}, "geometry": null},
  {"type": "Feature", "properties": {}, "geometry": {"type": "MultiPolygon", "coordinates": [[[[177, -17], [180.00000000000006, -18], [180.00000000000006, -16], [177, -17]]], [[[-180, -18], [-178, -17], [-180, -16], [-180, -18]]]]}}
]}
