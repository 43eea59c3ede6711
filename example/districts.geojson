{"type": "FeatureCollection", "features": [
  {"type": "Feature", "properties": {"name": "Coast"}, "geometry": {"type": "Polygon", "coordinates":
    [[[72.3, 18.6], [72.6, 18.6], [72.6, 19.4], [72.3, 19.4], [72.3, 18.6]]]}},
  {"type": "Feature", "properties": {"name": "City"}, "geometry": {"type": "Polygon", "coordinates":
    [[[72.85, 18.85], [73.15, 18.85], [73.15, 19.15], [72.85, 19.15], [72.85, 18.85]]]}},
  {"type": "Feature", "properties": {"name": "East Plain"}, "geometry": {"type": "Polygon", "coordinates":
    [[[73.15, 18.85], [73.6, 18.85], [73.6, 19.15], [73.15, 19.15], [73.15, 18.85]]]}},
  {"type": "Feature", "properties": {"name": "South Valley"}, "geometry": {"type": "Polygon", "coordinates":
    [[[73.15, 18.55], [73.5, 18.55], [73.5, 18.85], [73.15, 18.85], [73.15, 18.55]]]}},
  {"type": "Feature", "properties": {"name": "Behind the Hill"}, "geometry": {"type": "Polygon", "coordinates":
    [[[73.19, 19.45], [73.32, 19.45], [73.32, 19.6], [73.19, 19.6], [73.19, 19.45]]]}},
  {"type": "Feature", "properties": {"name": "Border"}, "geometry": {"type": "Polygon", "coordinates":
    [[[73.6, 18.85], [74.3, 18.85], [74.3, 19.15], [73.6, 19.15], [73.6, 18.85]]]}}
]}
